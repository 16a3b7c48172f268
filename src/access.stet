// Who may see and do what. Queries and mutations get their rows from these functions, and don't
// test the user themselves.
import calls
import server/backend { User }
import server/private_rows { Private }
import ../share/units { Kilowatts }
import ./request { Request }
import ./roles { Role }
import ./state { Building, Event, Item, Note, State }

pub fn is_operator(user: User) -> Bool { user.role >= Role.operator.rank() }

pub fn own_buildings(db: State, user_id: Str) -> List<(Text, Building)> {
  claim result.all_distinct(row => row.0)
  claim every id: Text { result.any(row => row.0 == id) == db.is_steward(user_id, id) }

  db.buildings.all().to_list().filter(((_, building)) => building.steward_ids.has(user_id))
}

// Anyone can make an account, so having one isn't enough to see the campus.
pub fn takes_part(db: State, user: User) -> Bool {
  claim result == (user.role >= Role.operator.rank() or any id: Text { db.is_steward(user.id, id) })

  is_operator(user) or not own_buildings(db, user.id).is_empty()
}

// An operator or a steward. Only this module can make one, so a query can't skip the check.
pub check Viewer { pub readonly id: Text, pub readonly is_operator: Bool }

pub fn viewer(db: State, user: User) -> Viewer {
  claim succeeds == takes_part(db, user)
  claim if succeeds {
    result.id == user.id and result.is_operator == (user.role >= Role.operator.rank())
  }

  if not takes_part(db, user) {
    fail calls.forbidden("Ask the energy operator to make you a building's steward.")
  }

  Viewer { id: user.id, is_operator: is_operator(user) }
}

// ## Buildings

pub fn buildings(db: State, _viewer: Viewer) -> List<(Text, Building)> {
  db.buildings.all().to_list()
}

// Whether the viewer may see a building's items, and not just its totals.
pub fn may_look_inside(db: State, viewer: Viewer, building_id: Str) -> Bool {
  viewer.is_operator or db.is_steward(viewer.id, building_id)
}

pub fn building(db: State, viewer: Viewer, id: Str) -> Building {
  found = db.buildings.get(id) else fail calls.not_found("There's no such building.")
  if not may_look_inside(db, viewer, id) {
    fail calls.forbidden("Only this building's stewards and the operator can open it.")
  }

  found
}

// A role is never enough for this, not even an admin's.
pub fn check_steward(db: State, user: User, building_id: Str) {
  claim succeeds == db.is_steward(user.id, building_id)

  if not db.is_steward(user.id, building_id) {
    fail calls.forbidden("Only this building's own steward can do that.")
  }
}

// Nor can an operator or an admin get round that by naming themselves while it matters.
pub fn check_naming(db: State, user_id: Str, building_id: Str, steward_ids: [Text]) {
  is_joining = steward_ids.has(user_id) and not db.is_steward(user_id, building_id)
  if is_joining and db.running_count() > 0 {
    fail calls.forbidden(
      "You can't make yourself a steward during an event. Another operator has to name you."
    )
  }
}

// ## Items

pub fn items(db: State, viewer: Viewer, building_id: Str) -> List<(Text, Item)> {
  claim succeeds
    == (db.buildings.has(building_id)
      and (viewer.is_operator or db.is_steward(viewer.id, building_id)))
  claim if succeeds { result.all_distinct(row => row.0) }
  claim if succeeds {
    every row in result {
      db.items.row(row.0) == row.1 and row.1.building_id == building_id
    }
  }

  claim if succeeds {
    every id: Text {
      if db.items.row(id)?.building_id == building_id { result.any(row => row.0 == id) }
    }
  }

  _ = building(db, viewer, building_id)
  db.items.all_with_key(it => it.building, building_id).to_list()
}

pub fn listed_power(db: State, _viewer: Viewer, building_id: Str) -> Kilowatts {
  db.items.all_with_key(it => it.building, building_id).values().sum(item => item.power)
}

pub fn own_item(db: State, user: User, id: Str) -> Item {
  item = db.items.get(id) else fail calls.not_found("That item has been removed.")
  check_steward(db, user, item.building_id)
  item
}

// Returns a note's text, or "" if there's none that the viewer may read.
pub fn note(db: State, viewer: Viewer, stored: Private<Note>?) -> Note {
  claim if result != "" {
    stored is some(row) and (viewer.is_operator or db.is_steward(viewer.id, row.owner))
  }

  found = stored else return ""
  if not may_look_inside(db, viewer, found.owner) { return "" }
  found.read(private_rows.read_as(found.owner)) else ""
}

// ## Events

pub fn events(db: State, _viewer: Viewer) -> List<(Text, Event)> {
  db.events.all().reversed().to_list()
}

pub fn event(db: State, _viewer: Viewer, id: Str) -> Event {
  db.events.get(id) else fail calls.not_found("There's no such event.")
}

pub fn running_event(db: State, _viewer: Viewer) -> (Text, Event)? { db.running_event() }

// ## Requests

// Each building's are oldest first.
pub fn own_requests(db: State, user_id: Str) -> List<(Text, Request)> {
  claim db.are_histories(result)
  claim every row in result { db.is_steward(user_id, row.1.building_id) }
  claim every id: Text {
    if db.requests.row(id) is some(own) and db.is_steward(user_id, own.building_id) {
      result.has((id, own))
    }
  }

  theirs = own_buildings(db, user_id)
  var found = List<(Text, Request)>()
  for done, (building_id, _) in theirs {
    // Each building's rows are added whole, and in order.
    invariant db.are_histories(found)
    invariant every row in found { theirs[..done].any(it => it.0 == row.1.building_id) }
    invariant every id: Text {
      if db.requests.row(id) is some(own) and theirs[..done].any(it => it.0 == own.building_id) {
        found.has((id, own))
      }
    }

    found.append(db.building_rows(building_id))
  }

  found
}

// Every building's, oldest first.
pub fn campus_requests(db: State, viewer: Viewer) -> List<(Text, Request)> {
  claim succeeds == viewer.is_operator
  claim if succeeds { identical(result, db.requests.entries()) }

  if not viewer.is_operator { fail calls.forbidden("Only an operator can see that.") }
  db.requests.all().to_list()
}

// This leaves nothing out. Any viewer may be told what these add up to, but not what they're for.
pub fn building_requests_for_totals(db: State, _viewer: Viewer, building_id: Str) -> List<Request> {
  claim identical(result, db.all_requests().filter(it => it.building_id == building_id))

  db.building_requests(building_id)
}

// The same goes for these, which are oldest first.
pub fn event_requests_for_totals(db: State, _viewer: Viewer, event_id: Str) -> List<Request> {
  claim identical(result, db.requests_in(event_id))

  db.event_requests(event_id)
}

// The requests in an event that the viewer may see in full.
pub fn visible_event_rows(db: State, viewer: Viewer, event_id: Str) -> List<(Text, Request)> {
  claim every row in result {
    db.requests.row(row.0) == row.1
      and row.1.event_id == event_id
      and (viewer.is_operator or db.is_steward(viewer.id, row.1.building_id))
  }

  claim every id: Text {
    if viewer.is_operator and db.requests.row(id) is some(saved) and saved.event_id == event_id {
      result.has((id, saved))
    }
  }

  claim if viewer.is_operator { identical(result, db.rows_in(event_id)) }

  db.event_rows(event_id).filter(row => may_look_inside(db, viewer, row.1.building_id))
}

pub fn own_request(db: State, user: User, id: Str) -> Request {
  claim succeeds == (db.requests.get(id) is some(row) and db.is_steward(user.id, row.building_id))

  found = db.requests.get(id) else fail calls.not_found("There's no such request.")
  check_steward(db, user, found.building_id)
  found
}
