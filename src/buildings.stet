// The campus's buildings and their stewards.
import calls { Edit, Seen }
import fields
import unicode
import server/backend { Staff, Tx, User }
import ../share/units { KilowattHours, Kilowatts }
import ./access
import ./account
import ./credit
import ./duty_mail
import ./state { Building, Name, State }
import ./switch_on_mail
import ./turns

pub data BuildingDetails { name: Name, steward_ids: List<Text> }

pub data ListedBuilding {
  key id: Text,
  name: Text,
  turn: Int,
  stewards: Text?,
  listed: Kilowatts,
  credit: KilowattHours,
}

pub ListedBuilding is fields.Fields

pub data ShownBuilding { id: Text, details: BuildingDetails, stewards: Text?, is_mine: Bool }

// This is none if it has no steward, so that a screen has to say so.
pub fn steward_names(db: State, building: Building) -> Text? {
  if building.steward_ids.is_empty() { return none }
  building.steward_ids.map(id => account.name_of(db, id)).join(", ")
}

fn details_of(building: Building) -> BuildingDetails {
  BuildingDetails { name: building.name, steward_ids: building.steward_ids }
}

export query list(user: User, db: State) -> List<ListedBuilding> {
  viewer = access.viewer(db, user)
  var listed = List<ListedBuilding>()
  for position, standing in turns.standings(db, viewer) {
    listed.push(ListedBuilding {
      id: standing.id,
      name: standing.building.name,
      turn: position + 1,
      stewards: steward_names(db, standing.building),
      listed: access.listed_power(db, viewer, standing.id),
      credit: credit.kilowatt_hours(standing.credit),
    })
  }

  listed
}

export query one(user: User, db: State, id: Text) -> ShownBuilding {
  building = access.building(db, access.viewer(db, user), id)
  ShownBuilding {
    id,
    details: details_of(building),
    stewards: steward_names(db, building),
    is_mine: db.is_steward(user.id, id),
  }
}

export mutation add(_: Staff, edit db: State, edit tx: Tx, details: BuildingDetails) -> Text {
  id = tx.new_id()
  db.buildings.insert(id, checked_building(db, tx, id, details))
  id
}

export mutation change(
  _: Staff,
  edit db: State,
  edit tx: Tx,
  id: Text,
  details: Edit<BuildingDetails>,
) -> BuildingDetails {
  saved = db.buildings.get(id) else fail calls.not_found("That building has been removed.")
  building = checked_building(db, tx, id, details.over(details_of(saved)))
  db.buildings.put(id, building)

  // A new steward has missed the mail about whatever the building has yet to do.
  for steward_id in building.steward_ids.filter(it => not saved.steward_ids.has(it)) {
    duty_mail.queue_for_new_steward(edit tx, steward_id)
    switch_on_mail.queue_for_new_steward(db, edit tx, steward_id, id)
  }

  details_of(building)
}

// This is for a building that was added by mistake.
export mutation remove(_: Staff, edit db: State, id: Text, seen: Seen<BuildingDetails>) {
  saved = db.buildings.get(id) else return
  seen.check_unchanged(details_of(saved))
  if db.has_items_or_history(id) {
    fail calls.invalid(
      "This building has items or a history. To stop asking it, take its stewards off."
    )
  }

  db.buildings.remove(id)
}

fn checked_building(db: State, tx: Tx, id: Str, details: BuildingDetails) -> Building {
  namesake = db.buildings.find(it => it.name, unicode.name_key(details.name))
  if namesake is some((other_id, _)) and other_id != id {
    fail calls.invalid("Another building has that name.", field: "name")
  }

  var steward_ids = List<Text>()
  for steward_id in details.steward_ids {
    if tx.members.get(steward_id)?.disabled != false {
      fail calls.invalid("One of those stewards no longer has an account.")
    }

    if not steward_ids.has(steward_id) { steward_ids.push(steward_id) }
  }

  access.check_naming(db, tx.user_id, id, steward_ids)
  Building { name: details.name, steward_ids }
}

// Someone who can't sign in can't answer, so their buildings shouldn't look as if they're covered.
pub fn remove_steward(edit db: State, user_id: Str) {
  for id in db.buildings.all().keys() {
    if not db.is_steward(user_id, id) { continue }
    _ = db.buildings.update(id, building => building.steward_ids.retain(it => it != user_id))
  }
}
