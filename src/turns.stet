// Whose turn it is.
import unicode
import extra/text_order
import ./access { Viewer }
import ./credit { Energy, earned, energy_saved }
import ./request { Request }
import ./state { Building, State }

pub data Standing { id: Text, building: Building, credit: Energy }

// Every building, starting with the one that has given up the least. A tie goes by name.
pub fn standings(db: State, viewer: Viewer) -> List<Standing> {
  claim is_permutation(result.map(it => (it.id, it.building)), db.buildings.entries())
  claim result.all_distinct(it => it.id)
  claim every standing in result { db.buildings.row(standing.id) == standing.building }
  claim every id: Text {
    if db.buildings.has(id) {
      any standing in result { standing.id == id }
    }
  }

  claim every standing in result { standing.credit == given_up(db, standing.id) }
  claim every i in 0..result.size {
    every j in i..result.size { may_go_before(result[i], result[j]) }
  }

  access.buildings(db, viewer)
    .map(((id, building)) => Standing { id, building, credit: credit_of(db, viewer, id) })
    .sorted_by(standing => (standing.credit, alphabetical(standing.building.name)))
}

// A key that sorts names as people expect. Two that differ only in their accents are kept apart.
pub fn alphabetical(name: Str) -> (Text, Text) { (text_order.sort_key(unicode.trim(name)), name) }

spec fn may_go_before(a: Standing, b: Standing) -> Bool {
  a.credit < b.credit
    or (a.credit == b.credit and alphabetical(a.building.name) <= alphabetical(b.building.name))
}

// What a building's own cuts saved in the events that have ended.
pub spec fn given_up(db: State, building_id: Str) -> Int {
  db.all_requests().sum(request => {
    if request.building_id == building_id and db.events.row(request.event_id)?.ended is some(end) {
      energy_saved(request, end)
    } else {
      0
    }
  })
}

pub fn credit_of(db: State, viewer: Viewer, building_id: Str) -> Energy {
  claim result == given_up(db, building_id)

  // A building can't get to the back of the line without ever switching anything off.
  claim if result != 0 {
    any request in db.all_requests() {
      request.building_id == building_id and request.status is :confirmed(_) | :restored(_, _)
    }
  }

  access.building_requests_for_totals(db, viewer, building_id)
    .sum(request => past_credit(db, request))
}

fn past_credit(db: State, request: Request) -> Energy {
  claim result == match db.events.row(request.event_id)?.ended {
    some(end) => energy_saved(request, end)
    none => 0
  }

  ended = db.events.get(request.event_id)?.ended else return 0
  earned(request, ended)
}
