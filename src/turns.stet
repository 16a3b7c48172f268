// Whose turn it is.
import ./access { Viewer }
import ./credit { Energy, earned }
import ./request { Request }
import ./state { Building, State }

pub data Standing { id: Text, building: Building, credit: Energy }

// Every building, starting with the one that has given up the least. A tie goes by name.
pub fn standings(db: State, viewer: Viewer) -> List<Standing> {
  access.buildings(db, viewer)
    .map(((id, building)) => Standing { id, building, credit: credit_of(db, viewer, id) })
    .sorted_by(standing => (standing.credit, standing.building.name[..]))
}

pub fn credit_of(db: State, viewer: Viewer, building_id: Str) -> Energy {
  access.building_history(db, viewer, building_id).sum(request => past_credit(db, request))
}

fn past_credit(db: State, request: Request) -> Energy {
  ended = db.events.get(request.event_id)?.ended else return 0
  earned(request, ended)
}
