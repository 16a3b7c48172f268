// Who may see and do what. Queries and mutations get their rows from these functions, and don't
// test the user themselves.
import calls
import server/backend { User }
import ./roles { Role }
import ./state { Building, State }

pub fn is_operator(user: User) -> Bool { user.role >= Role.operator.rank() }

pub fn own_buildings(db: State, user: User) -> List<(Text, Building)> {
  db.buildings.all().to_list().filter(((_, building)) => building.steward_ids.has(user.id))
}

// Anyone can make an account, so having one isn't enough to see the campus.
pub fn takes_part(db: State, user: User) -> Bool {
  is_operator(user) or not own_buildings(db, user).is_empty()
}

// An operator or a steward. Only this module can make one, so a query can't skip the check.
pub check Viewer { pub readonly id: Text, pub readonly is_operator: Bool }

pub fn viewer(db: State, user: User) -> Viewer {
  if not takes_part(db, user) {
    fail calls.forbidden("Ask the energy operator to make you a building's steward.")
  }

  Viewer { id: user.id, is_operator: is_operator(user) }
}

// ## Buildings

pub fn buildings(db: State, _viewer: Viewer) -> List<(Text, Building)> {
  db.buildings.all().to_list()
}

// Whether the viewer may see a building's items, and not just its totals.
pub fn may_look_inside(db: State, viewer: Viewer, building_id: Str) -> Bool {
  viewer.is_operator or db.is_steward(viewer.id, building_id)
}

pub fn building(db: State, viewer: Viewer, id: Str) -> Building {
  found = db.buildings.get(id) else fail calls.not_found("There's no such building.")
  if not may_look_inside(db, viewer, id) {
    fail calls.forbidden("Only this building's stewards and the operator can open it.")
  }

  found
}
