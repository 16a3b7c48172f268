// The campus's buildings and their stewards.
import calls
import fields
import unicode
import server/backend { Staff, Tx, User }
import ./access
import ./state { Building, Name, State }

pub data ListedBuilding { key id: Text, name: Text }
pub ListedBuilding is fields.Fields

export query list(user: User, db: State) -> List<ListedBuilding> {
  viewer = access.viewer(db, user)
  access.buildings(db, viewer).map(((id, building)) => ListedBuilding { id, name: building.name })
}

export mutation add(_: Staff, edit db: State, edit tx: Tx, name: Name) -> Text {
  id = tx.new_id()
  check_name_is_free(db, id, name)
  db.buildings.insert(id, Building { name, steward_ids: [] })
  id
}

fn check_name_is_free(db: State, id: Str, name: Str) {
  (other_id, _) = db.buildings.find(it => it.name, unicode.name_key(name)) else return
  if other_id != id {
    fail calls.invalid("Another building has that name.", field: "name")
  }
}
