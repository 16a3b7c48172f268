// The campus that the scenes are played on.
import server/scenarios { TestClient }
import ./account { signed_in }
import ./buildings { BuildingDetails }
import ./people { invited }

pub data Steward { client: TestClient, id: Text, building_id: Text }

// Invites someone, and adds a building with them as its steward.
pub fn steward_of(building: Str, name: Str) -> Steward {
  (client, id) = invited(name)
  details = BuildingDetails { name: building, steward_ids: [id] }
  Steward { client, id, building_id: signed_in("admin").send(Server.buildings.add(details)) }
}
