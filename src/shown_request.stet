// A request as the page gets it.
import fields
import ../share/units { Kilowatts }
import ./access { Viewer }
import ./account
import ./request { Request, Stamp }
import ./state { State }

pub type Stage = asked | withdrawn | declined | confirmed | restored

// `since` is when it reached its stage, and `person` is who answered or withdrew it.
pub data ShownRequest {
  key id: Text,
  item_id: Text,
  item: Text,
  building: Text,
  power: Kilowatts,
  stage: Stage,
  since: Moment,
  person: Text,
  instructions: Text,
  reason: Text,
}

pub ShownRequest is fields.Fields

pub fn show_request(db: State, viewer: Viewer, id: Str, saved: Request) -> ShownRequest {
  (stage, stamp) = match saved.status {
    :asked => (Stage.asked, Stamp { user_id: "", at: saved.asked_at })
    :withdrawn(step) => (Stage.withdrawn, step)
    :declined(step) => (Stage.declined, step)
    :confirmed(step) => (Stage.confirmed, step)
    :restored(_, step) => (Stage.restored, step)
  }

  ShownRequest {
    id,
    item_id: saved.item_id,
    item: saved.item_name,
    building: access.building(db, viewer, saved.building_id).name,
    power: saved.power,
    stage,
    since: stamp.at,
    person: account.name_of(db, stamp.user_id),
    instructions: access.note(db, viewer, db.instructions.get(saved.item_id)),
    reason: access.note(db, viewer, db.reasons.get(id)),
  }
}
