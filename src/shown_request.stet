// A request as the page gets it.
import fields
import ../share/units { Hours, Kilowatts }
import ./access { Viewer }
import ./account
import ./request { Request, Stamp }
import ./state { State }

pub type Stage = asked | withdrawn | declined | confirmed | restored

pub data ShownStamp { person: Text, at: Moment }

// `since` is when it reached its stage, and `person` is who took it there. One that's been restored
// also says who had confirmed it. Only one that's off is `due`.
pub data ShownRequest {
  key id: Text,
  event_id: Text,
  item_id: Text,
  item: Text,
  building: Text,
  power: Kilowatts,
  limit: Hours?,
  stage: Stage,
  since: Moment,
  person: Text,
  confirmation: ShownStamp?,
  release: ShownStamp?,
  due: Moment?,
  is_overdue: Bool,
  is_leaving: Bool,
  instructions: Text,
  reason: Text,
}

pub ShownRequest is fields.Fields

pub fn show_request(
  db: State,
  viewer: Viewer,
  id: Str,
  saved: Request,
  now: Moment,
) -> ShownRequest {
  claim if succeeds {
    hides_no_answer(result, db, saved) and hides_no_release(result, db, saved)
  }

  (stage, stamp) = match saved.status {
    :asked => (Stage.asked, Stamp { user_id: "", at: saved.asked_at })
    :withdrawn(step) => (Stage.withdrawn, step)
    :declined(step) => (Stage.declined, step)
    :confirmed(step) => (Stage.confirmed, step)
    :restored(_, step) => (Stage.restored, step)
  }

  ShownRequest {
    id,
    event_id: saved.event_id,
    item_id: saved.item_id,
    item: saved.item_name,
    building: access.building(db, viewer, saved.building_id).name,
    power: saved.power,
    limit: saved.limit,
    stage,
    since: stamp.at,
    person: account.name_of(db, stamp.user_id),
    confirmation: if saved.status is :restored(off, _) { show_stamp(db, off) } else { none },
    release: saved.released.map(it => show_stamp(db, it)),
    due: saved.due(),
    is_overdue: saved.is_overdue(now) and not db.is_replaced(id, saved),
    is_leaving: saved.is_leaving(now) and db.is_running(saved.event_id),
    instructions: access.note(db, viewer, db.instructions.get(saved.item_id)),
    reason: access.note(db, viewer, db.reasons.get(id)),
  }
}

fn show_stamp(db: State, stamp: Stamp) -> ShownStamp {
  ShownStamp { person: account.name_of(db, stamp.user_id), at: stamp.at }
}

// Restoring a cut never hides who confirmed it.
pub spec fn hides_no_answer(shown: ShownRequest, db: State, saved: Request) -> Bool {
  :restored(off, on) = saved.status else return true
  shown.confirmation is some(earlier)
    and earlier.person == (db.names.row(off.user_id) else "")
    and earlier.at == off.at
    and shown.person == (db.names.row(on.user_id) else "")
    and shown.since == on.at
}

// A release is shown with its author and time, whatever has happened since.
pub spec fn hides_no_release(shown: ShownRequest, db: State, saved: Request) -> Bool {
  stamp = saved.released else return shown.release is none
  shown.release is some(release)
    and release.person == (db.names.row(stamp.user_id) else "")
    and release.at == stamp.at
}
