// The operator's side of a cut that's off: letting its steward switch it back on.
import calls
import server/backend { Now, Staff, Tx, User }
import ../share/units { kw }
import ./access { Viewer }
import ./credit { Energy, earned }
import ./events
import ./relief { Cut }
import ./request { Request, Stamp }
import ./shown_request { ShownRequest, show_request }
import ./state { State }
import ./steward_mail
import ./turns

// Everything that's off in the running event, and which of it to release.
pub data Releases { off: List<ShownRequest>, proposed: List<ShownRequest> }

export query next(staff: Staff, db: State, now: Now) -> Releases? {
  viewer = access.viewer(db, User.of_staff(staff))
  (event_id, event) = try access.running_event(db, viewer)
  rows = access.event_requests(db, viewer, event_id)
  proposed = relief.propose(unreleased_cuts(db, viewer, rows, now), event.target, now)
  Releases {
    off: rows
      .filter(row => row.1.status is :confirmed(_))
      .map(((id, saved)) => show_request(db, viewer, id, saved, now)),
    proposed: proposed.map(it => show_request(db, viewer, it.id, it.request, now)),
  }
}

// `rows` is all of the running event's requests.
fn unreleased_cuts(db: State, viewer: Viewer, rows: [(Text, Request)], now: Moment) -> List<Cut> {
  var given_up = Map<Text, Energy>()
  for (_, request) in rows {
    id = request.building_id
    so_far = given_up.get(id) else turns.credit_of(db, viewer, id)
    given_up[id] = so_far + earned(request, now)
  }

  rows.filter(row => row.1.is_unreleased_cut()).map(((id, request)) => Cut {
    id,
    request,
    building: access.building(db, viewer, request.building_id).name,
    given_up: given_up.get(request.building_id) else panic("each row's building was added up"),
  })
}

// If one of the cuts can't be released, none is, since the operator chose them together.
export mutation release(_: Staff, edit db: State, edit tx: Tx, event_id: Text, ids: List<Text>) {
  event = events.still_running(db, event_id)
  stamp = Stamp { user_id: tx.user_id, at: tx.now }
  for id in ids {
    saved = db.requests.get(id) else fail calls.not_found("There's no such request.")
    if why_not_release(saved, event_id) is some(reason) {
      fail calls.invalid("{saved.item_name} {reason}, so nothing was released.")
    }

    db.requests.put(id, Request { ..saved, released: stamp })
  }

  left = db.unreleased_power(event_id)
  if left < event.target {
    fail calls.invalid(
      "The unreleased cuts would come to {kw(left)}, which is below the target of {kw(event.target)}, so nothing was released."
    )
  }

  steward_mail.queue_relief(db, edit tx, ids)
}

fn why_not_release(saved: Request, event_id: Str) -> Literal? {
  if saved.event_id != event_id or saved.status is not :confirmed(_) {
    return "isn't off in this event"
  }

  if saved.released is not none { return "has already been released" }
  none
}
