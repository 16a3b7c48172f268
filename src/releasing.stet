// The operator's side of a cut that's off: letting its steward switch it back on.
import calls
import server/backend { Staff, Tx }
import ../share/units { kw }
import ./events
import ./request { Request, Stamp }
import ./state { State }
import ./steward_mail

// If one of the cuts can't be released, none is, since the operator chose them together.
export mutation release(_: Staff, edit db: State, edit tx: Tx, event_id: Text, ids: List<Text>) {
  event = events.still_running(db, event_id)
  stamp = Stamp { user_id: tx.user_id, at: tx.now }
  for id in ids {
    saved = db.requests.get(id) else fail calls.not_found("There's no such request.")
    if why_not_release(saved, event_id) is some(reason) {
      fail calls.invalid("{saved.item_name} {reason}, so nothing was released.")
    }

    db.requests.put(id, Request { ..saved, released: stamp })
  }

  left = db.unreleased_power(event_id)
  if left < event.target {
    fail calls.invalid(
      "The unreleased cuts would come to {kw(left)}, which is below the target of {kw(event.target)}, so nothing was released."
    )
  }

  steward_mail.queue_relief(db, edit tx, ids)
}

fn why_not_release(saved: Request, event_id: Str) -> Literal? {
  if saved.event_id != event_id or saved.status is not :confirmed(_) {
    return "isn't off in this event"
  }

  if saved.released is not none { return "has already been released" }
  none
}
