// The operator's side of a cut that's off: letting its steward switch it back on.
part releasing_rules

import calls
import server/backend { Now, Staff, Tx, User }
import ../share/units { Kilowatts, kw }
import ./access { Viewer }
import ./credit { Energy, earned }
import ./events
import ./release_proposal { Cut }
import ./request { Request, Stamp }
import ./roles { Role }
import ./shown_request { ShownRequest, show_request }
import ./state { Event, State }
import ./switch_on_mail
import ./turns

// Everything that's off in the running event, and which of it to release.
pub data Releases { off: List<ShownRequest>, proposed: List<ShownRequest> }

export query next(staff: Staff, db: State, now: Now) -> Releases? {
  claim if staff.role >= Role.operator.rank() and db.has_each_requests_building() { succeeds }
  claim if succeeds {
    (result is none) == every id: Text { not db.is_running(id) }
  }

  claim if staff.role >= Role.operator.rank() and succeeds and result is some(releases) {
    db.running_event() is some((event_id, _))
      and are_the_cuts(releases.off, db, event_id)
      and (releases.proposed.is_empty()
        or may_release(db, event_id, releases.proposed.map(it => it.id), now))
  }

  viewer = access.viewer(db, User.of_staff(staff))
  (event_id, event) = try access.running_event(db, viewer)
  proposed = proposed_in(db, viewer, event_id, event, now)
  shown = proposed.map(it => show_request(db, viewer, it.id, it.request, now))
  prove identical(shown.map(it => it.id), proposed.map(it => it.id))
  Releases { off: cuts_in(db, viewer, event_id, now), proposed: shown }
}

fn proposed_in(db: State, viewer: Viewer, event_id: Str, event: Event, now: Moment) -> List<Cut> {
  proved require db.events.row(event_id) == event and event.ended is none
  claim if viewer.is_operator and db.has_each_requests_building() { succeeds }
  claim if succeeds {
    every cut in result { db.buildings.has(cut.request.building_id) }
  }

  claim if viewer.is_operator and succeeds and not result.is_empty() {
    may_release(db, event_id, result.map(it => it.id), now)
  }

  rows = access.visible_event_rows(db, viewer, event_id)
  cuts = unreleased_cuts(db, viewer, rows, now)
  proof if viewer.is_operator { are_releasable(db, event_id, cuts) }
  proposed = release_proposal.propose(cuts, event.target, now)
  proof if viewer.is_operator { what_is_left(db, event_id, cuts, proposed, now) }
  proposed
}

fn cuts_in(db: State, viewer: Viewer, event_id: Str, now: Moment) -> List<ShownRequest> {
  claim if viewer.is_operator and db.has_each_requests_building() { succeeds }
  claim if viewer.is_operator and succeeds { are_the_cuts(result, db, event_id) }

  off = access.visible_event_rows(db, viewer, event_id).filter(row => row.1.status is :confirmed(_))
  off.map(((id, saved)) => show_request(db, viewer, id, saved, now))
}

// `rows` is all of the running event's requests.
fn unreleased_cuts(db: State, viewer: Viewer, rows: [(Text, Request)], now: Moment) -> List<Cut> {
  claim if viewer.is_operator and rows.all(row => db.buildings.has(row.1.building_id)) { succeeds }
  claim if succeeds {
    identical(result.map(it => (it.id, it.request)), rows.filter(row => row.1.is_unreleased_cut()))
  }

  claim if succeeds {
    every cut in result { db.buildings.has(cut.request.building_id) }
  }

  var given_up = Map<Text, Energy>()
  for (_, request) in rows {
    id = request.building_id
    so_far = given_up.get(id) else turns.credit_of(db, viewer, id)
    given_up[id] = so_far + earned(request, now)
  }

  rows.filter(row => row.1.is_unreleased_cut()).map(((id, request)) => Cut {
    id,
    request,
    building: access.building(db, viewer, request.building_id).name,
    given_up: given_up.get(request.building_id) else panic("each row's building was added up"),
  })
}

// If one of the cuts can't be released, none is, since the operator chose them together.
export mutation release(_: Staff, edit db: State, edit tx: Tx, event_id: Text, ids: List<Text>) {
  claim succeeds == may_release(old db, event_id, ids, old tx.now)
  claim if succeeds {
    are_released(old db, db, ids, Stamp { user_id: tx.user_id, at: tx.now })
  }

  // It changes neither the savings nor anyone's credit.
  claim if succeeds { savings_in(db, event_id) == savings_in(old db, event_id) }
  claim if succeeds {
    every building_id: Text {
      turns.given_up(db, building_id) == turns.given_up(old db, building_id)
    }
  }

  event = events.still_running(db, event_id)
  stamp = Stamp { user_id: tx.user_id, at: tx.now }
  are_all_leaving = ids.all(id => db.requests.get(id) is some(cut) and cut.is_leaving(tx.now))
  for done, id in ids {
    invariant ids[..done].all_distinct(it => it)
      and ids[..done].all(it => is_releasable(old db, event_id, it))
    invariant are_released(old db, db, ids[..done], stamp)

    saved = db.requests.get(id) else fail calls.not_found("There's no such request.")
    if why_not_release(saved, event_id) is some(reason) {
      fail calls.invalid("{saved.item_name} {reason}, so nothing was released.")
    }

    db.requests.put(id, Request { ..saved, released: stamp })
  }

  proof stamping_changes_no_total(old db, db, event_id, ids, stamp)
  check_enough("The unreleased cuts", db.unreleased_power(event_id), event.target)
  if not are_all_leaving {
    check_enough("The cuts that aren't leaving", db.staying_power(event_id, tx.now), event.target)
  }

  switch_on_mail.queue_for_release(db, edit tx, ids)
}

fn check_enough(cuts: Str, left: Kilowatts, target: Kilowatts) {
  if left < target {
    fail calls.invalid(
      "{cuts} would come to {kw(left)}, which is below the target of {kw(target)}, so nothing was released."
    )
  }
}

fn why_not_release(saved: Request, event_id: Str) -> Literal? {
  if saved.event_id != event_id or saved.status is not :confirmed(_) {
    return "isn't off in this event"
  }

  if saved.released is not none { return "has already been released" }
  none
}
