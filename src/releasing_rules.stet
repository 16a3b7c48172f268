// What a release has to be, in terms of the saved rows.
part of releasing

// Each is named once and is an unreleased cut in the running event, and the others meet its target.
// Unless all of them are leaving, so do just the others that aren't.
spec fn may_release(db: State, event_id: Str, ids: [Text], now: Moment) -> Bool {
  db.events.row(event_id) is some(event)
    and event.ended is none
    and ids.all_distinct(id => id)
    and ids.all(id => is_releasable(db, event_id, id))
    and unreleased_besides(db, event_id, ids) >= event.target
    and (are_leaving(db, ids, now) or staying_besides(db, event_id, ids, now) >= event.target)
}

spec fn are_leaving(db: State, ids: [Text], now: Moment) -> Bool {
  every id in ids { db.requests.row(id) is some(cut) and cut.is_leaving(now) }
}

spec fn is_releasable(db: State, event_id: Str, id: Str) -> Bool {
  db.requests.row(id) is some(cut)
    and cut.event_id == event_id
    and cut.status is :confirmed(_)
    and cut.released is none
}

spec fn unreleased_besides(db: State, event_id: Str, ids: [Text]) -> Kilowatts {
  db.rows_in(event_id).sum(row => {
    if row.1.status is :confirmed(_) and row.1.released is none and not ids.has(row.0) {
      row.1.power
    } else {
      0
    }
  })
}

spec fn staying_besides(db: State, event_id: Str, ids: [Text], now: Moment) -> Kilowatts {
  db.rows_in(event_id).sum(row => {
    if row.1.status is :confirmed(_) and not row.1.is_leaving(now) and not ids.has(row.0) {
      row.1.power
    } else {
      0
    }
  })
}

// Those requests have the stamp, and nothing else about any request has changed.
spec fn are_released(before: State, after: State, ids: [Text], stamp: Stamp) -> Bool {
  every id: Text {
    identical(
      after.requests.row(id),
      before.requests.row(id).map(it => stamped(id, it, ids, stamp)),
    )
  }
}

spec fn stamped(id: Str, saved: Request, ids: [Text], stamp: Stamp) -> Request {
  if ids.has(id) { Request { ..saved, released: stamp } } else { saved }
}

spec fn savings_in(db: State, event_id: Str) -> Kilowatts {
  db.requests_in(event_id).sum(it => if it.status is :confirmed(_) { it.power } else { 0 })
}

spec fn are_the_cuts(listed: [ShownRequest], db: State, event_id: Str) -> Bool {
  every id: Text {
    (any it in listed { it.id == id })
      == (db.requests.row(id) is some(cut)
        and cut.event_id == event_id
        and cut.status is :confirmed(_))
  }
}

// ## Lemmas

proof fn stamping_changes_no_total(
  before: State,
  after: State,
  event_id: Str,
  ids: [Text],
  stamp: Stamp,
) {
  require are_released(before, after, ids, stamp) and identical(after.events, before.events)
  claim after.unreleased_in(event_id) == unreleased_besides(before, event_id, ids)
  claim after.staying_in(event_id, stamp.at) == staying_besides(before, event_id, ids, stamp.at)
  claim savings_in(after, event_id) == savings_in(before, event_id)
  claim every building_id: Text {
    turns.given_up(after, building_id) == turns.given_up(before, building_id)
  }

  rows = before.requests.entries().map(row => (row.0, stamped(row.0, row.1, ids, stamp)))
  prove every row in rows { after.requests.entries().has(row) }
  prove every row in after.requests.entries() { rows.has(row) }
  same_members_sorted(rows, after.requests.entries(), (a, b) => a.0 < b.0)
}

spec fn are_the_unreleased(cuts: [Cut], db: State, event_id: Str) -> Bool {
  identical(
    cuts.map(it => (it.id, it.request)),
    db.rows_in(event_id).filter(row => row.1.is_unreleased_cut()),
  )
}

proof fn are_releasable(db: State, event_id: Str, cuts: [Cut]) {
  require are_the_unreleased(cuts, db, event_id)
  claim cuts.all_distinct(it => it.id)
  claim every cut in cuts { is_releasable(db, event_id, cut.id) }

  prove cuts.map(it => (it.id, it.request)).all_distinct(row => row.0)
}

proof fn what_is_left(db: State, event_id: Str, cuts: [Cut], taken: [Cut], now: Moment) {
  require are_the_unreleased(cuts, db, event_id)
  require taken.all_distinct(it => it.id) and every cut in taken { cuts.has(cut) }
  claim unreleased_besides(db, event_id, taken.map(it => it.id))
    == release_proposal.power_of(cuts) - release_proposal.power_of(taken)
  claim staying_besides(db, event_id, taken.map(it => it.id), now)
    == release_proposal.staying_power(cuts, now) - release_proposal.staying_power(taken, now)

  (ids, rows) = (taken.map(it => it.id), cuts.map(it => (it.id, it.request)))
  are_releasable(db, event_id, cuts)
  prove unreleased_besides(db, event_id, ids)
    == rows.sum(row => if ids.has(row.0) { 0 } else { row.1.power })
  prove every row in db.rows_in(event_id) {
    row.1.is_unreleased_cut() or row.1.status is not :confirmed(_) or row.1.is_leaving(now)
  }

  prove staying_besides(db, event_id, ids, now)
    == db.rows_in(event_id)
      .filter(row => row.1.is_unreleased_cut())
      .sum(row => if ids.has(row.0) or row.1.is_leaving(now) { 0 } else { row.1.power })
  prove staying_besides(db, event_id, ids, now)
    == rows.sum(row => if ids.has(row.0) or row.1.is_leaving(now) { 0 } else { row.1.power })
  release_proposal.taking_out(cuts, taken, now)
}
