// What a steward has to attend to. Their screen and their mail both go by this.
import ./access
import ./request { Request }
import ./state { State }

// The latest request for each of the steward's items in the running event, if there is one, and
// then what they have yet to switch back on from earlier events.
pub fn of(db: State, steward_id: Str) -> List<(Text, Request)> {
  claim every row in result { db.is_running(row.1.event_id) or db.is_left_off(row.0) }
  claim every id: Text {
    if db.is_left_off(id)
        and db.requests.row(id) is some(cut)
        and db.is_steward(steward_id, cut.building_id) {
      result.has((id, cut))
    }
  }

  (own, running_id) = (access.own_requests(db, steward_id), db.running_event()?.0)
  latest_by_item(own.filter(row => row.1.event_id == running_id)) + left_off(db, own)
}

// The cuts that have yet to be switched back on, from events that have ended.
pub fn left_off(db: State, requests: [(Text, Request)]) -> List<(Text, Request)> {
  proved require db.are_histories(requests)
  claim every row in result { requests.has(row) and db.is_left_off(row.0) }
  claim every row in requests {
    if db.is_left_off(row.0) { result.has(row) }
  }

  claim result.all_distinct(row => row.0)

  running_ids = db.running_ids()

  // A later request takes an old cut's place while it waits, and for good once it's answered.
  standing = latest_by_item(requests.filter(((_, request)) => match request.status {
    :asked => running_ids.has(request.event_id)
    :withdrawn(_) => false
    :declined(_) | :confirmed(_) | :restored(_, _) => true
  }))

  standing.filter(row => row.1.status is :confirmed(_) and not running_ids.has(row.1.event_id))
}

// What the steward has yet to switch back on from one event. If another is running by now, that's
// left to its closing mail.
pub fn to_remind_of(db: State, steward_id: Str, event_id: Str) -> List<(Text, Request)> {
  claim every row in result {
    db.requests.row(row.0) == row.1
      and db.is_steward(steward_id, row.1.building_id)
      and row.1.event_id == event_id
      and db.is_left_off(row.0)
  }

  claim every id: Text {
    if db.requests.row(id) is some(cut)
        and db.is_steward(steward_id, cut.building_id)
        and cut.event_id == event_id
        and db.is_left_off(id)
        and db.running_event() is none {
      result.has((id, cut))
    }
  }

  // However late it comes, it never adds to the generators' load.
  claim every id: Text {
    if db.is_running(id) { result.is_empty() }
  }

  if db.running_event() is not none { return [] }
  left_off(db, access.own_requests(db, steward_id)).filter(((_, cut)) => cut.event_id == event_id)
}

// The steward's requests that were called off by one withdrawal, or by the end of one event.
// `cause_id` is that request's id, or that event's.
pub fn called_off(db: State, steward_id: Str, cause_id: Str) -> List<(Text, Request)> {
  // However late the news comes, it never has them switch on something that the campus needs off.
  claim every row in result {
    every id: Text {
      not (db.is_running(id) and db.is_asked_or_off(id, row.1.item_id))
    }
  }

  access.own_requests(db, steward_id).filter(((id, request)) => {
    (id == cause_id or (request.event_id == cause_id and request.status is :asked))
      and not db.is_in_use(request.item_id)
  })
}

// Which of these cuts the steward may be told to switch back on, while the event is still running.
pub fn to_switch_on(db: State, steward_id: Str, ids: [Text], now: Moment) -> List<(Text, Request)> {
  // However late the news comes, it's of their own cut, which is still off and is released or due.
  claim every row in result {
    ids.has(row.0) and db.requests.row(row.0) == row.1 and may_switch_on(db, steward_id, row.1, now)
  }

  claim every id in ids {
    if db.requests.row(id) is some(cut) and may_switch_on(db, steward_id, cut, now) {
      result.any(row => row.0 == id)
    }
  }

  still_off(db, steward_id, ids).filter(row => row.1.is_released_or_due(now))
}

spec fn may_switch_on(db: State, steward_id: Str, cut: Request, now: Moment) -> Bool {
  db.is_steward(steward_id, cut.building_id)
    and db.is_running(cut.event_id)
    and cut.status is :confirmed(off)
    and (cut.released is not none or (cut.limit is some(hours) and off.at + 1h * hours <= now))
}

// Which of these are the steward's, and are off in the running event.
pub fn still_off(db: State, steward_id: Str, ids: [Text]) -> List<(Text, Request)> {
  ids.filter_map(id => db.requests.get(id).map(cut => (id, cut))).filter(((_, cut)) => {
    cut.status is :confirmed(_)
      and db.is_running(cut.event_id)
      and db.is_steward(steward_id, cut.building_id)
  })
}

// Which of these cuts the steward has left off past their limits. An event may be running.
pub fn left_overdue(db: State, steward_id: Str, ids: [Text], now: Moment) -> List<(Text, Request)> {
  claim every row in result {
    ids.has(row.0)
      and db.requests.row(row.0) == row.1
      and is_left_overdue(db, steward_id, row.0, now)
  }

  claim every id in ids {
    if is_left_overdue(db, steward_id, id, now) { result.any(row => row.0 == id) }
  }

  // However late it comes, it never has them switch on something that the campus needs off.
  claim every row in result {
    every id: Text {
      not (db.is_running(id) and db.is_asked_or_off(id, row.1.item_id))
    }
  }

  still_left_off(db, steward_id, ids).filter(row => row.1.is_overdue(now))
}

spec fn is_left_overdue(db: State, steward_id: Str, id: Str, now: Moment) -> Bool {
  db.is_left_off(id)
    and db.requests.row(id) is some(cut)
    and db.is_steward(steward_id, cut.building_id)
    and not db.is_in_use(cut.item_id)
    and cut.status is :confirmed(off)
    and cut.limit is some(hours)
    and off.at + 1h * hours <= now
}

// Which of these are the steward's, and are listed as left off.
pub fn still_left_off(db: State, steward_id: Str, ids: [Text]) -> List<(Text, Request)> {
  ids.filter_map(id => db.requests.get(id).map(cut => (id, cut))).filter(((id, cut)) => {
    db.lists_as_left_off(id)
      and db.is_steward(steward_id, cut.building_id)
      and not db.is_in_use(cut.item_id)
  })
}

fn latest_by_item(oldest_first: [(Text, Request)]) -> List<(Text, Request)> {
  claim every row in result {
    any at in 0..oldest_first.size { oldest_first[at] == row and is_latest(oldest_first, at) }
  }

  claim every at in 0..oldest_first.size {
    if is_latest(oldest_first, at) { result.has(oldest_first[at]) }
  }

  claim result.all_distinct(row => item_of(row.1))

  var latest = Map<(Str, Str), Int>()
  for at, row in oldest_first {
    invariant every item, found in latest {
      0 <= found < at and item_of(oldest_first[found].1) == item
    }

    invariant every seen in 0..at {
      latest.get(item_of(oldest_first[seen].1)) is some(found) and seen <= found
    }

    latest[item_of(row.1)] = at
  }

  latest.values().map(at => oldest_first[at])
}

fn item_of(request: Request) -> (Str, Str) { (request.building_id, request.item_id) }

spec fn is_latest(rows: [(Text, Request)], at: Int) -> Bool {
  every later in at + 1..rows.size { item_of(rows[later].1) != item_of(rows[at].1) }
}
