// What a steward has to attend to. Their screen and their mail both go by this.
import ./access
import ./request { Request }
import ./state { State }

// The latest request for each of the steward's items in the running event, if there is one, and
// then what they have yet to switch back on from earlier events.
pub fn of(db: State, steward_id: Str) -> List<(Text, Request)> {
  (own, running_id) = (access.own_requests(db, steward_id), db.running_event()?.0)
  latest_by_item(own.filter(row => row.1.event_id == running_id)) + left_off(db, own)
}

// The cuts that have yet to be switched back on, from events that have ended. `requests` has all of
// some buildings' requests, and each building's are oldest first.
pub fn left_off(db: State, requests: [(Text, Request)]) -> List<(Text, Request)> {
  running_id = db.running_event()?.0

  // A later request takes an old cut's place while it waits, and for good once it's answered.
  standing = latest_by_item(requests.filter(((_, request)) => match request.status {
    :asked => request.event_id == running_id
    :withdrawn(_) => false
    :declined(_) | :confirmed(_) | :restored(_, _) => true
  }))

  standing.filter(row => row.1.status is :confirmed(_) and row.1.event_id != running_id)
}

// What the steward has yet to switch back on from one event. The next may be running by now.
pub fn left_off_from(db: State, steward_id: Str, event_id: Str) -> List<(Text, Request)> {
  left_off(db, access.own_requests(db, steward_id))
    .filter(((_, cut)) => cut.event_id == event_id and not db.is_in_use(cut.item_id))
}

// The steward's requests that were called off by one withdrawal, or by the end of one event.
// `cause_id` is that request's id, or that event's.
pub fn called_off(db: State, steward_id: Str, cause_id: Str) -> List<(Text, Request)> {
  // However late the news comes, it never has them switch on something that the campus needs off.
  claim every row in result {
    every id: Text {
      not (db.is_running(id) and db.is_asked_or_off(id, row.1.item_id))
    }
  }

  access.own_requests(db, steward_id).filter(((id, request)) => {
    (id == cause_id or (request.event_id == cause_id and request.status is :asked))
      and not db.is_in_use(request.item_id)
  })
}

// Which of these cuts the steward may be told to switch back on, while the event is still running.
pub fn to_switch_on(db: State, steward_id: Str, ids: [Text], now: Moment) -> List<(Text, Request)> {
  // However late the news comes, it's of their own cut, which is still off and is released or due.
  claim every row in result {
    ids.has(row.0) and db.requests.row(row.0) == row.1 and may_switch_on(db, steward_id, row.1, now)
  }

  claim every id in ids {
    if db.requests.row(id) is some(cut) and may_switch_on(db, steward_id, cut, now) {
      result.any(row => row.0 == id)
    }
  }

  still_off(db, steward_id, ids).filter(row => row.1.is_released_or_due(now))
}

spec fn may_switch_on(db: State, steward_id: Str, cut: Request, now: Moment) -> Bool {
  db.is_steward(steward_id, cut.building_id)
    and db.is_running(cut.event_id)
    and cut.status is :confirmed(off)
    and (cut.released is not none or (cut.limit is some(hours) and off.at + 1h * hours <= now))
}

// Which of these are the steward's, and are off in the running event.
pub fn still_off(db: State, steward_id: Str, ids: [Text]) -> List<(Text, Request)> {
  ids.filter_map(id => db.requests.get(id).map(cut => (id, cut))).filter(((_, cut)) => {
    cut.status is :confirmed(_)
      and db.is_running(cut.event_id)
      and db.is_steward(steward_id, cut.building_id)
  })
}

fn latest_by_item(oldest_first: [(Text, Request)]) -> List<(Text, Request)> {
  var latest = Map<Text, (Text, Request)>()
  for row in oldest_first { latest[row.1.item_id] = row }
  latest.values()
}
