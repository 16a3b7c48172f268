// What a steward has to attend to. Their screen and their mail both go by this.
import ./access
import ./request { Request }
import ./state { State }

// The latest request for each of the steward's items in the running event, if there is one, and
// then what they have yet to switch back on from earlier events.
pub fn of(db: State, steward_id: Str) -> List<(Text, Request)> {
  claim every row in result { db.is_running(row.1.event_id) or db.is_left_off(row.0) }
  claim every id: Text {
    if db.is_left_off(id)
        and db.requests.row(id) is some(cut)
        and db.is_steward(steward_id, cut.building_id) {
      result.has((id, cut))
    }
  }

  (own, running_id) = (access.own_requests(db, steward_id), db.running_event()?.0)
  latest_by_item(own.filter(row => row.1.event_id == running_id)) + left_off(db, own)
}

// The cuts that have yet to be switched back on, from events that have ended.
pub fn left_off(db: State, requests: [(Text, Request)]) -> List<(Text, Request)> {
  proved require db.are_histories(requests)
  claim every row in result { requests.has(row) and db.is_left_off(row.0) }
  claim every row in requests {
    if db.is_left_off(row.0) { result.has(row) }
  }

  claim result.all_distinct(row => row.0)

  running_ids = db.running_ids()

  // A later request takes an old cut's place while it waits, and for good once it's answered.
  standing = latest_by_item(requests.filter(((_, request)) => match request.status {
    :asked => running_ids.has(request.event_id)
    :withdrawn(_) => false
    :declined(_) | :confirmed(_) | :restored(_, _) => true
  }))

  standing.filter(row => row.1.status is :confirmed(_) and not running_ids.has(row.1.event_id))
}

fn latest_by_item(oldest_first: [(Text, Request)]) -> List<(Text, Request)> {
  claim every row in result {
    any at in 0..oldest_first.size { oldest_first[at] == row and is_latest(oldest_first, at) }
  }

  claim every at in 0..oldest_first.size {
    if is_latest(oldest_first, at) { result.has(oldest_first[at]) }
  }

  claim result.all_distinct(row => item_of(row.1))

  var latest = Map<(Str, Str), Int>()
  for at, row in oldest_first {
    invariant every item, found in latest {
      0 <= found < at and item_of(oldest_first[found].1) == item
    }

    invariant every seen in 0..at {
      latest.get(item_of(oldest_first[seen].1)) is some(found) and seen <= found
    }

    latest[item_of(row.1)] = at
  }

  latest.values().map(at => oldest_first[at])
}

fn item_of(request: Request) -> (Str, Str) { (request.building_id, request.item_id) }

spec fn is_latest(rows: [(Text, Request)], at: Int) -> Bool {
  every later in at + 1..rows.size { item_of(rows[later].1) != item_of(rows[at].1) }
}
