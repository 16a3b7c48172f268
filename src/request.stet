// A request to switch one item off during one event, and the steps that it can take.
import ../share/units { Hours, Power }

// Who took a step, and when.
pub data Stamp { user_id: Text, at: Moment }

pub type Status =
  | asked
  | withdrawn(Stamp)
  | declined(Stamp)
  | confirmed(Stamp)
  | restored(off: Stamp, on: Stamp)

// It has its own copy of the item's name, size and limit, so editing the item can't rewrite the
// past. A release isn't a status, since the cut goes on as it was until it's restored.
pub data Request {
  event_id: Text,
  building_id: Text,
  item_id: Text,
  item_name: Text,
  power: Power,
  asked_at: Moment,
  status: Status = :asked,
  limit: Hours? = none,
  released: Stamp? = none,
}

// Whether it's still waiting for its steward to answer it or to restore the item.
pub fn Request.is_open(self) -> Bool { @status is :asked | :confirmed(_) }

pub fn Request.was_confirmed(self) -> Bool { @status is :confirmed(_) | :restored(_, _) }

pub fn Request.is_unreleased_cut(self) -> Bool { @status is :confirmed(_) and @released is none }

// When the item has to be back on, if it's off and has a limit.
pub fn Request.due(self) -> Moment? {
  claim (result is not none) == (@status is :confirmed(_) and @limit is not none)
  claim if result is some(due) and @status is :confirmed(off) and @limit is some(hours) {
    due == off.at + Duration.from_ms(hours * 3_600_000)
  }

  :confirmed(off) = @status else return none
  off.at + 1h * try @limit
}

pub fn Request.is_overdue(self, now: Moment) -> Bool { @due() is some(due) and due <= now }

pub fn Request.is_released_or_due(self, now: Moment) -> Bool {
  @released is not none or @is_overdue(now)
}

// How long before a cut is due the operator starts to look for cover.
const notice = 30m

// Whether it's a cut that still counts, but that can't be counted on for much longer.
pub fn Request.is_leaving(self, now: Moment) -> Bool {
  // The other claims call this too, so only this one would notice a mistake in it.
  claim result
    == (@status is :confirmed(off)
      and (@released is not none or (@limit is some(hours) and off.at + 1h * hours <= now + 30m)))

  @status is :confirmed(_) and @is_released_or_due(now + notice)
}

pub type Party = operator | steward

// Returns who may take this step, or none if nobody may. The step has to carry `stamp`.
pub fn who_may_step(from: Status, to: Status, stamp: Stamp) -> Party? {
  // An answer is never the operator's to give, and a cut that's over never starts counting again.
  claim if to is :confirmed(_) | :declined(_) | :restored(_, _) { result != some(:operator) }
  claim if from is :declined(_) | :withdrawn(_) | :restored(_, _) { result is none }

  match from {
    :asked if to == :withdrawn(stamp) => :operator
    :asked if to == :confirmed(stamp) or to == :declined(stamp) => :steward
    :confirmed(off) if to == :restored(off, stamp) => :steward
    else => none
  }
}

pub fn latest_by_item(oldest_first: [(Text, Request)]) -> List<(Text, Request)> {
  claim every row in result {
    any at in 0..oldest_first.size { oldest_first[at] == row and is_latest(oldest_first, at) }
  }

  claim every at in 0..oldest_first.size {
    if is_latest(oldest_first, at) { result.has(oldest_first[at]) }
  }

  claim result.all_distinct(row => item_of(row.1))

  var latest = Map<(Str, Str), Int>()
  for at, row in oldest_first {
    invariant every item, found in latest {
      0 <= found < at and item_of(oldest_first[found].1) == item
    }

    invariant every seen in 0..at {
      latest.get(item_of(oldest_first[seen].1)) is some(found) and seen <= found
    }

    latest[item_of(row.1)] = at
  }

  latest.values().map(at => oldest_first[at])
}

fn item_of(request: Request) -> (Str, Str) { (request.building_id, request.item_id) }

spec fn is_latest(rows: [(Text, Request)], at: Int) -> Bool {
  every later in at + 1..rows.size { item_of(rows[later].1) != item_of(rows[at].1) }
}
