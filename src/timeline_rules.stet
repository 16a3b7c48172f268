// What a report's steps, peak and time short have to be, in terms of its event and its requests.
part of timeline

// The steps are in order, and at every moment before the end they show just what was off.
pub spec fn are_steps_of(drawn: [Step], oldest_first: [Request], end: Moment) -> Bool {
  drawn.strictly_sorted((a, b) => a.at < b.at)
    and drawn.all(step => step.at < end)
    and every time: Moment {
      if time < end { drawn_at(drawn, time) == off_at(oldest_first, time) }
    }
}

// No more was ever off at once, and that much really was.
pub spec fn is_peak_of(most: Kilowatts, oldest_first: [Request], end: Moment) -> Bool {
  is_never_passed = every time: Moment {
    if time < end { off_at(oldest_first, time) <= most }
  }

  is_reached = any time: Moment { time < end and off_at(oldest_first, time) == most }
  is_never_passed and (most == 0 or is_reached)
}

// At every moment before the end, the steps show the target that was then in force.
pub spec fn are_targets_of(drawn: [Step], event: Event, end: Moment) -> Bool {
  drawn.strictly_sorted((a, b) => a.at < b.at)
    and drawn.all(step => step.at < end)
    and every time: Moment {
      if time < end { drawn_at(drawn, time) == needed_at(event, time) }
    }
}

// It counts each microsecond of the event in which less was off than the target then in force.
pub spec fn is_time_short(
  length: Duration,
  event: Event,
  oldest_first: [Request],
  end: Moment,
) -> Bool {
  length.micros()
    == moments_where(event.started, end, time => off_at(oldest_first, time) < event.target_at(time))
}

spec fn moments_where(from: Moment, to: Moment, is_so: fn(Moment) -> Bool) -> Int {
  range_list(from.micros(), to.micros())
    .count(n => Moment.checked_from_micros(n) is some(time) and is_so(time))
}

spec fn needed_at(event: Event, time: Moment) -> Kilowatts {
  if time < event.started { 0 } else { event.target_at(time) }
}

// The cuts that had been confirmed by `time` and not yet restored. One doesn't count while an
// earlier cut of the same item is unrestored, so no item counts twice.
spec fn off_at(oldest_first: [Request], time: Moment) -> Kilowatts {
  claim result >= 0

  last = oldest_first.last() else return 0
  earlier = oldest_first[..oldest_first.size - 1]
  counts = is_off(last, time) and not is_unrestored(earlier, last.item_id, time)
  off_at(earlier, time) + if counts { last.power } else { 0 }
}

spec fn is_off(request: Request, time: Moment) -> Bool {
  match request.status {
    :confirmed(off) => off.at <= time
    :restored(off, on) => off.at <= time < on.at
    else => false
  }
}

spec fn is_unrestored(requests: [Request], item_id: Str, time: Moment) -> Bool {
  any it in requests {
    it.item_id == item_id
      and (it.status is :confirmed(_) or (it.status is :restored(_, on) and time < on.at))
  }
}

// The height of the last step that's no later than `time`.
spec fn drawn_at(drawn: [Step], time: Moment) -> Kilowatts {
  claim result == 0 or any step in drawn { step.power == result }

  last = drawn.last() else return 0
  if last.at <= time { last.power } else { drawn_at(drawn[..drawn.size - 1], time) }
}

// However the clock has jumped, a peak is never more than the items that were cut could give.
// `items` has an id and a size for each of them.
pub proof fn a_peak_counts_no_item_twice(
  most: Kilowatts,
  requests: [Request],
  end: Moment,
  items: [(Text, Kilowatts)],
) {
  require is_peak_of(most, requests, end) and has_each_cut(items, requests)
  claim most <= items.sum(item => item.1)

  prove every time: Moment { off_at(requests, time) <= items.sum(item => item.1) } by {
    only_unrestored_items_count(requests, time, items)
  }
}

spec fn has_each_cut(items: [(Text, Kilowatts)], requests: [Request]) -> Bool {
  items.all(item => item.1 >= 0) and every it in requests {
    if it.status is :confirmed(_) | :restored(_, _) {
      any item in items { item.0 == it.item_id and item.1 >= it.power }
    }
  }
}

// ## For the proofs

spec fn covered_at(spells: [Spell], time: Moment) -> Kilowatts {
  spells.sum(it => if it.from <= time < it.to { it.power } else { 0 })
}

spec fn risen_by(changes: [Change], time: Moment) -> Kilowatts {
  changes.sum(it => if it.at <= time { it.rise } else { 0 })
}

proof fn steps_are_true(drawn: [Step], oldest_first: [Request], end: Moment) {
  require are_steps_of(drawn, oldest_first, end)
  claim every step in drawn {
    step.at < end and step.power == off_at(oldest_first, step.at)
  }
}

proof fn a_step_holds_until_the_next(drawn: [Step], at: Int) {
  require drawn.strictly_sorted((a, b) => a.at < b.at) and 0 <= at < drawn.size
  claim every time: Moment {
    if drawn[at].at <= time and (at + 1 == drawn.size or time < drawn[at + 1].at) {
      drawn_at(drawn, time) == drawn[at].power
    }
  }

  if at + 1 < drawn.size { a_step_holds_until_the_next(drawn[..drawn.size - 1], at) }
}

// A stretch in which `is_so` doesn't change adds all of its length to the count, or none of it.
proof fn adding_a_stretch(
  from: Moment,
  until: Moment,
  end: Moment,
  counts: Bool,
  is_so: fn(Moment) -> Bool,
) {
  require from <= until <= end and every time: Moment {
    if from <= time < until { is_so(time) == counts }
  }

  claim moments_where(from, end, is_so)
    == moments_where(until, end, is_so) + if counts { until.micros() - from.micros() } else { 0 }
}

spec fn share_of(item: (Text, Kilowatts), requests: [Request], time: Moment) -> Int {
  if is_unrestored(requests, item.0, time) { item.1.units } else { 0 }
}

proof fn only_unrestored_items_count(
  requests: [Request],
  time: Moment,
  items: [(Text, Kilowatts)],
) {
  require has_each_cut(items, requests)
  claim off_at(requests, time).units <= items.sum(item => share_of(item, requests, time))

  last = requests.last() else return
  earlier = requests[..requests.size - 1]
  only_unrestored_items_count(earlier, time, items)
  sum_le(items, it => share_of(it, earlier, time), it => share_of(it, requests, time))
  at = items.find_where(item => item.0 == last.item_id and item.1 >= last.power) else return
  sum_le(items.without(at), it => share_of(it, earlier, time), it => share_of(it, requests, time))
  sum_without(items, at, it => share_of(it, earlier, time))
  sum_without(items, at, it => share_of(it, requests, time))
}
