// How much was confirmed off at each moment of an event, and what the target was.
part timeline_rules

import ../share/units { Kilowatts }
import ./request { Request }
import ./state { Event }

// From `at` until the next step, this much was off, or was the target.
pub data Step { at: Moment, power: Kilowatts }

data Spell { from: Moment, to: Moment, power: Kilowatts }
data Change { at: Moment, rise: Kilowatts }

pub fn steps(oldest_first: [Request], end: Moment) -> List<Step> {
  claim are_steps_of(result, oldest_first, end)

  running_totals(changes_in(spells_off(oldest_first, end), end))
}

pub fn peak(oldest_first: [Request], end: Moment) -> Kilowatts {
  claim is_peak_of(result, oldest_first, end)

  drawn = steps(oldest_first, end)
  proof steps_are_true(drawn, oldest_first, end)
  drawn.map(step => step.power).max() else 0
}

pub fn targets(event: Event, end: Moment) -> List<Step> {
  claim are_targets_of(result, event, end)

  running_totals(changes_in(spells_in_force(event, end), end))
}

// For how long less was off than the target that was then in force.
pub fn time_short(event: Event, oldest_first: [Request], end: Moment) -> Duration {
  claim is_time_short(result, event, oldest_first, end)

  needed = spells_in_force(event, end).map(it => Spell { ..it, power: -it.power })
  margins = running_totals(changes_in(spells_off(oldest_first, end) + needed, end))
  prove every time: Moment {
    if time < end {
      drawn_at(margins, time) == off_at(oldest_first, time) - needed_at(event, time)
    }
  }

  time_below_zero(margins, event.started, end)
}

fn time_below_zero(drawn: [Step], start: Moment, end: Moment) -> Duration {
  proved require drawn.strictly_sorted((a, b) => a.at < b.at) and drawn.all(step => step.at < end)
  claim result.micros() == moments_where(start, end, time => drawn_at(drawn, time) < 0)

  if end <= start { return 0s }
  var total = 0s, until = end
  for at, step in reverse drawn {
    invariant until == if at < drawn.size { max(drawn[at].at, start) } else { end }
    invariant total.micros() == moments_where(until, end, time => drawn_at(drawn, time) < 0)

    from = max(step.at, start)

    // The height doesn't change from here to `until`, so all of that time counts or none of it
    // does.
    proof a_step_holds_until_the_next(drawn, at)

    // So this stretch adds to the time that's been counted after it.
    proof adding_a_stretch(from, until, end, step.power < 0, time => drawn_at(drawn, time) < 0)
    if step.power < 0 { total += until - from }
    until = from
  }

  proof adding_a_stretch(start, until, end, false, time => drawn_at(drawn, time) < 0)
  total
}

// If the clock was set back between two changes, the second counts from the time of the first.
fn spells_in_force(event: Event, end: Moment) -> List<Spell> {
  claim every spell in result { spell.from < spell.to <= end }
  claim every time: Moment {
    if time < end { covered_at(result, time) == needed_at(event, time) }
  }

  var spells = List<Spell>(), from = event.started
  for done, earlier in event.earlier_targets {
    // `from` is the first moment of the event at which all the targets so far had been replaced.
    invariant from >= event.started
    invariant every time: Moment {
      if event.started <= time < end {
        (time < from) == any i in 0..done { time < event.earlier_targets[i].until }
      }
    }

    invariant every time: Moment {
      if time < end {
        covered_at(spells, time) == if time < from { needed_at(event, time) } else { 0 }
      }
    }

    to = min(earlier.until, end)
    if from < to { spells.push(Spell { from, to, power: earlier.target }) }
    from = max(from, to)
  }

  if from < end { spells.push(Spell { from, to: end, power: event.target }) }
  spells
}

// If the clock was set back, an item's second cut may seem to begin before its first was over. It
// then counts from the end of the first, so that the item isn't counted twice at once.
fn spells_off(oldest_first: [Request], end: Moment) -> List<Spell> {
  claim every spell in result { spell.from < spell.to <= end }
  claim every time: Moment {
    if time < end { covered_at(result, time) == off_at(oldest_first, time) }
  }

  var spells = List<Spell>(), counted_until = Map<Str, Moment>()
  for at, request in oldest_first {
    // The spells so far cover just what the requests so far had off.
    invariant every time: Moment {
      if time < end { covered_at(spells, time) == off_at(oldest_first[..at], time) }
    }

    invariant every id: Text {
      every time: Moment {
        if time < end {
          (counted_until.get(id) is some(until) and time < until)
            == is_unrestored(oldest_first[..at], id, time)
        }
      }
    }

    (confirmed_at, to) = match request.status {
      :confirmed(off) => (off.at, end)
      :restored(off, on) => (off.at, min(on.at, end))
      else => continue
    }

    earlier = counted_until.get(request.item_id)
    from = max(confirmed_at, earlier else confirmed_at)
    if from < to { spells.push(Spell { from, to, power: request.power }) }
    counted_until[request.item_id] = max(to, earlier else to)
  }

  spells
}

fn changes_in(spells: [Spell], end: Moment) -> List<Change> {
  proved require every spell in spells { spell.from < spell.to <= end }
  claim result.strictly_sorted((a, b) => a.at < b.at) and result.all(change => change.at < end)
  claim every time: Moment {
    if time < end { risen_by(result, time) == covered_at(spells, time) }
  }

  var rises = Map<Moment, Kilowatts>()
  for done, spell in spells {
    invariant every at, _ in rises { at < end }
    invariant every time: Moment {
      if time < end {
        rises.entry_list().sum(it => if it.key <= time { it.value } else { 0 })
          == covered_at(spells[..done], time)
      }
    }

    rises.get_or_insert(spell.from, 0) += spell.power
    if spell.to < end { rises.get_or_insert(spell.to, 0) -= spell.power }
  }

  rises.map((at, rise) => Change { at, rise }).sorted_by(change => change.at)
}

fn running_totals(changes: [Change]) -> List<Step> {
  proved require changes.strictly_sorted((a, b) => a.at < b.at)
  claim result.size == changes.size and every i in 0..changes.size { result[i].at == changes[i].at }
  claim every time: Moment { drawn_at(result, time) == risen_by(changes, time) }

  var found = List<Step>(), power: Kilowatts = 0
  for done, change in changes {
    // Each change is later than those before it, so its step leaves the earlier ones as they are.
    invariant every time: Moment { drawn_at(found, time) == risen_by(changes[..done], time) }
    invariant power == changes[..done].sum(it => it.rise)

    power += change.rise
    found.push(Step { at: change.at, power })
  }

  found
}
