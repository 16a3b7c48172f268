// Chooses which cuts to release next.
import ../share/units { Kilowatts }
import ./credit { Energy }
import ./request { Request }
import ./turns { alphabetical }

// How long a cut is off before it's proposed, unless it's leaving anyway.
const shortest_turn = 1h

// An unreleased cut, with its building's name and all that it has given up, counting this event.
pub data Cut { id: Text, request: Request, building: Text, given_up: Energy }

// The sorts are stable, so any tie that's left goes to the earlier request.
pub fn propose(oldest_first: [Cut], target: Kilowatts, now: Moment) -> List<Cut> {
  claim every cut in result { oldest_first.has(cut) and is_ready(cut.request, now) }
  claim if oldest_first.all_distinct(it => it.id) { result.all_distinct(it => it.id) }

  // What it leaves meets the target. If it takes a cut that isn't leaving, then so do just the ones
  // that it leaves and that aren't leaving.
  claim result.is_empty() or power_of(oldest_first) - power_of(result) >= target
  claim result.all(it => it.request.is_leaving(now))
    or staying_power(oldest_first, now) - staying_power(result, now) >= target

  // It only passes over a cut that's ready if that can't be spared as well.
  claim every cut in oldest_first {
    if is_ready(cut.request, now) and not result.has(cut) {
      if cut.request.is_leaving(now) {
        power_of(oldest_first) - power_of(result) - cut.request.power < target
      } else {
        staying_power(oldest_first, now) - staying_power(result, now) - cut.request.power < target
      }
    }
  }

  leaving = oldest_first.filter(it => it.request.is_leaving(now))
  staying = oldest_first.filter(it => not it.request.is_leaving(now))
  by_due = leaving.sorted_by(it => it.request.due() else now)
  by_turn = staying
    .filter(it => it.request.status is :confirmed(off) and off.at + shortest_turn <= now)
    .sorted_by(it => (-it.given_up, alphabetical(it.building), -it.request.power.units))

  prove if oldest_first.all_distinct(it => it.id) { staying.all_distinct(it => it.id) }
  prove if staying.all_distinct(it => it.id) { by_turn.all_distinct(it => it.id) }
  first = each_that_fits(by_due, total(oldest_first) - target)
  second = each_that_fits(by_turn, total(staying) - target)
  prove every cut in first { oldest_first.has(cut) and cut.request.is_leaving(now) }
  prove every cut in second { oldest_first.has(cut) and not cut.request.is_leaving(now) }
  prove power_of(oldest_first) == power_of(by_due) + power_of(staying)
  prove staying_power(oldest_first, now) == power_of(staying)
  prove every cut in oldest_first {
    if cut.request.is_leaving(now) {
      by_due.has(cut)
    } else if is_ready(cut.request, now) {
      by_turn.has(cut)
    }
  }

  proof joining(oldest_first, first, second, now)
  first + second
}

// Goes down the line, and takes each cut that fits in what's left of `spare`.
fn each_that_fits(line: [Cut], spare: Kilowatts) -> List<Cut> {
  claim every cut in result { line.has(cut) }
  claim if line.all_distinct(it => it.id) { result.all_distinct(it => it.id) }
  claim result.is_empty() or power_of(result) <= spare
  claim power_of(result) <= power_of(line)
  claim every cut in line {
    result.has(cut) or power_of(result) + cut.request.power > spare
  }

  var taken = List<Cut>(), left = spare
  for done, cut in line {
    invariant left == spare - power_of(taken) and (taken.is_empty() or left >= 0)
    invariant power_of(taken) <= power_of(line[..done])

    // What's left only shrinks, so a cut that was passed over still doesn't fit.
    invariant every it in line[..done] { taken.has(it) or it.request.power > left }

    if cut.request.power > left { continue }
    taken.push(cut)
    left -= cut.request.power
  }

  taken
}

fn total(cuts: [Cut]) -> Kilowatts { cuts.sum(it => it.request.power) }

// This doesn't use `shortest_turn`, so that a slip there is noticed.
pub spec fn is_ready(request: Request, now: Moment) -> Bool {
  request.is_leaving(now) or (request.status is :confirmed(off) and off.at + 1h <= now)
}

pub spec fn power_of(cuts: [Cut]) -> Kilowatts { cuts.sum(it => it.request.power) }

pub spec fn staying_power(cuts: [Cut], now: Moment) -> Kilowatts {
  cuts.sum(it => if it.request.is_leaving(now) { 0 } else { it.request.power })
}

proof fn joining(cuts: [Cut], leaving: [Cut], staying: [Cut], now: Moment) {
  require every cut in leaving { cuts.has(cut) and cut.request.is_leaving(now) }
  require every cut in staying { cuts.has(cut) and not cut.request.is_leaving(now) }
  claim power_of(leaving + staying) == power_of(leaving) + power_of(staying)
  claim staying_power(leaving + staying, now) == power_of(staying)
  claim if cuts.all_distinct(it => it.id)
      and leaving.all_distinct(it => it.id)
      and staying.all_distinct(it => it.id) {
    (leaving + staying).all_distinct(it => it.id)
  }
}

pub proof fn taking_out(cuts: [Cut], taken: [Cut], now: Moment) {
  require cuts.all_distinct(it => it.id) and taken.all_distinct(it => it.id)
  require every cut in taken { cuts.has(cut) }
  claim cuts.sum(it => if taken.map(cut => cut.id).has(it.id) { 0 } else { it.request.power })
    == power_of(cuts) - power_of(taken)
  claim cuts.sum(it => if taken.map(cut => cut.id).has(it.id) or it.request.is_leaving(now) {
    0
  } else {
    it.request.power
  }) == staying_power(cuts, now) - staying_power(taken, now)

  chosen = cuts.filter(it => taken.map(cut => cut.id).has(it.id))
  prove every cut in chosen { taken.has(cut) }
  prove every cut in taken { chosen.has(cut) }
  prove is_permutation(chosen, taken)
  permutation_sum(chosen, taken, it => it.request.power.units)
  permutation_sum(chosen, taken, it => if it.request.is_leaving(now) {
    0
  } else {
    it.request.power.units
  })
}
