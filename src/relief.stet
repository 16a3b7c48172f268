// Chooses which cuts to release next.
import ../share/units { Kilowatts }
import ./credit { Energy }
import ./request { Request }
import ./turns { alphabetical }

// How long a cut is off before it's proposed, unless it's leaving anyway.
const shortest_turn = 1h

// An unreleased cut, with its building's name and all that it has given up, counting this event.
pub data Cut { id: Text, request: Request, building: Text, given_up: Energy }

// The sorts are stable, so any tie that's left goes to the earlier request.
pub fn propose(oldest_first: [Cut], target: Kilowatts, now: Moment) -> List<Cut> {
  leaving = oldest_first.filter(it => it.request.is_leaving(now))
  staying = oldest_first.filter(it => not it.request.is_leaving(now))
  by_due = leaving.sorted_by(it => it.request.due() else now)
  by_turn = staying
    .filter(it => it.request.status is :confirmed(off) and off.at + shortest_turn <= now)
    .sorted_by(it => (-it.given_up, alphabetical(it.building), -it.request.power.units))

  each_that_fits(by_due, total(oldest_first) - target)
    + each_that_fits(by_turn, total(staying) - target)
}

// Goes down the line, and takes each cut that fits in what's left of `spare`.
fn each_that_fits(line: [Cut], spare: Kilowatts) -> List<Cut> {
  var taken = List<Cut>(), left = spare
  for cut in line {
    if cut.request.power > left { continue }
    taken.push(cut)
    left -= cut.request.power
  }

  taken
}

fn total(cuts: [Cut]) -> Kilowatts { cuts.sum(it => it.request.power) }
