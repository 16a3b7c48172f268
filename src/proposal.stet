// Chooses which items to ask for next.
import ../share/units { Kilowatts, Power }
import ./credit { Energy }

// An item that could be asked for, with its building's name and credit.
pub data Candidate { item_id: Text, item: Text, power: Power, building: Text, credit: Energy }

// Within a building the largest items come first, so that its steward has few switches to walk to.
pub fn line_up(candidates: [Candidate]) -> List<Candidate> {
  claim is_permutation(result, candidates)
  claim is_in_turn(result)

  candidates.sorted_by(it => (it.credit, it.building[..], -it.power.units))
}

pub spec fn is_in_turn(line: [Candidate]) -> Bool {
  every i in 0..line.size {
    every j in i..line.size { line[i].credit <= line[j].credit }
  }
}

// Takes items from the front of the line until they cover `gap`.
pub fn choose(line: [Candidate], gap: Kilowatts) -> List<Candidate> {
  proved require is_in_turn(line)
  claim every asked in result { line.has(asked) }

  // It asks for enough, or else for everything. Without its last item it wouldn't be enough.
  claim result.sum(it => it.power) >= gap or result == line
  claim result.is_empty() or result[..result.size - 1].sum(it => it.power) < gap

  // No building is asked while one that has given up less still has something to give.
  claim every asked in result {
    every other in line {
      if other.credit < asked.credit { result.has(other) }
    }
  }

  if gap <= 0 { return [] }
  last = first_to_cover(line, gap) else return line
  line[..last] + [smallest_that_covers(line[last..], gap - total(line[..last]))]
}

// The last building needn't stop its chiller if its lights would do.
fn smallest_that_covers(rest: [Candidate], gap: Kilowatts) -> Candidate {
  require rest.size > 0 and rest[0].power >= gap
  claim result.power >= gap and result.credit == rest[0].credit and rest.has(result)

  rest.last_where(it => is_same_turn(it, rest[0]) and it.power >= gap) else rest[0]
}

fn is_same_turn(a: Candidate, b: Candidate) -> Bool {
  a.credit == b.credit and a.building == b.building
}

fn total(candidates: [Candidate]) -> Kilowatts { candidates.sum(it => it.power) }

// The position of the item that brings the running total up to `gap`.
fn first_to_cover(line: [Candidate], gap: Kilowatts) -> Size? {
  require gap > 0
  claim if result is some(at) {
    at < line.size and total(line[..at]) < gap <= total(line[..at]) + line[at].power
  } else {
    total(line) < gap
  }

  var covered: Kilowatts = 0
  for at, candidate in line {
    covered += candidate.power
    if covered >= gap { return at }
  }

  none
}
