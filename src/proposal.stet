// Chooses which items to ask for next.
import ../share/units { Hours, Kilowatts, Power }
import ./credit { Energy }
import ./turns { alphabetical }

// An item that could be asked for, with its building's name and credit.
pub data Candidate {
  item_id: Text,
  item: Text,
  power: Power,
  building: Text,
  credit: Energy,
  limit: Hours? = none,
}

pub data Division { chosen: List<Candidate>, later: List<Candidate>, resting: List<Candidate> }

// Puts each candidate in one of three lists. Those that are resting are never chosen.
pub fn divide(candidates: [Candidate], resting_ids: Set<Text>, gap: Kilowatts) -> Division {
  proved require has_no_repeats(candidates)
  claim has_no_repeats(result.chosen)
    and has_no_repeats(result.later)
    and has_no_repeats(result.resting)
  claim every it in result.chosen { candidates.has(it) }
  claim every it in result.later { candidates.has(it) }
  claim every it in result.resting { candidates.has(it) }
  claim every id: Text {
    has_item(result.resting, id) == (has_item(candidates, id) and resting_ids.has(id))
  }

  claim every id: Text {
    (has_item(result.chosen, id) or has_item(result.later, id))
      == (has_item(candidates, id) and not resting_ids.has(id))
  }

  claim every id: Text {
    not (has_item(result.chosen, id) and has_item(result.later, id))
  }

  claim is_in_turn(result.chosen + result.later)
  claim result.chosen.sum(it => it.power) >= gap or result.later.is_empty()
  claim result.chosen.is_empty()
    or result.chosen[..result.chosen.size - 1].sum(it => it.power) < gap

  line = line_up(candidates.filter(it => not resting_ids.has(it.item_id)))
  chosen = choose(line, gap)
  chosen_ids = Set.of(chosen.map(it => it.item_id))
  Division {
    chosen,
    later: line.filter(it => not chosen_ids.has(it.item_id)),
    resting: candidates.filter(it => resting_ids.has(it.item_id)),
  }
}

pub spec fn has_item(candidates: [Candidate], id: Str) -> Bool {
  any it in candidates { it.item_id == id }
}

pub proof fn joining(a: [Candidate], b: [Candidate]) {
  require has_no_repeats(a) and has_no_repeats(b)
  require every id: Text { not (has_item(a, id) and has_item(b, id)) }
  claim has_no_repeats(a + b)
  claim every id: Text { has_item(a + b, id) == (has_item(a, id) or has_item(b, id)) }

  prove every it in a { has_item(a, it.item_id) and not has_item(b, it.item_id) }
}

// Within a building the largest items come first, so that its steward has few switches to walk to.
pub fn line_up(candidates: [Candidate]) -> List<Candidate> {
  claim is_permutation(result, candidates)
  claim is_in_turn(result)

  candidates.sorted_by(it => (it.credit, alphabetical(it.building), -it.power.units))
}

pub spec fn is_in_turn(line: [Candidate]) -> Bool {
  every i in 0..line.size {
    every j in i..line.size { line[i].credit <= line[j].credit }
  }
}

pub spec fn has_no_repeats(candidates: [Candidate]) -> Bool {
  candidates.all_distinct(it => it.item_id)
}

// Takes items from the front of the line until they cover `gap`.
pub fn choose(line: [Candidate], gap: Kilowatts) -> List<Candidate> {
  proved require is_in_turn(line)
  claim every asked in result { line.has(asked) }
  claim if has_no_repeats(line) { has_no_repeats(result) }
  claim is_in_turn(result)

  // It asks for enough, or else for everything. Without its last item it wouldn't be enough.
  claim result.sum(it => it.power) >= gap or result == line
  claim result.is_empty() or result[..result.size - 1].sum(it => it.power) < gap

  // No building is asked while one that has given up less still has something to give.
  claim every asked in result {
    every other in line {
      if other.credit < asked.credit { result.has(other) }
    }
  }

  if gap <= 0 { return [] }
  last = first_to_cover(line, gap) else return line
  line[..last] + [smallest_that_covers(line[last..], gap - total(line[..last]))]
}

// The last building needn't stop its chiller if its lights would do.
fn smallest_that_covers(rest: [Candidate], gap: Kilowatts) -> Candidate {
  require rest.size > 0 and rest[0].power >= gap
  claim result.power >= gap and result.credit == rest[0].credit and rest.has(result)

  rest.last_where(it => is_same_turn(it, rest[0]) and it.power >= gap) else rest[0]
}

fn is_same_turn(a: Candidate, b: Candidate) -> Bool {
  a.credit == b.credit and a.building == b.building
}

fn total(candidates: [Candidate]) -> Kilowatts { candidates.sum(it => it.power) }

// The position of the item that brings the running total up to `gap`.
fn first_to_cover(line: [Candidate], gap: Kilowatts) -> Size? {
  require gap > 0
  claim if result is some(at) {
    at < line.size and total(line[..at]) < gap <= total(line[..at]) + line[at].power
  } else {
    total(line) < gap
  }

  var covered: Kilowatts = 0
  for at, candidate in line {
    covered += candidate.power
    if covered >= gap { return at }
  }

  none
}
