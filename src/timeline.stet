// How much was confirmed off at each moment of an event.
import ../share/units { Kilowatts }
import ./request { Request }

// From `at` until the next step, this much was off.
pub data Step { at: Moment, power: Kilowatts }

data Spell { from: Moment, to: Moment, power: Kilowatts }
data Change { at: Moment, rise: Kilowatts }

pub fn steps(oldest_first: [Request], end: Moment) -> List<Step> {
  running_totals(changes_in(spells_off(oldest_first, end), end))
}

pub fn peak(oldest_first: [Request], end: Moment) -> Kilowatts {
  steps(oldest_first, end).map(step => step.power).max() else 0
}

// If the clock was set back, an item's second cut may seem to begin before its first was over. It
// then counts from the end of the first, so that the item isn't counted twice at once.
fn spells_off(oldest_first: [Request], end: Moment) -> List<Spell> {
  var spells = List<Spell>(), counted_until = Map<Str, Moment>()
  for request in oldest_first {
    (confirmed_at, to) = match request.status {
      :confirmed(off) => (off.at, end)
      :restored(off, on) => (off.at, min(on.at, end))
      else => continue
    }

    earlier = counted_until.get(request.item_id)
    from = max(confirmed_at, earlier else confirmed_at)
    if from < to { spells.push(Spell { from, to, power: request.power }) }
    counted_until[request.item_id] = max(to, earlier else to)
  }

  spells
}

fn changes_in(spells: [Spell], end: Moment) -> List<Change> {
  var rises = Map<Moment, Kilowatts>()
  for spell in spells {
    rises.get_or_insert(spell.from, 0) += spell.power
    if spell.to < end { rises.get_or_insert(spell.to, 0) -= spell.power }
  }

  rises.map((at, rise) => Change { at, rise }).sorted_by(change => change.at)
}

fn running_totals(changes: [Change]) -> List<Step> {
  var found = List<Step>(), power: Kilowatts = 0
  for change in changes {
    power += change.rise
    found.push(Step { at: change.at, power })
  }

  found
}
