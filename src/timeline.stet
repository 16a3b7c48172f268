// How much was confirmed off at each moment of an event.
import ../share/units { Kilowatts }
import ./credit { time_off }
import ./request { Request }

// From `at` until the next step, this much was off.
pub data Step { at: Moment, power: Kilowatts }

pub fn steps(requests: [Request], end: Moment) -> List<Step> {
  var changes = Map<Moment, Kilowatts>()
  for request in requests {
    (from, to) = time_off(request, end) else continue
    changes.get_or_insert(from, 0) += request.power
    if to < end { changes.get_or_insert(to, 0) -= request.power }
  }

  var found = List<Step>(), power: Kilowatts = 0
  for at in changes.keys().sorted() {
    power += changes.get(at) else never
    found.push(Step { at, power })
  }

  found
}
