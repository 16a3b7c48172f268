// How an event's requests measure up to its target.
import ../share/units { Kilowatts }
import ./request { Request }

// `unasked` is the part of the shortfall that would be left if every unanswered request came good.
pub data Tally {
  confirmed: Kilowatts,
  unanswered: Kilowatts,
  shortfall: Kilowatts,
  unasked: Kilowatts,
}

pub fn of(target: Kilowatts, requests: [Request]) -> Tally {
  claim result.confirmed
    == requests.sum(it => if it.status is :confirmed(_) { it.power } else { 0 })
  claim result.unanswered == requests.sum(it => if it.status is :asked { it.power } else { 0 })
  claim result.shortfall == max(0, target - result.confirmed)
  claim result.unasked == max(0, result.shortfall - result.unanswered)

  // The operator is never told that the generators are safe on the strength of a promise.
  claim if result.shortfall == 0 { result.confirmed >= target }

  confirmed = requests.filter(it => it.status is :confirmed(_)).sum(it => it.power)
  unanswered = requests.filter(it => it.status is :asked).sum(it => it.power)
  shortfall = max(0, target - confirmed)
  Tally { confirmed, unanswered, shortfall, unasked: max(0, shortfall - unanswered) }
}

pub fn leaving(requests: [Request], now: Moment) -> Kilowatts {
  claim result == requests.sum(it => if it.is_leaving(now) { it.power } else { 0 })

  // Whatever is leaving is still part of the savings.
  claim 0 <= result <= requests.sum(it => if it.status is :confirmed(_) { it.power } else { 0 })

  requests.filter(it => it.is_leaving(now)).sum(it => it.power)
}

// The part of the target that would be missing if every unanswered request came good, and every cut
// that's leaving were restored.
pub fn uncovered(target: Kilowatts, requests: [Request], now: Moment) -> Kilowatts {
  claim result == max(
    0,
    target
      - requests.sum(it => if it.status is :confirmed(_) and not it.is_leaving(now) {
        it.power
      } else {
        0
      })
      - requests.sum(it => if it.status is :asked { it.power } else { 0 }),
  )

  staying = requests.filter(it => it.status is :confirmed(_) and not it.is_leaving(now))
  max(0, target - staying.sum(it => it.power) - of(target, requests).unanswered)
}
