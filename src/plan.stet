// What the operator should do next: whom to ask, and whom to chase.
part plan_rules

import server/backend { Now, Staff, User }
import ../share/units { Hours, KilowattHours, Kilowatts }
import ./access { Viewer }
import ./buildings
import ./credit
import ./proposal { Candidate, Division, has_item, has_no_repeats }
import ./request { Request }
import ./roles { Role }
import ./shown_request { ShownRequest, show_request }
import ./state { Event, State }
import ./tally
import ./turns { Standing }

// The least that an item stays out of proposals once it's withdrawn or restored. Without that, the
// app would at once propose the very item that someone has just taken off the table.
const rest = 1h

pub data Offer { key id: Text, name: Text, power: Kilowatts, limit: Hours? = none }
pub data Turn { key building: Text, credit: KilowattHours, items: List<Offer> }
pub data Unanswered { request: ShownRequest, stewards: Text? }

pub data Plan {
  proposed: List<Turn>,
  later: List<Turn>,
  resting: List<Turn>,
  lacking: Kilowatts,  // what would still be missing if the whole proposal came good
  unanswered: List<Unanswered>,
}

export query next(staff: Staff, db: State, now: Now) -> Plan? {
  claim if staff.role >= Role.operator.rank() and db.has_each_requests_building() { succeeds }
  claim if succeeds {
    (result is none) == every id: Text { not db.is_running(id) }
  }

  claim if succeeds and result is some(plan) {
    db.running_event() is some((id, event))
      and offers_just_what_can_be_asked(plan, db, id, now)
      and is_true_to_the_rows(plan, db)
      and goes_by_turn(plan, db)
      and covers_the_gap(plan, gap_in(db, id, event, now))
      and (staff.role < Role.operator.rank() or are_the_unanswered(plan.unanswered, db, id))
  }

  viewer = access.viewer(db, User.of_staff(staff))
  (event_id, event) = try access.running_event(db, viewer)
  plan_for(db, viewer, event_id, event, now)
}

fn plan_for(db: State, viewer: Viewer, event_id: Str, event: Event, now: Moment) -> Plan {
  claim if viewer.is_operator and db.has_each_requests_building() { succeeds }
  claim if succeeds { offers_just_what_can_be_asked(result, db, event_id, now) }
  claim if succeeds { is_true_to_the_rows(result, db) }
  claim if succeeds { goes_by_turn(result, db) }
  claim if succeeds { covers_the_gap(result, gap_in(db, event_id, event, now)) }
  claim if viewer.is_operator and succeeds { are_the_unanswered(result.unanswered, db, event_id) }

  requests = access.event_requests_for_totals(db, viewer, event_id)
  resting_ids = Set.of(requests.filter(it => is_resting(it, now)).map(it => it.item_id))
  askable = askable_among(db, event_id, listed_items(db, viewer), now)

  gap = tally.uncovered(event.target, requests, now)
  Division { chosen, later, resting } = proposal.divide(askable, resting_ids, gap)
  plan = Plan {
    proposed: by_building(chosen),
    later: by_building(later),
    resting: by_building(resting),
    lacking: max(0, gap - chosen.sum(it => it.power)),
    unanswered: unanswered(db, viewer, event_id, now),
  }

  proof shows_truly(db, chosen, plan.proposed)
  proof shows_truly(db, later, plan.later)
  proof shows_truly(db, resting, plan.resting)
  proof keeps_turns(db, chosen + later, offers(plan.proposed) + offers(plan.later))
  plan
}

fn is_resting(request: Request, now: Moment) -> Bool {
  match request.status {
    :withdrawn(step) => now < step.at + rest
    :restored(off, on) => now < on.at + max(rest, on.at - off.at)
    else => false
  }
}

// The items of every building that has someone to answer for it.
fn listed_items(db: State, viewer: Viewer) -> List<Candidate> {
  claim if viewer.is_operator { succeeds }
  claim if succeeds { has_no_repeats(result) and are_as_listed(db, result) }
  claim if succeeds {
    every id: Text { has_item(result, id) == db.has_steward_for(id) }
  }

  standings = turns.standings(db, viewer)
  var listed = List<Candidate>()
  for at, standing in standings {
    invariant every id: Text {
      has_item(listed, id)
        == (db.has_steward_for(id) and any i in 0..at { is_in(db, id, standings[i].id) })
    }

    if standing.building.steward_ids.is_empty() { continue }
    own = items_of(db, viewer, standing)
    proof proposal.joining(listed, own)
    listed.append(own)
  }

  listed
}

fn items_of(db: State, viewer: Viewer, standing: Standing) -> List<Candidate> {
  proved require db.buildings.row(standing.id) == standing.building
  proved require standing.credit == turns.given_up(db, standing.id)
  claim if viewer.is_operator { succeeds }
  claim if succeeds { has_no_repeats(result) and are_as_listed(db, result) }
  claim if succeeds {
    every id: Text { has_item(result, id) == is_in(db, id, standing.id) }
  }

  access.items(db, viewer, standing.id).map(((item_id, item)) => Candidate {
    item_id,
    item: item.name,
    power: item.power,
    building: standing.building.name,
    credit: standing.credit,
    limit: item.limit,
  })
}

fn askable_among(
  db: State,
  event_id: Str,
  candidates: [Candidate],
  now: Moment,
) -> List<Candidate> {
  claim every candidate in result {
    if db.items.get(candidate.item_id)?.essential_until is some(until) { until <= now }
  }

  claim identical(result, candidates.filter(it => db.is_free(event_id, it.item_id, now)))

  candidates.filter(it => {
    db.items.get(it.item_id) is some(item)
      and not item.is_essential(now)
      and not db.has_open_request(event_id, it.item_id)
  })
}

// A building's candidates are already next to each other.
fn by_building(candidates: [Candidate]) -> List<Turn> {
  claim identical(offers(result), candidates.map(offer_of))
  claim are_headed_as(result, candidates)

  var grouped = List<Turn>()
  for at, it in candidates {
    invariant identical(offers(grouped), candidates[..at].map(offer_of))

    given_up = credit.kilowatt_hours(it.credit)
    if edit grouped.last() is some(turn)
        and turn.building == it.building
        and turn.credit == given_up {
      turn.items.push(offer_of(it))
    } else {
      grouped.push(Turn { building: it.building, credit: given_up, items: [offer_of(it)] })
    }
  }

  grouped
}

fn offer_of(it: Candidate) -> Offer {
  Offer { id: it.item_id, name: it.item, power: it.power, limit: it.limit }
}

fn unanswered(db: State, viewer: Viewer, event_id: Str, now: Moment) -> List<Unanswered> {
  claim if viewer.is_operator and db.has_each_requests_building() { succeeds }
  claim if viewer.is_operator and succeeds { are_the_unanswered(result, db, event_id) }

  waiting = access.visible_event_rows(db, viewer, event_id).filter(row => row.1.status is :asked)
  waiting.map(((id, saved)) => Unanswered {
    request: show_request(db, viewer, id, saved, now),
    stewards: buildings.steward_names(db, access.building(db, viewer, saved.building_id)),
  })
}
