// An event's totals, and what each building promised and delivered. Every steward sees this, so it
// names no items.
part roll_call_rules

import fields
import server/backend { Now, User }
import ../share/units { KilowattHours, Kilowatts }
import ./access { Viewer }
import ./credit { earned, energy_saved, kilowatt_hours }
import ./events { ShownEvent }
import ./request { Request }
import ./state { Event, State }
import ./tally { Tally }
import ./timeline

// `promised` is the sum of the four figures after it, which say how things stand. A report looks
// back instead: `delivered` has each item's largest cut, whatever has happened to it since, and
// `ever_promised` counts no item at less than that.
pub data BuildingRow {
  key id: Text,
  name: Text,
  promised: Kilowatts,
  confirmed: Kilowatts,
  restored: Kilowatts,
  unanswered: Kilowatts,
  declined: Kilowatts,
  ever_promised: Kilowatts,
  delivered: Kilowatts,
  energy: KilowattHours,
}

pub BuildingRow is fields.Fields

pub data RollCall {
  event: ShownEvent,
  tally: Tally,
  leaving: Kilowatts,
  energy: KilowattHours,
  buildings: List<BuildingRow>,
}

pub type Situation = not_taking_part | on_grid | on_generators(RollCall)

export query current(user: User, db: State, now: Now) -> Situation {
  claim succeeds and (result is not :not_taking_part) == access.takes_part(db, user)
  claim if succeeds and result is :on_grid {
    every id: Text { not db.is_running(id) }
  }

  claim if succeeds and result is :on_generators(roll) {
    db.is_running(roll.event.id)
      and db.events.row(roll.event.id) is some(event)
      and is_roll_of(roll, db, roll.event.id, event, now)
  }

  if not access.takes_part(db, user) { return :not_taking_part }
  viewer = access.viewer(db, user)
  (id, event) = access.running_event(db, viewer) else return :on_grid
  :on_generators(take_roll(db, viewer, id, event, now))
}

pub fn take_roll(db: State, viewer: Viewer, id: Str, event: Event, now: Moment) -> RollCall {
  claim is_roll_of(result, db, id, event, now)

  requests = access.event_requests_for_totals(db, viewer, id)
  end = event.ended else now
  rows = access.buildings(db, viewer).map(((building_id, building)) => {
    building_row(
      building_id,
      building.name,
      requests.filter(it => it.building_id == building_id),
      end,
    )
  })

  prove every row in rows { is_row_of(row, db, requests, end) }
  prove every row in rows { (row.promised > 0) == was_asked(requests, row.id) }
  proof keeps_those_asked(rows, db, requests, end)
  RollCall {
    event: events.shown(id, event),
    tally: tally.of(event.target, requests),
    leaving: if event.ended is none { tally.leaving(requests, now) } else { 0 },
    energy: kilowatt_hours(requests.sum(it => earned(it, end))),
    buildings: rows.filter(row => row.promised > 0),
  }
}

fn building_row(id: Str, name: Str, requests: [Request], end: Moment) -> BuildingRow {
  claim result.id == id and result.name == name and adds_up(result, requests, end)
  claim result.promised == result.confirmed + result.restored + result.unanswered + result.declined
  claim (result.promised > 0) == any it in requests { it.status is not :withdrawn(_) }

  // A building never looks as if it has more off than it has, or as if it made a cut that it
  // didn't.
  claim result.confirmed <= requests.filter(it => it.status is :confirmed(_)).sum(it => it.power)
  claim (result.delivered > 0)
    == any it in requests { it.status is :confirmed(_) | :restored(_, _) }

  proof latest_adds_nothing(requests)
  proof latest_keeps_something(requests)
  proof delivers_something(requests)
  (standing, cuts) = (one_for_each_item(requests), largest_cuts(requests))
  BuildingRow {
    id,
    name,
    promised: standing.sum(it => it.power),
    confirmed: standing.filter(it => it.status is :confirmed(_)).sum(it => it.power),
    restored: standing.filter(it => it.status is :restored(_, _)).sum(it => it.power),
    unanswered: standing.filter(it => it.status is :asked).sum(it => it.power),
    declined: standing.filter(it => it.status is :declined(_)).sum(it => it.power),
    ever_promised: standing.sum(it => max(it.power, cuts.get(it.item_id) else 0)),
    delivered: standing.sum(it => cuts.get(it.item_id) else 0),
    energy: kilowatt_hours(requests.sum(it => earned(it, end))),
  }
}

// By item. One item's cuts can differ, since it may be resized once it has been restored.
fn largest_cuts(requests: [Request]) -> Map<Text, Kilowatts> {
  claim every id: Text { (result.get(id) else 0) == largest_cut(requests, id) }

  var largest = Map<Text, Kilowatts>()
  for request in requests {
    if not request.was_confirmed() { continue }
    largest[request.item_id] = max(request.power, largest.get(request.item_id) else 0)
  }

  largest
}

// An item that's asked for twice was only promised once, so this keeps its latest request that
// wasn't withdrawn.
fn one_for_each_item(oldest_first: [Request]) -> List<Request> {
  claim identical(result, latest_of_each(oldest_first))

  var seen = Set<Text>(), latest = List<Request>()
  for at, request in reverse oldest_first {
    invariant identical(latest.reversed(), latest_of_each(oldest_first[at..]))
    invariant every id: Text { seen.has(id) == asks_for(oldest_first[at..], id) }

    if request.status is :withdrawn(_) or seen.has(request.item_id) { continue }
    seen.add(request.item_id)
    latest.push(request)
  }

  latest.reverse()
  latest
}
