// What the operator should do next: whom to ask, and whom to chase.
import server/backend { Now, Staff, User }
import ../share/units { KilowattHours, Kilowatts }
import ./access { Viewer }
import ./buildings
import ./credit
import ./proposal { Candidate }
import ./request { Request }
import ./shown_request { ShownRequest, show_request }
import ./state { State }
import ./tally
import ./turns

// How long an item stays out of proposals once it's withdrawn or restored. Without that, the app
// would at once propose the very item that someone has just taken off the table.
const rest = 1h

pub data Offer { key id: Text, name: Text, power: Kilowatts }
pub data Turn { key building: Text, credit: KilowattHours, items: List<Offer> }
pub data Unanswered { request: ShownRequest, stewards: Text }

pub data Plan {
  proposed: List<Turn>,
  later: List<Turn>,
  resting: List<Turn>,
  lacking: Kilowatts,  // what would still be missing if the whole proposal came good
  unanswered: List<Unanswered>,
}

export query next(staff: Staff, db: State, now: Now) -> Plan? {
  viewer = access.viewer(db, User.of_staff(staff))
  (event_id, event) = try access.running_event(db, viewer)
  requests = access.event_history(db, viewer, event_id)
  resting_ids = Set.of(requests.filter(it => is_resting(it, now)).map(it => it.item_id))
  askable = askable_among(db, event_id, listed_items(db, viewer), now)

  gap = tally.of(event.target, requests).unasked
  line = proposal.line_up(askable.filter(it => not resting_ids.has(it.item_id)))
  chosen = proposal.choose(line, gap)
  chosen_ids = Set.of(chosen.map(it => it.item_id))
  Plan {
    proposed: by_building(chosen),
    later: by_building(line.filter(it => not chosen_ids.has(it.item_id))),
    resting: by_building(askable.filter(it => resting_ids.has(it.item_id))),
    lacking: max(0, gap - chosen.sum(it => it.power)),
    unanswered: unanswered(db, viewer, event_id),
  }
}

fn is_resting(request: Request, now: Moment) -> Bool {
  match request.status {
    :withdrawn(step) | :restored(_, step) => now < step.at + rest
    else => false
  }
}

// The items of every building that has someone to answer for it.
fn listed_items(db: State, viewer: Viewer) -> List<Candidate> {
  stewarded = turns.standings(db, viewer).filter(it => not it.building.steward_ids.is_empty())
  stewarded.flat_map(
    standing => access.items(db, viewer, standing.id).map(((item_id, item)) => Candidate {
      item_id,
      item: item.name,
      power: item.power,
      building: standing.building.name,
      credit: standing.credit,
    })
  )
}

fn askable_among(
  db: State,
  event_id: Str,
  candidates: [Candidate],
  now: Moment,
) -> List<Candidate> {
  claim every candidate in result {
    if db.items.get(candidate.item_id)?.essential_until is some(until) { until <= now }
  }

  candidates.filter(it => {
    db.items.get(it.item_id) is some(item)
      and not item.is_essential(now)
      and not db.has_open_request(event_id, it.item_id)
  })
}

fn by_building(candidates: [Candidate]) -> List<Turn> {
  var grouped = Map<Text, Turn>()
  for it in candidates {
    blank = Turn { building: it.building, credit: credit.kilowatt_hours(it.credit), items: [] }
    grouped.get_or_insert(it.building, blank).items
      .push(Offer { id: it.item_id, name: it.item, power: it.power })
  }

  grouped.values()
}

fn unanswered(db: State, viewer: Viewer, event_id: Str) -> List<Unanswered> {
  waiting = access.event_requests(db, viewer, event_id).filter(row => row.1.status is :asked)
  waiting.map(((id, saved)) => Unanswered {
    request: show_request(db, viewer, id, saved),
    stewards: buildings.steward_names(db, access.building(db, viewer, saved.building_id)),
  })
}
