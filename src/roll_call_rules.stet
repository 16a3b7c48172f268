// What a roll call has to be, in terms of the saved rows.
part of roll_call

pub spec fn is_roll_of(roll: RollCall, db: State, id: Str, event: Event, now: Moment) -> Bool {
  (requests, end) = (db.requests_in(id), event.ended else now)
  roll.event.id == id
    and roll.event.details.target == event.target
    and roll.tally.confirmed
      == requests.filter(it => it.status is :confirmed(_)).sum(it => it.power)
    and roll.tally.unanswered == requests.filter(it => it.status is :asked).sum(it => it.power)
    and roll.tally.shortfall == max(0, event.target - roll.tally.confirmed)
    and roll.leaving
      == if event.ended is none {
        requests.sum(it => if it.is_leaving(now) { it.power } else { 0 })
      } else {
        0
      }
    and is_energy_of(roll.energy, requests, end)
    and are_rows_of(roll.buildings, db, requests, end)
}

// Each building with a request that wasn't withdrawn has one row, which adds up its own requests.
spec fn are_rows_of(rows: [BuildingRow], db: State, requests: [Request], end: Moment) -> Bool {
  rows.all_distinct(row => row.id)
    and rows.all(row => is_row_of(row, db, requests, end))
    and every id: Text {
      rows.any(row => row.id == id) == (db.buildings.has(id) and was_asked(requests, id))
    }
}

spec fn was_asked(requests: [Request], building_id: Str) -> Bool {
  any it in requests {
    it.building_id == building_id and it.status is not :withdrawn(_)
  }
}

spec fn is_row_of(row: BuildingRow, db: State, requests: [Request], end: Moment) -> Bool {
  opaque
  db.buildings.row(row.id)?.name == row.name
    and adds_up(row, requests.filter(it => it.building_id == row.id), end)
}

spec fn adds_up(row: BuildingRow, requests: [Request], end: Moment) -> Bool {
  latest = latest_of_each(requests)
  row.promised == latest.sum(it => it.power)
    and row.confirmed == latest.filter(it => it.status is :confirmed(_)).sum(it => it.power)
    and row.restored == latest.filter(it => it.status is :restored(_, _)).sum(it => it.power)
    and row.unanswered == latest.filter(it => it.status is :asked).sum(it => it.power)
    and row.declined == latest.filter(it => it.status is :declined(_)).sum(it => it.power)
    and row.ever_promised == latest.sum(it => max(it.power, largest_cut(requests, it.item_id)))
    and row.delivered == latest.sum(it => largest_cut(requests, it.item_id))
    and is_energy_of(row.energy, requests, end)
}

pub spec fn is_energy_of(shown: KilowattHours, requests: [Request], end: Moment) -> Bool {
  shown.units == (requests.sum(it => energy_saved(it, end)) + 1800) / 3600
}

// The requests that weren't withdrawn, and whose item wasn't asked for again.
spec fn latest_of_each(oldest_first: [Request]) -> [Request] {
  // No item is counted twice, and none is left out.
  claim result.all_distinct(it => it.item_id)
  claim every id: Text { asks_for(result, id) == asks_for(oldest_first, id) }
  claim every it in result { it.status is not :withdrawn(_) }

  first = oldest_first.first() else return []
  later = oldest_first[1..]
  if first.status is :withdrawn(_) or asks_for(later, first.item_id) {
    latest_of_each(later)
  } else {
    [first] + latest_of_each(later)
  }
}

spec fn asks_for(requests: [Request], item_id: Str) -> Bool {
  any it in requests { it.item_id == item_id and it.status is not :withdrawn(_) }
}

// The most that an item was confirmed off for, or 0 if it never was.
spec fn largest_cut(requests: [Request], item_id: Str) -> Kilowatts {
  claim every it in requests {
    if is_cut_of(it, item_id) { it.power <= result }
  }

  claim result == 0 or any it in requests { is_cut_of(it, item_id) and it.power == result }

  last = requests.last() else return 0
  earlier = largest_cut(requests[..requests.size - 1], item_id)
  if is_cut_of(last, item_id) { max(last.power, earlier) } else { earlier }
}

spec fn is_cut_of(request: Request, item_id: Str) -> Bool {
  request.item_id == item_id and request.status is :confirmed(_) | :restored(_, _)
}

// ## Lemmas

pub proof fn promises_cover_cuts(rows: [BuildingRow], db: State, requests: [Request], end: Moment) {
  require are_rows_of(rows, db, requests, end)
  claim every row in rows { row.delivered <= row.ever_promised }
}

pub proof fn cuts_cover_the_peak(
  rows: [BuildingRow],
  db: State,
  requests: [Request],
  end: Moment,
  peak: Kilowatts,
) {
  require are_rows_of(rows, db, requests, end) and timeline.is_peak_of(peak, requests, end)
  require every it in requests { db.buildings.has(it.building_id) }
  claim peak <= rows.sum(row => row.delivered)

  items = rows.flat_map(row => cut_sizes(requests, row.id))
  prove every it in requests {
    if it.status is :confirmed(_) | :restored(_, _) {
      any item in items { item.0 == it.item_id and item.1 >= it.power }
    }
  } by {
    if it.status is :confirmed(_) | :restored(_, _) {
      prove was_asked(requests, it.building_id)
      prove any row in rows { row.id == it.building_id }
      has_its_size(requests, it)
    }
  }

  sizes_add_up(rows, requests)
  timeline.a_peak_counts_no_item_twice(peak, requests, end, items)
}

// Each item that a building was asked for, with its largest cut.
spec fn cut_sizes(requests: [Request], building_id: Str) -> [(Text, Kilowatts)] {
  own = requests.filter(it => it.building_id == building_id)
  latest_of_each(own).map(it => (it.item_id, largest_cut(own, it.item_id)))
}

proof fn sizes_add_up(rows: [BuildingRow], requests: [Request]) {
  require every row in rows {
    row.delivered == cut_sizes(requests, row.id).sum(item => item.1)
  }

  claim rows.flat_map(row => cut_sizes(requests, row.id)).sum(item => item.1)
    == rows.sum(row => row.delivered)

  if rows.size > 0 { sizes_add_up(rows[1..], requests) }
}

proof fn has_its_size(requests: [Request], cut: Request) {
  require requests.has(cut) and cut.status is :confirmed(_) | :restored(_, _)
  claim any item in cut_sizes(requests, cut.building_id) {
    item.0 == cut.item_id and item.1 >= cut.power
  }

  own = requests.filter(it => it.building_id == cut.building_id)
  prove own.has(cut) and asks_for(own, cut.item_id)
}

proof fn delivers_something(requests: [Request]) {
  claim (latest_of_each(requests).sum(it => largest_cut(requests, it.item_id)) > 0)
    == any it in requests { it.status is :confirmed(_) | :restored(_, _) }
}

proof fn latest_adds_nothing(requests: [Request]) {
  claim latest_of_each(requests).filter(it => it.status is :confirmed(_)).sum(it => it.power)
    <= requests.filter(it => it.status is :confirmed(_)).sum(it => it.power)

  if requests.size > 0 { latest_adds_nothing(requests[1..]) }
}

proof fn latest_keeps_something(requests: [Request]) {
  claim (latest_of_each(requests).sum(it => it.power) > 0)
    == any it in requests { it.status is not :withdrawn(_) }
}

proof fn keeps_those_asked(rows: [BuildingRow], db: State, requests: [Request], end: Moment) {
  require identical(rows.map(row => row.id), db.buildings.entries().map(entry => entry.0))
  require every row in rows {
    is_row_of(row, db, requests, end) and (row.promised > 0) == was_asked(requests, row.id)
  }

  claim are_rows_of(rows.filter(row => row.promised > 0), db, requests, end)

  prove rows.all_distinct(row => row.id)
  prove every id: Text {
    if db.buildings.has(id) {
      any row in rows { row.id == id }
    }
  }
}
