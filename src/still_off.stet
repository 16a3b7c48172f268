// "Still off" is the operator's list of the cuts that were left off. state_left_off.stet says which
// those are.
import fields
import server/backend { Now, Staff, User }
import ../share/units { Kilowatts }
import ./access { Viewer }
import ./buildings
import ./request { Request }
import ./roles { Role }
import ./state { State }

// `id` is its request's, and `stewards` is none if its building has no steward.
pub data LeftCut {
  key id: Text,
  item: Text,
  power: Kilowatts,
  building: Text,
  stewards: Text?,
  since: Moment,
  due: Moment?,
  is_overdue: Bool,
}

pub LeftCut is fields.Fields

export query list(staff: Staff, db: State, now: Now) -> List<LeftCut> {
  claim if succeeds { staff.role >= Role.operator.rank() }
  claim if staff.role >= Role.operator.rank() and db.has_each_requests_building() { succeeds }
  claim if succeeds {
    every id: Text { result.any(cut => cut.id == id) == db.is_left_off(id) }
  }

  claim if succeeds { result.all_distinct(cut => cut.id) }
  claim if succeeds {
    every cut in result { is_as_saved(cut, db, now) }
  }

  claim if succeeds { is_in_order(result) }

  viewer = access.viewer(db, User.of_staff(staff))
  cuts = db.left_off_among(access.campus_requests(db, viewer))
  shown = show_cuts(db, viewer, cuts, now)
  prove shown.all_distinct(cut => cut.id)
  prove every cut in shown { db.is_left_off(cut.id) }
  prove every id: Text {
    if db.is_left_off(id) { shown.any(cut => cut.id == id) }
  }

  most_urgent_first(shown)
}

// An earlier request has a smaller id.
fn most_urgent_first(cuts: [LeftCut]) -> List<LeftCut> {
  claim is_permutation(result, cuts)
  claim every cut in result { cuts.has(cut) }
  claim every cut in cuts { result.has(cut) }
  claim if cuts.all_distinct(cut => cut.id) { result.all_distinct(cut => cut.id) }
  claim is_in_order(result)

  cuts.sorted_by(cut => {
    time = if cut.is_overdue and cut.due is some(due) { due } else { cut.since }
    (not cut.is_overdue, time, cut.id[..])
  })
}

fn show_cuts(db: State, viewer: Viewer, cuts: [(Text, Request)], now: Moment) -> List<LeftCut> {
  proved require every row in cuts { db.requests.row(row.0) == row.1 }
  claim if viewer.is_operator and db.has_each_requests_building() { succeeds }
  claim if succeeds { identical(result.map(cut => cut.id), cuts.map(row => row.0)) }
  claim if succeeds {
    every cut in result { is_as_saved(cut, db, now) }
  }

  cuts.map(((id, cut)) => show_cut(db, viewer, id, cut, now))
}

fn show_cut(db: State, viewer: Viewer, id: Str, cut: Request, now: Moment) -> LeftCut {
  :confirmed(off) = cut.status else panic("a cut that was left off is confirmed")
  building = access.building(db, viewer, cut.building_id)
  LeftCut {
    id,
    item: cut.item_name,
    power: cut.power,
    building: building.name,
    stewards: buildings.steward_names(db, building),
    since: off.at,
    due: cut.due(),
    is_overdue: cut.is_overdue(now),
  }
}

spec fn is_as_saved(cut: LeftCut, db: State, now: Moment) -> Bool {
  db.requests.row(cut.id) is some(saved)
    and saved.status is :confirmed(off)
    and db.buildings.row(saved.building_id) is some(building)
    and cut.item == saved.item_name
    and cut.power == saved.power
    and cut.building == building.name
    and (cut.stewards is none) == building.steward_ids.is_empty()
    and cut.since == off.at
    and cut.due == saved.limit.map(hours => off.at + 1h * hours)
    and cut.is_overdue == (cut.due is some(due) and due <= now)
}

spec fn is_in_order(cuts: [LeftCut]) -> Bool {
  every later in 0..cuts.size {
    every earlier in 0..later { may_precede(cuts[earlier], cuts[later]) }
  }
}

spec fn may_precede(a: LeftCut, b: LeftCut) -> Bool {
  if a.is_overdue != b.is_overdue { return a.is_overdue }
  (first, second) = if a.is_overdue {
    (a.due else a.since, b.due else b.since)
  } else {
    (a.since, b.since)
  }

  first < second or (first == second and a.id <= b.id)
}
