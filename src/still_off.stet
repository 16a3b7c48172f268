// The operator's list of the cuts that were left off when their events ended.
import fields
import server/backend { Now, Staff, User }
import ../share/units { Kilowatts }
import ./access { Viewer }
import ./buildings
import ./duties
import ./request { Request }
import ./state { State }

// `id` is its request's, and `stewards` is none if its building has no steward.
pub data LeftCut {
  key id: Text,
  item: Text,
  power: Kilowatts,
  building: Text,
  stewards: Text?,
  since: Moment,
  due: Moment?,
  is_overdue: Bool,
}

pub LeftCut is fields.Fields

export query list(staff: Staff, db: State, now: Now) -> List<LeftCut> {
  viewer = access.viewer(db, User.of_staff(staff))
  cuts = duties.left_off(db, access.campus_requests(db, viewer))
  most_urgent_first(cuts.map(((id, cut)) => show_cut(db, viewer, id, cut, now)))
}

// An earlier request has a smaller id.
fn most_urgent_first(cuts: [LeftCut]) -> List<LeftCut> {
  cuts.sorted_by(cut => {
    time = if cut.is_overdue and cut.due is some(due) { due } else { cut.since }
    (not cut.is_overdue, time, cut.id[..])
  })
}

fn show_cut(db: State, viewer: Viewer, id: Str, cut: Request, now: Moment) -> LeftCut {
  :confirmed(off) = cut.status else panic("a cut that was left off is confirmed")
  building = access.building(db, viewer, cut.building_id)
  LeftCut {
    id,
    item: cut.item_name,
    power: cut.power,
    building: building.name,
    stewards: buildings.steward_names(db, building),
    since: off.at,
    due: cut.due(),
    is_overdue: cut.is_overdue(now),
  }
}
