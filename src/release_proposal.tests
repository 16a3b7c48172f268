import ../share/units { Hours, Power }
import ./request { Stamp }

const now = Moment.epoch() + 100h

fn cut(
  name: Str,
  power: Power,
  off_for: Duration = 2h,
  limit: Hours? = none,
  building: Str = "Gym",
  given_up: Energy = 0,
) -> Cut {
  request = Request {
    event_id: "storm",
    building_id: building,
    item_id: name,
    item_name: name,
    power,
    asked_at: Moment.epoch(),
    status: :confirmed(Stamp { user_id: "bo", at: now - off_for }),
    limit,
  }

  Cut { id: name, request, building, given_up }
}

fn proposed(cuts: [Cut], target: Kilowatts) -> List<Text> {
  propose(cuts, target, now).map(it => it.id)
}

test "cuts that are leaving go first, by when they're due, and one that doesn't fit is skipped" {
  cuts = [
    cut("pump", 10, given_up: 999),
    cut("fan", 5, off_for: 30m, limit: 1),
    cut("sign", 5, off_for: 90m, limit: 2),
    cut("freezer", 20, off_for: 4h, limit: 3),
  ]
  expect proposed(cuts, 10) == ["freezer", "fan", "sign"]
  expect proposed(cuts, 15) == ["freezer", "fan"]
  expect proposed(cuts, 20.1) == ["fan", "sign"]
  expect proposed(cuts, 40).is_empty() and proposed(cuts, 999).is_empty()
  expect proposed([], 1).is_empty()
}

test "a cut isn't proposed on the strength of one that's leaving" {
  cuts = [cut("freezer", 50, limit: 1), cut("pump", 10), cut("fan", 5)]
  expect proposed(cuts, 20).is_empty()
  expect proposed(cuts, 15) == ["freezer"]
  expect proposed(cuts, 10) == ["freezer", "fan"]
}

test "the others go by what their building has given up, then its name, then their size" {
  cuts = [
    cut("second", 5, building: "Hall 10", given_up: 7),
    cut("small", 1, building: "hall 2", given_up: 7),
    cut("third", 5, building: "Hall 10", given_up: 7),
    cut("large", 2, building: "hall 2", given_up: 7),
    cut("most", 0.1, off_for: 1h, building: "Zoo", given_up: 8),
    cut("too new", 100, off_for: 1h - 1ms, building: "Zoo", given_up: 8),
  ]
  expect proposed(cuts, 1) == ["most", "large", "small", "second", "third"]
}
