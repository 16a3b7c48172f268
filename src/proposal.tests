fn item(building: Str, credit: Energy, name: Str, power: Power) -> Candidate {
  Candidate { item_id: name, item: name, power, building, credit }
}

// The zoo is first, though its name is last. The gym and the lab are tied.
fn proposed(gap: Kilowatts) -> List<Text> {
  campus = [
    item("Lab", 500, "oven", 90),
    item("Zoo", 20, "lights", 5),
    item("Gym", 500, "pump", 10),
    item("Zoo", 20, "chiller", 40),
    item("Zoo", 20, "fan", 12),
  ]
  choose(line_up(campus), gap).map(it => it.item)
}

test "the building that has given up the least is used up before the next is asked" {
  expect proposed(57) == ["chiller", "fan", "lights"]
  expect proposed(57.1) == ["chiller", "fan", "lights", "pump"]
}

test "the last item is the smallest in its building that will do" {
  expect proposed(5) == ["lights"]
  expect proposed(5.1) == ["fan"]
  expect proposed(40) == ["chiller"]
  expect proposed(43) == ["chiller", "lights"]
}

test "nothing is proposed if nothing is needed, and everything if that isn't enough" {
  expect proposed(0).is_empty() and choose([], 10).is_empty()
  expect proposed(999) == ["chiller", "fan", "lights", "pump", "oven"]
}
