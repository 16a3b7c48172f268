// These tests break each rule in `State.rules` on purpose. The mutations never do, so nothing else
// would notice if a rule were weakened or removed.

const noon = Moment.epoch() + 12h

// Ann is the library's steward, and Bo is the gym's.
fn campus() -> State {
  var db = State {}
  db.buildings.insert("library", Building { name: "Library", steward_ids: ["ann"] })
  db.buildings.insert("gym", Building { name: "Gym", steward_ids: ["bo"] })
  db.items.insert("chiller", chiller())
  db.events.insert("storm", storm())
  db
}

fn storm() -> Event { Event { reason: "Storm", target: 100, started: noon - 2h } }

fn chiller() -> Item { Item { building_id: "library", name: "Chiller", power: 40 } }

// Returns whether the rules let someone make this edit at noon. Olu is the operator.
fn allows(before: State, user_id: Str, make_edit: fn(edit State)) -> Bool {
  role = if user_id == "olu" { Role.operator } else { Role.member }
  var after = copy before, tx = saved_state.fake_tx(user_id, noon, role.rank())
  make_edit(edit after)
  saved_state.run_rules(before, after, edit tx)
  tx.broken_rule is none
}

fn who_may(before: State, make_edit: fn(edit State)) -> List<Text> {
  everyone: List<Text> = ["ann", "bo", "olu", ""]
  everyone.filter(user_id => allows(before, user_id, make_edit))
}

test "only an operator can set someone else's name" {
  expect who_may(campus(), db => db.names.put("ann", "Ann")) == ["ann", "olu"]
}

test "only an operator says who a building's stewards are" {
  taken_over = Building { name: "Library", steward_ids: ["bo"] }
  expect who_may(campus(), db => db.buildings.put("library", taken_over)) == ["olu"]
}

test "only an operator sets the time zone" {
  expect who_may(campus(), db => { db.time_zone = "UTC" }) == ["olu"]
}

test "only its steward changes a building's list or its notes" {
  expect who_may(campus(), db => db.items.put("another", chiller())) == ["ann"]
  expect who_may(campus(), db => db.items.put("chiller", Item { ..chiller(), power: 9 })) == ["ann"]
  expect who_may(campus(), db => db.items.remove("chiller")) == ["ann"]
  expect who_may(campus(), db => db.instructions.put("chiller", Private("library", ""))) == ["ann"]

  moved = Item { ..chiller(), building_id: "gym" }
  expect who_may(campus(), db => db.items.put("chiller", moved)).is_empty()
}

fn after_the_storm(take db: State) -> State {
  db.events.put("storm", Event { ..storm(), ended: noon - 1m })
  db
}

test "only an operator runs events, and only one at a time" {
  expect who_may(campus(), db => db.events.put("storm", Event { ..storm(), ended: noon }))
    == ["olu"]
  expect who_may(after_the_storm(campus()), db => db.events.put("next", storm())) == ["olu"]
  expect who_may(campus(), db => db.events.put("next", storm())).is_empty()
}

test "an event that has ended stays as it was" {
  expect who_may(after_the_storm(campus()), db => db.events.put("storm", storm())).is_empty()
  expect who_may(after_the_storm(campus()), db => db.events.remove("storm")).is_empty()
}
