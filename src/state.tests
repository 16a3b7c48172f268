// These tests break the rules in state_rules.stet on purpose. The mutations never do, so nothing
// else would notice if a rule were weakened or removed.

import ./request { Status }

const noon = Moment.epoch() + 12h

// Ann is the library's steward, and Bo is the gym's.
fn campus() -> State {
  var db = State {}
  db.buildings.insert("library", Building { name: "Library", steward_ids: ["ann"] })
  db.buildings.insert("gym", Building { name: "Gym", steward_ids: ["bo"] })
  db.items.insert("chiller", chiller())
  db.events.insert("storm", storm())
  db
}

fn storm() -> Event { Event { reason: "Storm", target: 100, started: noon - 2h } }

fn chiller() -> Item { Item { building_id: "library", name: "Chiller", power: 40 } }

// Returns whether the rules let someone make this edit at noon. Olu is the operator.
fn allows(before: State, user_id: Str, make_edit: fn(edit State)) -> Bool {
  role = if user_id == "olu" { Role.operator } else { Role.member }
  var after = copy before, tx = saved_state.fake_tx(user_id, noon, role.rank())
  make_edit(edit after)
  saved_state.run_rules(before, after, edit tx)
  tx.broken_rule is none
}

fn who_may(before: State, make_edit: fn(edit State)) -> List<Text> {
  everyone: List<Text> = ["ann", "bo", "olu", ""]
  everyone.filter(user_id => allows(before, user_id, make_edit))
}

test "only an operator can set someone else's name" {
  expect who_may(campus(), db => db.names.put("ann", "Ann")) == ["ann", "olu"]
}

test "only an operator says who a building's stewards are" {
  taken_over = Building { name: "Library", steward_ids: ["bo"] }
  expect who_may(campus(), db => db.buildings.put("library", taken_over)) == ["olu"]
}

test "during an event, an operator stays a steward or steps down, but doesn't name themselves" {
  (id, own) = (each("gym", "shed"), Building { name: "Gym Hall", steward_ids: ["bo", "olu"] })
  var named = campus()
  named.buildings.put(id, own)
  expect who_may(campus(), db => db.buildings.put(id, own)).is_empty()
  expect who_may(after_the_storm(campus()), db => db.buildings.put(id, own)) == ["olu"]
  expect who_may(named, db => db.buildings.put(id, Building { ..own, name: "Hall" })) == ["olu"]
  expect who_may(named, db => db.buildings.put(id, Building { ..own, steward_ids: [] })) == ["olu"]
}

test "only an operator sets the time zone" {
  expect who_may(campus(), db => { db.time_zone = "UTC" }) == ["olu"]
}

test "only its steward changes a building's list or its notes" {
  expect who_may(campus(), db => db.items.put("another", chiller())) == ["ann"]
  expect who_may(campus(), db => db.items.put("chiller", Item { ..chiller(), power: 9 })) == ["ann"]
  expect who_may(campus(), db => db.items.remove("chiller")) == ["ann"]
  expect who_may(campus(), db => db.instructions.put("chiller", Private("library", ""))) == ["ann"]
  expect who_may(campus_with(:asked), db => db.reasons.put("1", Private("library", ""))) == ["ann"]

  moved = Item { ..chiller(), building_id: "gym" }
  expect who_may(campus(), db => db.items.put("chiller", moved)).is_empty()
}

fn after_the_storm(take db: State) -> State {
  db.events.put("storm", Event { ..storm(), ended: noon - 1m })
  db
}

fn end_storm(edit db: State, ended: Moment, reminder: Moment? = noon + 2h) {
  db.events.put("storm", Event { ..storm(), ended })
  if reminder is some(time) { db.reminder_timers.put("storm", time) }
}

test "only an operator runs events, and only one at a time" {
  expect who_may(campus(), db => end_storm(edit db, noon)) == ["olu"]

  next = Event { ..storm(), started: noon }
  expect who_may(after_the_storm(campus()), db => db.events.put("next", next)) == ["olu"]
  expect who_may(campus(), db => db.events.put("next", next)).is_empty()
}

test "an event starts when it's declared, and isn't born ended" {
  forged = each(
    Event { ..storm(), started: noon - 1ms },
    Event { ..storm(), started: noon + 1ms },
    Event { ..storm(), started: noon, ended: noon },
  )
  expect who_may(after_the_storm(campus()), db => db.events.put("next", forged)).is_empty()
}

fn lowered_at(until: Moment) -> Event {
  Event { ..storm(), target: 7, earlier_targets: [EarlierTarget { target: 100, until }] }
}

test "a change of target isn't left out, backdated or forgotten" {
  for forged in [Event { ..storm(), target: 7 }, lowered_at(noon - 1ms)] {
    expect who_may(campus(), db => db.events.put("storm", forged)).is_empty()
  }

  var lowered = campus()
  lowered.events.put("storm", lowered_at(noon - 1h))
  expect who_may(lowered, db => db.events.put("storm", Event { ..storm(), target: 7 })).is_empty()

  with_a_past = Event { ..lowered_at(noon + 1h), started: noon }
  expect who_may(after_the_storm(campus()), db => db.events.put("next", with_a_past)).is_empty()
}

test "a running event can be given a new target, but not other times, and isn't removed" {
  adjusted = Event { ..lowered_at(noon), reason: "Flood" }
  expect who_may(campus(), db => db.events.put("storm", adjusted)) == ["olu"]

  other_time = noon + each(-1ms, 1ms)
  moved = Event { ..storm(), started: other_time }
  expect who_may(campus(), db => db.events.put("storm", moved)).is_empty()
  expect who_may(campus(), db => end_storm(edit db, other_time)).is_empty()
  expect who_may(campus(), db => db.events.remove("storm")).is_empty()
}

test "an event that has ended stays as it was" {
  expect who_may(after_the_storm(campus()), db => db.events.put("storm", storm())).is_empty()
  expect who_may(after_the_storm(campus()), db => db.events.remove("storm")).is_empty()
}

test "an event doesn't end without a reminder for two hours later" {
  reminder: Moment? = each(none, some(noon + 2h - 1ms), some(noon + 2h + 1ms))
  expect who_may(campus(), db => end_storm(edit db, noon, reminder: reminder)).is_empty()
}

test "an event's reminder isn't set before it ends, or afterward" {
  before = each(campus(), after_the_storm(campus()))
  expect who_may(before, db => db.reminder_timers.put("storm", noon + 2h)).is_empty()
}

// ## Requests

fn chiller_request(status: Status) -> Request {
  Request {
    event_id: "storm",
    building_id: "library",
    item_id: "chiller",
    item_name: "Chiller",
    power: 40,
    asked_at: noon,
    status,
  }
}

fn campus_with(status: Status) -> State {
  var db = campus()
  db.requests.insert("1", chiller_request(status))
  db
}

fn stamp_of(user_id: Str) -> Stamp { Stamp { user_id, at: noon } }

fn who_may_set(before: State, status: Status) -> List<Text> {
  who_may(before, db => db.requests.put("1", chiller_request(status)))
}

test "only an operator asks, for an item as it's listed, and it starts unanswered" {
  expect who_may_set(campus(), :asked) == ["olu"]
  expect who_may_set(campus(), :confirmed(stamp_of(each("olu", "ann")))).is_empty()

  asked = chiller_request(:asked)
  altered = each(
    Request { ..asked, power: 400 },
    Request { ..asked, building_id: "gym" },
    Request { ..asked, item_name: "Freezer" },
    Request { ..asked, asked_at: noon - 1ms },
    Request { ..asked, limit: 2 },
  )
  expect who_may(campus(), db => db.requests.put("1", altered)).is_empty()
}

test "a building with no steward isn't asked" {
  var db = campus()
  db.buildings.put("library", Building { name: "Library", steward_ids: [] })
  expect who_may_set(db, :asked).is_empty()
}

test "an item can't be asked for until its mark has run out" {
  var db = campus()
  db.items.put("chiller", Item { ..chiller(), essential_until: noon + 1ms })
  expect who_may_set(db, :asked).is_empty()
  db.items.put("chiller", Item { ..chiller(), essential_until: noon })
  expect who_may_set(db, :asked) == ["olu"]
}

test "only a building's own steward confirms, declines or restores" {
  (user_id, off) = (each("ann", "bo", "olu", ""), stamp_of("ann"))
  stamp = stamp_of(user_id)
  allowed: List<Text> = if user_id == "ann" { ["ann"] } else { [] }
  expect who_may_set(campus_with(:asked), :confirmed(stamp)) == allowed
  expect who_may_set(campus_with(:asked), :declined(stamp)) == allowed
  expect who_may_set(campus_with(:confirmed(off)), :restored(off, stamp)) == allowed
}

test "only an operator withdraws, and only what's unanswered" {
  expect who_may_set(campus_with(:asked), :withdrawn(stamp_of("olu"))) == ["olu"]
  expect who_may_set(campus_with(:asked), :withdrawn(stamp_of("ann"))).is_empty()
  expect who_may_set(campus_with(:confirmed(stamp_of("ann"))), :withdrawn(stamp_of("olu")))
    .is_empty()
}

test "nobody earns more by backdating, enlarging or reviving a cut" {
  (now, earlier) = (stamp_of("ann"), Stamp { user_id: "ann", at: noon - 1h })
  expect who_may_set(campus_with(:asked), :confirmed(earlier)).is_empty()
  expect who_may_set(campus_with(:confirmed(now)), :restored(earlier, now)).is_empty()
  expect who_may_set(campus_with(:restored(earlier, now)), :confirmed(now)).is_empty()

  enlarged = Request { ..chiller_request(:confirmed(now)), power: 400 }
  expect who_may(campus_with(:asked), db => db.requests.put("1", enlarged)).is_empty()
  expect who_may(campus_with(:asked), db => db.requests.remove("1")).is_empty()
}

test "a request keeps its limit, though its item's can change" {
  limited = Request { ..chiller_request(each(:asked, :confirmed(stamp_of("ann")))), limit: 2 }
  db = campus_with(:asked)
  expect who_may(db, after => after.requests.put("1", limited)).is_empty()
  expect who_may(db, after => after.items.put("chiller", Item { ..chiller(), limit: 2 })) == ["ann"]
}

test "a cut with a limit isn't confirmed without a timer for when it's due" {
  var db = campus()
  db.requests.insert("1", Request { ..chiller_request(:asked), limit: 2 })
  cut = Request { ..chiller_request(:confirmed(stamp_of("ann"))), limit: 2 }
  timer: Moment? = each(none, some(noon + 2h), some(noon + 2h + 1ms))
  is_allowed = allows(db, "ann", after => {
    after.requests.put("1", cut)
    if timer is some(time) { after.due_timers.put("1", time) }
  })

  expect is_allowed == (timer == noon + 2h)
}

test "after an event, items can only be restored" {
  stamp = stamp_of("ann")
  expect who_may_set(after_the_storm(campus()), :asked).is_empty()
  expect who_may_set(after_the_storm(campus_with(:asked)), :confirmed(stamp)).is_empty()
  expect who_may_set(after_the_storm(campus_with(:confirmed(stamp))), :restored(stamp, stamp))
    == ["ann"]
}

test "an item has only one open request in an event" {
  (stamp, again) = (stamp_of("ann"), chiller_request(:asked))
  expect campus_with(each(:asked, :confirmed(stamp))).requests.has_conflict("2", again)
  expect not campus_with(:restored(stamp, stamp)).requests.has_conflict("2", again)
}

test "an item is only asked for again once its last request is over" {
  (stamp, again) = (stamp_of("ann"), chiller_request(:asked))
  open = campus_with(each(:asked, :confirmed(stamp)))
  expect who_may(open, db => db.requests.put("2", again)).is_empty()
  expect who_may(campus_with(:restored(stamp, stamp)), db => db.requests.put("2", again)) == ["olu"]
}

// ## Releases

fn released(status: Status, stamp: Stamp) -> Request {
  Request { ..chiller_request(status), released: stamp }
}

// Besides the chiller's request, the gym has one for its pump. The target is 100 kW.
fn with_pump(take db: State, pump: Request, power: Power) -> State {
  db.requests.insert("2", Request { ..pump, building_id: "gym", item_id: "pump", power })
  db
}

test "only an operator releases, only a cut that's off in the running event, and only once" {
  (stamp, off) = (stamp_of("olu"), Status.confirmed(stamp_of("ann")))
  var db = with_pump(campus_with(off), chiller_request(off), 100)
  expect who_may(db, it => it.requests.put("1", released(off, stamp))) == ["olu"]
  for forged in [stamp_of("ann"), Stamp { ..stamp, at: noon - 1ms }] {
    expect who_may(db, it => it.requests.put("1", released(off, forged))).is_empty()
  }

  ended = after_the_storm(copy db)
  expect who_may(ended, it => it.requests.put("1", released(off, stamp))).is_empty()
  for status in [Status.asked, :restored(stamp_of("ann"), stamp_of("ann"))] {
    db.requests.put("1", chiller_request(status))
    expect who_may(db, it => it.requests.put("1", released(status, stamp))).is_empty()
  }

  expect who_may(db, it => it.requests.put("3", released(:asked, stamp))).is_empty()
  db.requests.put("1", released(off, Stamp { ..stamp, at: noon - 1h }))
  expect who_may(db, it => it.requests.put("1", released(off, stamp))).is_empty()
}

test "a release isn't taken back, even when its cut is restored" {
  (stamp, ann) = (stamp_of("olu"), stamp_of("ann"))
  var db = with_pump(campus(), chiller_request(:confirmed(ann)), 100)
  db.requests.insert("1", released(:confirmed(ann), stamp))
  expect who_may_set(db, each(:confirmed(ann), :restored(ann, ann))).is_empty()
  expect who_may(db, it => it.requests.put("1", released(:restored(ann, ann), stamp))) == ["ann"]
}

test "no release leaves the unreleased cuts below the target" {
  (stamp, off) = (stamp_of("olu"), Status.confirmed(stamp_of("ann")))
  short = each(
    with_pump(campus_with(off), chiller_request(off), 99.9),
    with_pump(campus_with(off), chiller_request(:asked), 100),
    with_pump(campus_with(off), released(off, stamp), 100),
    with_pump(campus_with(off), Request { ..chiller_request(off), event_id: "earlier" }, 100),
  )
  expect who_may(short, db => db.requests.put("1", released(off, stamp))).is_empty()
}

test "a cut that isn't leaving isn't released on the strength of one that is" {
  (stamp, off) = (stamp_of("olu"), Status.confirmed(stamp_of("ann")))
  (off_for, is_chiller_leaving) = (each(30m - 1ms, 30m, 2h), each(false, true))
  limited = Request {
    ..chiller_request(:confirmed(Stamp { ..stamp_of("ann"), at: noon - off_for })),
    limit: 1,
  }

  cut = if is_chiller_leaving { limited } else { chiller_request(off) }
  var db = with_pump(campus(), limited, 100)
  db.requests.insert("1", cut)
  is_allowed = allows(db, "olu", it => it.requests.put("1", Request { ..cut, released: stamp }))
  expect is_allowed == (off_for < 30m or is_chiller_leaving)
}

// ## What other rows rely on

test "a building can be removed only while it has no items and no history" {
  expect who_may(campus(), db => db.buildings.remove("gym")) == ["olu"]
  expect who_may(campus(), db => db.buildings.remove("library")).is_empty()

  var emptied = campus_with(:withdrawn(stamp_of("olu")))
  emptied.items.remove("chiller")
  expect who_may(emptied, db => db.buildings.remove("library")).is_empty()
}

test "an item whose building is missing isn't asked for" {
  var db = campus()
  db.buildings.remove("library")
  expect who_may_set(db, :asked).is_empty()
}

test "an item that's asked for or off can be renamed, but not resized or removed" {
  in_use = campus_with(each(:asked, :confirmed(stamp_of("ann"))))
  expect who_may(in_use, db => db.items.put("chiller", Item { ..chiller(), name: "AC" })) == ["ann"]
  expect who_may(in_use, db => db.items.put("chiller", Item { ..chiller(), power: 9 })).is_empty()
  expect who_may(in_use, db => db.items.remove("chiller")).is_empty()
}

test "an item that counts toward the target can lose a mark, but can't be given one" {
  (stamp, marked) = (stamp_of("ann"), Item { ..chiller(), essential_until: noon + 1h })
  var counted = campus_with(:confirmed(stamp))
  expect who_may(counted, db => db.items.put("chiller", marked)).is_empty()
  expect who_may(after_the_storm(copy counted), db => db.items.put("chiller", marked)) == ["ann"]
  expect who_may(campus_with(:restored(stamp, stamp)), db => db.items.put("chiller", marked))
    == ["ann"]

  counted.items.put("chiller", marked)
  expect who_may(counted, db => db.items.put("chiller", chiller())) == ["ann"]
  expect who_may(counted, db => db.items.put("chiller", Item { ..marked, name: "AC" })) == ["ann"]
}

test "an item that's left off can be resized, but is only removed once that cut is replaced" {
  stamp = stamp_of("ann")
  var db = after_the_storm(campus_with(:confirmed(stamp)))
  later: Status? = each(
    none,
    some(:asked),
    some(:withdrawn(stamp)),
    some(:declined(stamp)),
    some(:restored(stamp, stamp)),
  )
  if later is some(status) {
    db.events.insert("flood", Event { ..storm(), ended: noon })
    db.requests.insert("2", Request { ..chiller_request(status), event_id: "flood" })
  }

  expect who_may(db, it => it.items.put("chiller", Item { ..chiller(), power: 9 })) == ["ann"]
  expect allows(db, "ann", it => it.items.remove("chiller"))
    == (later is some(:declined(_) | :restored(_, _)))
}

test "an item is free again once its request is over" {
  stamp = stamp_of("ann")
  freed = each(
    campus_with(:withdrawn(stamp)),
    campus_with(:declined(stamp)),
    campus_with(:restored(stamp, stamp)),
    after_the_storm(campus_with(:asked)),
    after_the_storm(campus_with(:restored(stamp, stamp))),
  )
  expect who_may(freed, db => db.items.put("chiller", Item { ..chiller(), power: 9 })) == ["ann"]
  expect who_may(freed, db => db.items.remove("chiller")) == ["ann"]
}

test "an item isn't moved, even by the steward of both buildings" {
  var both = campus()
  both.buildings.put("gym", Building { name: "Gym", steward_ids: ["ann"] })
  moved = Item { ..chiller(), building_id: "gym" }
  expect who_may(both, db => db.items.put("chiller", moved)).is_empty()
}

test "a note isn't filed under another building, whose steward could then read it" {
  (db, misfiled) = (campus_with(:asked), Private<Note>("gym", "Panel 3"))
  expect who_may(db, after => after.instructions.put("chiller", misfiled)).is_empty()
  expect who_may(db, after => after.reasons.put("1", misfiled)).is_empty()
}
