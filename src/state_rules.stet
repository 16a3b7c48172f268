// The rules that every change to the State has to follow.
part of state

pub State is saved_state.Stored {
  keeps_members = true
  keeps_jobs = true
  staff_role = Role.operator.rank()  // The lowest rank for an export that takes `Staff`.

  // This runs after every change, whichever mutation, job or sign-up made it. If a rule is broken,
  // nothing is saved. Each `proved require` shows that no mutation can break its rule, and only
  // does that from here. What a rule tests is in its own function, under the same heading below.
  fn rules(before: State, after: State, edit tx: Tx) {
    // A new field won't compile until it's listed here, so that its rules aren't forgotten.
    State {
      time_zone: _,
      names: _,
      buildings: _,
      items: _,
      events: _,
      requests: _,
      due_timers: _,
      reminder_timers: _,
      instructions: _,
      reasons: _,
    } = after

    // The campus and its people
    tx.guard_rule("only an operator can set someone else's name", may_set_names(before, after, tx))
    kept_operator_runs =
      tx.keeps_rule("only an operator runs the campus", operator_runs(before, after, tx))
    proved require kept_operator_runs
    kept_not_self_named = tx.keeps_rule(
      "nobody makes themselves a steward during an event",
      not_self_named(before, after, tx),
    )
    proved require kept_not_self_named

    // Items
    kept_own_items =
      tx.keeps_rule("only its steward changes a building's list", own_items(before, after, tx))
    proved require kept_own_items
    kept_place_and_size = tx.keeps_rule(
      "an item never moves, and one in use keeps its size",
      same_place_and_size(before, after),
    )
    proved require kept_place_and_size
    kept_left_off_listed =
      tx.keeps_rule("an item isn't removed while it's left off", left_off_listed(before, after))
    proved require kept_left_off_listed
    kept_cuts_unmarked =
      tx.keeps_rule("an item isn't marked essential while it counts", cuts_unmarked(before, after))
    proved require kept_cuts_unmarked

    // Instructions and reasons
    tx.guard_rule("only its steward writes a building's notes", own_notes(before, after, tx))
    kept_right_owners = tx.keeps_rule(
      "a note is private to the building that it's about",
      right_owners(before, after),
    )
    proved require kept_right_owners

    // Events
    kept_one_running = tx.keeps_rule("only one event runs at a time", one_running(before, after))
    proved require kept_one_running
    kept_ended_unchanged =
      tx.keeps_rule("an event that has ended stays as it was", ended_unchanged(before, after))
    proved require kept_ended_unchanged
    kept_true_times = tx.keeps_rule(
      "an event starts and ends by the clock, and stays",
      true_times(before, after, tx),
    )
    proved require kept_true_times
    kept_targets_recorded = tx.keeps_rule(
      "each change of target is kept, with its time",
      targets_recorded(before, after, tx),
    )
    proved require kept_targets_recorded

    // Requests
    kept_steps_allowed = tx.keeps_rule(
      "an operator asks, and only the building's steward answers",
      steps_allowed(before, after, tx),
    )
    proved require kept_steps_allowed
    kept_counted_once = tx.keeps_rule(
      "an item isn't asked for while it's asked for or off",
      counted_once(before, after),
    )
    proved require kept_counted_once

    // Releases
    kept_enough_unreleased = tx.keeps_rule(
      "no release leaves the unreleased cuts below the target",
      enough_unreleased(before, after),
    )
    proved require kept_enough_unreleased
    kept_enough_not_leaving = tx.keeps_rule(
      "a cut that would stay is released only if the others that stay meet the target",
      enough_not_leaving(before, after, tx),
    )
    proved require kept_enough_not_leaving

    // Timers
    kept_due_timer_set = tx.keeps_rule(
      "a cut with a limit has a timer for when it's due",
      due_timer_set(before, after),
    )
    proved require kept_due_timer_set
    kept_reminder_set = tx.keeps_rule(
      "an event ends with a reminder for two hours later",
      reminder_set(before, after, tx),
    )
    proved require kept_reminder_set
    kept_one_reminder =
      tx.keeps_rule("an event's reminder is only set as it ends", one_reminder(before, after))
    proved require kept_one_reminder
  }

  // These are also tested on all the saved rows when a new release starts.
  fn invariants(before: State, after: State, edit checks: saved_state.Checks) {
    State { buildings, items, events, requests, .. } = after

    // The mail and the log look up a request's building, and its credit comes from its event.
    all_there = items.all_new_values(before.items, it => it.building_id, id => buildings.has(id))
      and requests.all_new_values(before.requests, it => it.building_id, id => buildings.has(id))
      and requests.all_new_values(before.requests, it => it.event_id, id => events.has(id))
    kept_there = checks.keeps_rule("a row's building and event exist", all_there)
    proved require kept_there

    none_stranded = buildings.all_changes(before.buildings, (id, _, now) => {
      now is not none
        or (items.count_by(it => it.building, id) == 0
          and requests.count_by(it => it.building, id) == 0)
    })

    kept_buildings = checks.keeps_rule("a building with items or a history stays", none_stranded)
    proved require kept_buildings

    // So a query's claim may take it that a request's building is there.
    proved require if before.has_each_requests_building() and checks.have_passed() {
      after.has_each_requests_building()
    }
  }
}

pub proof fn a_new_campus_lacks_no_building() { claim State {}.has_each_requests_building() }

// ## The campus and its people

fn may_set_names(before: State, after: State, tx: Tx) -> Bool {
  is_by_operator(tx) or after.names.all_changes(before.names, (id, _, _) => id == tx.user_id)
}

fn operator_runs(before: State, after: State, tx: Tx) -> Bool {
  same_campus = after.time_zone == before.time_zone
    and after.buildings.all_changes(before.buildings, (_, _, _) => false)
    and after.events.all_changes(before.events, (_, _, _) => false)
  is_by_operator(tx) or same_campus
}

// Otherwise an operator could answer for any building, and step down again.
fn not_self_named(before: State, after: State, tx: Tx) -> Bool {
  before.running_count() == 0 or after.buildings.all_changes(before.buildings, (id, _, _) => {
    before.is_steward(tx.user_id, id) or not after.is_steward(tx.user_id, id)
  })
}

fn is_by_operator(tx: Tx) -> Bool { tx.role >= Role.operator.rank() }

// ## Items

fn own_items(before: State, after: State, tx: Tx) -> Bool {
  after.items.all_changes(before.items, (_, was, now) => {
    before.is_own_item(tx.user_id, was) and before.is_own_item(tx.user_id, now)
  })
}

// The operator is counting on the kilowatts that were asked for.
fn same_place_and_size(before: State, after: State) -> Bool {
  after.items.all_changes(before.items, (id, was, now) => match (was, now) {
    (none, _) => true
    (some(saved), some(changed)) => changed.building_id == saved.building_id
      and (changed.power == saved.power or not after.is_in_use(id))
    (some(_), none) => not after.is_in_use(id)
  })
}

// If it were listed again it would be a new item, and could be off twice at once.
fn left_off_listed(before: State, after: State) -> Bool {
  after.items.all_changes(before.items, (id, was, now) => match (was, now) {
    (some(saved), none) => not after.has_cut_left_off(saved.building_id, id)
    else => true
  })
}

// An essential item is running, so the generators would carry what the roll call says is saved.
fn cuts_unmarked(before: State, after: State) -> Bool {
  after.items.all_changes(before.items, (id, was, now) => {
    now?.essential_until is none
      or now?.essential_until == was?.essential_until
      or not after.is_counted(id)
  })
}

// `row` is none before an item is added, and after it's removed.
fn State.is_own_item(self, user_id: Str, row: Item?) -> Bool {
  item = row else return true
  @is_steward(user_id, item.building_id)
}

// ## Instructions and reasons

fn own_notes(before: State, after: State, tx: Tx) -> Bool {
  before.only_own_notes(tx.user_id, before.instructions, after.instructions)
    and before.only_own_notes(tx.user_id, before.reasons, after.reasons)
}

// A note is shown to its owner's stewards, so one with the wrong owner would leak.
fn right_owners(before: State, after: State) -> Bool {
  after.instructions.all_changes(before.instructions, (id, _, now) => {
    now is none or now?.owner == after.items.get(id)?.building_id
  })
    and after.reasons.all_changes(before.reasons, (id, _, now) => {
      now is none or now?.owner == after.requests.get(id)?.building_id
    })
}

fn State.only_own_notes(self, user_id: Str, before: Notes, after: Notes) -> Bool {
  after.all_old_rows(before, note => @is_steward(user_id, note.owner))
    and after.all_new_values(before, note => note.owner, owner => @is_steward(user_id, owner))
}

// ## Events

fn one_running(before: State, after: State) -> Bool {
  after.running_count() <= max(1, before.running_count())
}

fn ended_unchanged(before: State, after: State) -> Bool {
  after.events.all_old_rows(before.events, event => event.ended is none)
}

// Credit stops at an event's end, so whoever could choose that time could choose the credit.
fn true_times(before: State, after: State, tx: Tx) -> Bool {
  after.events.all_changes(before.events, (_, was, now) => match (was, now) {
    (none, some(added)) => added.started == tx.now and added.ended is none
    (some(saved), some(changed)) =>
      changed.started == saved.started and (changed.ended else tx.now) == tx.now
    (_, none) => false
  })
}

fn targets_recorded(before: State, after: State, tx: Tx) -> Bool {
  after.events.all_changes(before.events, (_, was, now) => match (was, now) {
    (none, some(added)) => added.earlier_targets.is_empty()
    (some(saved), some(changed)) => keeps_targets(saved, changed, tx.now)
    (_, none) => true
  })
}

fn keeps_targets(saved: Event, changed: Event, now: Moment) -> Bool {
  // A report goes by `target_at`, so a change never alters what it says of the time before.
  claim every time: Moment {
    if result and time < now { changed.target_at(time) == saved.target_at(time) }
  }

  if changed.target == saved.target { return changed.earlier_targets == saved.earlier_targets }
  changed.earlier_targets
    == saved.earlier_targets + [EarlierTarget { target: saved.target, until: now }]
}

// ## Requests

fn steps_allowed(before: State, after: State, tx: Tx) -> Bool {
  after.requests.all_changes(before.requests, (_, was, now) => match (was, now) {
    (none, some(added)) => is_by_operator(tx) and before.may_be_asked(added, tx.now)
    (some(saved), some(changed)) => before.may_step(saved, changed, tx)
    (_, none) => false
  })
}

// Unless this is inline, the prover doesn't follow it through the loop in `asking.ask`.
inline fn counted_once(before: State, after: State) -> Bool {
  after.requests.all_new_values(
    before.requests,
    it => (it.event_id, it.item_id),
    key => after.requests.count_by(it => it.open, key) <= 1,
  )
}

// A new request is unanswered, and is for an item as it's listed, which isn't essential today and
// has a steward to answer for it.
pub fn State.may_be_asked(self, added: Request, now: Moment) -> Bool {
  item = @items.get(added.item_id) else return false
  @is_running(added.event_id)
    and added.status is :asked
    and added.released is none
    and added.building_id == item.building_id
    and added.item_name == item.name
    and added.power == item.power
    and added.limit == item.limit
    and added.asked_at == now
    and not item.is_essential(now)
    and @buildings.get(item.building_id)?.steward_ids.is_empty() == false
}

// Only a request's status ever changes, apart from its being released, once. When its event has
// ended, it can only be restored.
fn State.may_step(self, saved: Request, changed: Request, tx: Tx) -> Bool {
  stamp = Stamp { user_id: tx.user_id, at: tx.now }
  if changed == (Request { ..saved, released: stamp }) {
    return is_by_operator(tx)
      and @is_running(saved.event_id)
      and saved.status is :confirmed(_)
      and saved.released is none
  }

  if changed != (Request { ..saved, status: changed.status }) { return false }
  if not @is_running(saved.event_id) and changed.status is not :restored(_, _) { return false }

  match who_may_step(saved.status, changed.status, stamp) {
    some(:steward) => @is_steward(tx.user_id, saved.building_id)
    some(:operator) => is_by_operator(tx)
    none => false
  }
}

// ## Releases

fn enough_unreleased(before: State, after: State) -> Bool {
  releases_only(before, after, _ => false) or after.meets_target(id => after.unreleased_power(id))
}

// A cut that's leaving still counts, but its steward is about to be told to switch it on.
fn enough_not_leaving(before: State, after: State, tx: Tx) -> Bool {
  releases_only(before, after, cut => cut.is_leaving(tx.now))
    or after.meets_target(id => after.staying_power(id, tx.now))
}

// Whether each cut that the change releases is exempt, which is true if it releases none.
fn releases_only(before: State, after: State, is_exempt: pure fn(Request) -> Bool) -> Bool {
  after.requests.all_changes(before.requests, (_, was, now) => {
    now?.released == was?.released or (was is some(cut) and is_exempt(cut))
  })
}

// A request can only be released in the running event, so that's the one to add up.
fn State.meets_target(self, power_in: pure fn(Str) -> Kilowatts) -> Bool {
  @running_ids().any(id => @events.get(id) is some(event) and power_in(id) >= event.target)
}

// ## Timers

fn due_timer_set(before: State, after: State) -> Bool {
  after.requests.all_changes(before.requests, (id, was, now) => {
    now?.due() is none or now?.due() == was?.due() or after.due_timers.get(id) == now?.due()
  })
}

fn reminder_set(before: State, after: State, tx: Tx) -> Bool {
  after.events.all_changes(before.events, (id, _, now) => {
    now?.ended is none or after.reminder_timers.get(id) == tx.now + 2h
  })
}

// So there's no second reminder, and none for an event that ended before there were any.
fn one_reminder(before: State, after: State) -> Bool {
  after.reminder_timers.all_changes(before.reminder_timers, (id, _, now) => {
    now is none or (before.is_running(id) and not after.is_running(id))
  })
}
