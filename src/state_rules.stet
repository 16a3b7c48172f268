// The rules that every change to the State has to follow.
part of state

pub State is saved_state.Stored {
  keeps_members = true
  keeps_jobs = true
  staff_role = Role.operator.rank()  // The lowest rank for an export that takes `Staff`.

  // This runs after every change, whichever mutation, job or sign-up made it. If a rule is broken,
  // nothing is saved. Each `proved require` shows that no mutation can break its rules.
  fn rules(before: State, after: State, edit tx: Tx) {
    State {
      time_zone,
      names,
      buildings,
      items,
      events,
      requests,
      due_timers,
      reminder_timers,
      instructions,
      reasons,
    } = after

    is_operator = tx.role >= Role.operator.rank()

    only_own_name = names.all_changes(before.names, (member_id, _, _) => member_id == tx.user_id)
    tx.guard_rule("only an operator can set someone else's name", only_own_name or is_operator)

    same_campus = time_zone == before.time_zone
      and buildings.all_changes(before.buildings, (_, _, _) => false)
      and events.all_changes(before.events, (_, _, _) => false)
    kept_campus = tx.keeps_rule("only an operator runs the campus", is_operator or same_campus)
    proved require kept_campus

    // Otherwise an operator could answer for any building, and step down again.
    not_self_named = before.running_count() == 0
      or buildings.all_changes(before.buildings, (id, _, _) => {
        before.is_steward(tx.user_id, id) or not after.is_steward(tx.user_id, id)
      })

    kept_named = tx.keeps_rule("nobody makes themselves a steward during an event", not_self_named)
    proved require kept_named

    own_items = items.all_changes(before.items, (_, old_item, new_item) => {
      before.is_own_item(tx.user_id, old_item) and before.is_own_item(tx.user_id, new_item)
    })

    kept_items = tx.keeps_rule("only its steward changes a building's list", own_items)
    proved require kept_items

    // The operator is counting on the kilowatts that were asked for.
    held_still = items.all_changes(before.items, (id, was, now) => match (was, now) {
      (none, _) => true
      (some(saved), some(changed)) => changed.building_id == saved.building_id
        and (changed.power == saved.power or not after.is_in_use(id))
      (some(_), none) => not after.is_in_use(id)
    })

    kept_still = tx.keeps_rule("an item never moves, and one in use keeps its size", held_still)
    proved require kept_still

    // If it were listed again it would be a new item, and could be off twice at once.
    none_left_behind = items.all_changes(before.items, (id, was, now) => match (was, now) {
      (some(saved), none) => not after.has_cut_left_off(saved.building_id, id)
      else => true
    })

    kept_listed = tx.keeps_rule("an item isn't removed while it's left off", none_left_behind)
    proved require kept_listed

    // An essential item is running, so the generators would carry what the roll call says is saved.
    still_spared = items.all_changes(before.items, (id, was, now) => {
      now?.essential_until is none
        or now?.essential_until == was?.essential_until
        or not after.is_counted(id)
    })

    kept_spared = tx.keeps_rule("an item isn't marked essential while it counts", still_spared)
    proved require kept_spared

    own_notes = before.only_own_notes(tx.user_id, before.instructions, instructions)
      and before.only_own_notes(tx.user_id, before.reasons, reasons)
    tx.guard_rule("only its steward writes a building's notes", own_notes)

    // A note is shown to its owner's stewards, so one with the wrong owner would leak.
    rightly_owned = instructions.all_changes(before.instructions, (id, _, now) => {
      now is none or now?.owner == items.get(id)?.building_id
    })
      and reasons.all_changes(before.reasons, (id, _, now) => {
        now is none or now?.owner == requests.get(id)?.building_id
      })

    kept_owners = tx.keeps_rule("a note is private to the building that it's about", rightly_owned)
    proved require kept_owners

    only_one = after.running_count() <= max(1, before.running_count())
    kept_only_one = tx.keeps_rule("only one event runs at a time", only_one)
    proved require kept_only_one

    was_running = events.all_old_rows(before.events, event => event.ended is none)
    kept_ended = tx.keeps_rule("an event that has ended stays as it was", was_running)
    proved require kept_ended

    // Credit stops at an event's end, so whoever could choose that time could choose the credit.
    on_the_clock = events.all_changes(before.events, (_, was, now) => match (was, now) {
      (none, some(added)) => added.started == tx.now and added.ended is none
      (some(saved), some(changed)) =>
        changed.started == saved.started and (changed.ended else tx.now) == tx.now
      (_, none) => false
    })

    kept_times = tx.keeps_rule("an event starts and ends by the clock, and stays", on_the_clock)
    proved require kept_times

    on_record = events.all_changes(before.events, (_, was, now) => match (was, now) {
      (none, some(added)) => added.earlier_targets.is_empty()
      (some(saved), some(changed)) => keeps_targets(saved, changed, tx.now)
      (_, none) => true
    })

    kept_targets = tx.keeps_rule("each change of target is kept, with its time", on_record)
    proved require kept_targets

    in_order = requests.all_changes(before.requests, (_, was, now) => match (was, now) {
      (none, some(added)) => is_operator and before.may_be_asked(added, tx.now)
      (some(saved), some(changed)) => before.may_step(saved, changed, tx)
      (_, none) => false
    })

    kept_requests =
      tx.keeps_rule("an operator asks, and only the building's steward answers", in_order)
    proved require kept_requests

    // A request can only be released in the running event, so that's the one to add up.
    none_released =
      requests.all_changes(before.requests, (_, was, now) => now?.released == was?.released)
    still_met = none_released
      or events
        .all_with_key(it => it.phase, running)
        .to_list()
        .any(((id, event)) => after.unreleased_power(id) >= event.target)
    kept_met = tx.keeps_rule("no release leaves the unreleased cuts below the target", still_met)
    proved require kept_met

    // A cut that's leaving still counts, but its steward is about to be told to switch it on.
    only_leaving = requests.all_changes(before.requests, (_, was, now) => {
      now?.released == was?.released or (was is some(cut) and cut.is_leaving(tx.now))
    })

    met_by_staying = only_leaving
      or events
        .all_with_key(it => it.phase, running)
        .to_list()
        .any(((id, event)) => after.staying_power(id, tx.now) >= event.target)
    kept_staying = tx.keeps_rule(
      "a cut that would stay is released only if the others that stay meet the target",
      met_by_staying,
    )
    proved require kept_staying

    reminded = requests.all_changes(before.requests, (id, was, now) => {
      now?.due() is none or now?.due() == was?.due() or due_timers.get(id) == now?.due()
    })

    kept_reminded = tx.keeps_rule("a cut with a limit has a timer for when it's due", reminded)
    proved require kept_reminded

    followed_up = events.all_changes(before.events, (id, _, now) => {
      now?.ended is none or reminder_timers.get(id) == tx.now + 2h
    })

    kept_followed = tx.keeps_rule("an event ends with a reminder for two hours later", followed_up)
    proved require kept_followed

    // So there's no second reminder, and none for an event that ended before there were any.
    set_once = reminder_timers.all_changes(before.reminder_timers, (id, _, now) => {
      now is none or (before.is_running(id) and not after.is_running(id))
    })

    kept_set_once = tx.keeps_rule("an event's reminder is only set as it ends", set_once)
    proved require kept_set_once

    counted_once = requests.all_new_values(
      before.requests,
      it => (it.event_id, it.item_id),
      key => requests.count_by(it => it.open, key) <= 1,
    )

    kept_once = tx.keeps_rule("an item isn't asked for while it's asked for or off", counted_once)
    proved require kept_once
  }

  // These are also tested on all the saved rows when a new release starts.
  fn invariants(before: State, after: State, edit checks: saved_state.Checks) {
    State { buildings, items, events, requests, .. } = after

    // The mail and the log look up a request's building, and its credit comes from its event.
    all_there = items.all_new_values(before.items, it => it.building_id, id => buildings.has(id))
      and requests.all_new_values(before.requests, it => it.building_id, id => buildings.has(id))
      and requests.all_new_values(before.requests, it => it.event_id, id => events.has(id))
    kept_there = checks.keeps_rule("a row's building and event exist", all_there)
    proved require kept_there

    none_stranded = buildings.all_changes(before.buildings, (id, _, now) => {
      now is not none
        or (items.count_by(it => it.building, id) == 0
          and requests.count_by(it => it.building, id) == 0)
    })

    kept_buildings = checks.keeps_rule("a building with items or a history stays", none_stranded)
    proved require kept_buildings

    // So a query's claim may take it that a request's building is there.
    proved require if before.has_each_requests_building() and checks.have_passed() {
      after.has_each_requests_building()
    }
  }
}

pub proof fn a_new_campus_lacks_no_building() { claim State {}.has_each_requests_building() }

fn keeps_targets(saved: Event, changed: Event, now: Moment) -> Bool {
  // A report goes by `target_at`, so a change never alters what it says of the time before.
  claim every time: Moment {
    if result and time < now { changed.target_at(time) == saved.target_at(time) }
  }

  if changed.target == saved.target { return changed.earlier_targets == saved.earlier_targets }
  changed.earlier_targets
    == saved.earlier_targets + [EarlierTarget { target: saved.target, until: now }]
}

// A new request is unanswered, and is for an item as it's listed, which isn't essential today and
// has a steward to answer for it.
pub fn State.may_be_asked(self, added: Request, now: Moment) -> Bool {
  item = @items.get(added.item_id) else return false
  @is_running(added.event_id)
    and added.status is :asked
    and added.released is none
    and added.building_id == item.building_id
    and added.item_name == item.name
    and added.power == item.power
    and added.limit == item.limit
    and added.asked_at == now
    and not item.is_essential(now)
    and @buildings.get(item.building_id)?.steward_ids.is_empty() == false
}

// Only a request's status ever changes, apart from its being released, once. When its event has
// ended, it can only be restored.
fn State.may_step(self, saved: Request, changed: Request, tx: Tx) -> Bool {
  stamp = Stamp { user_id: tx.user_id, at: tx.now }
  if changed == (Request { ..saved, released: stamp }) {
    return tx.role >= Role.operator.rank()
      and @is_running(saved.event_id)
      and saved.status is :confirmed(_)
      and saved.released is none
  }

  if changed != (Request { ..saved, status: changed.status }) { return false }
  if not @is_running(saved.event_id) and changed.status is not :restored(_, _) { return false }

  match who_may_step(saved.status, changed.status, stamp) {
    some(:steward) => @is_steward(tx.user_id, saved.building_id)
    some(:operator) => tx.role >= Role.operator.rank()
    none => false
  }
}

// `row` is none before an item is added, and after it's removed.
fn State.is_own_item(self, user_id: Str, row: Item?) -> Bool {
  item = row else return true
  @is_steward(user_id, item.building_id)
}

fn State.only_own_notes(self, user_id: Str, before: Notes, after: Notes) -> Bool {
  after.all_old_rows(before, note => @is_steward(user_id, note.owner))
    and after.all_new_values(before, note => note.owner, owner => @is_steward(user_id, owner))
}
