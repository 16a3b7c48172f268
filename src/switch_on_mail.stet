// The switch-on mail, which tells a steward that some of their cuts are released or due.
import json { Json }
import server/backend { Tx }
import server/jobs
import ./access
import ./request { Request }
import ./state { database, State }
import ./steward_mail { Letter, list_of, send, switch_back_on }

// It names its cuts, so that it's never taken for news of a later cut of the same item. Unless they
// were left off when they fell due, the news is only good until their event ends.
data SwitchOnMail { steward_id: Text, request_ids: List<Text>, were_left_off: Bool = false }

SwitchOnMail is Json { is_saved = true }

data Outbox {}

Outbox is jobs.Queue {
  name = "relief_mail"  // Its first name has to stay, or the waiting jobs would be left behind.
  Value = SwitchOnMail
}

// Each steward gets one mail, with those of the cuts that are theirs.
pub fn queue_for_cuts(db: State, edit tx: Tx, request_ids: [Text], were_left_off: Bool = false) {
  var by_steward = Map<Text, List<Text>>()
  for id in request_ids {
    cut = db.requests.get(id) else panic("a request is never removed")
    for steward_id in db.buildings.get(cut.building_id)?.steward_ids else [] {
      by_steward.get_or_insert(steward_id, []).push(id)
    }
  }

  for steward_id, own in by_steward {
    Outbox {}.add(edit tx, steward_id, SwitchOnMail { steward_id, request_ids: own, were_left_off })
  }
}

// Someone who takes on a building has missed the news of its cuts.
pub fn queue_for_new_steward(db: State, edit tx: Tx, steward_id: Str, building_id: Str) {
  (event_id, _) = db.running_event() else return
  request_ids = access.own_requests(db, steward_id)
    .filter(((_, cut)) => cut.event_id == event_id and cut.building_id == building_id)
    .filter(((_, cut)) => cut.status is :confirmed(_) and cut.is_released_or_due(tx.now))
    .map(row => row.0)
  if request_ids.is_empty() { return }
  Outbox {}.add(edit tx, steward_id, SwitchOnMail { steward_id, request_ids })
}

// Runs until the server stops.
pub fn run_due_timers() {
  jobs.when_due(database, db => db.due_timers.times(it => it.due), queue_for_due_cut)
}

fn queue_for_due_cut(edit db: State, edit tx: Tx, request_id: Str) {
  // The savings and everyone's credit come from the other tables.
  claim identical(db, State { ..old db, due_timers: db.due_timers })

  db.due_timers.remove(request_id)
  queue_for_cuts(db, edit tx, [request_id], were_left_off: db.lists_as_left_off(request_id))
}

// Runs until the server stops.
pub fn send_queued() {
  Outbox {}.run_calls(database, :one_peer, job => {
    now = Clock.now()
    letter = write_letter(database.state(), job.value, now) else return
    send(job.value.steward_id, letter)
  })
}

fn write_letter(db: State, mail: SwitchOnMail, now: Moment) -> Letter? {
  SwitchOnMail { steward_id, request_ids: ids, were_left_off } = mail
  (cuts, off) = if were_left_off {
    (left_overdue(db, steward_id, ids, now), still_left_off(db, steward_id, ids))
  } else {
    (to_switch_on(db, steward_id, ids, now), still_off(db, steward_id, ids))
  }

  // The clock has been set back since one fell due, and it won't be queued again.
  if cuts.size < off.size { fail jobs.again_in(1m) }

  if cuts.is_empty() { return none }
  overdue = cuts.filter(row => row.1.is_overdue(now))
  lists = [
    ("These have reached their longest time off. Please switch on", overdue),
    (
      "The operator has released these. You can switch on",
      cuts.filter(row => not row.1.is_overdue(now)),
    ),
  ]
  parts = lists.filter(it => not it.1.is_empty()).map(it => "{it.0}:\n\n{list_of(db, it.1)}\n\n")
  Letter {
    subject: if overdue.is_empty() { switch_back_on } else { "Please switch back on" },
    text: "{parts.join("")}Then mark each one restored here:",
  }
}

// Which of these cuts the steward may be told to switch back on, while the event is still running.
fn to_switch_on(db: State, steward_id: Str, ids: [Text], now: Moment) -> List<(Text, Request)> {
  // However late the news comes, it's of their own cut, which is still off and is released or due.
  claim every row in result {
    ids.has(row.0) and db.requests.row(row.0) == row.1 and may_switch_on(db, steward_id, row.1, now)
  }

  claim every id in ids {
    if db.requests.row(id) is some(cut) and may_switch_on(db, steward_id, cut, now) {
      result.any(row => row.0 == id)
    }
  }

  still_off(db, steward_id, ids).filter(row => row.1.is_released_or_due(now))
}

spec fn may_switch_on(db: State, steward_id: Str, cut: Request, now: Moment) -> Bool {
  db.is_steward(steward_id, cut.building_id)
    and db.is_running(cut.event_id)
    and cut.status is :confirmed(off)
    and (cut.released is not none or (cut.limit is some(hours) and off.at + 1h * hours <= now))
}

// Which of these are the steward's, and are off in the running event.
fn still_off(db: State, steward_id: Str, ids: [Text]) -> List<(Text, Request)> {
  ids.filter_map(id => db.requests.get(id).map(cut => (id, cut))).filter(((_, cut)) => {
    cut.status is :confirmed(_)
      and db.is_running(cut.event_id)
      and db.is_steward(steward_id, cut.building_id)
  })
}

// Which of these cuts the steward has left off past their limits. An event may be running.
fn left_overdue(db: State, steward_id: Str, ids: [Text], now: Moment) -> List<(Text, Request)> {
  claim every row in result {
    ids.has(row.0)
      and db.requests.row(row.0) == row.1
      and is_left_overdue(db, steward_id, row.0, now)
  }

  claim every id in ids {
    if is_left_overdue(db, steward_id, id, now) { result.any(row => row.0 == id) }
  }

  // However late it comes, it never has them switch on something that the campus needs off.
  claim every row in result {
    every id: Text {
      not (db.is_running(id) and db.is_asked_or_off(id, row.1.item_id))
    }
  }

  still_left_off(db, steward_id, ids).filter(row => row.1.is_overdue(now))
}

spec fn is_left_overdue(db: State, steward_id: Str, id: Str, now: Moment) -> Bool {
  db.is_left_off(id)
    and db.requests.row(id) is some(cut)
    and db.is_steward(steward_id, cut.building_id)
    and not db.is_in_use(cut.item_id)
    and cut.status is :confirmed(off)
    and cut.limit is some(hours)
    and off.at + 1h * hours <= now
}

// Which of these are the steward's, and are listed as left off.
fn still_left_off(db: State, steward_id: Str, ids: [Text]) -> List<(Text, Request)> {
  ids.filter_map(id => db.requests.get(id).map(cut => (id, cut))).filter(((id, cut)) => {
    db.lists_as_left_off(id)
      and db.is_steward(steward_id, cut.building_id)
      and not db.is_in_use(cut.item_id)
  })
}
