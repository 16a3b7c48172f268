// Stewards don't sit watching the page, so they're mailed when they're asked for a cut, when one is
// called off, released or due, when they can switch things back on, when they've left them off,
// and when they take on a building. A job holds only ids, and the mail is written as it's sent, so
// one that's held up is still true.
import error
import json { Json }
import smtp
import server/backend { Tx }
import server/jobs
import server/mail
import ../share/units { kw }
import ./access
import ./account_mail
import ./duties
import ./request { Request }
import ./state { database, State }

data Outbox {}

Outbox is jobs.Queue { name = "steward_mail" }

// Each steward gets one mail, however many of these buildings are theirs. If requests have just
// been called off, `cause_id` is the id of the one that was withdrawn, or of the event that ended.
pub fn queue_for(db: State, edit tx: Tx, building_ids: [Text], cause_id: Str = "") {
  steward_ids = building_ids.flat_map(id => db.buildings.get(id)?.steward_ids else [])
  queue(edit tx, steward_ids, cause_id: cause_id)
}

// Anyone who turns out to have nothing to be told isn't mailed.
pub fn queue(edit tx: Tx, steward_ids: [Text], cause_id: Str = "") {
  for steward_id in Set.of(steward_ids) {
    Outbox {}.add(edit tx, steward_id, "{steward_id} {cause_id}".trim())
  }
}

// Runs until the server stops.
pub fn send_queued() {
  Outbox {}.run_calls(database, :one_peer, job => {
    (steward_id, cause_id) = job.value.cut(' ')
    letter = write_letter(database.state(), steward_id, cause_id else "") else return
    send(steward_id, letter)
  })
}

fn send(steward_id: Str, letter: Letter) {
  member = database.members().get(steward_id) else return
  address =
    smtp.Address.parse_international(member.name) else fail jobs.give_up(error.other("bad address"))
  (mailer, site_url) = account_mail.read_settings()
  message = smtp.Mail {
    sender: smtp.Mailbox { name: "", address: mailer.sender },
    to: [smtp.Mailbox { name: "", address }],
    subject: letter.subject,
    text: "{letter.text}\n\n{site_url}\n",
  }

  with mail.Transport = mailer.relay { jobs.require_sent(mail.try_send("", message)) }
}

const switch_back_on = "You can switch things back on"

data Letter { subject: Text, text: Text }

// What's called off comes first, since they may be on their way to it.
fn write_letter(db: State, steward_id: Str, cause_id: Str) -> Letter? {
  to_do = write_duties(db, steward_id)
  called_off = duties.called_off(db, steward_id, cause_id)
  if called_off.is_empty() { return to_do }

  (list, rest) = (list_of(db, called_off), to_do?.text else "The roll call is here:")
  Letter {
    subject: if db.running_count() > 0 { "A cut is no longer needed" } else { switch_back_on },
    text: "No longer needed, and can stay on or be switched back on:\n\n{list}\n\n{rest}",
  }
}

fn write_duties(db: State, steward_id: Str) -> Letter? {
  is_running = db.running_count() > 0
  to_do = duties.of(db, steward_id).filter(row => not is_running or row.1.status is :asked)
  if to_do.is_empty() { return none }

  list = list_of(db, to_do)
  if is_running {
    Letter {
      subject: "Please power down",
      text: "The campus is on its generators. Please switch off:\n\n{list}\n\nThen confirm each one here, or say that it can't be spared:",
    }
  } else {
    Letter {
      subject: switch_back_on,
      text: "The campus is back on the grid. Thank you. You can switch on:\n\n{list}\n\nThen mark each one restored here:",
    }
  }
}

fn list_of(db: State, requests: [(Text, Request)]) -> Text {
  lines = requests.map(((_, request)) => {
    building = db.buildings.get(request.building_id) else panic("a building with a history stays")
    "- {request.item_name} in {building.name}, {kw(request.power)}"
  })

  lines.join("\n")
}

// ## Cuts that are released or due

// It names its cuts, so that it's never taken for news of a later cut of the same item. Unless they
// were left off when they fell due, the news is only good until their event ends.
data Relief { steward_id: Text, request_ids: List<Text>, were_left_off: Bool = false }

Relief is Json { is_saved = true }

data ReliefOutbox {}

ReliefOutbox is jobs.Queue {
  name = "relief_mail"
  Value = Relief
}

// Each steward gets one mail, with those of the cuts that are theirs.
pub fn queue_relief(db: State, edit tx: Tx, request_ids: [Text], were_left_off: Bool = false) {
  var by_steward = Map<Text, List<Text>>()
  for id in request_ids {
    cut = db.requests.get(id) else panic("a request is never removed")
    for steward_id in db.buildings.get(cut.building_id)?.steward_ids else [] {
      by_steward.get_or_insert(steward_id, []).push(id)
    }
  }

  for steward_id, own in by_steward {
    ReliefOutbox {}.add(edit tx, steward_id, Relief { steward_id, request_ids: own, were_left_off })
  }
}

// Someone who takes on a building has missed the news of its cuts.
pub fn queue_missed_relief(db: State, edit tx: Tx, steward_id: Str, building_id: Str) {
  (event_id, _) = db.running_event() else return
  request_ids = access.own_requests(db, steward_id)
    .filter(((_, cut)) => cut.event_id == event_id and cut.building_id == building_id)
    .filter(((_, cut)) => cut.status is :confirmed(_) and cut.is_released_or_due(tx.now))
    .map(row => row.0)
  if request_ids.is_empty() { return }
  ReliefOutbox {}.add(edit tx, steward_id, Relief { steward_id, request_ids })
}

// Runs until the server stops.
pub fn remind_when_due() {
  jobs.when_due(database, db => db.due_timers.times(it => it.due), remind)
}

fn remind(edit db: State, edit tx: Tx, request_id: Str) {
  // The savings and everyone's credit come from the other tables.
  claim identical(db, State { ..old db, due_timers: db.due_timers })

  db.due_timers.remove(request_id)
  queue_relief(db, edit tx, [request_id], were_left_off: db.lists_as_left_off(request_id))
}

// Runs until the server stops.
pub fn send_queued_relief() {
  ReliefOutbox {}.run_calls(database, :one_peer, job => {
    now = Clock.now()
    letter = write_relief(database.state(), job.value, now) else return
    send(job.value.steward_id, letter)
  })
}

fn write_relief(db: State, relief: Relief, now: Moment) -> Letter? {
  Relief { steward_id, request_ids: ids, were_left_off } = relief
  (cuts, off) = if were_left_off {
    (duties.left_overdue(db, steward_id, ids, now), duties.still_left_off(db, steward_id, ids))
  } else {
    (duties.to_switch_on(db, steward_id, ids, now), duties.still_off(db, steward_id, ids))
  }

  // The clock has been set back since one fell due, and it won't be queued again.
  if cuts.size < off.size { fail jobs.again_in(1m) }

  if cuts.is_empty() { return none }
  overdue = cuts.filter(row => row.1.is_overdue(now))
  lists = [
    ("These have reached their longest time off. Please switch on", overdue),
    (
      "The operator has released these. You can switch on",
      cuts.filter(row => not row.1.is_overdue(now)),
    ),
  ]
  parts = lists.filter(it => not it.1.is_empty()).map(it => "{it.0}:\n\n{list_of(db, it.1)}\n\n")
  Letter {
    subject: if overdue.is_empty() { switch_back_on } else { "Please switch back on" },
    text: "{parts.join("")}Then mark each one restored here:",
  }
}

// ## Cuts that were left off

data Reminder { steward_id: Text, event_id: Text }

Reminder is Json { is_saved = true }

data ReminderOutbox {}

ReminderOutbox is jobs.Queue {
  name = "reminder_mail"
  Value = Reminder
}

// Runs until the server stops.
pub fn remind_after_events() {
  jobs.when_due(database, db => db.reminder_timers.times(it => it.due), queue_reminders)
}

// Anyone who turns out to have nothing off isn't mailed.
fn queue_reminders(edit db: State, edit tx: Tx, event_id: Str) {
  // Requests, credit and reports come from the other tables.
  claim identical(db, State { ..old db, reminder_timers: db.reminder_timers })

  db.reminder_timers.remove(event_id)
  for steward_id in Set.of(db.buildings.all().values().flat_map(it => it.steward_ids)) {
    ReminderOutbox {}.add(edit tx, steward_id, Reminder { steward_id, event_id })
  }
}

// Runs until the server stops.
pub fn send_queued_reminders() {
  ReminderOutbox {}.run_calls(database, :one_peer, job => {
    letter = write_reminder(database.state(), job.value) else return
    send(job.value.steward_id, letter)
  })
}

fn write_reminder(db: State, reminder: Reminder) -> Letter? {
  cuts = duties.to_remind_of(db, reminder.steward_id, reminder.event_id)
  if cuts.is_empty() { return none }

  list = list_of(db, cuts)
  Letter {
    subject: "Reminder: still switched off",
    text: "These are still off from an event that has ended. Please switch on:\n\n{list}\n\nThen mark each one restored here:",
  }
}
