// The reminder: one mail, two hours after an event, about the cuts that it left off.
import json { Json }
import server/backend { Tx }
import server/jobs
import ./access
import ./request { Request }
import ./state { database, State }
import ./steward_mail { Letter, list_of, send }

data Reminder { steward_id: Text, event_id: Text }

Reminder is Json { is_saved = true }

data Outbox {}

Outbox is jobs.Queue {
  name = "reminder_mail"
  Value = Reminder
}

// Runs until the server stops.
pub fn run_reminder_timers() {
  jobs.when_due(database, db => db.reminder_timers.times(it => it.due), queue_for_everyone)
}

// Anyone who turns out to have nothing off isn't mailed.
fn queue_for_everyone(edit db: State, edit tx: Tx, event_id: Str) {
  // Requests, credit and reports come from the other tables.
  claim identical(db, State { ..old db, reminder_timers: db.reminder_timers })

  db.reminder_timers.remove(event_id)
  for steward_id in Set.of(db.buildings.all().values().flat_map(it => it.steward_ids)) {
    Outbox {}.add(edit tx, steward_id, Reminder { steward_id, event_id })
  }
}

// Runs until the server stops.
pub fn send_queued() {
  Outbox {}.run_calls(database, :one_peer, job => {
    letter = write_letter(database.state(), job.value) else return
    send(job.value.steward_id, letter)
  })
}

fn write_letter(db: State, reminder: Reminder) -> Letter? {
  cuts = to_remind_of(db, reminder.steward_id, reminder.event_id)
  if cuts.is_empty() { return none }

  list = list_of(db, cuts)
  Letter {
    subject: "Reminder: still switched off",
    text: "These are still off from an event that has ended. Please switch on:\n\n{list}\n\nThen mark each one restored here:",
  }
}

// What the steward has yet to switch back on from one event. If another is running by now, that's
// left to its closing mail.
fn to_remind_of(db: State, steward_id: Str, event_id: Str) -> List<(Text, Request)> {
  claim every row in result {
    db.requests.row(row.0) == row.1
      and db.is_steward(steward_id, row.1.building_id)
      and row.1.event_id == event_id
      and db.is_left_off(row.0)
  }

  claim every id: Text {
    if db.requests.row(id) is some(cut)
        and db.is_steward(steward_id, cut.building_id)
        and cut.event_id == event_id
        and db.is_left_off(id)
        and db.running_event() is none {
      result.has((id, cut))
    }
  }

  // However late it comes, it never adds to the generators' load.
  claim every id: Text {
    if db.is_running(id) { result.is_empty() }
  }

  if db.running_event() is not none { return [] }
  db.left_off_among(access.own_requests(db, steward_id))
    .filter(((_, cut)) => cut.event_id == event_id)
}
