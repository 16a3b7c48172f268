// The duty mail, which tells a steward what's been called off, and then what they have to do.
// During an event that's the requests to answer, and from its end it's the cuts to restore.
import json { Json }
import server/backend { Tx }
import server/jobs
import ./access
import ./duties
import ./request { Request }
import ./state { database, State }
import ./steward_mail { Letter, list_of, send, switch_back_on }

// It calls off the request that was withdrawn, or those that lapsed with the event that ended.
data DutyMail { steward_id: Text, withdrawn_id: Text? = none, ended_event_id: Text? = none }

DutyMail is Json { is_saved = true }

data Outbox {}

Outbox is jobs.Queue {
  name = "steward_mail"  // Its first name has to stay, or the waiting jobs would be left behind.
  Value = DutyMail

  fn read(saved: jobs.SavedJson) -> DutyMail {
    if saved.text().starts_with("\{") { saved.read<DutyMail>() } else { read_old_job(saved.text()) }
  }
}

// Older versions saved the steward's id, and after a space maybe a request's or an event's. They
// didn't say which, but no id is both, so it's tried as each.
fn read_old_job(text: Str) -> DutyMail {
  (steward_id, some(id)) = text.cut(' ') else return DutyMail { steward_id: text }
  DutyMail { steward_id, withdrawn_id: id, ended_event_id: id }
}

pub fn queue_for_requests(db: State, edit tx: Tx, building_ids: [Text]) {
  for steward_id in stewards_of(db, building_ids) {
    Outbox {}.add(edit tx, steward_id, DutyMail { steward_id })
  }
}

pub fn queue_for_withdrawal(db: State, edit tx: Tx, building_id: Str, request_id: Str) {
  for steward_id in stewards_of(db, [building_id]) {
    Outbox {}.add(edit tx, steward_id, DutyMail { steward_id, withdrawn_id: request_id })
  }
}

// This is the closing mail. A building that wasn't asked this time may still have something off
// from an earlier event.
pub fn queue_for_end(db: State, edit tx: Tx, event_id: Str) {
  for steward_id in stewards_of(db, db.buildings.all().keys()) {
    Outbox {}.add(edit tx, steward_id, DutyMail { steward_id, ended_event_id: event_id })
  }
}

pub fn queue_for_new_steward(edit tx: Tx, steward_id: Str) {
  Outbox {}.add(edit tx, steward_id, DutyMail { steward_id })
}

// Each steward gets one mail, however many of these buildings are theirs.
fn stewards_of(db: State, building_ids: [Text]) -> Set<Text> {
  Set.of(building_ids.flat_map(id => db.buildings.get(id)?.steward_ids else []))
}

// Runs until the server stops. Anyone who turns out to have nothing to be told isn't mailed.
pub fn send_queued() {
  Outbox {}.run_calls(database, :one_peer, job => {
    letter = write_letter(database.state(), job.value) else return
    send(job.value.steward_id, letter)
  })
}

// What's called off comes first, since they may be on their way to it.
fn write_letter(db: State, mail: DutyMail) -> Letter? {
  to_do = write_duties(db, mail.steward_id)
  unneeded = called_off(db, mail)
  if unneeded.is_empty() { return to_do }

  (list, rest) = (list_of(db, unneeded), to_do?.text else "The roll call is here:")
  Letter {
    subject: if db.running_count() > 0 { "A cut is no longer needed" } else { switch_back_on },
    text: "No longer needed, and can stay on or be switched back on:\n\n{list}\n\n{rest}",
  }
}

fn write_duties(db: State, steward_id: Str) -> Letter? {
  is_running = db.running_count() > 0
  to_do = duties.of(db, steward_id).filter(row => not is_running or row.1.status is :asked)
  if to_do.is_empty() { return none }

  list = list_of(db, to_do)
  if is_running {
    Letter {
      subject: "Please power down",
      text: "The campus is on its generators. Please switch off:\n\n{list}\n\nThen confirm each one here, or say that it can't be spared:",
    }
  } else {
    Letter {
      subject: switch_back_on,
      text: "The campus is back on the grid. Thank you. You can switch on:\n\n{list}\n\nThen mark each one restored here:",
    }
  }
}

fn called_off(db: State, mail: DutyMail) -> List<(Text, Request)> {
  // However late the news comes, it never has them switch on something that the campus needs off.
  claim every row in result {
    every id: Text {
      not (db.is_running(id) and db.is_asked_or_off(id, row.1.item_id))
    }
  }

  access.own_requests(db, mail.steward_id).filter(((id, request)) => {
    has_lapsed = request.event_id == mail.ended_event_id and request.status is :asked
    (id == mail.withdrawn_id or has_lapsed) and not db.is_in_use(request.item_id)
  })
}
