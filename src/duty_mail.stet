// The duty mail, which tells a steward what's been called off, and then what they have to do.
// During an event that's the requests to answer, and from its end it's the cuts to restore.
import server/backend { Tx }
import server/jobs
import ./access
import ./duties
import ./request { Request }
import ./state { database, State }
import ./steward_mail { Letter, list_of, send, switch_back_on }

data Outbox {}

Outbox is jobs.Queue { name = "steward_mail" }

// Each steward gets one mail, however many of these buildings are theirs. If requests have just
// been called off, `cause_id` is the id of the one that was withdrawn, or of the event that ended.
pub fn queue_for_buildings(db: State, edit tx: Tx, building_ids: [Text], cause_id: Str = "") {
  steward_ids = building_ids.flat_map(id => db.buildings.get(id)?.steward_ids else [])
  queue_for_stewards(edit tx, steward_ids, cause_id: cause_id)
}

// Anyone who turns out to have nothing to be told isn't mailed.
pub fn queue_for_stewards(edit tx: Tx, steward_ids: [Text], cause_id: Str = "") {
  for steward_id in Set.of(steward_ids) {
    Outbox {}.add(edit tx, steward_id, "{steward_id} {cause_id}".trim())
  }
}

// Runs until the server stops.
pub fn send_queued() {
  Outbox {}.run_calls(database, :one_peer, job => {
    (steward_id, cause_id) = job.value.cut(' ')
    letter = write_letter(database.state(), steward_id, cause_id else "") else return
    send(steward_id, letter)
  })
}

// What's called off comes first, since they may be on their way to it.
fn write_letter(db: State, steward_id: Str, cause_id: Str) -> Letter? {
  to_do = write_duties(db, steward_id)
  unneeded = called_off(db, steward_id, cause_id)
  if unneeded.is_empty() { return to_do }

  (list, rest) = (list_of(db, unneeded), to_do?.text else "The roll call is here:")
  Letter {
    subject: if db.running_count() > 0 { "A cut is no longer needed" } else { switch_back_on },
    text: "No longer needed, and can stay on or be switched back on:\n\n{list}\n\n{rest}",
  }
}

fn write_duties(db: State, steward_id: Str) -> Letter? {
  is_running = db.running_count() > 0
  to_do = duties.of(db, steward_id).filter(row => not is_running or row.1.status is :asked)
  if to_do.is_empty() { return none }

  list = list_of(db, to_do)
  if is_running {
    Letter {
      subject: "Please power down",
      text: "The campus is on its generators. Please switch off:\n\n{list}\n\nThen confirm each one here, or say that it can't be spared:",
    }
  } else {
    Letter {
      subject: switch_back_on,
      text: "The campus is back on the grid. Thank you. You can switch on:\n\n{list}\n\nThen mark each one restored here:",
    }
  }
}

// The steward's requests that were called off by one withdrawal, or by the end of one event.
// `cause_id` is that request's id, or that event's.
fn called_off(db: State, steward_id: Str, cause_id: Str) -> List<(Text, Request)> {
  // However late the news comes, it never has them switch on something that the campus needs off.
  claim every row in result {
    every id: Text {
      not (db.is_running(id) and db.is_asked_or_off(id, row.1.item_id))
    }
  }

  access.own_requests(db, steward_id).filter(((id, request)) => {
    (id == cause_id or (request.event_id == cause_id and request.status is :asked))
      and not db.is_in_use(request.item_id)
  })
}
