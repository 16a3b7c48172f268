// Stewards don't sit watching the page, so they're mailed when they're asked for a cut, when they
// can switch things back on, and when they take on a building. A job holds only a steward's id, and
// the mail is written as it's sent, so one that's held up never asks for what's no longer wanted.
import error
import smtp
import server/backend { Tx }
import server/jobs
import server/mail
import ../share/units { kw }
import ./account_mail
import ./duties
import ./state { database, State }

data Outbox {}

Outbox is jobs.Queue { name = "steward_mail" }

// Each steward gets one mail, however many of these buildings are theirs.
pub fn queue_for(db: State, edit tx: Tx, building_ids: [Text]) {
  queue(edit tx, building_ids.flat_map(id => db.buildings.get(id)?.steward_ids else []))
}

// Anyone who turns out to have nothing to do isn't mailed.
pub fn queue(edit tx: Tx, steward_ids: [Text]) {
  for steward_id in Set.of(steward_ids) { Outbox {}.add(edit tx, steward_id, steward_id) }
}

// Runs until the server stops.
pub fn send_queued() {
  Outbox {}.run_calls(database, :one_peer, job => send(job.value))
}

fn send(steward_id: Str) {
  letter = write_letter(database.state(), steward_id) else return
  member = database.members().get(steward_id) else return
  address =
    smtp.Address.parse_international(member.name) else fail jobs.give_up(error.other("bad address"))
  (mailer, site_url) = account_mail.read_settings()
  message = smtp.Mail {
    sender: smtp.Mailbox { name: "", address: mailer.sender },
    to: [smtp.Mailbox { name: "", address }],
    subject: letter.subject,
    text: "{letter.text}\n\n{site_url}\n",
  }

  with mail.Transport = mailer.relay { jobs.require_sent(mail.try_send("", message)) }
}

data Letter { subject: Text, text: Text }

fn write_letter(db: State, steward_id: Str) -> Letter? {
  is_running = db.running_count() > 0
  lines = duties.of(db, steward_id)
    .filter(((_, request)) => not is_running or request.status is :asked)
    .map(((_, request)) => {
      building = db.buildings.get(request.building_id) else panic("a building with a history stays")
      "- {request.item_name} in {building.name}, {kw(request.power)}"
    })

  if lines.is_empty() { return none }

  list = lines.join("\n")
  if is_running {
    Letter {
      subject: "Please power down",
      text: "The campus is on its generators. Please switch off:\n\n{list}\n\nThen confirm each one here, or say that it can't be spared:",
    }
  } else {
    Letter {
      subject: "You can switch things back on",
      text: "The campus is back on the grid. Thank you. You can switch on:\n\n{list}\n\nThen mark each one restored here:",
    }
  }
}
