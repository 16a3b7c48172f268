// What all the mail to stewards has in common. They don't sit watching the page, so they get three
// kinds, each with its own queue: duty_mail.stet, switch_on_mail.stet and reminder_mail.stet. A job
// holds only ids, and its letter is written as it's sent, so one that's held up is still true.
import error
import smtp
import server/jobs
import server/mail
import ../share/units { kw }
import ./account_mail
import ./request { Request }
import ./state { database, State }

pub fn send(steward_id: Str, letter: Letter) {
  member = database.members().get(steward_id) else return
  address =
    smtp.Address.parse_international(member.name) else fail jobs.give_up(error.other("bad address"))
  (mailer, site_url) = account_mail.read_settings()
  message = smtp.Mail {
    sender: smtp.Mailbox { name: "", address: mailer.sender },
    to: [smtp.Mailbox { name: "", address }],
    subject: letter.subject,
    text: "{letter.text}\n\n{site_url}\n",
  }

  with mail.Transport = mailer.relay { jobs.require_sent(mail.try_send("", message)) }
}

pub const switch_back_on = "You can switch things back on"

pub data Letter { subject: Text, text: Text }

pub fn list_of(db: State, requests: [(Text, Request)]) -> Text {
  lines = requests.map(((_, request)) => {
    building = db.buildings.get(request.building_id) else panic("a building with a history stays")
    "- {request.item_name} in {building.name}, {kw(request.power)}"
  })

  lines.join("\n")
}
