// How the tests read the mail that stewards get.
import server/scenarios { Checkpoint }

pub table Advice | words: Str {
  switch_off     | "Please switch off"
  switch_on      | "You can switch on"
  overdue        | "These have reached their longest time off. Please switch on"
  reminder       | "These are still off from an event that has ended. Please switch on"
  not_needed     | "No longer needed, and can stay on or be switched back on"
}

// One line of a mail's list. Its advice comes from the words above that list.
pub data Line { advice: Advice, item: Text, text: Text }
pub data Mail { subject: Text, body: Text, lines: List<Line> }
pub data Inbox { mails: List<Mail> }

// Reads each mail that they've had since then, oldest first.
pub fn mail_to(name: Str, since: Checkpoint) -> Inbox {
  mails = since.outgoing_calls("MAIL {name}@example.com").map(sent => {
    var lines = List<Line>(), heading: Advice? = none
    for line in sent.body.lines() {
      if line.strip_prefix("- ") is some(text) {
        advice = heading else panic("a list has no heading")
        lines.push(Line { advice, item: text.cut_text(" in ").0, text })
      } else if not line.is_blank() {
        heading = Advice.all.first_where(it => line.contains(it.words))
      }
    }

    Mail { subject: sent.header("subject"), body: sent.body, lines }
  })

  Inbox { mails }
}

pub fn Inbox.is_empty(self) -> Bool { @mails.is_empty() }

pub fn Inbox.reminders(self) -> Inbox {
  Inbox { mails: @mails.filter(it => it.subject == "Reminder: still switched off") }
}

pub fn Inbox.subjects(self) -> List<Text> { @mails.map(it => it.subject) }

pub fn Inbox.lines(self) -> List<List<Text>> { @mails.map(it => it.lines.map(line => line.text)) }

pub fn Inbox.advice(self) -> List<List<(Advice, Text)>> {
  @mails.map(it => it.lines.map(line => (line.advice, line.item)))
}

// The items that any of the mails gave this advice on.
pub fn Inbox.items(self, advice: Advice) -> List<Text> {
  @mails.flat_map(it => it.lines).filter(line => line.advice == advice).map(line => line.item)
}

pub const chiller_line = "Chiller in Library, 40 kW"
pub const lights_line = "Lights in Library, 5 kW"
pub const pump_line = "Pump in Gym, 10 kW"
