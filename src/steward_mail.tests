// How the tests read the mail that stewards get, and the scenes that have several kinds of it.
import server/scenarios { Checkpoint, checkpoint, kill, set_peer, start_build, wait }
import ./main { play }
import ./scenes { Cast, chiller_left_off, declared, hand_over, library_and_gym, still_off_total }

pub table Advice | words: Str {
  switch_off     | "Please switch off"
  switch_on      | "You can switch on"
  overdue        | "These have reached their longest time off. Please switch on"
  reminder       | "These are still off from an event that has ended. Please switch on"
  not_needed     | "No longer needed, and can stay on or be switched back on"
}

// One line of a mail's list. Its advice comes from the words above that list.
pub data Line { advice: Advice, item: Text, text: Text }
pub data Mail { subject: Text, body: Text, lines: List<Line> }
pub data Inbox { mails: List<Mail> }

// Reads each mail that they've had since then, oldest first.
pub fn mail_to(name: Str, since: Checkpoint) -> Inbox {
  mails = since.outgoing_calls("MAIL {name}@example.com").map(sent => {
    var lines = List<Line>(), heading: Advice? = none
    for line in sent.body.lines() {
      if line.strip_prefix("- ") is some(text) {
        advice = heading else panic("a list has no heading")
        lines.push(Line { advice, item: text.cut_text(" in ").0, text })
      } else if not line.is_blank() {
        heading = Advice.all.first_where(it => line.contains(it.words))
      }
    }

    Mail { subject: sent.header("subject"), body: sent.body, lines }
  })

  Inbox { mails }
}

pub fn Inbox.is_empty(self) -> Bool { @mails.is_empty() }

pub fn Inbox.reminders(self) -> Inbox {
  Inbox { mails: @mails.filter(it => it.subject == "Reminder: still switched off") }
}

pub fn Inbox.subjects(self) -> List<Text> { @mails.map(it => it.subject) }

pub fn Inbox.lines(self) -> List<List<Text>> { @mails.map(it => it.lines.map(line => line.text)) }

pub fn Inbox.advice(self) -> List<List<(Advice, Text)>> {
  @mails.map(it => it.lines.map(line => (line.advice, line.item)))
}

// The items that any of the mails gave this advice on.
pub fn Inbox.items(self, advice: Advice) -> List<Text> {
  @mails.flat_map(it => it.lines).filter(line => line.advice == advice).map(line => line.item)
}

pub const chiller_line = "Chiller in Library, 40 kW"
pub const lights_line = "Lights in Library, 5 kW"
pub const pump_line = "Pump in Gym, 10 kW"

test "each step of an event brings its own mail" with scenarios {
  play(() => {
    Cast { ann, bo, chiller, lights, pump } = library_and_gym()
    (event, since) = (declared(10), checkpoint())
    event.ask([chiller, lights, pump])
    wait(1m)
    event.withdraw(ann, "Lights")
    wait(1m)
    ann.confirms("Chiller")
    bo.confirms("Pump")
    wait(1m)
    event.release([bo.request_for("Pump")])
    wait(1m)
    event.end()
    wait(1m)

    (asking, switching_on) = ("Please power down", "You can switch things back on")
    expect mail_to("ann", since).subjects() == [asking, "A cut is no longer needed", switching_on]
    expect mail_to("ann", since).advice()[1] == [(:not_needed, "Lights"), (:switch_off, "Chiller")]
    expect mail_to("bo", since).subjects() == [asking, switching_on, switching_on]
  })
}

test "mail that's held up for 70 hours goes once, and for 80 is dropped" with scenarios {
  play(() => {
    (event, outage) = (library_and_gym().an_hour_in(), each(70h, 80h))
    set_peer("smtp", :down)
    event.end()
    wait(outage)
    since = checkpoint()
    set_peer("smtp", :ok, optional: true)
    wait(24h)
    for name in ["ann", "bo"] {
      expect mail_to(name, since).subjects().sorted()
        == if outage == 70h {
          ["Reminder: still switched off", "You can switch things back on"]
        } else {
          []
        }
    }

    expect still_off_total() == 55
  })
}

test "whoever takes over between events is mailed what's left off, and then what falls due"
    with scenarios {
  play(() => {
    Cast { ann, bo, .. } = chiller_left_off()
    wait(150m)
    since = checkpoint()
    hand_over(ann.building_id, [bo.id])
    wait(1m)
    expect mail_to("bo", since).subjects() == ["You can switch things back on"]
    wait(1h)
    expect mail_to("bo", since).subjects()[1..] == ["Please switch back on"]
    expect mail_to("bo", since).lines() == [[chiller_line, lights_line, pump_line], [chiller_line]]
    wait(24h)
    expect mail_to("ann", since).is_empty()
  })
}

test "whoever joins during an event isn't mailed an earlier one's overdue cut until it ends"
    with scenarios {
  play(() => {
    Cast { ann, bo, .. } = chiller_left_off()
    wait(4h)
    (second, since) = (declared(10), checkpoint())
    wait(10m)
    hand_over(ann.building_id, [ann.id, bo.id])
    expect bo.duties().map(it => (it.item, it.is_overdue))
      == [("Chiller", true), ("Lights", false), ("Pump", false)]
    wait(30m)
    expect mail_to("bo", since).is_empty()
    second.end()
    wait(1m)
    expect mail_to("bo", since).lines() == [[chiller_line, lights_line, pump_line]]
  })
}

test "the timers and every kind of waiting mail outlast a change of build" with scenarios {
  play(() => {
    Cast { ann, bo, chiller, lights, pump } = library_and_gym()
    ann.limits(chiller, 4)
    (event, stopped_at) = (declared(55), each(2h, 5h))
    event.ask([chiller, lights, pump])
    ann.confirms("Chiller")
    bo.confirms("Pump")
    wait(30m)
    set_peer("smtp", :down)
    wait(30m)
    event.end()
    wait(stopped_at - 1h)
    kill()
    since = checkpoint()
    set_peer("smtp", :ok)
    start_build(1, [])
    for delay in [6h - stopped_at, 24h] {
      wait(delay)
      (to_ann, to_bo) = (mail_to("ann", since).advice(), mail_to("bo", since).advice())
      expect to_ann.size == 3 and to_ann.has([(:not_needed, "Lights"), (:switch_on, "Chiller")])
      expect to_ann.has([(:reminder, "Chiller")]) and to_ann.has([(:overdue, "Chiller")])
      expect to_bo.size == 2 and to_bo.has([(:switch_on, "Pump")])
      expect to_bo.has([(:reminder, "Pump")])
    }
  })
}
