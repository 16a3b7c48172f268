import tasks
import server/scenarios {
  Checkpoint, checkpoint, kill, last_as_reply, move_clock, set_peer, start, wait,
}
import ./account { OwnBuilding }
import ./answering
import ./events
import ./history
import ./items
import ./main { play }
import ./scenes {
  Cast, Cuts, InNextEvent, Outage, Steward, chiller_left_off, declared, hand_over, library_and_gym,
  steward_of,
}
import ./shown_request { ShownRequest }

pub table Advice | words: Str {
  switch_off     | "Please switch off"
  switch_on      | "You can switch on"
  overdue        | "These have reached their longest time off. Please switch on"
  reminder       | "These are still off from an event that has ended. Please switch on"
  not_needed     | "No longer needed, and can stay on or be switched back on"
}

// One line of a mail's list. Its advice comes from the words above that list.
pub data Line { advice: Advice, item: Text, text: Text }
pub data Mail { subject: Text, body: Text, lines: List<Line> }
pub data Inbox { mails: List<Mail> }

// Reads each mail that they've had since then, oldest first.
pub fn mail_to(name: Str, since: Checkpoint) -> Inbox {
  mails = since.outgoing_calls("MAIL {name}@example.com").map(sent => {
    var lines = List<Line>(), heading: Advice? = none
    for line in sent.body.lines() {
      if line.strip_prefix("- ") is some(text) {
        advice = heading else panic("a list has no heading")
        lines.push(Line { advice, item: text.cut_text(" in ").0, text })
      } else if not line.is_blank() {
        heading = Advice.all.first_where(it => line.contains(it.words))
      }
    }

    Mail { subject: sent.header("subject"), body: sent.body, lines }
  })

  Inbox { mails }
}

pub fn Inbox.is_empty(self) -> Bool { @mails.is_empty() }

pub fn Inbox.reminders(self) -> Inbox {
  Inbox { mails: @mails.filter(it => it.subject == "Reminder: still switched off") }
}

pub fn Inbox.subjects(self) -> List<Text> { @mails.map(it => it.subject) }

pub fn Inbox.lines(self) -> List<List<Text>> { @mails.map(it => it.lines.map(line => line.text)) }

pub fn Inbox.advice(self) -> List<List<(Advice, Text)>> {
  @mails.map(it => it.lines.map(line => (line.advice, line.item)))
}

// The items that any of the mails gave this advice on.
pub fn Inbox.items(self, advice: Advice) -> List<Text> {
  @mails.flat_map(it => it.lines).filter(line => line.advice == advice).map(line => line.item)
}

pub const chiller_line = "Chiller in Library, 40 kW"
pub const lights_line = "Lights in Library, 5 kW"
pub const pump_line = "Pump in Gym, 10 kW"

test "a steward is mailed their own requests, and later what they left off" with scenarios {
  play(() => {
    (ann, bo, event) = (steward_of("Library", "ann"), steward_of("Gym", "bo"), declared(80))
    asking = checkpoint()
    event.ask([ann.lists("Chiller", 40), ann.lists("Lights", 2.5), bo.lists("Pump", 10)])
    wait(1m)
    expect mail_to("ann", asking).lines() == [[chiller_line, "Lights in Library, 2.5 kW"]]
    expect mail_to("bo", asking).lines() == [[pump_line]]

    ann.confirms("Chiller")
    asking_more = checkpoint()
    event.ask([ann.lists("Lift", 9)])
    wait(1m)
    expect mail_to("ann", asking_more).lines()
      == [["Lights in Library, 2.5 kW", "Lift in Library, 9 kW"]]
    expect mail_to("bo", asking_more).is_empty()

    ending = checkpoint()
    event.end()
    wait(1m)
    expect mail_to("ann", ending).lines()
      == [["Lights in Library, 2.5 kW", "Lift in Library, 9 kW", chiller_line]]
    expect mail_to("ann", ending).mails[0].body.contains("back on the grid")
    expect mail_to("bo", ending).advice() == [[(:not_needed, "Pump")]]
  })
}

test "someone who takes over a building is mailed what it has yet to answer" with scenarios {
  play(() => {
    (ann, bo, event) = (steward_of("Library", "ann"), steward_of("Gym", "bo"), declared(80))
    event.ask([ann.lists("Chiller", 40)])
    wait(1m)
    joining = checkpoint()
    hand_over(ann.building_id, [ann.id, bo.id])
    wait(1m)
    expect mail_to("bo", joining).lines() == [[chiller_line]]
    expect mail_to("ann", joining).is_empty()
  })
}

test "a steward is told to switch back on, even if that mail was held up into the next event"
    with scenarios {
  play(() => {
    (ann, first) = (steward_of("Library", "ann"), declared(80))
    first.ask([ann.lists("Chiller", 40)])
    ann.confirms("Chiller")
    wait(1m)
    set_peer("smtp", :down)
    first.end()
    wait(1m)

    (second, since) = (declared(80), checkpoint())
    set_peer("smtp", :ok)
    wait(1h)
    second.end()
    wait(1m)
    expect mail_to("ann", since).lines() == [[chiller_line]]
  })
}

// ## Requests that are called off

test "a steward is mailed when a request is withdrawn or lapses" with scenarios {
  play(() => {
    Cast { ann, bo, chiller, lights, pump } = library_and_gym()
    event = declared(100)
    event.ask([chiller, lights, pump])
    wait(5m)
    withdrawing = checkpoint()
    event.withdraw(bo, "Pump")
    wait(1m)
    expect mail_to("bo", withdrawing).lines() == [[pump_line]]
    expect mail_to("bo", withdrawing).advice() == [[(:not_needed, "Pump")]]
    expect mail_to("ann", withdrawing).is_empty()

    ann.confirms("Chiller")
    ending = checkpoint()
    event.end()
    wait(1m)
    expect mail_to("ann", ending).advice() == [[(:not_needed, "Lights"), (:switch_on, "Chiller")]]
    expect mail_to("bo", ending).is_empty()
  })
}

test "a mail that was held up doesn't call off an item that's wanted again" with scenarios {
  play(() => {
    Cast { ann, chiller, .. } = library_and_gym()
    (event, asking) = (declared(100), checkpoint())
    event.ask([chiller])
    wait(1m)
    expect mail_to("ann", asking).advice() == [[(:switch_off, "Chiller")]]

    set_peer("smtp", :down)
    event.withdraw(ann, "Chiller")
    event.ask([chiller])
    is_off = each(false, true)
    if is_off { ann.confirms("Chiller") }
    wait(1m)
    since = checkpoint()
    set_peer("smtp", :ok)
    wait(15m)
    said = mail_to("ann", since).advice().flat_map(it => it)
    expect said.all(it => it == (:switch_off, "Chiller")) and said.is_empty() == is_off
  })
}

test "the news of a lapse outlasts a restart and the next event's start" with scenarios {
  play(() => {
    Cast { chiller, lights, .. } = library_and_gym()
    first = declared(100)
    first.ask([chiller, lights])
    wait(1m)
    set_peer("smtp", :down)
    first.end()
    kill()
    start([])
    declared(100).ask([chiller])
    wait(1m)
    since = checkpoint()
    set_peer("smtp", :ok)
    wait(15m)
    expect Set.of(mail_to("ann", since).advice().flat_map(it => it))
      == Set.of([(Advice.not_needed, Text("Lights")), (:switch_off, "Chiller")])
  })
}

// ## Cuts that are released or due

test "a release is mailed once to each of its stewards, and one that's refused isn't"
    with scenarios {
  play(() => {
    (cast, cy) = (library_and_gym(), steward_of("Studio", "cy"))
    hand_over(cast.ann.building_id, [cast.ann.id, cy.id])
    (event, Cuts { chiller, lights, pump }) = cast.all_off(45)
    wait(1m)
    since = checkpoint()
    expect event.release([lights, pump]) fails e and e.message.contains("below the target")
    wait(3m)
    for name in ["ann", "bo", "cy"] { expect mail_to(name, since).is_empty() }

    event.set_target(10)
    event.release([chiller, lights])
    wait(1m)
    expect mail_to("ann", since).lines() == [[chiller_line, lights_line]]
    expect mail_to("cy", since).advice() == [[(:switch_on, "Chiller"), (:switch_on, "Lights")]]
    expect mail_to("bo", since).is_empty()
  })
}

type Meanwhile = nothing | restored | cut_again | ended | cut_in_the_next_event | handed_over

test "a mail that's held up leaves out a cut that's restored, or whose event has ended"
    with scenarios {
  play(() => {
    (cast, meanwhile) = (library_and_gym(), each(Meanwhile.all))
    advice = each(Advice.switch_on, :overdue)
    if advice is :overdue {
      for item in [cast.chiller, cast.lights] { cast.ann.limits(item, 1) }
    }

    (event, cuts) = cast.all_off(10)
    wait(1m)
    set_peer("smtp", :down, optional: true)
    if advice is :overdue { wait(1h) } else { event.release([cuts.chiller, cuts.lights]) }
    if meanwhile is :restored | :cut_again { cast.ann.restores("Chiller") }
    if meanwhile is :ended | :cut_in_the_next_event { event.end() }
    if meanwhile is :handed_over { hand_over(cast.ann.building_id, []) }
    if meanwhile is :cut_again | :cut_in_the_next_event {
      running = if meanwhile is :cut_again { event } else { declared(10) }
      running.ask([cast.chiller])
      cast.ann.confirms("Chiller")
      expect cast.ann.duties()[0].release is none
    }

    kill()
    start([])
    wait(1m)
    since = checkpoint()
    set_peer("smtp", :ok, optional: true)
    wait(15m)

    // An event's end has a mail of its own.
    expect mail_to("ann", since).advice().flat_map(it => it).sorted_by(it => it.1)
      == match meanwhile {
        :nothing => [(advice, "Chiller"), (advice, "Lights")]
        :ended => [(:switch_on, "Chiller"), (:switch_on, "Lights")]
        :restored | :cut_again => [(advice, "Lights")]
        :cut_in_the_next_event | :handed_over => []
      }
  })
}

// The target is 40 kW, and the chiller has just been confirmed, with a limit of two hours.
fn chiller_for_two_hours() -> (Cast, Outage) {
  (cast, event) = (library_and_gym(), declared(40))
  cast.ann.limits(cast.chiller, 2)
  event.ask([cast.chiller])
  cast.ann.confirms("Chiller")
  (cast, event)
}

test "a cut that falls due while the server is down is mailed once, and goes on counting"
    with scenarios {
  play(() => {
    (Cast { ann, .. }, event) = chiller_for_two_hours()
    wait(1m)
    since = checkpoint()
    wait(114m)
    kill()
    wait(10m)
    expect mail_to("ann", since).is_empty()
    start([])
    wait(1m)
    expect mail_to("ann", since).lines() == [[chiller_line]]
    kill()
    start([])
    expect event.savings() == 40
    expect event.release([ann.request_for("Chiller")]) fails e
      and e.message.contains("below the target")

    wait(24m)
    ann.restores("Chiller")
    expect event.roll().tally.shortfall == 40
    wait(30m)
    event.end()
    wait(1m)
    expect ann.credit() == 100 and mail_to("ann", since).advice() == [[(:overdue, "Chiller")]]
  })
}

test "a cut isn't mailed as due if it was restored before then, but is if its event ended"
    with scenarios {
  play(() => {
    (Cast { ann, .. }, event) = chiller_for_two_hours()
    wait(110m)
    is_restored = each(true, false)
    if is_restored { ann.restores("Chiller") } else { event.end() }
    wait(1m)
    since = checkpoint()
    wait(3h)
    expect mail_to("ann", since).advice()
      == if is_restored { [] } else { [[(:overdue, "Chiller")], [(:reminder, "Chiller")]] }
  })
}

test "a mail about a cut's being due waits for that again, if the clock is set back"
    with scenarios {
  play(() => {
    _ = chiller_for_two_hours()
    wait(1m)
    set_peer("smtp", :down)
    wait(2h)
    move_clock(-1h)
    since = checkpoint()
    set_peer("smtp", :ok)
    wait(58m)
    expect mail_to("ann", since).is_empty()
    wait(15m)
    expect mail_to("ann", since).advice() == [[(:overdue, "Chiller")]]
  })
}

test "someone who takes over a building is mailed its released and overdue cuts" with scenarios {
  play(() => {
    cast = library_and_gym()
    cast.ann.limits(cast.lights, 1)
    (event, cuts) = cast.all_off(5)
    event.ask([cast.ann.lists("Lift", 9)])
    cast.ann.confirms("Lift")
    hand_over(cast.ann.building_id, [])
    event.release([cuts.chiller, cuts.pump])
    wait(2h)
    since = checkpoint()
    hand_over(cast.ann.building_id, [cast.bo.id])
    wait(1m)
    expect mail_to("bo", since).advice() == [[(:overdue, "Lights"), (:switch_on, "Chiller")]]
  })
}

// ## Cuts that were left off

test "nobody is reminded if everything was restored in time" with scenarios {
  play(() => {
    (cast, since) = (library_and_gym(), checkpoint())
    _ = cast.left_off()
    wait(1h)
    for item in ["Lights", "Chiller"] { cast.ann.restores(item) }
    cast.bo.restores("Pump")
    wait(2h)
    expect mail_to("ann", since).reminders().is_empty()
    expect mail_to("bo", since).reminders().is_empty()
  })
}

test "a steward is reminded once, two hours after the end, and that changes no record"
    with scenarios {
  play(() => {
    (cast, since) = (library_and_gym(), checkpoint())
    (Cast { ann, bo, .. }, event) = (copy cast, cast.left_off())
    wait(30m)
    ann.restores("Lights")
    wait(88m)
    bo.restores("Pump")
    wait(1m)
    expect mail_to("ann", since).reminders().is_empty() and ann.credit() == 24 and bo.credit() == 10
    (report, log) = (Server.history.report(event.id), Server.history.log(event.id))
    record = (event.operator.send(report), event.operator.send(log))

    for delay in [2m, 24h] {
      wait(delay)
      expect mail_to("ann", since).reminders().lines() == [[chiller_line]]
      expect mail_to("bo", since).reminders().is_empty()
      expect ann.credit() == 24 and bo.credit() == 10
      expect (event.operator.send(report), event.operator.send(log)) == record
    }
  })
}

test "a reminder that falls due while the server is down goes once it's back" with scenarios {
  play(() => {
    (cast, since) = (library_and_gym(), checkpoint())
    _ = cast.left_off()
    wait(110m)
    for _ in 0..2 {
      kill()
      wait(70m)
      start([])
      wait(1m)
      expect mail_to("ann", since).reminders().lines() == [[chiller_line, lights_line]]
      expect mail_to("bo", since).reminders().lines() == [[pump_line]]
    }
  })
}

test "a reminder goes to whoever is the steward by then, as one mail" with scenarios {
  play(() => {
    (cast, since, has_heir) = (library_and_gym(), checkpoint(), each(true, false))
    _ = cast.left_off()
    wait(1h)
    hand_over(cast.bo.building_id, if has_heir { [cast.ann.id] } else { [] })
    wait(61m)
    named: List<Text> = [chiller_line, lights_line, pump_line]
    expect mail_to("ann", since).reminders().lines()
      == [named.filter(it => has_heir or it != pump_line)]
    expect mail_to("bo", since).reminders().is_empty()
  })
}

test "a reminder has only its own event's cuts" with scenarios {
  play(() => {
    cast = library_and_gym()
    _ = cast.left_off()
    wait(4h)
    (second, since) = (declared(5), checkpoint())
    second.ask([cast.lights])
    wait(30m)
    cast.ann.confirms("Lights")
    wait(30m)
    second.end()
    wait(121m)
    expect mail_to("ann", since).reminders().lines() == [[lights_line]]
    expect mail_to("bo", since).reminders().is_empty()
  })
}

test "nobody is reminded during the next event, whose closing mail lists those cuts"
    with scenarios {
  play(() => {
    (cast, since) = (library_and_gym(), checkpoint())
    _ = cast.left_off()
    wait(1h)
    second = declared(5)
    second.ask([cast.lights])
    cast.ann.confirms("Lights")
    wait(2h)
    expect mail_to("ann", since).reminders().is_empty()
    expect mail_to("bo", since).reminders().is_empty()

    ending = checkpoint()
    second.end()
    wait(1m)
    expect mail_to("ann", ending).lines() == [[chiller_line, lights_line]]
    expect mail_to("bo", ending).lines() == [[pump_line]]
    for delay in [2h, 24h] {
      wait(delay)
      expect mail_to("ann", since).reminders().lines() == [[lights_line]]
      expect mail_to("bo", since).reminders().is_empty()
    }
  })
}

test "a reminder that's held up into the next event is dropped" with scenarios {
  play(() => {
    cast = library_and_gym()
    _ = cast.left_off()
    wait(110m)
    set_peer("smtp", :down)
    wait(20m)
    second = declared(5)
    wait(20m)
    since = checkpoint()
    set_peer("smtp", :ok)
    wait(90m)
    second.end()
    wait(24h)
    expect mail_to("ann", since).advice() == [[(:switch_on, "Chiller"), (:switch_on, "Lights")]]
    expect mail_to("bo", since).advice() == [[(:switch_on, "Pump")]]
  })
}

test "a reminder still goes if the next event is over by then" with scenarios {
  play(() => {
    (cast, since) = (library_and_gym(), checkpoint())
    _ = cast.left_off()
    wait(1h)
    second = declared(5)
    second.ask([cast.lights])
    cast.ann.confirms("Lights")
    wait(30m)
    second.end()
    wait(31m)
    expect mail_to("ann", since).reminders().lines() == [[chiller_line]]
    expect mail_to("bo", since).reminders().lines() == [[pump_line]]
  })
}

test "after the next event, a reminder leaves out a cut that a new request has replaced"
    with scenarios {
  play(() => {
    (cast, since, meanwhile) = (library_and_gym(), checkpoint(), each(InNextEvent.all))
    _ = cast.left_off()
    wait(1h)
    second = declared(40)
    cast.goes_through(meanwhile, second)
    second.end()
    wait(61m)
    named: List<Text> = [chiller_line, lights_line]
    expect mail_to("ann", since).reminders().lines()
      == [named.filter(it => meanwhile is :nothing | :asked | :withdrawn or it != chiller_line)]
  })
}

test "a reminder that's held up leaves out what's been restored or handed over" with scenarios {
  play(() => {
    cast = library_and_gym()
    _ = cast.left_off()
    wait(1m)
    set_peer("smtp", :down)
    wait(121m)
    cast.ann.restores("Lights")
    hand_over(cast.bo.building_id, [])
    kill()
    start([])
    since = checkpoint()
    set_peer("smtp", :ok)
    wait(15m)
    expect mail_to("ann", since).reminders().lines() == [[chiller_line]]
    expect mail_to("bo", since).reminders().is_empty()
  })
}

test "when two operators end an event at once, there's one reminder" with scenarios {
  play(() => {
    (cast, since) = (library_and_gym(), checkpoint())
    (event, _) = cast.all_off(55)
    replies = simulate(only: [], () => {
      tasks.map_index(2, _ => event.operator.post_call(Server.events.end(event.id)))
    })

    expect replies.count(reply => reply.status() == 200) == 1
    wait(3h)
    expect mail_to("bo", since).reminders().lines() == [[pump_line]]
  })
}

// ## Cuts that fall due once they're left off

test "a cut that was left off is mailed once when it falls due" with scenarios {
  play(() => {
    _ = chiller_left_off()
    wait(1m)
    since = checkpoint()
    wait(208m)
    reminder: List<(Advice, Text)> = [(:reminder, "Chiller"), (:reminder, "Lights")]
    expect mail_to("ann", since).advice() == [reminder]
    for delay in [2m, 24h] {
      wait(delay)
      expect mail_to("ann", since).advice() == [reminder, [(:overdue, "Chiller")]]
      expect mail_to("bo", since).advice() == [[(:reminder, "Pump")]]
    }

    expect mail_to("ann", since).subjects()[1] == "Please switch back on"
  })
}

test "a cut that was left off and falls due while the server is down is mailed once it's back"
    with scenarios {
  play(() => {
    _ = chiller_left_off()
    wait(200m)
    since = checkpoint()
    for _ in 0..2 {
      kill()
      wait(40m)
      start([])
      wait(1m)
      expect mail_to("ann", since).advice() == [[(:overdue, "Chiller")]]
    }
  })
}

test "during the next event, a cut is mailed as due only if it's listed as left off by then"
    with scenarios {
  play(() => {
    (cast, since, meanwhile) = (chiller_left_off(), checkpoint(), each(InNextEvent.all))
    wait(150m)
    second = declared(40)
    wait(30m)
    cast.goes_through(meanwhile, second)
    wait(31m)
    due: List<Text> = if meanwhile is :nothing | :withdrawn { ["Chiller"] } else { [] }
    expect mail_to("ann", since).items(:overdue) == due
    expect second.savings() == if meanwhile is :confirmed { 40 } else { 0 }

    // A cut that was hidden at the time brings none when it's listed again.
    wait(89m)
    second.end()
    wait(1h)
    expect mail_to("ann", since).items(:overdue) == due
  })
}

test "a mail that's held up leaves out a cut that's no longer listed as left off" with scenarios {
  play(() => {
    (cast, meanwhile) = (chiller_left_off(), each(InNextEvent.all))
    wait(200m)
    set_peer("smtp", :down)
    wait(20m)
    kill()
    start([])
    second = declared(40)
    cast.goes_through(meanwhile, second)
    since = checkpoint()
    set_peer("smtp", :ok)
    wait(15m)
    expect mail_to("ann", since).items(:overdue)
      == if meanwhile is :nothing | :withdrawn { ["Chiller"] } else { [] }
  })
}

test "a released cut that's left off is mailed once as due, even if the clock is set back"
    with scenarios {
  play(() => {
    cast = library_and_gym()
    cast.ann.limits(cast.chiller, 1)
    (event, cuts) = cast.all_off(10)
    wait(1m)
    set_peer("smtp", :down)
    wait(55m)
    event.release([cuts.chiller])
    event.end()
    wait(5m)
    move_clock(-30m)
    since = checkpoint()
    set_peer("smtp", :ok)
    wait(28m)
    expect mail_to("ann", since).items(:overdue) == []
    wait(30m)
    expect mail_to("ann", since).items(:overdue) == ["Chiller"]
    expect not since.outgoing_calls("MAIL").any(it => it.body.contains("has released"))
  })
}

// ## Whatever happens

type Who = ann | bo

type Action =
  | ask_for_more(Who)
  | ask_again(Who)
  | withdraw(Who)
  | confirm_all(Who)
  | release(Who)
  | restore(Who)
  | hand_to(Who, also_owner: Bool)
  | end_or_declare
  | let_time_pass

data Step { action: Action, is_relay_up: Bool }
type Steps = List<Step> where it.size <= 12

// Something that a steward has to be told.
data Task { who: Who, request_id: Text, advice: Advice, item: Text, building: Text }

// A reminder that has yet to go.
data OwedReminder { who: Who, event_id: Text, due: Moment }

// Each begins as the steward of one building. `untold` has the tasks that no mail has named yet,
// and `called_off` has each item whose request was ever withdrawn or left to lapse. `fell_due` has
// the requests whose cuts fell due while they were left off, until that mail has gone.
data Campus {
  stewards: List<Steward>,
  event: Outage?,
  listed: Int = 0,
  untold: List<Task> = [],
  called_off: List<Text> = [],
  reminders: List<OwedReminder> = [],
  fell_due: List<(Who, Text)> = [],
}

// What their pages tell them to do.
fn Campus.tasks(self) -> List<Task> {
  Who.all.flat_map(who => {
    @stewards[Int(who)].duties().flat_map(it => {
      @advice_on(it).map(advice => Task {
        who,
        request_id: it.id,
        advice,
        item: it.item,
        building: it.building,
      })
    })
  })
}

fn Campus.advice_on(self, request: ShownRequest) -> List<Advice> {
  event = @event else return [:switch_on]
  is_off = request.event_id == event.id and request.stage is :confirmed
  Advice.all.filter(advice => match advice {
    :switch_off => request.stage is :asked
    :switch_on => is_off and request.release is not none
    :overdue => is_off and request.is_overdue
    :reminder | :not_needed => false
  })
}

fn Campus.cuts_of(self, who: Who) -> List<ShownRequest> {
  @stewards[Int(who)].duties().filter(it => it.stage is :confirmed)
}

fn Campus.left_off_by(self, who: Who) -> List<ShownRequest> {
  @cuts_of(who).filter(it => it.event_id != @event?.id)
}

fn Campus.waiting_on(self, who: Who) -> List<Task> {
  @tasks().filter(it => it.who == who and it.advice is :switch_off)
}

fn Campus.buildings_of(self, who: Who) -> List<OwnBuilding> {
  @stewards[Int(who)].client.send(Server.account.me()).buildings
}

// The items that are asked for or off in the running event.
fn Campus.wanted(self) -> List<Text> {
  event = @event else return []
  log = event.operator.send(Server.history.log(event.id))
  log.filter(it => it.stage is :asked | :confirmed).map(it => it.item)
}

fn Campus.act(edit self, action: Action) {
  match action {
    :ask_for_more(who) => {
      event = @event else return
      own = @buildings_of(who).first() else return
      @listed += 1
      steward = Steward { ..@stewards[Int(who)], building_id: own.id }
      fan = steward.lists("Fan {@listed}", 5)
      if @listed % 2 == 1 { steward.limits(fan, 1) }
      event.ask([fan])
    }
    :ask_again(who) => {
      event = @event else return
      (steward, wanted) = (@stewards[Int(who)], @wanted())
      own = @buildings_of(who).flat_map(it => steward.client.send(Server.items.list(it.id)))
      event.ask(own.filter(it => not wanted.has(it.details.name)).map(it => it.id))
    }
    :withdraw(who) => {
      event = @event else return
      task = @waiting_on(who).first() else return
      event.withdraw(@stewards[Int(who)], task.item)
    }
    :confirm_all(who) => {
      for task in @waiting_on(who) { @stewards[Int(who)].confirms(task.item) }
    }
    :release(who) => {
      event = @event else return
      cut = @cuts_of(who).first_where(it => it.release is none) else return
      event.release([cut.id]) catch e { expect e.kind is :invalid }
    }
    :restore(who) => {
      cut = @cuts_of(who).first() else return
      @stewards[Int(who)].client.send(Server.answering.restore(cut.id))
    }
    :hand_to(who, also_owner) => {
      (heir, owner) = (@stewards[Int(who)], @stewards[1 - Int(who)])
      hand_over(owner.building_id, if also_owner { [heir.id, owner.id] } else { [heir.id] })
    }
    :end_or_declare => match @event.take() {
      some(event) => {
        event.end()
        for who in Who.all {
          @reminders.push(OwedReminder { who, event_id: event.id, due: Clock.now() + 2h })
        }
      }
      none => @event = declared(5)
    }
    :let_time_pass => wait(96m)
  }
}

fn Campus.take_step(edit self, step: Step) {
  // The relay only comes up afterward, so each mail is written when things stand as they're
  // checked.
  if not step.is_relay_up { set_peer("smtp", :down, optional: true) }
  (before, since, began) = (@tasks(), checkpoint(), Clock.now())
  @act(step.action)
  if step.is_relay_up { set_peer("smtp", :ok, optional: true) }

  // The longest wait between tries is ten minutes, and no cut falls due just as a step ends.
  wait(16m)

  (after, wanted) = (@tasks(), @wanted())
  called_off = before
    .filter(it => it.advice is :switch_off and step.action is :withdraw(_) | :end_or_declare)
    .filter(it => not after.has(it))
    .map(it => Task { ..it, advice: :not_needed })
  @called_off.append(called_off.map(it => it.item))
  news = (@untold.filter(it => it.advice is :not_needed) + called_off).filter(task => {
    not wanted.has(task.item) and @buildings_of(task.who).any(it => it.name == task.building)
  })

  said = Who.all.map(who => mail_to(who.name, since).advice().flat_map(it => it))
  owed = news + after.filter(it => @untold.has(it) or not before.has(it))

  // A released cut that's also overdue is listed once, as overdue.
  @untold = owed.filter(it => {
    not said[Int(it.who)].has((it.advice, it.item))
      and not (it.advice is :switch_on and said[Int(it.who)].has((:overdue, it.item)))
  })

  if step.is_relay_up { expect @untold == [] }

  for who in Who.all {
    var due = List<Text>()
    for (advice, item) in said[Int(who)] {
      if advice is :not_needed {
        expect @called_off.has(item) and not wanted.has(item)
      } else if advice is :overdue and not wanted.has(item) {
        due.push(item)
      } else if advice is not :reminder {
        expect after.any(it => it.who == who and it.advice == advice and it.item == item)
      }
    }

    expect due.sorted() == @take_fallen_due(who, began, step.is_relay_up).sorted()
  }

  if @event is not none {
    for who in Who.all { @check_adds_no_load(who, said[Int(who)]) }
  }

  @check_reminders(since, step.is_relay_up)
}

// The items that were left off and that they should just have been told are due. Each is owed once,
// from when it falls due for as long as their page lists it.
fn Campus.take_fallen_due(edit self, who: Who, began: Moment, is_relay_up: Bool) -> List<Text> {
  owed = @left_off_by(who).filter(cut => {
    @fell_due.has((who, cut.id)) or (cut.due is some(due) and began < due <= Clock.now())
  })

  @fell_due.retain(it => it.0 != who)
  if is_relay_up { return owed.map(it => it.item) }
  @fell_due.append(owed.map(it => (who, it.id)))
  []
}

// Whichever mail it's in, and however that's worded, an item is only put back on the generators if
// its cut is released or due, or its request was called off.
fn Campus.check_adds_no_load(self, who: Who, said: [(Advice, Text)]) {
  let_go = @cuts_of(who).filter(it => it.release is not none or it.is_overdue).map(it => it.item)
  for (advice, item) in said {
    expect advice is :switch_off
      or let_go.has(item)
      or (advice is :not_needed and @called_off.has(item))
  }
}

// Each has just what its reader's page lists from that event. One that's empty, or that would go
// while an event runs, is dropped for good.
fn Campus.check_reminders(edit self, since: Checkpoint, is_relay_up: Bool) {
  var waiting = List<OwedReminder>(), expected = List<(Who, List<Text>)>()
  for owed in @reminders {
    if Clock.now() >= owed.due and @event is not none { continue }
    cuts = @cuts_of(owed.who).filter(it => it.event_id == owed.event_id)
    if Clock.now() < owed.due or (not cuts.is_empty() and not is_relay_up) {
      waiting.push(owed)
    } else if not cuts.is_empty() {
      expected.push((owed.who, cuts.map(it => "{it.item} in {it.building}, 5 kW")))
    }
  }

  @reminders = waiting
  for who in Who.all {
    expect mail_to(who.name, since).reminders().lines().sorted()
      == expected.filter(it => it.0 == who).map(it => it.1).sorted()
  }
}

test "a steward is mailed each new task and each one that's called off, and nothing untrue" (
  steps: Steps,
  is_long: Bool,
) with scenarios {
  set_time_limit(5m)
  play(() => {
    stewards: List<Steward> = [steward_of("Library", "ann"), steward_of("Gym", "bo")]
    var campus = Campus { stewards, event: declared(5) }
    for action in [Action.ask_for_more(:ann), :confirm_all(:ann), :ask_for_more(:bo)] {
      campus.take_step(Step { action, is_relay_up: true })
    }

    if is_long {
      for action in [Action.ask_for_more(:bo), :confirm_all(:bo), :release(:bo)] {
        campus.take_step(Step { action, is_relay_up: action is not :release(_) })
      }
    }

    for step in steps { campus.take_step(step) }
  })
}

// Each steward leaves a cut off, and Ann's falls due in the third step after the event ends.
fn play_after_an_event(steps: [Step]) {
  play(() => {
    stewards: List<Steward> = [steward_of("Library", "ann"), steward_of("Gym", "bo")]
    var campus = Campus { stewards, event: declared(5) }
    cuts = Who.all.map(who => Action.ask_for_more(who)) + [:confirm_all(:bo), :confirm_all(:ann)]
    for action in cuts + [Action.end_or_declare] {
      campus.take_step(Step { action, is_relay_up: true })
    }

    for step in steps { campus.take_step(step) }
    campus.take_step(Step { action: :let_time_pass, is_relay_up: true })
  })
}

test "a steward is reminded once of just what they left off, whatever happens in between" (
  steps: Steps,
) with scenarios {
  set_time_limit(5m)
  play_after_an_event(steps)
}

test "no mail adds load during the next event, whatever was left off" (
  steps: Steps,
  is_relay_up: Bool,
) with scenarios {
  set_time_limit(5m)
  play_after_an_event([Step { action: :end_or_declare, is_relay_up }] + steps)
}
