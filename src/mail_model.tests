// Plays generated events, with a relay that comes and goes, and compares the stewards' mail with
// what their pages tell them to do.
import server/scenarios { checkpoint, set_peer, wait }
import ./account { OwnBuilding }
import ./answering
import ./history
import ./items
import ./main { play }
import ./scenes { Outage, Steward, declared, hand_over, steward_of }
import ./shown_request { ShownRequest }
import ./steward_mail { Advice, Inbox, mail_to }

type Who = ann | bo

type Action =
  | ask_for_more(Who)
  | ask_again(Who)
  | withdraw(Who)
  | confirm_all(Who)
  | release(Who)
  | restore(Who)
  | hand_to(Who, also_owner: Bool)
  | end_or_declare
  | let_time_pass

data Step { action: Action, is_relay_up: Bool }
type Steps = List<Step> where it.size <= 12

// Something that a steward has to be told.
data Task { who: Who, request_id: Text, advice: Advice, item: Text, building: Text }

// A reminder that has yet to go.
data OwedReminder { who: Who, event_id: Text, due: Moment }

// Each begins as the steward of one building. `untold` has the tasks that no mail has named yet,
// and `called_off` has each item whose request was ever withdrawn or left to lapse. `fell_due` has
// the requests whose cuts fell due while they were left off, until that mail has gone.
data Campus {
  stewards: List<Steward>,
  event: Outage?,
  listed: Int = 0,
  untold: List<Task> = [],
  called_off: List<Text> = [],
  reminders: List<OwedReminder> = [],
  fell_due: List<(Who, Text)> = [],
}

// What their pages tell them to do.
fn Campus.tasks(self) -> List<Task> {
  Who.all.flat_map(who => {
    @stewards[Int(who)].duties().flat_map(it => {
      @advice_on(it).map(advice => Task {
        who,
        request_id: it.id,
        advice,
        item: it.item,
        building: it.building,
      })
    })
  })
}

fn Campus.advice_on(self, request: ShownRequest) -> List<Advice> {
  event = @event else return [:switch_on]
  is_off = request.event_id == event.id and request.stage is :confirmed
  Advice.all.filter(advice => match advice {
    :switch_off => request.stage is :asked
    :switch_on => is_off and request.release is not none
    :overdue => is_off and request.is_overdue
    :reminder | :not_needed => false
  })
}

fn Campus.cuts_of(self, who: Who) -> List<ShownRequest> {
  @stewards[Int(who)].duties().filter(it => it.stage is :confirmed)
}

fn Campus.left_off_by(self, who: Who) -> List<ShownRequest> {
  @cuts_of(who).filter(it => it.event_id != @event?.id)
}

fn Campus.waiting_on(self, who: Who) -> List<Task> {
  @tasks().filter(it => it.who == who and it.advice is :switch_off)
}

fn Campus.buildings_of(self, who: Who) -> List<OwnBuilding> {
  @stewards[Int(who)].client.send(Server.account.me()).buildings
}

// The items that are asked for or off in the running event.
fn Campus.wanted(self) -> List<Text> {
  event = @event else return []
  log = event.operator.send(Server.history.log(event.id))
  log.filter(it => it.stage is :asked | :confirmed).map(it => it.item)
}

fn Campus.act(edit self, action: Action) {
  match action {
    :ask_for_more(who) => {
      event = @event else return
      own = @buildings_of(who).first() else return
      @listed += 1
      steward = Steward { ..@stewards[Int(who)], building_id: own.id }
      fan = steward.lists("Fan {@listed}", 5)
      if @listed % 2 == 1 { steward.limits(fan, 1) }
      event.ask([fan])
    }
    :ask_again(who) => {
      event = @event else return
      (steward, wanted) = (@stewards[Int(who)], @wanted())
      own = @buildings_of(who).flat_map(it => steward.client.send(Server.items.list(it.id)))
      event.ask(own.filter(it => not wanted.has(it.details.name)).map(it => it.id))
    }
    :withdraw(who) => {
      event = @event else return
      task = @waiting_on(who).first() else return
      event.withdraw(@stewards[Int(who)], task.item)
    }
    :confirm_all(who) => {
      for task in @waiting_on(who) { @stewards[Int(who)].confirms(task.item) }
    }
    :release(who) => {
      event = @event else return
      cut = @cuts_of(who).first_where(it => it.release is none) else return
      event.release([cut.id]) catch e { expect e.kind is :invalid }
    }
    :restore(who) => {
      cut = @cuts_of(who).first() else return
      @stewards[Int(who)].client.send(Server.answering.restore(cut.id))
    }
    :hand_to(who, also_owner) => {
      (heir, owner) = (@stewards[Int(who)], @stewards[1 - Int(who)])
      hand_over(owner.building_id, if also_owner { [heir.id, owner.id] } else { [heir.id] })
    }
    :end_or_declare => match @event.take() {
      some(event) => {
        event.end()
        for who in Who.all {
          @reminders.push(OwedReminder { who, event_id: event.id, due: Clock.now() + 2h })
        }
      }
      none => @event = declared(5)
    }
    :let_time_pass => wait(96m)
  }
}

// How things stand when a step is over.
data Outcome { began: Moment, is_relay_up: Bool, tasks: List<Task>, wanted: List<Text> }

// A new kind of mail gets a check of its own, which is called from the loop here.
fn Campus.take_step(edit self, step: Step) {
  // The relay only comes up afterward, so each mail is written when things stand as they're
  // checked.
  if not step.is_relay_up { set_peer("smtp", :down, optional: true) }
  (before, since, began) = (@tasks(), checkpoint(), Clock.now())
  @act(step.action)
  if step.is_relay_up { set_peer("smtp", :ok, optional: true) }

  // The longest wait between tries is ten minutes, and no cut falls due just as a step ends.
  wait(16m)

  outcome = Outcome { began, is_relay_up: step.is_relay_up, tasks: @tasks(), wanted: @wanted() }
  @update_untold(before, step.action, outcome)
  for who in Who.all {
    inbox = mail_to(who.name, since)
    @check_tasks_told(who, inbox, outcome)
    @check_nothing_untrue(who, inbox, outcome)
    @check_adds_no_load(who, inbox)
    @check_left_off_due(who, inbox, outcome)
    @check_reminders(who, inbox, outcome)
  }
}

// Adds the tasks that the action brought or called off, and drops those that no longer apply.
fn Campus.update_untold(edit self, before: [Task], action: Action, outcome: Outcome) {
  called_off = before
    .filter(it => it.advice is :switch_off and action is :withdraw(_) | :end_or_declare)
    .filter(it => not outcome.tasks.has(it))
    .map(it => Task { ..it, advice: :not_needed })
  @called_off.append(called_off.map(it => it.item))
  not_needed = (@untold.filter(it => it.advice is :not_needed) + called_off).filter(task => {
    not outcome.wanted.has(task.item)
      and @buildings_of(task.who).any(it => it.name == task.building)
  })

  @untold = not_needed + outcome.tasks.filter(it => @untold.has(it) or not before.has(it))
}

// ## The checks

// A task can stay untold only while the relay is down.
fn Campus.check_tasks_told(edit self, who: Who, inbox: Inbox, outcome: Outcome) {
  @untold.retain(task => task.who != who or not tells_of(inbox, task))
  if outcome.is_relay_up { expect @untold.filter(task => task.who == who) == [] }
}

// A released cut that's also overdue is listed once, as overdue.
fn tells_of(inbox: Inbox, task: Task) -> Bool {
  inbox.items(task.advice).has(task.item)
    or (task.advice is :switch_on and inbox.items(:overdue).has(task.item))
}

// This leaves what's said of left-off cuts to `check_left_off_due` and `check_reminders`.
fn Campus.check_nothing_untrue(self, who: Who, inbox: Inbox, outcome: Outcome) {
  for item in inbox.items(:not_needed) {
    expect @called_off.has(item) and not outcome.wanted.has(item)
  }

  for advice in [Advice.switch_off, :switch_on, :overdue] {
    for item in inbox.items(advice).filter(it => advice is not :overdue or outcome.wanted.has(it)) {
      expect outcome.tasks.any(it => it.who == who and it.advice == advice and it.item == item)
    }
  }
}

// Whichever mail it's in, and however that's worded, an item is only put back on the generators if
// its cut is released or due, or its request was called off.
fn Campus.check_adds_no_load(self, who: Who, inbox: Inbox) {
  if @event is none { return }
  let_go = @cuts_of(who).filter(it => it.release is not none or it.is_overdue).map(it => it.item)
  for (advice, item) in inbox.advice().flat_map(it => it) {
    expect advice is :switch_off
      or let_go.has(item)
      or (advice is :not_needed and @called_off.has(item))
  }
}

// A cut that was left off is owed one mail, from when it falls due for as long as their page lists
// it.
fn Campus.check_left_off_due(edit self, who: Who, inbox: Inbox, outcome: Outcome) {
  owed = @left_off_by(who).filter(cut => {
    @fell_due.has((who, cut.id)) or (cut.due is some(due) and outcome.began < due <= Clock.now())
  })

  told = inbox.items(:overdue).filter(item => not outcome.wanted.has(item))
  expect told.sorted() == if outcome.is_relay_up { owed.map(it => it.item).sorted() } else { [] }
  @fell_due.retain(it => it.0 != who)
  if not outcome.is_relay_up { @fell_due.append(owed.map(it => (who, it.id))) }
}

// Each has just what its reader's page lists from that event. One that's empty, or that would go
// while an event runs, is dropped for good.
fn Campus.check_reminders(edit self, who: Who, inbox: Inbox, outcome: Outcome) {
  var waiting = @reminders.filter(it => it.who != who), expected = List<List<Text>>()
  for owed in @reminders.filter(it => it.who == who) {
    if Clock.now() >= owed.due and @event is not none { continue }
    cuts = @cuts_of(who).filter(it => it.event_id == owed.event_id)
    if Clock.now() < owed.due or (not cuts.is_empty() and not outcome.is_relay_up) {
      waiting.push(owed)
    } else if not cuts.is_empty() {
      expected.push(cuts.map(it => "{it.item} in {it.building}, 5 kW"))
    }
  }

  @reminders = waiting
  expect inbox.reminders().lines().sorted() == expected.sorted()
}

// ## The scenes

test "a steward is mailed each new task and each one that's called off, and nothing untrue" (
  steps: Steps,
  is_long: Bool,
) with scenarios {
  set_time_limit(5m)
  play(() => {
    stewards: List<Steward> = [steward_of("Library", "ann"), steward_of("Gym", "bo")]
    var campus = Campus { stewards, event: declared(5) }
    for action in [Action.ask_for_more(:ann), :confirm_all(:ann), :ask_for_more(:bo)] {
      campus.take_step(Step { action, is_relay_up: true })
    }

    if is_long {
      for action in [Action.ask_for_more(:bo), :confirm_all(:bo), :release(:bo)] {
        campus.take_step(Step { action, is_relay_up: action is not :release(_) })
      }
    }

    for step in steps { campus.take_step(step) }
  })
}

// Each steward leaves a cut off, and Ann's falls due in the third step after the event ends.
fn play_after_an_event(steps: [Step]) {
  play(() => {
    stewards: List<Steward> = [steward_of("Library", "ann"), steward_of("Gym", "bo")]
    var campus = Campus { stewards, event: declared(5) }
    cuts = Who.all.map(who => Action.ask_for_more(who)) + [:confirm_all(:bo), :confirm_all(:ann)]
    for action in cuts + [Action.end_or_declare] {
      campus.take_step(Step { action, is_relay_up: true })
    }

    for step in steps { campus.take_step(step) }
    campus.take_step(Step { action: :let_time_pass, is_relay_up: true })
  })
}

test "a steward is reminded once of just what they left off, whatever happens in between" (
  steps: Steps,
) with scenarios {
  set_time_limit(5m)
  play_after_an_event(steps)
}

test "no mail adds load during the next event, whatever was left off" (
  steps: Steps,
  is_relay_up: Bool,
) with scenarios {
  set_time_limit(5m)
  play_after_an_event([Step { action: :end_or_declare, is_relay_up }] + steps)
}
