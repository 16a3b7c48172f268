// Plays generated events on the real server and on a plain model. It covers what the claims leave
// out: that the latest request is the last one made, even after a crash or a change of the clock,
// a plan's order within and between buildings that are tied, and what's listed as still off.
import server/scenarios { kill, move_clock, start }
import ../share/units { Kilowatts, Power }
import ./answering
import ./asking
import ./buildings
import ./main { play }
import ./plan { Turn }
import ./roll_call
import ./scenes { Outage, Steward, declared, steward_of }

// A building's largest item is first.
table Load | building: Str | power: Power {
  chiller  | "Annex"       | 40
  lights   | "Annex"       | 5
  sauna    | "Baths"       | 20
  pump     | "Baths"       | 10
}

// `advance` asks, confirms or restores. `refuse` declines, or else tries to turn the essential mark
// over.
type Action =
  | advance(Load)
  | refuse(Load)
  | withdraw(Load)
  | restore_old_cut(Load)
  | ask_as_proposed
  | clock_on
  | clock_back
  | next_event
  | crash

type Actions = List<Action> where it.size <= 24

type Stage = idle | asked | off | back_on | declined

// `before` is the stage that a withdrawal goes back to. `cut` is the request by which the item was
// switched off, in any event, if its steward has said nothing of it since. `old_cuts` are
// those that were still off at some event's end.
data Switch {
  id: Text,
  stage: Stage = :idle,
  before: Stage = :idle,
  is_essential: Bool = false,
  off_at: Duration = 0s,
  rests_until: List<Duration> = [],
  cut: Text? = none,
  old_cuts: List<Text> = [],
}

// The clock moves too little for a mark to run out, and never stops near the end of a rest.
const clock_step = 45m
const target: Power = 50

data Campus {
  ann: Steward,
  bo: Steward,
  event: Outage,
  switches: List<Switch> = [],
  clock: Duration = 0s,
}

fn Campus.steward(self, load: Load) -> Steward {
  if load.building == "Annex" { @ann } else { @bo }
}

fn Campus.ask(edit self, loads: [Load]) {
  @event.ask(loads.map(load => @switches[Int(load)].id))
  for load in loads {
    edit switch = @switches[Int(load)]
    switch.before = switch.stage
    switch.stage = :asked
  }
}

fn Campus.advance(edit self, load: Load) {
  (steward, at) = (@steward(load), Int(load))
  if @switches[at].stage is :asked {
    steward.confirms(load.name)
    @switches[at].stage = :off
    @switches[at].off_at = @clock
    @switches[at].cut = steward.request_for(load.name)
  } else if @switches[at].stage is :off {
    steward.restores(load.name)
    @switches[at].stage = :back_on
    @switches[at].cut = none
    @switches[at].rests_until.append([@clock + 1h, @clock + (@clock - @switches[at].off_at)])
  } else if @switches[at].is_essential {
    expect @event.ask([@switches[at].id]) fails e and e.message.contains("is essential today")
  } else {
    @ask([load])
  }
}

fn Campus.refuse(edit self, load: Load) {
  steward = @steward(load)
  edit switch = @switches[Int(load)]
  turning_over = Server.answering.set_essential(switch.id, not switch.is_essential)
  if switch.stage is :off {
    expect steward.client.send(turning_over) fails e and e.message.contains("Restore it first.")
    return
  }

  steward.client.send(turning_over)
  switch.is_essential = not switch.is_essential
  if switch.stage is :asked {
    switch.stage = :declined
    switch.cut = none
  }
}

fn Campus.withdraw(edit self, load: Load) {
  if @switches[Int(load)].stage is not :asked { return }
  @event.operator.send(Server.asking.withdraw(@steward(load).request_for(load.name)))
  edit switch = @switches[Int(load)]
  switch.stage = switch.before
  switch.rests_until.push(@clock + 1h)
}

fn Campus.restore_old_cut(edit self, load: Load) {
  steward = @steward(load)
  edit switch = @switches[Int(load)]
  for cut in switch.old_cuts {
    if switch.stage is :idle and switch.cut == cut {
      steward.client.send(Server.answering.restore(cut))
      switch.cut = none
    } else {
      expect steward.client.send(Server.answering.restore(cut)) fails e and e.kind is :invalid
    }
  }
}

fn Campus.act(edit self, action: Action) {
  match action {
    :advance(load) => @advance(load)
    :refuse(load) => @refuse(load)
    :withdraw(load) => @withdraw(load)
    :restore_old_cut(load) => @restore_old_cut(load)
    :ask_as_proposed => @ask(@proposal())
    :clock_on | :clock_back => {
      step = if action is :clock_on { clock_step } else { -clock_step }
      move_clock(step)
      @clock += step
    }
    :next_event => {
      @event.end()
      @switches = @switches.map(it => Switch {
        id: it.id,
        is_essential: it.is_essential,
        cut: it.cut,
        old_cuts: it.old_cuts + if it.cut is some(cut) { [cut] } else { [] },
      })

      @check_cuts()
      @event = declared(target)
    }
    :crash => {
      kill()
      start([])
    }
  }
}

fn Campus.power_of(self, loads: [Load], stages: [Stage]) -> Kilowatts {
  loads.filter(load => stages.has(@switches[Int(load)].stage)).sum(load => load.power)
}

// The buildings' order is the server's own, which `turns.standings` proves.
fn Campus.askable(self, is_resting: Bool) -> List<Load> {
  in_turn = @event.operator.send(Server.buildings.list())
  in_turn.flat_map(it => Load.all.filter(load => load.building == it.name)).filter(load => {
    switch = @switches[Int(load)]
    switch.stage is not :asked | :off
      and not switch.is_essential
      and is_resting == switch.rests_until.any(until => @clock < until)
  })
}

fn Campus.proposal(self) -> List<Load> {
  line = @askable(is_resting: false)
  var gap = target - @power_of(Load.all, [:asked, :off]), chosen = List<Load>()
  for at, load in line {
    if gap <= 0 { break }
    closers = line[at..].filter(it => it.building == load.building and it.power >= gap)
    pick = closers.min_by(it => it.power) else load
    chosen.push(pick)
    gap -= pick.power
  }

  chosen
}

fn loads_in(listed: [Turn]) -> List<Load> {
  expect Set.of(listed.map(turn => turn.building)).size == listed.size
  listed.flat_map(
    turn => turn.items.map(item => Load.from_name(item.name) else panic("no such load"))
  )
}

fn Campus.check_plan(self) {
  next = @event.operator.send(Server.plan.next()) else panic("an event is always running")
  proposed = @proposal()
  expect loads_in(next.proposed) == proposed
  expect loads_in(next.later) == @askable(is_resting: false).filter(it => not proposed.has(it))
  expect Set.of(loads_in(next.resting)) == Set.of(@askable(is_resting: true))
}

fn Campus.check_roll(self) {
  :on_generators(roll) =
    @bo.client.send(Server.roll_call.current()) else panic("an event is always running")
  expect roll.tally.confirmed == @power_of(Load.all, [:off])
  expect roll.tally.confirmed == roll.buildings.sum(row => row.confirmed)
  expect roll.tally.unanswered == roll.buildings.sum(row => row.unanswered)
  for row in roll.buildings {
    own = Load.all.filter(load => load.building == row.name)
    expect [row.unanswered, row.confirmed, row.restored, row.declined].list()
      == [Stage.asked, :off, :back_on, :declined].map(stage => @power_of(own, [stage]))
  }
}

// A steward can restore just what's off, as far as anyone has said, unless it's being asked for.
fn Campus.check_cuts(self) {
  duties = @ann.client.send(Server.answering.mine()) + @bo.client.send(Server.answering.mine())
  expect duties.filter(it => it.stage is :confirmed).map(it => it.id).sorted()
    == @switches.filter(it => it.stage is not :asked).filter_map(it => it.cut).sorted()
}

fn compare(actions: [Action]) {
  play(() => {
    // Everything is added backward, so that an order by id would be the wrong one.
    (bo, ann) = (steward_of("Baths", "bo"), steward_of("Annex", "ann"))
    var campus = Campus { ann, bo, event: declared(target) }
    for load in reverse Load.all {
      id = campus.steward(load).lists(load.name, load.power)
      campus.switches.insert(0, Switch { id })
    }

    for action in actions {
      campus.act(action)
      campus.check_plan()
      campus.check_roll()
      campus.check_cuts()
    }
  })
}

test "the plan, the roll call and the cuts to restore agree with a plain model" (actions: Actions)
    with scenarios {
  set_time_limit(5m)
  compare(actions)
}

test "a second request is the latest, even after a crash and with the clock set back"
    with scenarios {
  cut: List<Action> = [:advance(:chiller), :advance(:chiller), :advance(:chiller)]
  compare(cut + [:clock_back, :crash] + cut)
}

test "an old cut is restored only while it's listed" with scenarios {
  left_off: List<Action> = [:advance(:pump), :advance(:pump), :next_event, :clock_back]
  outcome = each(Action.withdraw(:pump), :refuse(:pump), :advance(:pump), :next_event)
  compare(left_off + [:advance(:pump), :restore_old_cut(:pump), outcome, :restore_old_cut(:pump)])
}
