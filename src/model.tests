// Plays generated events on the real server and on a plain model. It covers what the claims leave
// out: that the latest request is the last one made, even after a crash or a change of the clock,
// a plan's order within and between buildings that are tied, what's listed as still off and
// in what order, and the order of the proposed releases.
import server/scenarios { kill, move_clock, start }
import ../share/units { Hours, Kilowatts, Power }
import ./answering
import ./buildings
import ./main { play }
import ./plan { Turn }
import ./roll_call
import ./scenes { Outage, Steward, declared, steward_of }
import ./still_off

// A building's largest item is first.
table Load | building: Str | power: Power {
  chiller  | "Annex"       | 40
  lights   | "Annex"       | 5
  sauna    | "Baths"       | 20
  pump     | "Baths"       | 10
}

// `advance` asks, confirms or restores. `refuse` declines, or else tries to turn the essential mark
// over. `cut_all` switches off whatever isn't essential.
type Action =
  | advance(Load)
  | refuse(Load)
  | withdraw(Load)
  | restore_old_cut(Load)
  | list_again(Load)
  | limit(Load, ShortLimit?)
  | release(Load)
  | release_both(Load, Load)
  | ask_as_proposed
  | release_as_proposed
  | cut_all
  | switch_target
  | clock_on
  | clock_back
  | next_event
  | crash

type ShortLimit = Int where 1 <= it <= 3
type Actions = List<Action> where it.size <= 24

type Stage = idle | asked | off | back_on | declined

// `before` is the stage that a withdrawal goes back to. `cut` is the request by which the item was
// switched off, in any event, if its steward has said nothing of it since. `old_cuts` are
// those that were still off at some event's end.
data Switch {
  id: Text,
  stage: Stage = :idle,
  before: Stage = :idle,
  is_essential: Bool = false,
  listed_limit: Hours? = none,
  limit: Hours? = none,
  is_released: Bool = false,
  confirmed_as: Int = 0,
  off_at: Duration = 0s,
  rests_until: List<Duration> = [],
  cut: Text? = none,
  cut_limit: Hours? = none,
  old_cuts: List<Text> = [],
}

// The clock moves too little for a mark to run out.
const clock_step = 45m

// `given_up` is each building's tenths of a kilowatt-minute, from the cuts that have stopped
// earning.
data Campus {
  ann: Steward,
  bo: Steward,
  event: Outage,
  switches: List<Switch> = [],
  clock: Duration = 0s,
  target: Power = 50,
  confirmed_count: Int = 0,
  given_up: Map<Text, Int> = Map(),
}

fn Campus.steward(self, load: Load) -> Steward {
  if load.building == "Annex" { @ann } else { @bo }
}

fn Campus.ask(edit self, loads: [Load]) {
  @event.ask(loads.map(load => @switches[Int(load)].id))
  for load in loads {
    edit switch = @switches[Int(load)]
    switch.before = switch.stage
    switch.stage = :asked
    switch.limit = switch.listed_limit
    switch.is_released = false
  }
}

fn Campus.advance(edit self, load: Load) {
  (steward, at) = (@steward(load), Int(load))
  if @switches[at].stage is :asked {
    steward.confirms(load.name)
    @switches[at].stage = :off
    @switches[at].off_at = @clock
    @confirmed_count += 1
    @switches[at].confirmed_as = @confirmed_count
    @switches[at].cut = steward.request_for(load.name)
    @switches[at].cut_limit = @switches[at].limit
  } else if @switches[at].stage is :off {
    steward.restores(load.name)
    @stop_earning(load)
    @switches[at].stage = :back_on
    @switches[at].cut = none
    @switches[at].rests_until.append([@clock + 1h, @clock + (@clock - @switches[at].off_at)])
  } else if @switches[at].is_essential {
    expect @event.ask([@switches[at].id]) fails e and e.message.contains("is essential today")
  } else {
    @ask([load])
  }
}

fn Campus.refuse(edit self, load: Load) {
  steward = @steward(load)
  edit switch = @switches[Int(load)]
  turning_over = Server.answering.set_essential(switch.id, not switch.is_essential)
  if switch.stage is :off {
    expect steward.client.send(turning_over) fails e and e.message.contains("Restore it first.")
    return
  }

  steward.client.send(turning_over)
  switch.is_essential = not switch.is_essential
  if switch.stage is :asked {
    switch.stage = :declined
    switch.cut = none
  }
}

fn Campus.withdraw(edit self, load: Load) {
  if @switches[Int(load)].stage is not :asked { return }
  @event.withdraw(@steward(load), load.name)
  edit switch = @switches[Int(load)]
  switch.stage = switch.before
  switch.rests_until.push(@clock + 1h)
}

fn Campus.restore_old_cut(edit self, load: Load) {
  steward = @steward(load)
  edit switch = @switches[Int(load)]
  for cut in switch.old_cuts {
    if switch.stage is :idle and switch.cut == cut {
      steward.client.send(Server.answering.restore(cut))
      switch.cut = none
    } else {
      expect steward.client.send(Server.answering.restore(cut)) fails e and e.kind is :invalid
    }
  }
}

// Whatever is asked for or off, from any event, stays listed. Another item is only replaced here if
// this event hasn't asked for it, since the roll call would then have both.
fn Campus.list_again(edit self, load: Load) {
  steward = @steward(load)
  edit switch = @switches[Int(load)]
  if switch.stage is :asked or switch.cut is not none {
    expect steward.removes(switch.id) fails e and e.kind is :invalid
  } else if switch.stage is :idle and switch.rests_until.is_empty() {
    steward.removes(switch.id)
    switch = Switch { id: steward.lists(load.name, load.power), old_cuts: switch.old_cuts }
  }
}

fn Campus.release(edit self, loads: [Load]) {
  ids = loads.filter_map(load => @switches[Int(load)].cut)
  if ids.size < loads.size { return }
  others = @unreleased().filter(it => not loads.has(it))
  is_all_leaving = loads.all(it => @is_leaving(it))
  counted = others.filter(it => is_all_leaving or not @is_leaving(it))
  if loads.all(it => @unreleased().has(it)) and counted.sum(it => it.power) >= @target {
    @event.release(ids)
    for load in loads { @switches[Int(load)].is_released = true }
  } else {
    expect @event.release(ids) fails e and e.kind is :invalid
  }
}

// The calls themselves take a moment, so the clock never stops just at the end of a rest.
fn Campus.move_clock(edit self, step: Duration) {
  move_clock(step)
  @clock += step
  if @switches.any(it => it.rests_until.has(@clock)) { @move_clock(1m) }
}

fn Campus.earning(self, load: Load) -> Int {
  switch = @switches[Int(load)]
  if switch.stage is :off { load.power.units * max(0, (@clock - switch.off_at) / 1m) } else { 0 }
}

fn Campus.stop_earning(edit self, load: Load) {
  earned = @earning(load)
  @given_up.get_or_insert(load.building, 0) += earned
}

fn Campus.act(edit self, action: Action) {
  match action {
    :advance(load) => @advance(load)
    :refuse(load) => @refuse(load)
    :withdraw(load) => @withdraw(load)
    :restore_old_cut(load) => @restore_old_cut(load)
    :list_again(load) => @list_again(load)
    :limit(load, hours) => {
      @steward(load).limits(@switches[Int(load)].id, hours.map(it => Hours(it)))
      @switches[Int(load)].listed_limit = hours.map(it => Hours(it))
    }
    :release(load) => @release([load])
    :release_both(first, second) => @release(Load.all.filter(it => it == first or it == second))
    :ask_as_proposed => @ask(@proposal())
    :release_as_proposed => @release(@proposed_by_server())
    :cut_all => {
      for load in reverse Load.all {
        while @switches[Int(load)].stage is not :off and not @switches[Int(load)].is_essential {
          @advance(load)
        }
      }
    }
    :switch_target => {
      @target = if @target == 50 { 15 } else { 50 }
      @event.set_target(@target)
    }
    :clock_on => @move_clock(clock_step)
    :clock_back => @move_clock(-clock_step)
    :next_event => {
      @event.end()
      for load in Load.all { @stop_earning(load) }
      @switches = @switches.map(it => Switch {
        id: it.id,
        is_essential: it.is_essential,
        listed_limit: it.listed_limit,
        cut: it.cut,
        cut_limit: it.cut_limit,
        off_at: it.off_at,
        confirmed_as: it.confirmed_as,
        old_cuts: it.old_cuts + if it.cut is some(cut) { [cut] } else { [] },
      })

      @check_cuts()
      @check_still_off()
      @event = declared(@target)
    }
    :crash => {
      kill()
      start([])
    }
  }
}

fn Campus.power_of(self, loads: [Load], stages: [Stage]) -> Kilowatts {
  loads.filter(load => stages.has(@switches[Int(load)].stage)).sum(load => load.power)
}

// The buildings' order is the server's own, which `turns.standings` proves.
fn Campus.askable(self, is_resting: Bool) -> List<Load> {
  in_turn = @event.operator.send(Server.buildings.list())
  in_turn.flat_map(it => Load.all.filter(load => load.building == it.name)).filter(load => {
    switch = @switches[Int(load)]
    switch.stage is not :asked | :off
      and not switch.is_essential
      and is_resting == switch.rests_until.any(until => @clock < until)
  })
}

fn Campus.proposal(self) -> List<Load> {
  line = @askable(is_resting: false)
  staying = Load.all.filter(it => not @is_leaving(it))
  var gap = @target - @power_of(staying, [:asked, :off]), chosen = List<Load>()
  for at, load in line {
    if gap <= 0 { break }
    closers = line[at..].filter(it => it.building == load.building and it.power >= gap)
    pick = closers.min_by(it => it.power) else load
    chosen.push(pick)
    gap -= pick.power
  }

  chosen
}

fn Campus.due(self, load: Load) -> Duration? {
  switch = @switches[Int(load)]
  switch.limit.map(hours => switch.off_at + 1h * hours)
}

fn Campus.is_leaving(self, load: Load) -> Bool {
  switch = @switches[Int(load)]
  switch.stage is :off and (switch.is_released or (@due(load) is some(due) and due - @clock <= 30m))
}

fn Campus.unreleased(self) -> List<Load> {
  Load.all.filter(it => @switches[Int(it)].stage is :off and not @switches[Int(it)].is_released)
}

// Cuts that are due in the same minute go by which was confirmed first.
fn Campus.releases(self, first_building: Str) -> List<Load> {
  leaving = @unreleased()
    .filter(it => @is_leaving(it))
    .sorted_by(it => (@due(it) else 0s, @switches[Int(it)].confirmed_as))
  others = @unreleased()
    .filter(it => not @is_leaving(it) and @clock - @switches[Int(it)].off_at >= 1h)
    .sorted_by(it => it.building != first_building)

  var taken = List<Load>()
  for load in leaving + others {
    left = @unreleased().filter(it => it != load and not taken.has(it))
    counted = left.filter(it => @is_leaving(load) or not @is_leaving(it))
    if counted.sum(it => it.power) >= @target { taken.push(load) }
  }

  taken
}

fn Campus.proposed_by_server(self) -> List<Load> {
  next = @event.releases()
  expect next.off.map(it => it.id).sorted()
    == @switches.filter(it => it.stage is :off).filter_map(it => it.cut).sorted()
  next.proposed.map(it => Load.from_name(it.item) else panic("no such load"))
}

// The model doesn't count the seconds that its calls take, which decide a tie. Ties are tested in
// release_proposal.tests.
fn Campus.check_releases(self) {
  [annex, baths] = ["Annex", "Baths"].map(name => {
    (@given_up.get(name) else 0)
      + Load.all.filter(it => it.building == name).sum(it => @earning(it))
  }) else never

  proposed = @proposed_by_server()
  expect (annex >= baths and proposed == @releases("Annex"))
    or (baths >= annex and proposed == @releases("Baths"))
}

fn loads_in(listed: [Turn]) -> List<Load> {
  expect Set.of(listed.map(turn => turn.building)).size == listed.size
  listed.flat_map(
    turn => turn.items.map(item => Load.from_name(item.name) else panic("no such load"))
  )
}

fn Campus.check_plan(self) {
  next = @event.plan()
  proposed = @proposal()
  expect loads_in(next.proposed) == proposed
  expect loads_in(next.later) == @askable(is_resting: false).filter(it => not proposed.has(it))
  expect Set.of(loads_in(next.resting)) == Set.of(@askable(is_resting: true))
}

fn Campus.check_roll(self) {
  :on_generators(roll) =
    @bo.client.send(Server.roll_call.current()) else panic("an event is always running")
  expect roll.tally.confirmed == @power_of(Load.all, [:off])
  expect roll.leaving == Load.all.filter(it => @is_leaving(it)).sum(it => it.power)
  expect roll.tally.confirmed == roll.buildings.sum(row => row.confirmed)
  expect roll.tally.unanswered == roll.buildings.sum(row => row.unanswered)
  for row in roll.buildings {
    own = Load.all.filter(load => load.building == row.name)
    expect [row.unanswered, row.confirmed, row.restored, row.declined].list()
      == [Stage.asked, :off, :back_on, :declined].map(stage => @power_of(own, [stage]))
  }
}

// A steward can restore just what's off, as far as anyone has said, unless it's being asked for.
fn Campus.check_cuts(self) {
  duties = @ann.duties() + @bo.duties()
  expect duties.filter(it => it.stage is :confirmed).map(it => it.id).sorted()
    == @switches.filter(it => it.stage is not :asked).filter_map(it => it.cut).sorted()
}

// Between events, the operator's list has all of those cuts, with the overdue ones first.
fn Campus.check_still_off(self) {
  off = @switches.filter(it => it.cut is not none).sorted_by(it => it.confirmed_as)
  overdue = off.filter(it => it.cut_limit is some(hours) and it.off_at + 1h * hours <= @clock)
  expected = overdue.sorted_by(it => it.off_at + 1h * (it.cut_limit else 0))
    + off.filter(it => not overdue.has(it)).sorted_by(it => it.off_at)
  expect @event.operator.send(Server.still_off.list()).map(it => (some(it.id), it.is_overdue))
    == expected.map(it => (it.cut, overdue.has(it)))
}

fn compare(actions: [Action]) {
  play(() => {
    // Everything is added backward, so that an order by id would be the wrong one.
    (bo, ann) = (steward_of("Baths", "bo"), steward_of("Annex", "ann"))
    var campus = Campus { ann, bo, event: declared(50) }
    for load in reverse Load.all {
      id = campus.steward(load).lists(load.name, load.power)
      campus.switches.insert(0, Switch { id })
    }

    for action in actions {
      campus.act(action)
      campus.check_plan()
      campus.check_roll()
      campus.check_cuts()
      campus.check_releases()
    }
  })
}

test "the plan, the roll call and the cuts to restore agree with a plain model" (actions: Actions)
    with scenarios {
  set_time_limit(5m)
  compare(actions)
}

test "a second request is the latest, even after a crash and with the clock set back"
    with scenarios {
  cut: List<Action> = [:advance(:chiller), :advance(:chiller), :advance(:chiller)]
  compare(cut + [:clock_back, :crash] + cut)
}

test "an old cut is restored only while it's listed, and its item is removed only when it isn't"
    with scenarios {
  left_off: List<Action> = [:advance(:pump), :advance(:pump), :next_event, :clock_back]
  outcome = each(Action.withdraw(:pump), :refuse(:pump), :advance(:pump), :next_event)
  compare(
    left_off + [
      :advance(:pump),
      :restore_old_cut(:pump),
      outcome,
      :list_again(:pump),
      :restore_old_cut(:pump),
      :list_again(:pump),
    ]
  )
}

test "a long event's cover and releases agree with the model too" (actions: Actions)
    with scenarios {
  set_time_limit(5m)
  limits: List<Action> = [:limit(:sauna, 2), :limit(:lights, 3)]
  compare(limits + [:cut_all, :clock_on, :switch_target, :clock_on] + actions)
}

test "what's still off after a long event agrees with the model too" (actions: Actions)
    with scenarios {
  set_time_limit(5m)
  limits: List<Action> = [:limit(:chiller, 1), :limit(:sauna, 2), :limit(:lights, 3)]
  compare(limits + [:cut_all, :clock_on, :next_event, :clock_on] + actions + [:next_event])
}
