// The first screen, which is the roll call while an event is running.
import icons { Icon }
import ../../src/account { Me }
import ../../src/answering
import ../../src/roll_call { RollCall }
import ../../src/shown_request { ShownRequest }
import ./duties { Duties, LeftOff, RunningDuties }
import ./event_controls { DeclareForm, EventHeader }
import ./layout { Shell }
import ./operator_desk { OperatorDesk }
import ./progress { Progress }
import ./readiness { Readiness }
import ./release_desk { ReleaseDesk }
import ./request_log { RequestLog }
import ./roll_table { RollTable }
import ./still_off { StillOff }

view HomeScreen() at "/" in Shell {
  live me = await Server.account.me()
  live situation = await Server.roll_call.current()
  live mine = await Server.answering.mine()

  match @situation {
    :not_taking_part => <Newcomer name={@me.name}/>
    :on_grid => <OnGrid me={@me} mine={@mine}/>
    :on_generators(roll) => <OnGenerators key={roll.event.id} me={@me} mine={@mine} roll={roll}/>
  }
}

view OnGenerators(me: Me, mine: List<ShownRequest>, roll: RollCall) {
  live current = mine.filter(request => request.event_id == roll.event.id)

  <EventHeader shown={roll.event} is_operator={me.is_operator}/>
  <RunningDuties requests={@current}/>
  if @current.is_empty() and not me.buildings.is_empty() {
    <p class="alert">"You haven't been asked for anything. We'll email you if you are."</p>
  }
  <LeftOff cuts={mine.filter(request => request.event_id != roll.event.id)}/>
  <Progress roll={roll}/>
  if me.is_operator {
    <OperatorDesk roll={roll}/>
    <ReleaseDesk event_id={roll.event.id}/>
  }
  <RollTable me={me} roll={roll}/>
  if me.is_operator {
    <RequestLog event_id={roll.event.id} is_operator={true}/>
  }
}

view OnGrid(me: Me, mine: List<ShownRequest>) {
  <hgroup>
    <h1>"The campus is on grid power"</h1>
    <p><span class="status success">"No cuts are needed"</span></p>
  </hgroup>
  <Duties requests={mine} is_running={false}/>
  if me.is_operator {
    <DeclareForm/>
    <StillOff/>
  }
  <Readiness me={me}/>
}

view Newcomer(name: Str) {
  <div class="empty">
    <Icon name={icons.building_2}/>
    <h1>"Welcome, {name}"</h1>
    <p>
      "Ask the energy operator to make you a building's steward. The roll call will then appear here."
    </p>
  </div>
}
