// The first screen.
import icons { Icon }
import ../../src/account { Me }
import ../../src/events
import ./event_controls { DeclareForm, EventHeader }
import ./layout { Shell }

view HomeScreen() at "/" in Shell {
  live me = await Server.account.me()

  if @me.takes_part { <Campus me={@me}/> } else { <Newcomer name={@me.name}/> }
}

view Campus(me: Me) {
  live current = Server.events.current()

  running = @current else return

  if running is some(shown) {
    <EventHeader key={shown.id} shown={shown} is_operator={me.is_operator}/>
  } else {
    <h1>"The campus is on grid power"</h1>
    if me.is_operator { <DeclareForm/> }
  }
}

view Newcomer(name: Str) {
  <div class="empty">
    <Icon name={icons.building_2}/>
    <h1>"Welcome, {name}"</h1>
    <p>
      "Ask the energy operator to make you a building's steward. The roll call will then appear here."
    </p>
  </div>
}
