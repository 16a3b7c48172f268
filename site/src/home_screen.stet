// The first screen.
import icons { Icon }
import ../../src/account
import ./layout { Shell }

view HomeScreen() at "/" in Shell {
  live me = await Server.account.me()

  if @me.takes_part { <h1>"The campus is on grid power"</h1> } else { <Newcomer name={@me.name}/> }
}

view Newcomer(name: Str) {
  <div class="empty">
    <Icon name={icons.building_2}/>
    <h1>"Welcome, {name}"</h1>
    <p>
      "Ask the energy operator to make you a building's steward. The roll call will then appear here."
    </p>
  </div>
}
