// Between events, how ready the campus is for the next one.
import ../../share/units { kw, kwh }
import ../../src/account { Me }
import ../../src/buildings { ListedBuilding }

pub view Readiness(me: Me) {
  live fetched = Server.buildings.list()

  listed = @fetched else return

  if listed.is_empty() {
    <div class="empty">
      <p>"Start by adding the campus's buildings, and naming a steward for each."</p>
      <a class="button" href="/buildings">"Set up buildings"</a>
    </div>
    return
  }

  ready = listed.filter(building => building.listed > 0 and building.stewards is not none)

  <section>
    <h2>"If the grid goes down"</h2>
    <dl class="stats">
      <div>
        <dt>"Can be switched off"</dt>
        <dd>{kw(ready.sum(building => building.listed))}</dd>
        <dd>"if nothing is essential"</dd>
      </div>
      <div>
        <dt>"Buildings ready"</dt>
        <dd>"{ready.size} of {listed.size}"</dd>
        <dd>"have a steward and a list"</dd>
      </div>
      if ready.first() is some(first) {
        <div>
          <dt>"First to be asked"</dt>
          <dd>{first.name}</dd>
          <dd>"has given up {kwh(first.credit)}"</dd>
        </div>
      }
    </dl>
    for building in listed if me.buildings.any(own => own.id == building.id) {
      <OwnTurn building={building} count={listed.size}/>
    }
  </section>
}

view OwnTurn(building: ListedBuilding, count: Int) {
  <div class="card row">
    <p>
      "{building.name} is number {building.turn} of {count} in line, having given up {kwh(building.credit)}."
    </p>
    <a class="button end" href="/buildings/{building.id}">
      if building.listed == 0 { "List what you can switch off" } else { "Check your list" }
    </a>
  </div>
}
