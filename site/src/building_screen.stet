// One building, for its stewards and for operators.
import calls
import router
import widgets/dialog
import ../../src/account
import ../../src/buildings { ShownBuilding }
import ../../src/items
import ./building_forms { EditBuildingDialog }
import ./item_list { ItemList }
import ./layout { Shell }

view BuildingScreen(id: Text) at "/buildings/{id}" in Shell {
  live me = await Server.account.me()
  live building = await Server.buildings.one(id)
  live listed = await Server.items.list(id)

  <title>{@building.details.name}</title>
  if @building.is_mine and @me.buildings.size > 1 {
    <nav class="row" aria-label="Your buildings">
      for own in @me.buildings {
        <a
          class="button small"
          href="/buildings/{own.id}"
          aria-current={if own.id == id { "page" }}
        >
          {own.name}
        </a>
      }
    </nav>
  }
  <header>
    <hgroup>
      <h1>{@building.details.name}</h1>
      if @building.stewards is some(names) {
        <p>"Stewards: {names}"</p>
      } else {
        <p class="warning">"It has no steward, so it can't be asked for cuts."</p>
      }
    </hgroup>
    if @me.is_operator { <OperatorButtons building={@building}/> }
  </header>
  <ItemList building_id={id} listed={@listed} is_mine={@building.is_mine}/>
}

view OperatorButtons(building: ShownBuilding) {
  live decision = calls.deciding_on(building.details)
  var is_editing = false

  <button on.click={@is_editing = true}>"Edit building"</button>
  <button
    class="ghost"
    on.click={
      question = "Remove {building.details.name}?"
      if await dialog.confirm(question, accept: "Remove", is_destructive: true) {
        await Server.buildings.remove(building.id, @decision.seen)
        router.replace("/buildings")
      }
    }
  >
    "Remove building"
  </button>
  if @is_editing {
    <EditBuildingDialog building={building} on.close={@is_editing = false}/>
  }
}
