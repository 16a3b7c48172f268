// Every building on the campus.
import extra/data_table { column }
import ../../share/units { kw, kwh }
import ../../src/account
import ../../src/buildings
import ./building_forms { NewBuildingDialog }
import ./layout { BuildingName, Shell, percent }
import ./time_zone_form { TimeZoneForm }

view BuildingsScreen() at "/buildings" in Shell {
  live me = await Server.account.me()
  live listed = await Server.buildings.list()
  live most = @listed.map(building => building.credit.units).max() else 0
  live columns = [
    column("name", "Building"),
    column("turn", "Turn"),
    column("stewards", "Stewards", cell_class: "wrap"),
    column("listed", "Can switch off"),
    column("credit", "Given up so far"),
  ]
  live table = data_table.table(
    @listed,
    building => building.id,
    @columns,
    default_sort: "turn",
    is_paged: false,
  )
  var is_adding = false

  <title>"Buildings"</title>
  <header>
    <hgroup>
      <h1>"Whose turn is it?"</h1>
      <p>
        "Buildings are asked in this order, starting with whoever has given up the least in past events."
      </p>
    </hgroup>
    if @me.is_operator {
      <button class="primary" on.click={@is_adding = true}>"Add a building"</button>
    }
  </header>
  if @is_adding { <NewBuildingDialog on.close={@is_adding = false}/> }
  <data_table.Table table={@table} label="Buildings" empty="There are no buildings yet.">
    view cell(building, field) {
      match field {
        "name" => <BuildingName me={@me} id={building.id} name={building.name}/>
        "stewards" if building.stewards is none => <span class="badge warning">"No steward"</span>
        "listed" => "{kw(building.listed)}"
        "credit" => <span class="with-bar">
          {kwh(building.credit)}
          <span class="bar">
            <span class="confirmed" style.width="{percent(building.credit.units, @most)}%"></span>
          </span>
        </span>
        else => "{@table.cell_text(building, field)}"
      }
    }
  </data_table.Table>
  if @me.is_operator { <TimeZoneForm/> }
}
