// Every building on the campus.
import extra/data_table { column }
import ../../src/account
import ../../src/buildings
import ./building_forms { NewBuildingDialog }
import ./layout { BuildingName, Shell }
import ./time_zone_form { TimeZoneForm }

view BuildingsScreen() at "/buildings" in Shell {
  live me = await Server.account.me()
  live listed = await Server.buildings.list()
  live columns = [column("name", "Building"), column("stewards", "Stewards", cell_class: "wrap")]
  live table = data_table.table(@listed, building => building.id, @columns, is_paged: false)
  var is_adding = false

  <title>"Buildings"</title>
  <header>
    <h1>"Buildings"</h1>
    if @me.is_operator {
      <button class="primary" on.click={@is_adding = true}>"Add a building"</button>
    }
  </header>
  if @is_adding { <NewBuildingDialog on.close={@is_adding = false}/> }
  <data_table.Table table={@table} label="Buildings" empty="There are no buildings yet.">
    view cell(building, field) {
      match field {
        "name" => <BuildingName me={@me} id={building.id} name={building.name}/>
        "stewards" if building.stewards.is_empty() => <span class="badge warning">
          "No steward"
        </span>
        else => "{@table.cell_text(building, field)}"
      }
    }
  </data_table.Table>
  if @me.is_operator { <TimeZoneForm/> }
}
