// Every building on the campus.
import extra/data_table
import ../../src/buildings
import ./layout { Shell }

view BuildingsScreen() at "/" in Shell {
  live listed = await Server.buildings.list()
  live columns = [data_table.column("name", "Building")]
  live table = data_table.table(@listed, building => building.id, @columns, is_paged: false)

  <title>"Buildings"</title>
  <h1>"Buildings"</h1>
  <data_table.Table table={@table} label="Buildings" empty="There are no buildings yet."/>
}
