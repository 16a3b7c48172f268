// What each building promised in an event, next to what it delivered.
import extra/data_table { column }
import ../../share/units { Kilowatts, kw, kwh }
import ../../src/account { Me }
import ../../src/roll_call { BuildingRow, RollCall }
import ./layout { BuildingName }

pub view RollTable(me: Me, roll: RollCall) {
  // Once an event is over, what matters is whether a cut was made, and not whether it's still off.
  live left_out: List<Text> = if roll.event.ended is none {
    ["ever_promised", "delivered"]
  } else {
    ["verdict", "promised", "confirmed", "restored"]
  }

  live columns = [
    column("name", "Building"),
    column("verdict", "Status", cell_class: "card-top", has_data: false),
    column("promised", "Promised"),
    column("ever_promised", "Promised"),
    column("confirmed", "Confirmed"),
    column("delivered", "Confirmed"),
    column("unanswered", "Unanswered"),
    column("declined", "Declined"),
    column("restored", "Restored"),
    column("energy", "Saved"),
  ].filter(it => not @left_out.has(it.field))
  live table =
    data_table.table(roll.buildings, row => row.id, @columns, default_sort: "name", is_paged: false)

  <section class="roll">
    <hgroup>
      <h2>"Who has powered down"</h2>
      <p>"A building's promise is what it listed for the items that it was asked for."</p>
    </hgroup>
    <data_table.Table table={@table} label="Roll call" empty="No building has been asked.">
      view cell(row, field) {
        match field {
          "name" => <BuildingName me={me} id={row.id} name={row.name}/>
          "verdict" => <Verdict row={row}/>
          "promised" => "{kw(row.promised)}"
          "ever_promised" => "{kw(row.ever_promised)}"
          "confirmed" => <strong>{kw_or_dash(row.confirmed)}</strong>
          "delivered" => <strong>{kw_or_dash(row.delivered)}</strong>
          "unanswered" => "{kw_or_dash(row.unanswered)}"
          "declined" => "{kw_or_dash(row.declined)}"
          "restored" => "{kw_or_dash(row.restored)}"
          else => "{kwh(row.energy)}"
        }
      }
    </data_table.Table>
  </section>
}

fn kw_or_dash(power: Kilowatts) -> Text {
  if power == 0 { "–" } else { kw(power) }
}

view Verdict(row: BuildingRow) {
  if row.unanswered > 0 {
    <span class="badge warning">"Waiting"</span>
  } else if row.confirmed == row.promised {
    <span class="badge success">"Powered down"</span>
  } else if row.confirmed > 0 {
    <span class="badge success">"Partly down"</span>
  } else if row.restored > 0 {
    <span class="badge">"Back on"</span>
  } else {
    <span class="badge">"Declined"</span>
  }
}
