// Between events, the operator's list of what hasn't been switched back on.
import locale
import extra/data_table { column }
import ../../share/units { kw }
import ../../src/still_off

pub view StillOff() {
  live fetched = Server.still_off.list()
  live columns = [
    column("item", "Item"),
    column("status", "Status", cell_class: "card-top", has_data: false),
    column("power", "Size"),
    column("building", "Building", filter: true),
    column("stewards", "Stewards", cell_class: "wrap"),
    column("since", "Off since"),
  ]

  // With no sort of its own, the table keeps the server's order.
  live table = data_table.table(@fetched, cut => cut.id, @columns)

  cuts = @fetched else return

  if cuts.is_empty() { return }
  <section class="still-off">
    <hgroup>
      <h2>"Still off"</h2>
      <p>
        <strong class="warning">{kw(cuts.sum(cut => cut.power))}</strong>
        " hasn't been marked restored."
      </p>
    </hgroup>
    <data_table.DataTable table={@table} label="Cuts that are still off">
      view cell(cut, field) {
        match field {
          "status" => if cut.is_overdue {
            <span class="badge danger">"Overdue"</span>
          } else {
            <span class="badge">"Off"</span>
          }
          "power" => "{kw(cut.power)}"
          "stewards" if cut.stewards is none => <span class="badge warning">"No steward"</span>
          "since" => "{locale.date_time(cut.since, :month_and_day)}"
          else => "{@table.cell_text(cut, field)}"
        }
      }
    </data_table.DataTable>
  </section>
}
