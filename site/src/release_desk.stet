// The operator's list of what's off, and which of it to release.
import locale
import extra/data_table { actions_column, column }
import widgets/dialog
import ../../share/units { kw }
import ../../src/releasing
import ../../src/shown_request { ShownRequest }
import ./layout { Due, ItemText }
import ./request_log { ItemSize }

pub view ReleaseDesk(event_id: Str) {
  live fetched = Server.releasing.next()

  some(next) = @fetched else return
  current = next else return

  if current.off.is_empty() { return }

  <Proposal event_id={event_id} cuts={current.proposed}/>
  <OffTable event_id={event_id} cuts={current.off}/>
}

view Proposal(event_id: Str, cuts: List<ShownRequest>) {
  <section class="releases">
    <header>
      <hgroup>
        <h2>"Release next"</h2>
        <p>"What's due goes first, and then whoever has given up the most."</p>
      </hgroup>
      if not cuts.is_empty() {
        <button
          class="primary"
          on.click={await Server.releasing.release(event_id, cuts.map(cut => cut.id))}
        >
          "Release {in_all(cuts)}"
        </button>
      }
    </header>
    if cuts.is_empty() {
      <p class="empty">
        "Whatever isn't released is still needed, or has been off for under an hour."
      </p>
    }
    <ul class="list">
      for cut in cuts {
        <li>
          <ItemText name={cut.item} power={cut.power} limit={cut.limit}>
            "{cut.building} · off since {locale.date_time(cut.since, :month_and_day)}"
            <Due request={cut}/>
          </ItemText>
        </li>
      }
    </ul>
  </section>
}

fn in_all(cuts: [ShownRequest]) -> Text {
  "{cuts.size.with_noun("cut", "cuts")}, {kw(cuts.sum(cut => cut.power))}"
}

view OffTable(event_id: Str, cuts: List<ShownRequest>) {
  live columns = [
    column("item", "Item"),
    column("building", "Building", filter: true),
    column("power", "Size"),
    column("since", "Off since"),
    column("due", "Due"),
    column("status", "Status", cell_class: "card-top", has_data: false),
    actions_column("Release", width: 96),
  ]
  live table =
    data_table.table(cuts, cut => cut.id, @columns, default_sort: "due", selectable: true)

  // This asks first, since a release can't be taken back, and nothing has proposed this one.
  fn release(chosen: List<ShownRequest>, what: Text) {
    detail = "The stewards are told that they can switch back on. This can't be taken back."
    if await dialog.confirm("Release {what}?", detail: detail, accept: "Release") {
      await Server.releasing.release(event_id, chosen.map(cut => cut.id))
      @table.clear_selection()
    }
  }

  <section class="off">
    <h2>"Off in this event"</h2>
    <data_table.DataTable table={@table} label="Cuts">
      view buttons() {
        chosen = @table.selected_rows()
        <button disabled={chosen.is_empty()} on.click={await release(chosen, in_all(chosen))}>
          "Release selected"
        </button>
      }
      view cell(cut, field) {
        label = "{cut.item} in {cut.building}"
        match field {
          "power" => <ItemSize request={cut}/>
          "since" => "{locale.date_time(cut.since, :month_and_day)}"
          "due" => if cut.due is some(due) {
            "{locale.date_time(due, :month_and_day)}"
          } else {
            "–"
          }
          "status" => <Badges cut={cut}/>
          "actions" => if cut.release is none {
            <button
              class="small"
              aria-label="Release {label}"
              on.click={await release([cut], label)}
            >
              "Release"
            </button>
          }
          else => "{@table.cell_text(cut, field)}"
        }
      }
    </data_table.DataTable>
  </section>
}

view Badges(cut: ShownRequest) {
  if cut.is_overdue { <span class="badge danger">"Overdue"</span>" " }
  if cut.release is not none {
    <span class="badge">"Released"</span>
  } else if not cut.is_leaving {
    <span class="badge success">"Off"</span>
  } else if not cut.is_overdue {
    <span class="badge warning">"Due soon"</span>
  }
}
