// Each request in an event, with its answer.
import locale
import extra/data_table { FilterOption, column }
import ../../share/units { kw }
import ../../src/history
import ../../src/shown_request { ShownRequest, ShownStamp, Stage }
import ./layout { Due, up_to }

table label_of(stage: Stage) -> Literal {
  :asked     => "Unanswered"
  :withdrawn => "Withdrawn"
  :declined  => "Declined"
  :confirmed => "Confirmed"
  :restored  => "Restored"
}

pub view RequestLog(event_id: Str, is_operator: Bool) {
  live requests = Server.history.log(event_id)
  live stages = Stage.all.map(stage => FilterOption { value: stage.name, label: label_of(stage) })
  live columns = [
    column("item", "Item"),
    column("building", "Building", filter: true),
    column("power", "Size"),
    column("stage", "Status", options: @stages, cell_class: "card-top"),
    column("since", "Since"),
    column("person", "By", also_shows: ["confirmation.person", "release.person"]),
    column("reason", "Reason", cell_class: "wrap"),
  ]
  live table = data_table.table(@requests, request => request.id, @columns, default_sort: "-since")

  <section class="log">
    <h2>
      if is_operator { "Every request" } else { "Requests to you" }
    </h2>
    <data_table.DataTable table={@table} label="Requests" empty="There have been none.">
      view cell(request, field) {
        match field {
          "power" => <ItemSize request={request}/>
          "stage" => <StageBadge stage={request.stage}/>
          "since" => <Times request={request}/>
          "person" => <People request={request}/>
          else => "{@table.cell_text(request, field)}"
        }
      }
    </data_table.DataTable>
  </section>
}

pub view ItemSize(request: ShownRequest) {
  {kw(request.power)}
  if request.limit is some(hours) { <small class="detail muted">{up_to(hours)}</small> }
}

view Times(request: ShownRequest) {
  {locale.date_time(request.since, :month_and_day)}
  if request.due is not none { <small class="muted"><Due request={request}/></small> }
}

view StageBadge(stage: Stage) {
  <span class="badge" class.warning={stage is :asked} class.success={stage is :confirmed}>
    {label_of(stage)}
  </span>
}

view People(request: ShownRequest) {
  {request.person}
  <Deed what="Confirmed" stamp={request.confirmation}/>
  <Deed what="Released" stamp={request.release}/>
}

view Deed(what: Str, stamp: ShownStamp?) {
  done = stamp else return

  <small class="detail muted">
    "{what} by {done.person}, {locale.date_time(done.at, :month_and_day)}"
  </small>
}
