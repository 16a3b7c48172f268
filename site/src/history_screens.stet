// The list of past events, and the report on one.
import locale
import extra/data_table { column }
import ../../share/units { kw, kwh }
import ../../src/account
import ../../src/history { Report }
import ./cuts_chart { CutsChart }
import ./event_controls { EventHeader }
import ./layout { Shell }
import ./request_log { RequestLog }
import ./roll_table { RollTable }

view HistoryScreen() at "/events" in Shell {
  live past = await Server.history.past_events()
  live columns = [
    column("reason", "Event", cell_class: "wrap"),
    column("started", "Began"),
    column("length", "Lasted"),
    column("target", "Target"),
    column("short_for", "Short for"),
    column("peak", "Most off at once"),
    column("energy", "Saved"),
  ]
  live table = data_table.table(@past, summary => summary.id, @columns, default_sort: "-started")

  <title>"Past events"</title>
  <h1>"Past events"</h1>
  <data_table.DataTable table={@table} label="Past events" empty="No event has ended yet.">
    view cell(summary, field) {
      match field {
        "reason" => <a class="row-link" href="/events/{summary.id}">{summary.reason}</a>
        "started" => "{locale.date_time(summary.started)}"
        "length" => "{locale.duration(summary.length)}"
        "target" => "{kw(summary.target)}"
        "short_for" => if summary.short_for > 0s {
          "{locale.duration(summary.short_for)}"
        } else {
          "Never"
        }
        "peak" => "{kw(summary.peak)}"
        else => "{kwh(summary.energy)}"
      }
    }
  </data_table.DataTable>
}

view ReportScreen(id: Text) at "/events/{id}" in Shell {
  live me = await Server.account.me()
  live report = await Server.history.report(id)

  <title>{@report.summary.reason}</title>
  <EventHeader shown={@report.roll.event} is_operator={@me.is_operator}/>
  <div class="card stack dark progress">
    <Outcome report={@report}/>
    <CutsChart summary={@report.summary} steps={@report.steps} targets={@report.targets}/>
  </div>
  <RollTable me={@me} roll={@report.roll}/>
  <RequestLog event_id={id} is_operator={@me.is_operator}/>
}

view Outcome(report: Report) {
  (summary, rows) = (report.summary, report.roll.buildings)

  <dl class="stats">
    <div>
      <dt>"Promised"</dt>
      <dd>{kw(rows.sum(row => row.ever_promised))}</dd>
      <dd>"by {rows.size.with_noun("building", "buildings")}"</dd>
    </div>
    <div>
      <dt>"Confirmed"</dt>
      <dd>{kw(rows.sum(row => row.delivered))}</dd>
      <dd>"at some point in the event"</dd>
    </div>
    <div>
      <dt>"Most off at once"</dt>
      <dd>{kw(summary.peak)}</dd>
      if summary.short_for > 0s {
        <dd class="danger">"Short of the target for {locale.duration(summary.short_for)}"</dd>
      } else {
        <dd class="success">"Never short of the target"</dd>
      }
    </div>
    <div>
      <dt>"Saved"</dt><dd>{kwh(summary.energy)}</dd><dd>"in {locale.duration(summary.length)}"</dd>
    </div>
  </dl>
}
