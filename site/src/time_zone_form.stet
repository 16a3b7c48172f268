// Where the operator says when the campus's day ends.
import text_search
import widgets/combobox { Option }
import ../../src/campus

pub view TimeZoneForm() {
  live saved = Server.campus.time_zone()
  live names = Server.campus.time_zones()
  var search = ""
  live matches = (@names else []).map(option).filter(it => text_search.contains(it.label, @search))

  zone = @saved else return

  <section>
    <hgroup>
      <h2>"When the day ends"</h2>
      if zone.is_empty() {
        <p class="warning">
          "Until you choose a time zone, an item that's marked essential stays so for 24 hours."
        </p>
      } else {
        <p>"An item that's marked essential stays so until midnight in {option(zone).label}."</p>
      }
    </hgroup>
    // allow(unchecked-edit): the field starts blank, and the saved zone is shown above it.
    <form class="row short-form" on.submit={await Server.campus.set_time_zone(form)}>
      <div>
        <combobox.SearchableSelect
          name="zone_name"
          aria-label="Campus time zone"
          placeholder="Search by city"
          required
          options={@matches}
          on.search={@search = value}
        />
      </div>
      <button>"Save time zone"</button>
    </form>
  </section>
}

fn option(zone: Text) -> Option { Option { value: zone, label: zone.replace("_", " ") } }
