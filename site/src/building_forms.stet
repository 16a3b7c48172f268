// The operator's dialogs for adding a building and editing one.
import editing { Draft }
import text_search
import widgets/combobox { Option }
import ../../src/buildings { BuildingDetails, ShownBuilding }
import ../../src/people
import ./layout { Field, FormButtons, FormDialog }

pub view NewBuildingDialog(on.close) {
  var draft = Draft<BuildingDetails>.blank()

  <FormDialog title="Add a building" on.close={on.close()}>
    <form
      edits={edit @draft}
      key={1}
      on.submit={
        _ = await Server.buildings.add(form)
        on.close()
      }
    >
      <BuildingFields building={edit @draft}/>
      <FormButtons submit="Add" on.cancel={on.close()}/>
    </form>
  </FormDialog>
}

pub view EditBuildingDialog(building: ShownBuilding, on.close) {
  var draft = Draft.of(building.details)

  <FormDialog title="Edit {building.details.name}" on.close={on.close()}>
    <form
      edits={edit @draft}
      key={building.id}
      on.submit={
        await Server.buildings.change(building.id, form)
        on.close()
      }
    >
      <BuildingFields building={edit @draft}/>
      <FormButtons submit="Save" on.cancel={on.close()}/>
    </form>
  </FormDialog>
}

view BuildingFields(edit building: Draft<BuildingDetails>) {
  var search = ""
  live accounts = Server.people.list()

  // Anyone can join under any name, so the operator is shown their confirmed address too.
  live everyone = (@accounts else [])
    .filter(person => not person.is_disabled)
    .map(person => Option { value: person.id, label: "{person.name} ({person.email})" })
  live chosen_ids = @building.steward_ids.value() else []

  <Field label="Name" value={edit @building.name} required autofocus/>
  <div class="stack tight">
    <label for="stewards">"Stewards"</label>
    <combobox.MultiSelect
      id="stewards"
      chosen={@everyone.filter(option => @chosen_ids.has(option.value))}
      options={@everyone.filter(option => text_search.contains(option.label, @search))}
      no_options="Nobody else matches. Invite them under People."
      on.search={@search = value}
      on.change={@building.steward_ids.set(value.map(option => option.value))}
    />
    <small class="muted">
      "Only they can answer for this building. Name two, in case one is away."
    </small>
  </div>
}
