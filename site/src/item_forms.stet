// A steward's dialogs for adding an item and editing one.
import editing { Draft }
import ../../src/items { ItemDetails, ListedItem }
import ./layout { Field, FormButtons, FormDialog }

pub view NewItemDialog(building_id: Str, on.close) {
  var draft = Draft<ItemDetails>.blank()

  <FormDialog title="Add an item" on.close={on.close()}>
    <form
      edits={edit @draft}
      key={building_id}
      on.submit={
        _ = await Server.items.add(building_id, form)
        on.close()
      }
    >
      <ItemFields item={edit @draft}/>
      <FormButtons submit="Add" on.cancel={on.close()}/>
    </form>
  </FormDialog>
}

pub view EditItemDialog(item: ListedItem, on.close) {
  var draft = Draft.of(item.details)

  <FormDialog title="Edit {item.details.name}" on.close={on.close()}>
    <form
      edits={edit @draft}
      key={item.id}
      on.submit={
        await Server.items.change(item.id, form)
        on.close()
      }
    >
      <ItemFields item={edit @draft}/>
      <FormButtons submit="Save" on.cancel={on.close()}/>
    </form>
  </FormDialog>
}

view ItemFields(edit item: Draft<ItemDetails>) {
  <Field
    label="What can be switched off"
    value={edit @item.name}
    placeholder="Atrium lighting"
    required
    autofocus
  />
  <Field label="Kilowatts saved" value={edit @item.power} inputmode="decimal" required/>
  <div class="stack tight">
    <Field label="Longest time off, in hours" value={edit @item.limit} inputmode="numeric"/>
    <small class="muted">"Leave it blank for no limit. A change applies to later requests."</small>
  </div>
  <div class="stack tight">
    <label>"How to switch it off" <textarea value={edit @item.instructions}></textarea></label>
    <small class="muted">
      "Optional. Only your building's stewards and the operator see this."
    </small>
  </div>
}
