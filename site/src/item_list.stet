// What one building can switch off. Its stewards can change the list, and operators can read it.
import calls
import icons { Icon }
import widgets/dialog
import ../../share/units { Kilowatts, kw }
import ../../src/answering
import ../../src/items { ListedItem }
import ./item_forms { EditItemDialog, NewItemDialog }
import ./layout { ItemText }

pub view ItemList(building_id: Str, listed: List<ListedItem>, is_mine: Bool) {
  live total = listed.sum(item => item.details.power)
  var is_adding = false

  <section>
    <header>
      <hgroup>
        <h2>"What can be switched off"</h2>
        <p>"{listed.size.with_noun("item", "items")}, {kw(@total)} in all"</p>
      </hgroup>
      if is_mine {
        <button class="primary" on.click={@is_adding = true}>"Add an item"</button>
      }
    </header>
    if @is_adding {
      <NewItemDialog building_id={building_id} on.close={@is_adding = false}/>
    }
    if listed.is_empty() {
      <p class="empty">
        "Nothing is listed yet. Lighting, air handlers and car chargers are good places to start."
      </p>
    }
    <ul class="list">
      for item in listed { <ItemRow item={item} is_mine={is_mine}/> }
    </ul>
  </section>
}

view ItemRow(item: ListedItem, is_mine: Bool) {
  <li>
    <ItemText name={item.details.name} power={item.details.power} limit={item.details.limit}>
      {item.details.instructions}
    </ItemText>
    if is_mine {
      <EssentialSwitch item={item}/>
      <ItemButtons item={item}/>
    } else if item.is_essential {
      <span class="badge">"Essential today"</span>
    }
  </li>
}

view EssentialSwitch(item: ListedItem) {
  live is_on =
    Server.answering.set_essential.pending_for(item.id)?.is_essential else item.is_essential

  <label>
    <input
      type="checkbox"
      role="switch"
      aria-label="{item.details.name} is essential today"
      checked={@is_on}
      on.change={Server.answering.set_essential(item.id, checked)}
    />
    "Essential today"
  </label>
}

view ItemButtons(item: ListedItem) {
  live name = item.details.name
  live decision = calls.deciding_on(item.details)
  var is_editing = false

  <button class="ghost icon" aria-label="Edit {@name}" on.click={@is_editing = true}>
    <Icon name={icons.pencil}/>
  </button>
  <button
    class="ghost icon"
    aria-label="Remove {@name}"
    on.click={
      if await dialog.confirm("Remove {@name}?", accept: "Remove", is_destructive: true) {
        await Server.items.remove(item.id, @decision.seen)
      }
    }
  >
    <Icon name={icons.trash}/>
  </button>
  if @is_editing {
    <EditItemDialog item={item} on.close={@is_editing = false}/>
  }
}
