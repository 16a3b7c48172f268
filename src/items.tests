import test_tabs { BrowserTab, css }
import server/scenarios
import ./account { signed_in }
import ./answering
import ./buildings
import ./main { play }
import ./scenes { steward_of }

fn add_by_form(tab: BrowserTab, name: Str, power: Str) {
  tab.click("Add an item")
  tab.type("What can be switched off", name)
  tab.type("Kilowatts saved", power)
  tab.click("Add")
}

test "a steward lists, edits and removes items" with scenarios, test_tabs {
  play(() => {
    tab = steward_of("Library", "ann").client.open_tab("/")
    tab.click("My building")
    add_by_form(tab, "Chiller", "40")
    add_by_form(tab, "Lights", "2.5")
    expect tab.is_visible("2 items, 42.5 kW in all")

    tab.click("Edit Chiller")
    tab.type("Kilowatts saved", "45")
    tab.type("How to switch it off", "Panel 3")
    tab.click("Save")
    expect tab.texts(css(".item-text")) == ["Chiller 45 kW Panel 3", "Lights 2.5 kW"]

    tab.click("Remove Chiller")
    tab.click("Remove")
    expect tab.is_visible("1 item, 2.5 kW in all")

    add_by_form(tab, "Nothing", "0")
    expect tab.is_visible("Enter from 0.1 to 500,000 kW.")
  })
}

test "neither another steward nor an operator can change a building's list" with scenarios {
  play(() => {
    (ann, bo) = (steward_of("Library", "ann"), steward_of("Gym", "bo"))
    chiller = ann.lists("Chiller", 40)
    saved = ItemDetails { name: "Chiller", power: 40, instructions: "" }
    bigger = Edit.of(saved, ItemDetails { ..saved, power: 400 })
    for other in [copy bo.client, signed_in("admin")] {
      expect other.send(Server.items.add(ann.building_id, saved)) fails e and e.kind is :forbidden
      expect other.send(Server.items.change(chiller, bigger)) fails e and e.kind is :forbidden
      expect other.send(Server.answering.set_essential(chiller, false)) fails e
        and e.kind is :forbidden
      expect other.send(Server.items.remove(chiller, Seen.of(saved))) fails e
        and e.kind is :forbidden
    }

    expect bo.client.send(Server.items.list(ann.building_id)) fails e and e.kind is :forbidden
  })
}

test "a building that has items can't be removed" with scenarios {
  play(() => {
    (ann, operator) = (steward_of("Library", "ann"), signed_in("admin"))
    _ = ann.lists("Chiller", 40)
    seen = Seen.of(operator.send(Server.buildings.one(ann.building_id)).details)
    expect operator.send(Server.buildings.remove(ann.building_id, seen)) fails e
      and e.message.contains("take its stewards off")
  })
}
