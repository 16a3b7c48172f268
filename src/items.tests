import test_tabs { BrowserTab, css }
import server/scenarios
import ./account { signed_in }
import ./answering
import ./buildings
import ./main { play }
import ./scenes { steward_of }

pub fn add_by_form(tab: BrowserTab, name: Str, power: Str) {
  tab.click("Add an item")
  tab.type("What can be switched off", name)
  tab.type("Kilowatts saved", power)
  tab.click("Add")
}

test "a steward lists, edits and removes items" with scenarios, test_tabs {
  play(() => {
    tab = steward_of("Library", "ann").client.open_tab("/")
    tab.click("My building")
    add_by_form(tab, "Chiller", "40")
    add_by_form(tab, "Lights", "2.5")
    expect tab.is_visible("2 items, 42.5 kW in all")

    tab.click("Edit Chiller")
    tab.type("Kilowatts saved", "45")
    tab.type("How to switch it off", "Panel 3")
    tab.click("Save")
    expect tab.texts(css(".item-text")) == ["Chiller 45 kW Panel 3", "Lights 2.5 kW"]

    tab.click("Remove Chiller")
    tab.click("Remove")
    expect tab.is_visible("1 item, 2.5 kW in all")

    add_by_form(tab, "Nothing", "0")
    expect tab.is_visible("Enter from 0.1 to 500,000 kW.")
  })
}

test "a limit is a whole number of hours from 1 to 72, or blank" with scenarios, test_tabs {
  play(() => {
    ann = steward_of("Library", "ann")
    _ = ann.lists("Chiller", 40)
    tab = ann.client.open_tab("/buildings/{ann.building_id}")
    for (typed, shown) in [("1", " for up to 1 hour"), ("", ""), ("72", " for up to 72 hours")] {
      tab.click("Edit Chiller")
      tab.type("Longest time off, in hours", typed)
      tab.click("Save")
      expect tab.texts(css(".item-text")) == ["Chiller 40 kW{shown}"]
    }

    tab.click("Edit Chiller")
    for typed in ["0", "73", "1.5"] {
      tab.type("Longest time off, in hours", typed)
      tab.click("Save")
      range = if typed == "1.5" { "" } else { " of hours from 1 to 72" }
      expect tab.is_visible("Enter a whole number{range}.")
      expect ann.items()[0].details.limit == 72
    }
  })
}

test "the server refuses a limit that the form would" with scenarios {
  play(() => {
    ann = steward_of("Library", "ann")
    for (limit, status) in [("1", 200), ("72", 200), ("0", 400), ("73", 400), ("1.5", 400)] {
      details = `{"name": "Chiller", "power": 40, "instructions": "", "limit": ` + limit + "}"
      body = "\{\"building_id\": \"{ann.building_id}\", \"details\": {details}}"
      expect ann.client.post("/_calls/items/add", body).status() == status
    }

    expect ann.items().size == 2
  })
}

test "neither another steward nor an operator can change a building's list" with scenarios {
  play(() => {
    (ann, bo) = (steward_of("Library", "ann"), steward_of("Gym", "bo"))
    chiller = ann.lists("Chiller", 40)
    saved = ItemDetails { name: "Chiller", power: 40, instructions: "" }
    edited =
      Edit.of(saved, each(ItemDetails { ..saved, power: 400 }, ItemDetails { ..saved, limit: 2 }))
    for other in [copy bo.client, signed_in("admin")] {
      expect other.send(Server.items.add(ann.building_id, saved)) fails e and e.kind is :forbidden
      expect other.send(Server.items.change(chiller, edited)) fails e and e.kind is :forbidden
      expect other.send(Server.answering.set_essential(chiller, false)) fails e
        and e.kind is :forbidden
      expect other.send(Server.items.remove(chiller, Seen.of(saved))) fails e
        and e.kind is :forbidden
    }

    expect bo.client.send(Server.items.list(ann.building_id)) fails e and e.kind is :forbidden
  })
}

test "a building that has items can't be removed" with scenarios {
  play(() => {
    (ann, operator) = (steward_of("Library", "ann"), signed_in("admin"))
    _ = ann.lists("Chiller", 40)
    seen = Seen.of(operator.send(Server.buildings.one(ann.building_id)).details)
    expect operator.send(Server.buildings.remove(ann.building_id, seen)) fails e
      and e.message.contains("take its stewards off")
  })
}
