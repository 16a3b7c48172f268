import test_tabs { css }
import server/scenarios { anonymous }
import ./account { joined, signed_in }
import ./main { play }
import ./people
import ./scenes { steward_of }

fn unstewarded(name: Str) -> BuildingDetails { BuildingDetails { name, steward_ids: [] } }

test "an operator adds a building with a steward, renames it and removes it"
    with scenarios, test_tabs {
  play(() => {
    (_, tab) = (joined("ann"), signed_in("admin").open_tab("/buildings"))
    tab.click("Add a building")
    tab.type("Name", "Libary")
    tab.type("Stewards", "ann")
    tab.click("ann (ann@example.com)")
    tab.click("Add")
    expect tab.texts(css("td a")) == ["Libary"]

    tab.click("Libary")
    expect tab.is_visible("Stewards: ann")
    tab.click("Edit building")
    tab.type("Name", "Library")
    tab.click("Save")
    expect tab.texts(css("h1")) == ["Library"] and tab.is_visible("Stewards: ann")

    tab.click("Remove building")
    tab.click("Remove")
    expect tab.is_visible("There are no buildings yet.")
  })
}

test "a building needs a name of its own, and stewards who exist" with scenarios {
  play(() => {
    (_, operator) = (steward_of("Library", "ann"), signed_in("admin"))
    expect operator.send(Server.buildings.add(unstewarded("LIBRARY"))) fails e
      and e.message == "Another building has that name."
    haunted = BuildingDetails { name: "Gym", steward_ids: ["nobody"] }
    expect operator.send(Server.buildings.add(haunted)) fails e
      and e.message == "One of those stewards no longer has an account."
  })
}

test "someone with no building can't see or add any" with scenarios {
  play(() => {
    (ann, stranger) = (steward_of("Library", "ann"), joined("mal"))
    expect stranger.send(Server.buildings.list()) fails e and e.kind is :forbidden
    expect stranger.send(Server.buildings.one(ann.building_id)) fails e and e.kind is :forbidden
    expect stranger.send(Server.buildings.add(unstewarded("Shed"))) fails e and e.kind is :forbidden
    expect anonymous().send(Server.buildings.list()) fails e and e.kind is :signed_out
  })
}

test "a steward can't open or take over another building" with scenarios {
  play(() => {
    (ann, bo) = (steward_of("Library", "ann"), steward_of("Gym", "bo"))
    expect bo.client.send(Server.buildings.one(ann.building_id)) fails e and e.kind is :forbidden
    library = BuildingDetails { name: "Library", steward_ids: [ann.id] }
    takeover = Edit.of(library, BuildingDetails { name: "Library", steward_ids: [bo.id] })
    expect bo.client.send(Server.buildings.change(ann.building_id, takeover)) fails e
      and e.kind is :forbidden
  })
}

test "a steward whose account is disabled is taken off their building" with scenarios, test_tabs {
  play(() => {
    (ann, _, operator) = (steward_of("Gym", "ann"), steward_of("Lab", "bo"), signed_in("admin"))
    operator.send(Server.people.set_disabled(ann.id, true))
    expect operator.send(Server.buildings.list()).map(it => it.stewards) == [none, some("bo")]
    expect operator.open_tab("/buildings").texts(css("tbody tr"))
      == ["Gym 1 No steward 0 kW 0 kWh", "Lab 2 bo 0 kW 0 kWh"]
  })
}
