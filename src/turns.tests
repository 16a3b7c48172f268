import calls { Seen }
import test_tabs { css }
import server/scenarios { wait }
import ./account { signed_in }
import ./buildings { BuildingDetails }
import ./main { play }
import ./scenes { Steward, declared, figures, steward_of }

test "buildings line up by the energy that they gave up in past events" with scenarios, test_tabs {
  play(() => {
    (ann, bo, cy) =
      (steward_of("Annex", "ann"), steward_of("Baths", "bo"), steward_of("Chapel", "cy"))
    (chiller, event) = (ann.lists("Chiller", 40), declared(100))
    event.ask([chiller, bo.lists("Pump", 7.5), cy.lists("Organ", 90), cy.lists("Heater", 9)])
    wait(10m)
    ann.confirms("Chiller")
    bo.confirms("Pump")
    cy.declines("Organ", "Wedding")
    wait(30m)
    ann.restores("Chiller")
    wait(90m)
    expect cy.client.send(Server.buildings.list()).all(building => building.credit == 0)

    // Bo is an hour late in restoring, which earns him nothing.
    event.end()
    wait(1h)
    bo.restores("Pump")

    next = declared(10)
    next.ask([chiller])
    ann.confirms("Chiller")
    wait(15m)
    next.end()

    tab = cy.client.open_tab("/buildings")
    expect tab.texts(css("tbody tr"))
      == ["Chapel 1 cy 99 kW 0 kWh", "Baths 2 bo 7.5 kW 15 kWh", "Annex 3 ann 40 kW 30 kWh"]
  })
}

test "resizing or removing an item doesn't change what it earned" with scenarios {
  play(() => {
    (ann, event) = (steward_of("Annex", "ann"), declared(100))
    chiller = ann.lists("Chiller", 40)
    event.ask([chiller])
    ann.confirms("Chiller")
    wait(1h)
    event.end()

    ann.resizes(chiller, 400)
    expect ann.credit() == 40
    ann.restores("Chiller")
    ann.removes(chiller)
    expect ann.credit() == 40

    seen = Seen.of(ann.client.send(Server.buildings.one(ann.building_id)).details)
    expect event.operator.send(Server.buildings.remove(ann.building_id, seen)) fails e
      and e.message.contains("a history")
  })
}

test "between events, the first screen says who would be asked first" with scenarios, test_tabs {
  play(() => {
    (ann, bo, _) = (steward_of("Annex", "ann"), steward_of("Gym", "bo"), steward_of("Chapel", "cy"))
    (_, event) = (bo.lists("Pump", 7.5), declared(10))
    event.ask([ann.lists("Chiller", 40)])
    ann.confirms("Chiller")
    wait(30m)
    event.end()

    // The chapel is ahead of the gym, but has listed nothing.
    tab = ann.client.open_tab("/")
    expect figures(tab) == ["47.5 kW", "2 of 3", "Gym"]
    expect tab.is_visible("Annex is number 3 of 3 in line, having given up 20 kWh.")
  })
}

test "buildings that are tied go in alphabetical order, in the list and in the plan"
    with scenarios {
  play(() => {
    names: List<Text> = [
      "Annex", "de Vries Hall", "École", "Hall 2", "Hall 10", " Union", "Zoology",
    ]
    (ann, operator) = (steward_of(names[0], "ann"), signed_in("admin"))
    _ = ann.lists("Lights", 5)
    for name in reverse names[1..] {
      building_id =
        operator.send(Server.buildings.add(BuildingDetails { name, steward_ids: [ann.id] }))
      _ = Steward { ..ann, building_id }.lists("Lights", 5)
    }

    expect operator.send(Server.buildings.list()).map(it => it.name) == names
    expect declared(999).plan().proposed.map(turn => turn.building) == names
  })
}
