import tasks
import test_tabs { css }
import server/scenarios { TestClient, anonymous, wait }
import ./account { joined, signed_in }
import ./events { EventDetails }
import ./main { play }
import ./people { id_of, invited }
import ./roll_call
import ./scenes { Cast, Steward, declared, hand_over, library_and_gym, steward_of }

fn unstewarded(name: Str) -> BuildingDetails { BuildingDetails { name, steward_ids: [] } }

test "an operator adds a building with a steward, renames it and removes it"
    with scenarios, test_tabs {
  play(() => {
    (_, tab) = (joined("ann"), signed_in("admin").open_tab("/buildings"))
    tab.click("Add a building")
    tab.type("Name", "Libary")
    tab.type("Stewards", "ann")
    tab.click("ann (ann@example.com)")
    tab.click("Add")
    expect tab.texts(css("td a")) == ["Libary"]

    tab.click("Libary")
    expect tab.is_visible("Stewards: ann")
    tab.click("Edit building")
    tab.type("Name", "Library")
    tab.click("Save")
    expect tab.texts(css("h1")) == ["Library"] and tab.is_visible("Stewards: ann")

    tab.click("Remove building")
    tab.click("Remove")
    expect tab.is_visible("There are no buildings yet.")
  })
}

test "a building needs a name of its own, and stewards who exist" with scenarios {
  play(() => {
    (_, operator) = (steward_of("Library", "ann"), signed_in("admin"))
    expect operator.send(Server.buildings.add(unstewarded("LIBRARY"))) fails e
      and e.message == "Another building has that name."
    haunted = BuildingDetails { name: "Gym", steward_ids: ["nobody"] }
    expect operator.send(Server.buildings.add(haunted)) fails e
      and e.message == "One of those stewards no longer has an account."
  })
}

test "someone with no building can't see or add any" with scenarios {
  play(() => {
    (ann, stranger) = (steward_of("Library", "ann"), joined("mal"))
    expect stranger.send(Server.buildings.list()) fails e and e.kind is :forbidden
    expect stranger.send(Server.buildings.one(ann.building_id)) fails e and e.kind is :forbidden
    expect stranger.send(Server.buildings.add(unstewarded("Shed"))) fails e and e.kind is :forbidden
    expect anonymous().send(Server.buildings.list()) fails e and e.kind is :signed_out
  })
}

test "a steward can't open or take over another building" with scenarios {
  play(() => {
    (ann, bo) = (steward_of("Library", "ann"), steward_of("Gym", "bo"))
    expect bo.client.send(Server.buildings.one(ann.building_id)) fails e and e.kind is :forbidden
    library = BuildingDetails { name: "Library", steward_ids: [ann.id] }
    takeover = Edit.of(library, BuildingDetails { name: "Library", steward_ids: [bo.id] })
    expect bo.client.send(Server.buildings.change(ann.building_id, takeover)) fails e
      and e.kind is :forbidden
  })
}

test "a steward whose account is disabled is taken off their building" with scenarios, test_tabs {
  play(() => {
    (ann, _, operator) = (steward_of("Gym", "ann"), steward_of("Lab", "bo"), signed_in("admin"))
    operator.send(Server.people.set_disabled(ann.id, true))
    expect operator.send(Server.buildings.list()).map(it => it.stewards) == [none, some("bo")]
    expect operator.open_tab("/buildings").texts(css("tbody tr"))
      == ["Gym 1 No steward 0 kW 0 kWh", "Lab 2 bo 0 kW 0 kWh"]
  })
}

test "enabling a steward's account again doesn't put them back" with scenarios {
  play(() => {
    (cast, event) = (library_and_gym(), declared(20))
    for is_disabled in [true, false] {
      event.operator.send(Server.people.set_disabled(cast.ann.id, is_disabled))
    }

    ann = signed_in("ann")
    expect ann.send(Server.roll_call.current()) is :not_taking_part
    expect ann.send(Server.buildings.list()) fails e and e.kind is :forbidden
    expect event.operator.send(Server.buildings.one(cast.ann.building_id)).stewards is none
    expect event.proposed_requests() == ["Pump"] and event.plan().lacking == 10
  })
}

test "deleting a steward's invitation takes them off their building, whose request still waits"
    with scenarios {
  play(() => {
    (Cast { bo, pump, .. }, event) = (library_and_gym(), declared(10))
    event.operator.send(Server.people.invite("dee", "dee@example.com", :member))
    dee_id = id_of(event.operator, "dee")
    hand_over(bo.building_id, [dee_id])
    event.ask([pump])
    event.operator.send(Server.people.withdraw(dee_id))
    expect event.operator.send(Server.buildings.one(bo.building_id)).stewards is none
    expect event.plan().unanswered.map(it => (it.request.item, it.stewards)) == [("Pump", none)]
    expect event.proposed_requests().is_empty()
  })
}

// ## Naming oneself

const self_named =
  "You can't make yourself a steward during an event. Another operator has to name you."

fn editing(client: TestClient, id: Str, name: Str, steward_ids: List<Text>) {
  saved = client.send(Server.buildings.one(id)).details
  _ = client.send(Server.buildings.change(id, Edit.of(saved, BuildingDetails {
    name,
    steward_ids,
  })))
}

test "during an event, an operator has to be named a steward by someone else"
    with scenarios, test_tabs {
  play(() => {
    Cast { ann, bo, chiller, .. } = library_and_gym()
    ((oz, oz_id), admin) = (invited("oz", :operator), signed_in("admin"))
    (library, gym, event) = (ann.building_id, bo.building_id, declared(100))
    expect editing(oz, library, "Stacks", [ann.id, oz_id]) fails e and e.message == self_named
    expect oz.send(Server.buildings.add(BuildingDetails {
      name: "Shed",
      steward_ids: [oz_id],
    })) fails e and e.message == self_named

    expect editing(admin, gym, "Gym", [bo.id, id_of(admin, "admin")]) fails e
      and e.message == self_named
    expect oz.send(Server.buildings.list()).map(it => (it.name, it.stewards))
      == [("Gym", some("bo")), ("Library", some("ann"))]

    editing(admin, library, "Library", [ann.id, oz_id])
    editing(oz, library, "Stacks", [ann.id, oz_id])
    event.ask([chiller])
    wait(10m)
    Steward { client: copy oz, id: oz_id, building_id: library }.confirms("Chiller")
    editing(oz, library, "Stacks", [ann.id])
    wait(50m)
    ann.restores("Chiller")
    tab = admin.open_tab("/")
    tab.type(css(".log input[type=search]"), "oz")
    wait(2s)
    expect tab.texts(css(".log tbody tr"))
      == ["Chiller Stacks 40 kW Restored Mar 1, 10:00 AM ann Confirmed by oz, Mar 1, 9:10 AM"]

    event.end()
    editing(oz, gym, "Gym", [bo.id, oz_id])
  })
}

test "the building's form says why an operator can't name themselves" with scenarios, test_tabs {
  play(() => {
    (ann, event) = (steward_of("Library", "ann"), declared(100))
    tab = event.operator.open_tab("/buildings/{ann.building_id}")
    tab.click("Edit building")
    tab.type("Stewards", "admin")
    tab.click("Admin (admin@example.com)")
    tab.click("Save")
    expect tab.has_text(css("dialog"), self_named)
  })
}

test "an operator who names herself just as an event begins gets in first, or not at all"
    with scenarios {
  play(() => {
    ((oz, oz_id), admin) = (invited("oz", :operator), signed_in("admin"))
    shed = BuildingDetails { name: "Shed", steward_ids: [oz_id] }
    replies = simulate(only: [], () => tasks.map_index(2, i => match i {
      0 => oz.post_call(Server.buildings.add(shed))
      else => admin.post_call(Server.events.declare(EventDetails { reason: "Storm", target: 100 }))
    }))

    // Ids sort in the order of their making.
    added = admin.send(Server.buildings.list()).first()
    :on_generators(roll) = admin.send(Server.roll_call.current()) else panic("it was declared")
    expect if added is some(building) {
      building.id < roll.event.id
    } else {
      replies[0].contains(self_named)
    }
  })
}
