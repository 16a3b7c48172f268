import tasks
import test_tabs { css }
import server/scenarios { becomes_true }
import ./account { joined, signed_in }
import ./main { play }
import ./scenes { declared, steward_of }

const storm = EventDetails { reason: "Storm", target: 100 }

test "a steward watches as an event is declared, changed and ended" with scenarios, test_tabs {
  play(() => {
    (office, phone) =
      (signed_in("admin").open_tab("/"), steward_of("Gym", "bo").client.open_tab("/"))
    office.type("What's happening", "Ice storm")
    office.type("Kilowatts to cut", "1200")
    office.click("Declare an event")
    expect becomes_true(5s, () => phone.texts(css("h1")) == ["Ice storm: cut 1,200 kW"])
    expect not phone.is_visible("End event")
    expect phone.has_text(css("main"), "You haven't been asked for anything.")

    office.click("Change target")
    office.type("Kilowatts to cut", "900")
    office.click("Save")
    expect becomes_true(5s, () => phone.texts(css("h1")) == ["Ice storm: cut 900 kW"])

    office.click("End event")
    office.click("End it")
    expect becomes_true(5s, () => phone.texts(css("h1")) == ["The campus is on grid power"])
  })
}

test "when three operators declare at once, one event begins" with scenarios {
  play(() => {
    simulate(only: [], () => {
      operator = signed_in("admin")
      replies = tasks.map_index(3, _ => operator.post_call(Server.events.declare(storm)))
      expect replies.count(reply => reply.status() == 200) == 1
      expect replies.count(reply => reply.contains("An event is already running.")) == 2
    })
  })
}

test "a screen that's still on the last event can't end or change the next" with scenarios {
  play(() => {
    first = declared(100)
    first.end()
    _ = declared(50)
    expect first.end() fails e and e.message == "That event has ended."
    expect first.operator.send(Server.events.change(first.id, Edit.of(storm, storm))) fails e
      and e.message == "That event has ended."
  })
}

test "only an operator runs events" with scenarios {
  play(() => {
    event = declared(100)
    for other in [steward_of("Gym", "bo").client, joined("mal")] {
      expect other.send(Server.events.declare(storm)) fails e and e.kind is :forbidden
      expect other.send(Server.events.end(event.id)) fails e and e.kind is :forbidden
      expect other.send(Server.events.change(event.id, Edit.of(storm, storm))) fails e
        and e.kind is :forbidden
    }
  })
}

test "the button that declares an event is level with its fields, even when one is refused"
    with scenarios, test_tabs {
  play(() => {
    tab = signed_in("admin").open_tab("/")
    if each(false, true) {
      tab.type("What's happening", "Storm")
      tab.type("Kilowatts to cut", "0")
      tab.click("Declare an event")
    }

    tops = tab.bounding_boxes(css(".declare :is(input, button)")).map(it => it.y)
    expect tops.size == 3 and tops.all(top => (top - tops[0]).abs() < 1.0)
  })
}
