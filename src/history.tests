import calls { Edit }
import test_tabs { css }
import server/scenarios { move_clock, wait }
import ./account { joined, signed_in }
import ./items { ItemDetails }
import ./main { play }
import ./scenes { Outage, Steward, declared, steward_of }

// Over two hours: 40 kW is off from 0:30 to 1:30, and 10 kW from 1:00. 20 kW is declined, and 4 kW
// is never answered.
fn two_hours_in() -> (Steward, Outage) {
  (ann, bo, event) = (steward_of("Library", "ann"), steward_of("Gym", "bo"), declared(80))
  event.ask([
    ann.lists("Chiller", 40), ann.lists("Lights", 4), bo.lists("Pump", 10), bo.lists("Sauna", 20),
  ])
  wait(30m)
  ann.confirms("Chiller")
  bo.declines("Sauna", "Physio session")
  wait(30m)
  bo.confirms("Pump")
  wait(30m)
  ann.restores("Chiller")
  wait(30m)
  (ann, event)
}

test "a past event's report compares what was promised with what was confirmed"
    with scenarios, test_tabs {
  play(() => {
    (ann, event) = two_hours_in()
    event.end()
    wait(5h)
    tab = ann.client.open_tab("/events")
    expect tab.texts(css("tbody td"))[2..] == ["2h", "80 kW", "50 kW", "50 kWh"]
    tab.click("Storm")
    expect tab.texts(css(".stats dt + dd")) == ["74 kW", "50 kW", "50 kW", "50 kWh"]
    expect tab.is_visible("30 kW short of the target")
    expect tab.texts(css(".roll tbody tr"))
      == ["Gym 30 kW 10 kW – 20 kW 10 kWh", "Library 44 kW 40 kW 4 kW – 40 kWh"]

    // The drawing is 100 by 100, from its top left, and the target is four fifths of the way up.
    expect tab.attribute(css(".chart polygon"), "points")
      == "0.0,100.0 25.0,100.0 25.0,60.0 50.0,60.0 50.0,50.0 75.0,50.0 75.0,90.0 100.0,90.0 100.0,100.0"
    expect tab.attribute(css(".chart .target"), "style") == "height: 80%;"
    expect tab.texts(css(".log td:first-child")).sorted() == ["Chiller", "Lights"]
  })
}

test "during an event, the operator reads who answered and why" with scenarios, test_tabs {
  play(() => {
    tab = two_hours_in().1.operator.open_tab("/")
    expect tab.texts(css(".log td:first-child")) == ["Chiller", "Pump", "Sauna", "Lights"]
    expect tab.texts(css(".log .badge")) == ["Restored", "Confirmed", "Declined", "Unanswered"]
    expect tab.texts(css(".log tbody tr"))[2].ends_with("bo Physio session")
  })
}

test "there's no history until an event has ended, and none for a stranger"
    with scenarios, test_tabs {
  play(() => {
    (event, stranger) = (declared(10), joined("mal"))
    expect signed_in("admin").open_tab("/events").is_visible("No event has ended yet.")
    expect stranger.send(Server.history.past_events()) fails e and e.kind is :forbidden
    expect stranger.send(Server.history.report(event.id)) fails e and e.kind is :forbidden
    expect stranger.send(Server.history.log(event.id)) fails e and e.kind is :forbidden
  })
}

test "an item that's cut twice isn't counted twice at once, if the clock is set back in between"
    with scenarios {
  play(() => {
    (ann, event) = (steward_of("Library", "ann"), declared(80))
    chiller = ann.lists("Chiller", 40)
    event.ask([chiller])
    ann.confirms("Chiller")
    wait(30m)
    ann.restores("Chiller")
    move_clock(-20m)
    event.ask([chiller])
    ann.confirms("Chiller")
    wait(1h)
    event.end()
    report = ann.client.send(Server.history.report(event.id))
    expect report.summary.peak == 40 and report.steps.all(step => step.power == 40)

    // It really was off for an hour and a half.
    expect report.summary.energy == 60
  })
}

test "a cut stays in the report at its own size, though its item is then made smaller"
    with scenarios, test_tabs {
  play(() => {
    (ann, event) = (steward_of("Library", "ann"), declared(30))
    chiller = ann.lists("Chiller", 40)
    event.ask([chiller])
    ann.confirms("Chiller")
    wait(1h)
    ann.restores("Chiller")
    saved = ItemDetails { name: "Chiller", power: 40, instructions: "" }
    smaller = Edit.of(saved, ItemDetails { ..saved, power: 10 })
    _ = ann.client.send(Server.items.change(chiller, smaller))
    event.ask([chiller])
    if each(true, false) { ann.confirms("Chiller") } else { ann.declines("Chiller", "") }
    event.end()

    tab = ann.client.open_tab("/events/{event.id}")
    expect tab.texts(css(".stats dt + dd")) == ["40 kW", "40 kW", "40 kW", "40 kWh"]
    expect tab.texts(css(".roll tbody td"))[1..3] == ["40 kW", "40 kW"]
  })
}
