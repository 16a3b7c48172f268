import calls { Edit }
import test_tabs { css }
import server/scenarios { kill, move_clock, start, wait }
import ./account { joined, signed_in }
import ./events { EventDetails }
import ./main { play }
import ./scenes { Cast, Outage, Steward, declared, figures, library_and_gym, steward_of }

// Over two hours: 40 kW is off from 0:30 to 1:30, and 10 kW from 1:00. 20 kW is declined, and 4 kW
// is never answered.
fn two_hours_in() -> (Steward, Outage) {
  (ann, bo, event) = (steward_of("Library", "ann"), steward_of("Gym", "bo"), declared(80))
  event.ask([
    ann.lists("Chiller", 40), ann.lists("Lights", 4), bo.lists("Pump", 10), bo.lists("Sauna", 20),
  ])
  wait(30m)
  ann.confirms("Chiller")
  bo.declines("Sauna", "Physio session")
  wait(30m)
  bo.confirms("Pump")
  wait(30m)
  ann.restores("Chiller")
  wait(30m)
  (ann, event)
}

test "a past event's report compares what was promised with what was confirmed"
    with scenarios, test_tabs {
  play(() => {
    (ann, event) = two_hours_in()
    event.end()
    wait(5h)
    tab = ann.client.open_tab("/events")
    expect tab.texts(css("tbody td"))[2..] == ["2h", "80 kW", "2h", "50 kW", "50 kWh"]
    tab.click("Storm")
    expect figures(tab) == ["74 kW", "50 kW", "50 kW", "50 kWh"]
    expect tab.is_visible("Short of the target for 2h")
    expect tab.texts(css(".roll tbody tr"))
      == ["Gym 30 kW 10 kW – 20 kW 10 kWh", "Library 44 kW 40 kW 4 kW – 40 kWh"]

    // The drawing is 100 by 100, from its top left, and the target is four fifths of the way up.
    expect tab.attribute(css(".chart polygon"), "points")
      == "0.0,100.0 25.0,100.0 25.0,60.0 50.0,60.0 50.0,50.0 75.0,50.0 75.0,90.0 100.0,90.0 100.0,100.0"
    expect tab.attribute(css(".chart .target"), "style") == "height: 80%;"
    expect tab.attribute(css(".chart polyline"), "points") == "0.0,20.0 100.0,20.0"
    expect tab.texts(css(".log td:first-child")).sorted() == ["Chiller", "Lights"]
  })
}

test "during an event, the operator reads who answered and why" with scenarios, test_tabs {
  play(() => {
    tab = two_hours_in().1.operator.open_tab("/")
    expect tab.texts(css(".log td:first-child")) == ["Chiller", "Pump", "Sauna", "Lights"]
    expect tab.texts(css(".log .badge")) == ["Restored", "Confirmed", "Declined", "Unanswered"]
    expect tab.texts(css(".log tbody tr"))[2].ends_with("bo Physio session")
  })
}

test "there's no history until an event has ended, and none for a stranger"
    with scenarios, test_tabs {
  play(() => {
    (event, stranger) = (declared(10), joined("mal"))
    expect signed_in("admin").open_tab("/events").is_visible("No event has ended yet.")
    expect stranger.send(Server.history.past_events()) fails e and e.kind is :forbidden
    expect stranger.send(Server.history.report(event.id)) fails e and e.kind is :forbidden
    expect stranger.send(Server.history.log(event.id)) fails e and e.kind is :forbidden
  })
}

test "an item that's cut twice isn't counted twice at once, if the clock is set back in between"
    with scenarios {
  play(() => {
    (ann, event) = (steward_of("Library", "ann"), declared(80))
    chiller = ann.lists("Chiller", 40)
    event.ask([chiller])
    ann.confirms("Chiller")
    wait(30m)
    ann.restores("Chiller")
    move_clock(-20m)
    event.ask([chiller])
    ann.confirms("Chiller")
    wait(1h)
    event.end()
    report = ann.client.send(Server.history.report(event.id))
    expect report.summary.peak == 40 and report.steps.all(step => step.power == 40)

    // It really was off for an hour and a half.
    expect report.summary.energy == 60
  })
}

test "a cut stays in the report at its own size, though its item is then made smaller"
    with scenarios, test_tabs {
  play(() => {
    (ann, event) = (steward_of("Library", "ann"), declared(30))
    chiller = ann.lists("Chiller", 40)
    event.ask([chiller])
    ann.confirms("Chiller")
    wait(1h)
    ann.restores("Chiller")
    ann.resizes(chiller, 10)
    event.ask([chiller])
    if each(true, false) { ann.confirms("Chiller") } else { ann.declines("Chiller", "") }
    event.end()

    tab = ann.client.open_tab("/events/{event.id}")
    expect figures(tab) == ["40 kW", "40 kW", "40 kW", "40 kWh"]
    expect tab.texts(css(".roll tbody td"))[1..3] == ["40 kW", "40 kW"]
  })
}

// ## Changes of target

test "lowering the target at the end doesn't hide the shortfall before it"
    with scenarios, test_tabs {
  play(() => {
    Cast { ann, chiller, .. } = library_and_gym()
    event = declared(100)
    event.ask([chiller])
    ann.confirms("Chiller")
    wait(2h)
    event.set_target(40)
    wait(10m)
    event.end()

    tab = ann.client.open_tab("/events/{event.id}")
    expect not tab.is_visible("Target reached") and tab.is_visible("Short of the target for 2h")

    // From the top left, 100 kW is at 20 and 40 kW is at 68. Two hours is 92.3 across.
    expect tab.attribute(css(".chart polyline"), "points")
      == "0.0,20.0 92.3,20.0 92.3,68.0 100.0,68.0"
    expect tab.is_visible("Target, 100 kW")
    expect tab.is_visible("The target changed to 40 kW at Mar 1, 11:00 AM.")
    tab.visit("/events")
    expect tab.texts(css("tbody td"))[2..] == ["2h 10m", "40 kW", "2h", "40 kW", "86.7 kWh"]
  })
}

test "a report adds up each spell below the target that was then in force"
    with scenarios, test_tabs {
  play(() => {
    Cast { ann, bo, chiller, pump, .. } = library_and_gym()
    event = declared(50)
    event.ask([chiller, pump])
    wait(10m)
    ann.confirms("Chiller")
    wait(10m)
    bo.confirms("Pump")
    wait(40m)
    event.set_target(60)
    wait(30m)
    event.set_target(40)
    wait(15m)
    ann.restores("Chiller")
    wait(15m)
    event.end()
    if each(false, true) {
      kill()
      start([])
    }

    tab = ann.client.open_tab("/events/{event.id}")
    expect tab.is_visible("Short of the target for 1h 5m")
    expect figures(tab)[2..] == ["50 kW", "80 kWh"]
    tab.visit("/events")
    expect tab.texts(css("tbody td"))[2..] == ["2h", "40 kW", "1h 5m", "50 kW", "80 kWh"]
  })
}

test "a new reason isn't a change of target, and a clock that's set back doesn't undo one"
    with scenarios {
  play(() => {
    event = declared(100)
    wait(1h)
    saved = EventDetails { reason: "Storm", target: 100 }
    renaming = Edit.of(saved, EventDetails { ..saved, reason: "Flood" })
    _ = event.operator.send(Server.events.change(event.id, renaming))
    wait(1h)
    event.set_target(40)
    move_clock(-1h)
    event.set_target(20)
    wait(2h)
    event.end()
    Report { summary, targets, .. } = event.operator.send(Server.history.report(event.id))
    expect targets.map(it => ((it.at - summary.started) / 1m, it.power)) == [(0, 100), (120, 20)]
    expect summary.short_for == summary.length
  })
}

test "a report says so if the savings were never below the target" with scenarios, test_tabs {
  play(() => {
    // An event begins with nothing off, so it takes a clock that's set back to bring this about.
    Cast { ann, chiller, .. } = library_and_gym()
    event = declared(40)
    event.ask([chiller])
    move_clock(-10m)
    ann.confirms("Chiller")
    wait(1h)
    event.end()
    tab = ann.client.open_tab("/events")
    expect tab.texts(css("tbody td"))[4] == "Never"
    tab.click("Storm")
    expect tab.is_visible("Never short of the target")
  })
}
