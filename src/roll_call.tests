import test_tabs { BrowserTab, css }
import server/scenarios { becomes_true, kill, start, wait }
import ../share/units { Power }
import ./account { joined }
import ./main { play }
import ./request { Stamp, Status }
import ./scenes { declared, figures, steward_of }

test "only what's confirmed and still off counts toward the target" with scenarios, test_tabs {
  play(() => {
    (ann, bo, event) = (steward_of("Library", "ann"), steward_of("Gym", "bo"), declared(200))
    _ = steward_of("Chapel", "cy").lists("Organ", 3)
    event.ask([ann.lists("Chiller", 40), ann.lists("Lights", 2.5), ann.lists("Lift", 16)])
    event.ask([bo.lists("Pump", 10), bo.lists("Sauna", 20), bo.lists("Rink", 80)])
    ann.confirms("Chiller")
    ann.confirms("Lights")
    ann.declines("Lift", "")
    bo.confirms("Pump")
    event.withdraw(bo, "Rink")
    wait(24m)
    ann.restores("Lights")
    kill()
    start([])
    wait(6m)

    tab = bo.client.open_tab("/")
    expect figures(tab) == ["50 kW", "20 kW", "150 kW", "0 kW", "26 kWh"]
    expect tab.is_visible("130 kW of it not yet asked for")
    expect tab.texts(css(".roll tbody tr")) == [
      "Gym Waiting 30 kW 10 kW 20 kW – – 5 kWh",
      "Library Partly down 58.5 kW 40 kW – 16 kW 2.5 kW 21 kWh",
    ]
    expect tab.attribute(css(".gauge .confirmed"), "style") == "width: 25%;"
    expect tab.attribute(css(".gauge .unanswered"), "style") == "width: 10%;"
  })
}

test "a target that's passed leaves no shortfall, until something is restored"
    with scenarios, test_tabs {
  play(() => {
    (ann, event) = (steward_of("Library", "ann"), declared(30))
    tab = event.operator.open_tab("/")
    expect figures(tab)[..3] == ["0 kW", "0 kW", "30 kW"]
    chiller = ann.lists("Chiller", 40)
    event.ask([chiller])
    expect becomes_true(5s, () => figures(tab)[..3] == ["0 kW", "40 kW", "30 kW"])
    ann.confirms("Chiller")
    expect becomes_true(5s, () => figures(tab)[..3] == ["40 kW", "0 kW", "0 kW"])
    expect tab.is_visible("Target met, with 10 kW to spare") and tab.is_visible("Powered down")
    ann.restores("Chiller")
    expect becomes_true(5s, () => figures(tab)[..3] == ["0 kW", "0 kW", "30 kW"])

    event.ask([chiller])
    expect becomes_true(5s, () => figures(tab)[..3] == ["0 kW", "40 kW", "30 kW"])
    expect tab.texts(css(".roll tbody tr")) == ["Library Waiting 40 kW – 40 kW – – 0 kWh"]
  })
}

test "someone with no building is told what to do, and not that there's an event"
    with scenarios, test_tabs {
  play(() => {
    _ = declared(30)
    stranger = joined("mal")
    expect stranger.send(Server.roll_call.current()) is :not_taking_part
    expect stranger.open_tab("/").texts(css("h1")) == ["Welcome, mal"]
  })
}

// The gym's promised and confirmed kilowatts after these requests for its pump, as the roll call
// shows them and then as a report does.
fn pump_figures(oldest_first: [(Power, Status)]) -> List<Kilowatts> {
  requests = oldest_first.map(((power, status)) => Request {
    event_id: "storm",
    building_id: "gym",
    item_id: "pump",
    item_name: "Pump",
    power,
    asked_at: Moment.epoch(),
    status,
  })

  row = building_row("gym", "Gym", requests, Moment.epoch())
  [row.promised, row.confirmed, row.ever_promised, row.delivered]
}

test "an item that's asked for again counts once, and in a report at no less than its largest cut" {
  stamp = Stamp { user_id: "bo", at: Moment.epoch() }
  first: (Power, Status) = (40, :restored(stamp, stamp))
  expect pump_figures([]) == [0, 0, 0, 0]
  expect pump_figures([first, (10, :withdrawn(stamp))]) == [40, 0, 40, 40]
  expect pump_figures([first, (10, :confirmed(stamp))]) == [10, 10, 40, 40]
  expect pump_figures([first, (10, :declined(stamp))]) == [10, 0, 40, 40]
  expect pump_figures([first, (90, :declined(stamp))]) == [90, 0, 90, 40]

  // A size that was put right before anything was cut leaves no trace.
  expect pump_figures([(400, :declined(stamp)), (40, :confirmed(stamp))]) == [40, 40, 40, 40]
}
