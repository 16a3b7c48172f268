// Who gets the operator's list, how it's shown, and its order. What's left off is tested in
// left_off.tests.
import test_tabs { BrowserTab, css }
import server/saved_state
import server/scenarios { anonymous, wait }
import ./account { joined, signed_in }
import ./answering
import ./main { play }
import ./people { invited }
import ./request { Stamp }
import ./scenes { declared, hand_over, library_and_gym, still_off_list }
import ./state { Building, Event }

test "only operators and admins get the list" with scenarios {
  play(() => {
    cast = library_and_gym()
    _ = cast.left_off()
    for allowed in [signed_in("admin"), invited("olu", :operator).0] {
      expect allowed.send(Server.still_off.list()).size == 3
    }

    for refused in [copy cast.ann.client, joined("mal")] {
      expect refused.send(Server.still_off.list()) fails e and e.kind is :forbidden
    }

    expect anonymous().post_call(Server.still_off.list()).status() == 401
  })
}

test "a cut is listed with its building's stewards, whether it has several or none" with scenarios {
  play(() => {
    cast = library_and_gym()
    _ = cast.left_off()
    hand_over(cast.ann.building_id, [cast.ann.id, cast.bo.id])
    hand_over(cast.bo.building_id, [])
    expect still_off_list().map(cut => (cut.item, cut.stewards))
      == [("Pump", none), ("Lights", "ann, bo"), ("Chiller", "ann, bo")]
  })
}

// No export can leave things like this, but an older version's data may have them so.
test "a cut whose item was already removed stays listed, until it's restored" {
  var db = State {}
  db.buildings.insert("gym", Building { name: "Gym", steward_ids: ["bo"] })
  db.events.insert("storm", Event {
    reason: "Storm",
    target: 10,
    started: noon - 2h,
    ended: noon - 1h,
  })

  db.requests.insert("1", Request {
    event_id: "storm",
    building_id: "gym",
    item_id: "pump",
    item_name: "Pump",
    power: 10,
    asked_at: noon - 2h,
    status: :confirmed(Stamp { user_id: "bo", at: noon - 2h }),
  })

  bo = backend.fake_user("bo")
  cuts = db.left_off_among(db.requests.all().to_list())
  expect show_cuts(db, access.viewer(db, bo), cuts, noon).map(it => (it.item, it.power))
    == [("Pump", 10)]
  expect answering.mine(bo, db, noon).map(it => it.id) == ["1"]

  var tx = saved_state.fake_tx("bo", noon), after = copy db
  answering.restore(bo, edit after, edit tx, "1")
  saved_state.run_rules(db, after, edit tx)
  expect tx.broken_rule is none and after.left_off_among(after.requests.all().to_list()) == []
}

// ## Through the page
// A scene starts at 9:00, so the event ends at 10:00.

// The total and the table's rows, once an open page has had time to catch up.
fn shown_on(tab: BrowserTab) -> (List<Text>, List<Text>) {
  wait(5s)
  cells = tab.texts(css(".still-off tbody :is(th, td)"))
  (tab.texts(css(".still-off hgroup strong")), cells.chunks(6).map(row => row.join(" | ")))
}

const pump = "Pump | Off | 10 kW | Gym | bo | Mar 1, 9:00 AM"
const lights = "Lights | Off | 5 kW | Library | ann | Mar 1, 9:12 AM"
const chiller = "Chiller | Off | 40 kW | Library | ann | Mar 1, 9:30 AM"

test "an operator's open page follows what's still off, until nothing is"
    with scenarios, test_tabs {
  play(() => {
    cast = library_and_gym()
    event = cast.left_off()
    wait(1m)
    tab = event.operator.open_tab("/")
    expect shown_on(tab) == (["55 kW"], [pump, lights, chiller]) and tab.is_visible("Still off")
    cast.ann.restores("Lights")
    expect shown_on(tab) == (["50 kW"], [pump, chiller])
    cast.ann.restores("Chiller")
    cast.bo.restores("Pump")
    expect shown_on(tab) == ([], []) and not tab.is_visible("Still off")
  })
}

test "a cut is flagged and goes to the top when it falls due" with scenarios, test_tabs {
  play(() => {
    cast = library_and_gym()
    cast.ann.limits(cast.chiller, 2)
    event = cast.left_off()
    wait(89m)
    tab = event.operator.open_tab("/")
    expect shown_on(tab) == (["55 kW"], [pump, lights, chiller])
    wait(2m)
    expect shown_on(tab) == (["55 kW"], [chiller.replace("Off", "Overdue"), pump, lights])
  })
}

test "a cut whose building has no steward says so, and is in the total" with scenarios, test_tabs {
  play(() => {
    cast = library_and_gym()
    tab = cast.left_off().operator.open_tab("/")
    hand_over(cast.bo.building_id, [])
    expect shown_on(tab) == (["55 kW"], [pump.replace("bo", "No steward"), lights, chiller])
  })
}

test "a steward's first screen has no such list, and only their own cuts"
    with scenarios, test_tabs {
  play(() => {
    cast = library_and_gym()
    _ = cast.left_off()
    tab = cast.ann.client.open_tab("/")
    expect shown_on(tab) == ([], []) and not tab.is_visible("Still off")
    expect tab.screen().contains("Chiller") and not tab.screen().contains("Pump")
  })
}

test "the list is gone during the next event, and then has each item once, by its latest cut"
    with scenarios, test_tabs {
  play(() => {
    cast = library_and_gym()
    _ = cast.left_off()
    wait(4h)
    second = declared(5)
    second.ask([cast.lights])
    wait(30m)
    cast.ann.confirms("Lights")
    wait(30m)
    tab = second.operator.open_tab("/")
    expect shown_on(tab) == ([], [])
    second.end()
    expect shown_on(tab) == (["55 kW"], [pump, chiller, lights.replace("9:12 AM", "2:30 PM")])
  })
}

// ## The order

const noon = Moment.epoch() + 12h

// A cut as it's listed at noon.
fn cut_of(id: Str, off_for: Duration, limit: Duration? = none) -> LeftCut {
  since = noon - off_for
  LeftCut {
    id,
    item: "Fan",
    power: 5,
    building: "Library",
    stewards: none,
    since,
    due: limit.map(it => since + it),
    is_overdue: limit is some(longest) and longest <= off_for,
  }
}

fn order_of(cuts: [LeftCut]) -> List<Text> { most_urgent_first(cuts).map(cut => cut.id) }

test "overdue cuts go by when they were due, and the rest by how long they've been off" {
  expect order_of([]) == []
  expect order_of([
    cut_of("nearly due", 1h - 1ms, limit: 1h),
    cut_of("just due", 5h, limit: 5h),
    cut_of("no limit", 9h),
    cut_of("long due", 3h, limit: 1h),
    cut_of("due in days", 10h, limit: 72h),
  ]) == ["long due", "just due", "due in days", "no limit", "nearly due"]
}

test "a tie goes to the earlier request" {
  expect order_of([cut_of("2", 3h, limit: 2h), cut_of("1", 2h, limit: 1h)]) == ["1", "2"]
  expect order_of([cut_of("2", 2h, limit: 5h), cut_of("1", 2h)]) == ["1", "2"]
}
