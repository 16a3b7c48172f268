// What becomes of a cut that's still off when its event ends.
import test_tabs { BrowserTab, css }
import server/scenarios { becomes_true, checkpoint, wait }
import ./history
import ./items { ItemDetails }
import ./main { play }
import ./scenes { Cast, Outage, declared, library_and_gym, still_off_list, still_off_total }
import ./steward_mail { mail_to }

// The chiller is off for the whole of a one-hour event, and a second event has just begun.
fn left_off_into_the_next_event() -> (Cast, Outage, Outage) {
  (cast, first) = (library_and_gym(), declared(100))
  first.ask([cast.chiller])
  cast.ann.confirms("Chiller")
  wait(1h)
  first.end()
  wait(1m)
  (cast, first, declared(40))
}

// The items and badges that the page has for this event, and the items that it has from earlier.
fn listed_on(tab: BrowserTab) -> (List<Text>, List<Text>) {
  wait(5s)
  (tab.texts(css(".duties :is(strong, .badge)")), tab.texts(css(".left-off strong")))
}

test "a cut that was left off can be restored during the next event, and counts for nothing there"
    with scenarios, test_tabs {
  play(() => {
    (Cast { ann, .. }, _, second) = left_off_into_the_next_event()
    tab = ann.client.open_tab("/")
    expect tab.is_visible("Still off from an earlier event") and listed_on(tab) == ([], ["Chiller"])
    expect tab.has_text(css("main"), "You haven't been asked for anything.")
    expect second.savings() == 0

    tab.click("Restore Chiller in Library")
    tab.click("It's back on")
    expect not tab.is_visible("Still off from an earlier event") and listed_on(tab) == ([], [])
    expect second.proposed_requests() == ["Pump", "Chiller"]
    expect ann.credit() == 40
  })
}

test "a cut that was left off gives way to a new request, and is gone once that's declined"
    with scenarios, test_tabs {
  play(() => {
    (Cast { ann, chiller, .. }, first, second) = left_off_into_the_next_event()
    (tab, since) = (ann.client.open_tab("/"), checkpoint())
    second.ask([chiller])
    expect listed_on(tab) == (["Chiller"], []) and tab.is_visible("Please switch off 1 item")
    second.withdraw(ann, "Chiller")
    expect listed_on(tab) == (["Chiller", "No longer needed"], ["Chiller"])
    second.ask([chiller])
    ann.declines("Chiller", "It's running again")
    expect listed_on(tab) == (["Chiller", "Declined"], [])

    second.end()
    expect listed_on(tab) == ([], [])
    wait(1m)
    expect mail_to("ann", since).items(:switch_on).is_empty()
    expect ann.client.send(Server.history.log(first.id)).map(it => it.stage) == [:confirmed]
    expect ann.credit() == 40
  })
}

test "a cut that was left off is listed again once the new request lapses" with scenarios {
  play(() => {
    (Cast { ann, chiller, .. }, _, second) = left_off_into_the_next_event()
    old_cut = ann.request_for("Chiller")
    second.ask([chiller])
    second.end()
    if each(false, true) { _ = declared(40) }
    expect ann.duties().map(it => it.id) == [old_cut]
  })
}

test "an old cut that's no longer listed isn't restored from a page that's out of date"
    with scenarios, test_tabs {
  play(() => {
    (Cast { ann, bo, chiller, pump, .. }, first, second) = left_off_into_the_next_event()
    second.set_target(10)
    second.ask([pump])
    bo.confirms("Pump")
    tab = ann.client.open_tab("/")
    tab.click("Restore Chiller in Library")
    tab.set_network(:late_request(2s))
    tab.click("It's back on")
    second.ask([chiller])
    ann.confirms("Chiller")
    expect becomes_true(10s, () => tab.has_text(css("body"), "Chiller has been asked for again"))
    expect second.savings() == 50
    expect ann.client.send(Server.history.log(first.id)).map(it => it.stage) == [:confirmed]
  })
}

test "an item that was left off is asked for afresh, and restored once" with scenarios {
  play(() => {
    (Cast { ann, chiller, .. }, event) = (library_and_gym(), declared(100))
    event.ask([chiller])
    ann.confirms("Chiller")
    event.end()
    next = declared(100)
    expect ann.duties().map(it => it.stage) == [:confirmed]
    next.ask([chiller])
    ann.confirms("Chiller")
    next.end()
    ann.restores("Chiller")
    expect ann.duties().is_empty()
  })
}

test "a cut that was left off is flagged as overdue while it's listed" with scenarios {
  play(() => {
    (Cast { ann, chiller, .. }, first) = (library_and_gym(), declared(40))
    ann.limits(chiller, 1)
    first.ask([chiller])
    ann.confirms("Chiller")
    first.end()
    second = declared(40)
    wait(61m)
    expect ann.duties()[0].is_overdue
    expect first.operator.send(Server.history.log(first.id))[0].is_overdue
    second.ask([chiller])
    ann.confirms("Chiller")
    expect ann.duties().map(it => it.is_overdue) == [false]
    expect not first.operator.send(Server.history.log(first.id))[0].is_overdue
  })
}

test "a cut that was left off can't be released" with scenarios {
  play(() => {
    (cast, first) = (library_and_gym(), declared(10))
    first.ask([cast.chiller])
    cast.ann.confirms("Chiller")
    first.end()
    (old_cut, second) = (cast.ann.request_for("Chiller"), declared(10))
    second.ask([cast.pump])
    cast.bo.confirms("Pump")
    expect second.release([old_cut]) fails e and e.message.contains("isn't off in this event")
    expect first.release([old_cut]) fails e and e.message == "That event has ended."
  })
}

// ## Its item

test "an item that's left off is only removed once it's restored" with scenarios, test_tabs {
  play(() => {
    cast = library_and_gym()
    _ = cast.left_off()
    wait(30m)
    tab = cast.ann.client.open_tab("/buildings/{cast.ann.building_id}")
    tab.click("Remove Chiller")
    tab.click("Remove")
    expect tab.has_text(
      css("body"),
      "Chiller is still off from an earlier event. Restore it first.",
    )
    expect tab.is_visible("2 items, 45 kW in all") and still_off_total() == 55

    cast.ann.restores("Chiller")
    tab.click("Remove Chiller")
    tab.click("Remove")
    expect tab.is_visible("1 item, 5 kW in all")
      and still_off_total() == 15
      and cast.ann.credit() == 24

    _ = declared(40)
    expect cast.ann.removes(cast.lights) fails e
      and e.message == "Lights is still off from an earlier event. Restore it first."
  })
}

test "an item that's left off can be edited, and its cut is listed as it was asked for"
    with scenarios {
  play(() => {
    cast = library_and_gym()
    _ = cast.left_off()
    cast.bo.edits(cast.pump, saved => ItemDetails { ..saved, name: "Pool pump", power: 12 })
    expect still_off_list().map(cut => (cut.item, cut.stewards))[0] == ("Pump", "bo")
      and still_off_total() == 55
  })
}

test "an item that's left off and asked for again is only removed once that's declined"
    with scenarios {
  play(() => {
    cast = library_and_gym()
    _ = cast.left_off()
    wait(30m)
    (Cast { ann, chiller, .. }, second) = (cast, declared(40))
    second.ask([chiller])
    expect ann.removes(chiller) fails e
      and e.message == "Chiller is part of the running event. Decline or restore it first."
    second.withdraw(ann, "Chiller")
    expect ann.removes(chiller) fails e
      and e.message == "Chiller is still off from an earlier event. Restore it first."

    second.ask([chiller])
    ann.declines("Chiller", "")
    ann.removes(chiller)
    second.end()
    expect still_off_total() == 15 and ann.credit() == 24
  })
}
