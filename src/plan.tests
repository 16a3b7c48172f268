import tasks
import test_tabs { BrowserTab, css }
import server/scenarios { becomes_true, wait }
import ./asking
import ./items { ItemDetails }
import ./main { play }
import ./people
import ./scenes { declared, figures, library_and_gym, steward_of }

fn requests_proposed_on(tab: BrowserTab) -> List<Text> { tab.texts(css(".proposed .item-text")) }

test "the operator asks whoever's turn it is, and moves on when one declines"
    with scenarios, test_tabs {
  play(() => {
    (ann, bo) = (steward_of("Annex", "ann"), steward_of("Baths", "bo"))
    (chiller, pump, _) = (ann.lists("Chiller", 40), bo.lists("Pump", 10), bo.lists("Sauna", 20))
    past = declared(50)
    past.ask([chiller, pump])
    ann.confirms("Chiller")
    bo.confirms("Pump")
    wait(1h)
    past.end()

    tab = declared(25).operator.open_tab("/")
    expect tab.texts(css(".proposed .turn-heading")) == ["Baths 10 kWh given up so far"]
    expect requests_proposed_on(tab) == ["Sauna 20 kW", "Pump 10 kW"]
    tab.click("Ask for 2 items, 30 kW")
    expect requests_proposed_on(tab).is_empty()
    expect tab.texts(css(".waiting .item-text p")) == ["Sauna 20 kW", "Pump 10 kW"]

    bo.declines("Sauna", "Booked")
    expect becomes_true(5s, () => requests_proposed_on(tab) == ["Chiller 40 kW"])
    wait(1s)
    tab.click("Withdraw Pump in Baths")
    expect tab.is_visible("Nobody owes an answer.")
  })
}

test "the operator can ask out of turn, and is warned if the campus can't cover it"
    with scenarios, test_tabs {
  play(() => {
    (ann, bo) = (steward_of("Annex", "ann"), steward_of("Baths", "bo"))
    (chiller, _) = (ann.lists("Chiller", 40), bo.lists("Pump", 10))
    tab = declared(35).operator.open_tab("/")
    tab.click("Next in line (10 kW)")
    tab.click("Ask Baths for Pump")
    expect tab.texts(css(".waiting .item-text p")) == ["Pump 10 kW"]

    _ = bo.lists("Sauna", 20)
    ann.sets_essential(chiller, true)
    expect becomes_true(5s, () => tab.has_text(css("main"), "would still be 5 kW short"))
  })
}

test "a proposal and its request show the limit that the request is made with"
    with scenarios, test_tabs {
  play(() => {
    ann = steward_of("Annex", "ann")
    chiller = ann.lists("Chiller", 40)
    ann.limits(chiller, 2)
    tab = declared(35).operator.open_tab("/")
    expect requests_proposed_on(tab) == ["Chiller 40 kW for up to 2 hours"]
    tab.click("Ask for 1 item, 40 kW")
    ann.limits(chiller, 5)
    wait(5s)
    expect tab.texts(css(".waiting .item-text p")) == ["Chiller 40 kW for up to 2 hours"]
    expect tab.texts(css(".log .detail")) == ["for up to 2 hours"]
    expect ann.client.open_tab("/").texts(css(".duties .item-text p"))
      == ["Chiller 40 kW for up to 2 hours"]
  })
}

test "an item that's essential today isn't proposed until tomorrow" with scenarios {
  play(() => {
    (ann, event) = (steward_of("Annex", "ann"), declared(999))
    (freezer, chiller, _) =
      (ann.lists("Freezer", 9), ann.lists("Chiller", 40), ann.lists("Lights", 2))
    ann.sets_essential(freezer, true)
    event.ask([chiller])
    ann.declines("Chiller", "")
    wait(23h)
    expect event.proposed_requests() == ["Lights"]
    wait(1h)
    expect event.proposed_requests() == ["Chiller", "Freezer", "Lights"]
  })
}

test "a withdrawn item rests for an hour, and a restored one for as long as it was off, if longer"
    with scenarios {
  play(() => {
    (ann, event) = (steward_of("Annex", "ann"), declared(999))
    event.ask([ann.lists("Chiller", 40), ann.lists("Lights", 2), ann.lists("Lift", 9)])
    ann.confirms("Lift")
    wait(110m)
    ann.confirms("Lights")
    wait(10m)
    ann.restores("Lift")
    event.withdraw(ann, "Chiller")
    ann.restores("Lights")
    wait(59m)
    expect event.proposed_requests().is_empty()
    wait(1m)
    expect event.proposed_requests() == ["Chiller", "Lights"]
    wait(59m)
    expect event.proposed_requests() == ["Chiller", "Lights"]
    wait(2m)
    expect event.proposed_requests() == ["Chiller", "Lift", "Lights"]
  })
}

test "a resting item can be asked for by hand, which doesn't cut its rest short"
    with scenarios, test_tabs {
  play(() => {
    (ann, event) = (steward_of("Annex", "ann"), declared(999))
    event.ask([ann.lists("Lift", 9)])
    ann.confirms("Lift")
    wait(3h)
    ann.restores("Lift")
    tab = event.operator.open_tab("/")
    tab.click("Resting after being withdrawn or restored (9 kW)")
    tab.click("Ask Annex for Lift")
    tab.close()
    event.withdraw(ann, "Lift")
    wait(179m)
    expect event.proposed_requests().is_empty()
    wait(2m)
    expect event.proposed_requests() == ["Lift"]
  })
}

test "a building with no steward is neither proposed nor asked" with scenarios {
  play(() => {
    (ann, event) = (steward_of("Annex", "ann"), declared(10))
    chiller = ann.lists("Chiller", 40)
    expect ann.client.send(Server.plan.next()) fails e and e.kind is :forbidden
    event.operator.send(Server.people.set_disabled(ann.id, true))
    expect event.proposed_requests().is_empty()
    expect event.ask([chiller]) fails e and e.message.contains("has no steward")
  })
}

test "of operators who send the same proposal at once, one gets through" with scenarios {
  play(() => {
    (ann, event) = (steward_of("Annex", "ann"), declared(10))
    sending = Server.asking.ask(event.id, event.offers([ann.lists("Chiller", 40)]))
    replies = simulate(only: [], () => tasks.map_index(3, _ => event.operator.post_call(sending)))
    expect replies.count(reply => reply.status() == 200) == 1
    expect event.plan().unanswered.size == 1
  })
}

test "a proposal that's overtaken by an essential mark is refused" with scenarios, test_tabs {
  play(() => {
    ann = steward_of("Annex", "ann")
    chiller = ann.lists("Chiller", 40)
    tab = declared(10).operator.open_tab("/")
    tab.set_network(:late_request(2s))
    tab.click("Ask for 1 item, 40 kW")
    ann.sets_essential(chiller, true)
    expect becomes_true(
      10s,
      () => tab.has_text(css("body"), "Chiller is essential today, so nothing was sent."),
    )
    expect ann.duties().is_empty()
  })
}

test "a proposal that's overtaken by an edit to its item is refused" with scenarios, test_tabs {
  play(() => {
    ann = steward_of("Annex", "ann")
    lights = ann.lists("Lights", 40)
    tab = declared(10).operator.open_tab("/")
    tab.set_network(:late_request(2s))
    tab.click(each("Ask for 1 item, 40 kW", "Ask Annex for Lights"))
    ann.edits(
      lights,
      saved => each(
        ItemDetails { ..saved, power: 4000 },
        ItemDetails { ..saved, name: "Freezer" },
        ItemDetails { ..saved, limit: 1 },
      ),
    )
    wait(3s)
    expect ann.duties().is_empty()
    expect becomes_true(
      10s,
      () => tab.has_text(css("body"), "Lights has just been edited, so nothing was sent."),
    )
  })
}

test "the operator is told when nobody is left to answer a request" with scenarios, test_tabs {
  play(() => {
    (ann, event) = (steward_of("Annex", "ann"), declared(10))
    event.ask([ann.lists("Chiller", 40)])
    expect event.operator.open_tab("/").texts(css(".waiting small")) == ["Annex · ann · asked now"]
    event.operator.send(Server.people.set_disabled(ann.id, true))
    expect event.operator.open_tab("/").texts(css(".waiting small"))
      == ["Annex · No steward to answer · asked now"]
  })
}

// ## Cover for the cuts that are leaving

test "an open page looks for cover half an hour before a cut is due" with scenarios, test_tabs {
  play(() => {
    (cast, event) = (library_and_gym(), declared(40))
    _ = steward_of("Studio", "cy").lists("Kiln", 30)
    cast.ann.limits(cast.chiller, 2)
    event.ask([cast.chiller])
    cast.ann.confirms("Chiller")
    wait(89m)
    tab = event.operator.open_tab("/")
    expect figures(tab)[..4] == ["40 kW", "0 kW", "0 kW", "0 kW"]
    expect tab.is_visible("The target is met, so nobody else needs to be asked.")
    expect requests_proposed_on(tab).is_empty()

    wait(2m)
    expect figures(tab)[..4] == ["40 kW", "0 kW", "0 kW", "40 kW"]
    expect requests_proposed_on(tab) == ["Pump 10 kW", "Lights 5 kW", "Kiln 30 kW"]
    expect not tab.has_text(css("main"), "nobody else needs to be asked")
    tab.click("Ask for 3 items, 45 kW")
    expect tab.has_text(css("main"), "requests would cover the cuts that are leaving.")

    event.withdraw(cast.bo, "Pump")
    expect becomes_true(5s, () => tab.has_text(css("main"), "5 kW short without the cuts that are"))
  })
}

test "a released cut needs cover if the target is raised, though there's no shortfall"
    with scenarios {
  play(() => {
    (cast, event) = (library_and_gym(), declared(10))
    _ = steward_of("Studio", "cy").lists("Kiln", 30)
    event.ask([cast.chiller, cast.pump])
    cast.ann.confirms("Chiller")
    cast.bo.confirms("Pump")
    event.release([cast.ann.request_for("Chiller")])
    expect event.proposed_requests().is_empty()
    event.set_target(45)
    roll = event.roll()
    expect (roll.tally.confirmed, roll.tally.shortfall, roll.leaving) == (50, 0, 40)
    expect event.proposed_requests() == ["Lights", "Kiln"]

    // Once its event is over, a cut that was left off isn't leaving.
    event.end()
    expect declared(10).roll().leaving == 0
  })
}
