import tasks
import test_tabs { BrowserTab, css }
import server/scenarios { becomes_true, checkpoint, kill, start, wait }
import ../share/units { Power }
import ./answering
import ./main { play }
import ./people { invited }
import ./scenes { Cuts, Outage, declared, figures, library_and_gym, steward_of }
import ./steward_mail { chiller_line, lights_line, mail_to }

test "only an operator releases, once, and a promise doesn't make up for it" with scenarios {
  play(() => {
    (cast, cy) = (library_and_gym(), steward_of("Studio", "cy"))
    (event, Cuts { chiller, lights, pump }) = cast.all_off(40)
    event.ask([cy.lists("Kiln", 30)])
    expect event.release([chiller]) fails e
      and e.message.contains("would come to 15 kW, which is below the target of 40 kW")
    expect cast.ann.client.send(Server.releasing.release(event.id, [lights])) fails e
      and e.kind is :forbidden

    event.release([lights])
    kill()
    start([])
    expect event.release([pump, lights]) fails e
      and e.message == "Lights has already been released, so nothing was released."
    expect event.release([pump, pump]) fails e and e.message.contains("already been released")
    expect event.release([pump, cy.request_for("Kiln")]) fails e
      and e.message == "Kiln isn't off in this event, so nothing was released."

    // None of those released the pump, and the chiller alone meets the target.
    event.release([pump])
    expect event.savings() == 55
  })
}

test "a released cut counts and earns credit until it's restored" with scenarios {
  play(() => {
    cast = library_and_gym()
    (event, cuts) = cast.all_off(10)
    if each(true, false) { event.release([cuts.chiller]) }
    wait(1h)
    expect event.savings() == 55
    cast.ann.restores("Chiller")
    expect event.savings() == 15
    expect event.release([cuts.chiller]) fails e and e.message.contains("isn't off in this event")
    wait(1h)
    event.end()
    expect cast.ann.credit() == 50
  })
}

test "a steward restores what's released, and the log keeps who released it"
    with scenarios, test_tabs {
  play(() => {
    cast = library_and_gym()
    (event, cuts) = cast.all_off(10)
    wait(6h)
    tab = cast.ann.client.open_tab("/")
    event.release([cuts.chiller])
    expect becomes_true(5s, () => tab.texts(css(".released strong")) == ["Chiller"])
    expect tab.texts(css(".released h2, .duties h2"))
      == ["You can switch back on", "Nothing else is waiting on you. Thank you."]
    event.ask([cast.ann.lists("Lift", 9)])
    expect becomes_true(
      5s,
      () => tab.texts(css(".item-text strong")) == ["Lift", "Lights", "Chiller"],
    )
    tab.close()

    wait(30m)
    later = cast.ann.client.open_tab("/")
    later.click("Restore Chiller in Library")
    later.click("It's back on")
    expect later.count(css(".released")) == 0
    event.end()
    later.visit("/events/{event.id}")
    expect later.texts(css(".log tbody tr"))[0]
      == "Chiller Library 40 kW Restored Mar 1, 3:30 PM ann Confirmed by ann, Mar 1, 9:00 AM Released by Admin, Mar 1, 3:00 PM"
  })
}

test "of two operators whose releases would fall short together, just one gets through"
    with scenarios {
  play(() => {
    (event, Cuts { lights, pump, .. }) = library_and_gym().all_off(45)
    expect event.release([lights, pump]) fails e and e.message.contains("would come to 40 kW")
    (olu, _) = invited("olu", :operator)
    replies = simulate(only: [], () => tasks.map_index(2, i => match i {
      0 => event.operator.post_call(Server.releasing.release(event.id, [lights]))
      else => olu.post_call(Server.releasing.release(event.id, [pump]))
    }))

    expect replies.count(reply => reply.status() == 200) == 1
  })
}

test "a release that races with a restoring is accepted only if it comes first" with scenarios {
  play(() => {
    cast = library_and_gym()
    (event, Cuts { lights, pump, .. }) = cast.all_off(45)
    replies = simulate(only: [], () => tasks.map_index(2, i => match i {
      0 => event.operator.post_call(Server.releasing.release(event.id, [lights]))
      else => cast.bo.client.post_call(Server.answering.restore(pump))
    }))

    expect replies[1].status() == 200 and event.savings() == 45
    reason = if replies[0].status() == 200 { "already been released" } else { "below the target" }
    expect event.release([lights]) fails e and e.message.contains(reason)
  })
}

// ## Cuts that are leaving

// All three have just been confirmed, and the chiller is due in an hour.
fn chiller_for_an_hour(target: Power) -> (Outage, Cuts) {
  cast = library_and_gym()
  cast.ann.limits(cast.chiller, 1)
  cast.all_off(target)
}

test "a release may rest on a cut that isn't leaving yet" with scenarios {
  play(() => {
    (event, Cuts { lights, pump, .. }) = chiller_for_an_hour(15)
    wait(29m)
    event.release([lights, pump])
  })
}

test "a release doesn't rest on a cut that's nearly due or overdue" with scenarios {
  play(() => {
    (event, Cuts { chiller, lights, pump }) = chiller_for_an_hour(15)
    wait(each(31m, 2h))
    since = checkpoint()
    expect event.release([lights, pump]) fails e
      and e.message
        == "The cuts that aren't leaving would come to 0 kW, which is below the target of 15 kW, so nothing was released."
    expect event.release([lights]) fails e
      and e.message.contains("would come to 10 kW, which is below the target of 15 kW")
    wait(1m)
    expect since.outgoing_calls("MAIL").is_empty() and event.proposed_releases() == ["Chiller"]
    event.release([chiller])
  })
}

test "a cut that's leaving can go with another, if those that stay meet the target" with scenarios {
  play(() => {
    (event, Cuts { chiller, lights, pump }) = chiller_for_an_hour(10)
    wait(2h)
    expect event.release([pump]) fails e and e.message.contains("aren't leaving would come to 5 kW")
    event.release([chiller, lights])
  })
}

test "a release of only leaving cuts may rest on another that's leaving" with scenarios {
  play(() => {
    cast = library_and_gym()
    for item in [cast.chiller, cast.lights] { cast.ann.limits(item, 1) }
    (event, Cuts { chiller, lights, pump }) = cast.all_off(15)
    wait(2h)
    expect event.release([lights, pump]) fails e and e.message.contains("aren't leaving")
    event.release([chiller])
    expect event.release([lights]) fails e and e.message.contains("The unreleased cuts")
  })
}

test "of two operators whose releases would leave just an overdue cut, one gets through"
    with scenarios {
  play(() => {
    (event, Cuts { lights, pump, .. }) = chiller_for_an_hour(5)
    wait(2h)
    (olu, _) = invited("olu", :operator)
    replies = simulate(only: [], () => tasks.map_index(2, i => match i {
      0 => event.operator.post_call(Server.releasing.release(event.id, [lights]))
      else => olu.post_call(Server.releasing.release(event.id, [pump]))
    }))

    expect replies.map(reply => reply.status()).sorted() == [200, 400]
  })
}

// ## Whom to release

test "a cut is proposed once it's been off for an hour, if the rest would meet the target"
    with scenarios {
  play(() => {
    cast = library_and_gym()
    (event, cuts) = cast.all_off(40)
    wait(59m)
    expect event.proposed_releases().is_empty()
    wait(2m)
    expect event.proposed_releases() == ["Lights", "Pump"]
    event.release([cuts.lights])
    expect event.proposed_releases() == ["Pump"]
    expect cast.ann.client.send(Server.releasing.next()) fails e and e.kind is :forbidden
  })
}

test "what a building has given up counts past events, and this one's restored cuts too"
    with scenarios {
  play(() => {
    (cast, past) = (library_and_gym(), declared(10))
    past.ask([cast.pump])
    cast.bo.confirms("Pump")
    wait(3h)
    past.end()

    // Counting the past, the gym has given up 40 kWh. The library has 5, and the chiller's share.
    (event, _) = cast.all_off(5)
    chiller_time = each(45m, 1h)
    wait(chiller_time)
    cast.ann.restores("Chiller")
    wait(61m - chiller_time)
    expect event.proposed_releases() == if chiller_time == 45m { ["Pump"] } else { ["Lights"] }
  })
}

// ## The operator's page

fn releases_proposed_on(tab: BrowserTab) -> List<Text> { tab.texts(css(".releases strong")) }

test "six hours in, the operator lowers the target and releases with one press"
    with scenarios, test_tabs {
  play(() => {
    cast = library_and_gym()
    (event, _) = cast.all_off(55)
    wait(6h)
    (tab, since) = (event.operator.open_tab("/"), checkpoint())
    expect releases_proposed_on(tab).is_empty()
    tab.click("Change target")
    tab.type("Kilowatts to cut", "10")
    tab.click("Save")
    expect releases_proposed_on(tab) == ["Chiller", "Lights"]
    tab.click("Release 2 cuts, 45 kW")
    expect releases_proposed_on(tab).is_empty()
      and figures(tab)[..4] == ["55 kW", "0 kW", "0 kW", "45 kW"]
    expect tab.texts(css(".off tbody tr")) == [
      "Chiller Library 40 kW Mar 1, 9:00 AM – Released",
      "Lights Library 5 kW Mar 1, 9:00 AM – Released",
      "Pump Gym 10 kW Mar 1, 9:00 AM – Off Release",
    ]
    tab.close()

    wait(30m)
    expect mail_to("ann", since).lines() == [[chiller_line, lights_line]]
    expect mail_to("bo", since).is_empty()
    cast.ann.restores("Chiller")
    cast.ann.restores("Lights")
    wait(30m)
    event.end()
    expect (cast.ann.credit(), cast.bo.credit()) == (292.5, 70)
  })
}

test "a cut that's nearly due is proposed once it's covered, and then rests for as long"
    with scenarios, test_tabs {
  play(() => {
    (cast, cy, event) = (library_and_gym(), steward_of("Studio", "cy"), declared(40))
    cast.ann.limits(cast.chiller, 2)
    event.ask([cast.chiller])
    cast.ann.confirms("Chiller")
    wait(91m)
    event.ask([cast.pump, cast.lights, cy.lists("Kiln", 30)])
    wait(4m)
    cast.bo.confirms("Pump")
    cast.ann.confirms("Lights")
    expect event.proposed_releases().is_empty()
    wait(5m)
    cy.confirms("Kiln")
    tab = event.operator.open_tab("/")
    expect releases_proposed_on(tab) == ["Chiller"]
    expect tab.texts(css(".off tbody tr"))[0]
      == "Chiller Library 40 kW for up to 2 hours Mar 1, 9:00 AM Mar 1, 11:00 AM Due soon Release"
    tab.click("Release 1 cut, 40 kW")
    tab.close()

    wait(10m)
    cast.ann.restores("Chiller")
    wait(109m)
    expect event.plan().resting.size == 1
    wait(2m)
    expect event.plan().resting.size == 0
  })
}

test "the operator releases cuts by hand, and is told why some can't be" with scenarios, test_tabs {
  play(() => {
    cast = library_and_gym()
    cast.ann.limits(cast.chiller, 1)
    (event, _) = cast.all_off(45)
    wait(61m)
    tab = event.operator.open_tab("/")
    expect tab.texts(css(".off .badge")) == ["Overdue", "Off", "Off"]
    tab.click("Select Lights")
    tab.click("Select Pump")
    tab.click("Release selected")
    expect tab.is_visible("Release 2 cuts, 15 kW?")
    tab.click(css("dialog button", text: "Release"))
    expect tab.has_text(css("body"), "would come to 40 kW, which is below the target of 45 kW")

    tab.click("Release Pump in Gym")
    tab.click(css("dialog button", text: "Release"))
    expect tab.has_text(
      css("body"),
      "aren't leaving would come to 5 kW, which is below the target of 45 kW",
    )

    event.set_target(5)
    tab.click("Release Pump in Gym")
    tab.click(css("dialog button", text: "Release"))
    expect tab.texts(css(".off .badge")) == ["Overdue", "Off", "Released"]
    expect figures(tab)[..4] == ["55 kW", "0 kW", "0 kW", "50 kW"]
      and tab.is_disabled("Release selected")
  })
}
