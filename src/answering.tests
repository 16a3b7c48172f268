import calls { Seen }
import tasks
import test_tabs { BoundingBox, BrowserTab, css }
import server/scenarios { anonymous, becomes_true, kill, move_clock, start, wait }
import ./account { joined }
import ./history
import ./items { ItemDetails }
import ./main { play }
import ./scenes { Cast, Outage, Steward, declared, hand_over, library_and_gym, steward_of }
import ./shown_request { Stage }

// Ann has been asked to switch off the library's chiller.
data Scene { ann: Steward, event: Outage, chiller: Text, request_id: Text }

fn asked_for_chiller() -> Scene {
  (ann, event) = (steward_of("Library", "ann"), declared(100))
  chiller = ann.lists("Chiller", 40, instructions: "Panel 3")
  event.ask([chiller])
  request_id = ann.request_for("Chiller")
  Scene { ann, event, chiller, request_id }
}

fn stages(steward: Steward) -> List<Stage> { steward.duties().map(it => it.stage) }

test "nobody but its steward can answer for a building, not even an admin" with scenarios {
  play(() => {
    Scene { ann, event, chiller, request_id } = asked_for_chiller()
    answers = [
      Server.answering.confirm(request_id),
      Server.answering.decline(request_id, ""),
      Server.answering.restore(request_id),
      Server.answering.set_essential(chiller, true),
    ]
    for other in [steward_of("Gym", "bo").client, joined("mal"), copy event.operator] {
      for answer in answers {
        expect other.send(answer) fails e
          and e.message == "Only this building's own steward can do that."
        expect anonymous().send(answer) fails e and e.kind is :signed_out
      }
    }

    expect stages(ann) == [:asked]
  })
}

test "a steward can't ask for their own item, or withdraw a request" with scenarios {
  play(() => {
    Scene { ann, event, request_id, .. } = asked_for_chiller()
    asking_self = Server.asking.ask(event.id, event.offers([ann.lists("Lights", 5)]))
    expect ann.client.send(asking_self) fails e and e.kind is :forbidden
    expect ann.client.send(Server.asking.withdraw(request_id)) fails e and e.kind is :forbidden
  })
}

test "when a building changes hands, its requests go with it" with scenarios {
  play(() => {
    Scene { ann, request_id, .. } = asked_for_chiller()
    bo = steward_of("Gym", "bo")
    hand_over(ann.building_id, [bo.id])
    expect ann.client.send(Server.answering.confirm(request_id)) fails e and e.kind is :forbidden
    bo.confirms("Chiller")
  })
}

test "declining makes an item essential, and marking it essential declines" with scenarios {
  play(() => {
    Scene { ann, event, chiller, request_id } = asked_for_chiller()
    ann.client.send(
      each(
        Server.answering.decline(request_id, "Exams"),
        Server.answering.set_essential(chiller, true),
      )
    )
    expect stages(ann) == [:declined]
    expect ann.confirms("Chiller") fails e and e.message == "Chiller has already been declined."
    expect event.ask([chiller]) fails e
      and e.message == "Chiller is essential today, so nothing was sent."

    ann.sets_essential(chiller, false)
    event.ask([chiller])
    expect stages(ann) == [:asked]
  })
}

test "an item that's off isn't marked essential until it's restored" with scenarios, test_tabs {
  play(() => {
    Cast { ann, chiller, .. } = library_and_gym()
    event = declared(100)
    event.ask([chiller])
    ann.confirms("Chiller")
    wait(30m)
    tab = ann.client.open_tab("/buildings/{ann.building_id}")
    tab.click("Chiller is essential today")
    expect tab.has_text(css("body"), "Chiller is switched off for this event. Restore it first.")
    expect not tab.is_checked("Chiller is essential today") and event.savings() == 40

    // Taking a mark off is always allowed.
    ann.sets_essential(chiller, false)
    ann.restores("Chiller")
    tab.click("Chiller is essential today")
    expect tab.is_checked("Chiller is essential today") and event.savings() == 0
    tab.close()
    wait(90m)
    event.end()
    expect ann.credit() == 20
  })
}

test "a mark that has run out doesn't come back on an item that's off, if the clock is set back"
    with scenarios {
  play(() => {
    Cast { ann, chiller, .. } = library_and_gym()
    ann.sets_essential(chiller, true)
    move_clock(24h + 1m)
    event = declared(100)
    event.ask([chiller])
    ann.confirms("Chiller")
    move_clock(-10m)
    expect event.savings() == 40
    expect not ann.items()[0].is_essential
  })
}

test "an item isn't asked for twice, and a batch is sent whole or not at all" with scenarios {
  play(() => {
    Scene { ann, event, chiller, .. } = asked_for_chiller()
    lights = ann.lists("Lights", 5)
    expect event.ask([lights, chiller]) fails e
      and e.message.contains("Chiller has already been asked for")
    expect event.ask([lights, lights]) fails e
      and e.message.contains("Lights has already been asked for")
    expect stages(ann) == [:asked]
  })
}

test "an item can't be resized or removed while it's asked for or off" with scenarios {
  play(() => {
    Scene { ann, chiller, .. } = asked_for_chiller()
    if each(true, false) { ann.confirms("Chiller") }
    expect ann.resizes(chiller, 4) fails e and e.message.contains("Decline or restore it first.")
    expect ann.removes(chiller) fails e and e.message.contains("Decline or restore it first.")
  })
}

test "after the event, a request lapses and a cut waits to be restored" with scenarios {
  play(() => {
    Scene { ann, event, request_id, .. } = asked_for_chiller()
    event.ask([ann.lists("Lights", 5)])
    ann.confirms("Lights")
    event.end()
    expect ann.client.send(Server.answering.confirm(request_id)) fails e
      and e.message == "That event has ended."
    expect stages(ann) == [:confirmed]
    ann.restores("Lights")
    expect stages(ann).is_empty()
  })
}

test "of a confirmation, a refusal and a withdrawal that race, just one is saved" with scenarios {
  play(() => {
    Scene { ann, event, request_id, .. } = asked_for_chiller()
    replies = simulate(only: [], () => tasks.map_index(3, i => match i {
      0 => ann.client.post_call(Server.answering.confirm(request_id))
      1 => ann.client.post_call(Server.answering.decline(request_id, ""))
      else => event.operator.post_call(Server.asking.withdraw(request_id))
    }))

    expect replies.count(reply => reply.status() == 200) == 1
    winner = replies.find_where(reply => reply.status() == 200) else never
    expect stages(ann) == [[Stage.confirmed, Stage.declined, Stage.withdrawn][winner]]
  })
}

test "an item is either off or essential, when a confirmation and a mark race" with scenarios {
  play(() => {
    Scene { ann, event, chiller, request_id } = asked_for_chiller()
    replies = simulate(only: [], () => tasks.map_index(2, i => match i {
      0 => ann.client.post_call(Server.answering.confirm(request_id))
      else => ann.client.post_call(Server.answering.set_essential(chiller, true))
    }))

    is_off = replies[0].status() == 200
    expect replies.count(reply => reply.status() == 200) == 1
    expect event.savings() == if is_off { 40 } else { 0 }
    expect ann.items()[0].is_essential != is_off
  })
}

test "an item is either asked for or removed, when the two race" with scenarios {
  play(() => {
    (ann, event) = (steward_of("Library", "ann"), declared(100))
    chiller = ann.lists("Chiller", 40)
    seen = Seen.of(ItemDetails { name: "Chiller", power: 40, instructions: "" })
    offers = event.offers([chiller])
    replies = simulate(only: [], () => tasks.map_index(2, i => match i {
      0 => event.operator.post_call(Server.asking.ask(event.id, offers))
      else => ann.client.post_call(Server.items.remove(chiller, seen))
    }))

    expect replies.count(reply => reply.status() == 200) == 1
    left = if replies[0].status() == 200 { 1 } else { 0 }
    expect stages(ann).size == left and ann.items().size == left
  })
}

test "a confirmation is saved once, even if the server crashes or its disk fails" with scenarios {
  play(() => {
    Scene { ann, request_id, .. } = asked_for_chiller()
    same_call = ann.client.with_header("idempotency-key", "confirming")
    _ = simulate(() => same_call.post_call(Server.answering.confirm(request_id)))
    same_call.send(Server.answering.confirm(request_id))
    kill()
    start([])
    expect stages(ann) == [:confirmed]
  })
}

// ## Through the page

test "a steward confirms one item, declines another, and restores after the event"
    with scenarios, test_tabs {
  play(() => {
    Scene { ann, event, .. } = asked_for_chiller()
    event.ask([ann.lists("Lift", 9), steward_of("Gym", "bo").lists("Pump", 5)])
    tab = ann.client.open_tab("/")
    expect tab.is_visible("Please switch off 2 items") and tab.is_visible("Panel 3")
    expect tab.texts(css(".duties .item-text p")) == ["Chiller 40 kW", "Lift 9 kW"]

    tab.click("It's off: Chiller in Library")
    tab.click("Yes, it's off")
    tab.click("Can't spare it: Lift in Library")
    tab.type("Tell the operator why (optional)", "Wheelchair access")
    tab.click("Keep it on today")
    expect tab.texts(css(".duties .badge")) == ["Off", "Declined"]
    expect ann.duties()[1].reason == "Wheelchair access"

    event.end()
    wait(5s)
    expect tab.is_visible("You can switch these back on")
    tab.click("Restore Chiller in Library")
    tab.click("It's back on")
    expect tab.count(css(".duties")) == 0
  })
}

test "the requests that are waiting come first, oldest first" with scenarios, test_tabs {
  play(() => {
    Scene { ann, event, .. } = asked_for_chiller()
    event.ask([ann.lists("Lift", 9), ann.lists("Sign", 1), ann.lists("Fan", 2)])
    ann.confirms("Chiller")
    ann.declines("Sign", "")
    tab = ann.client.open_tab("/")
    expect tab.texts(css(".duties strong")) == ["Lift", "Fan", "Chiller", "Sign"]
    tab.click("It's off: Lift in Library")
    tab.click("Yes, it's off")
    expect tab.texts(css(".duties strong")) == ["Fan", "Chiller", "Lift", "Sign"]
  })
}

test "a confirmation gets through once, whatever the network does" with scenarios, test_tabs {
  set_time_limit(120s)
  play(() => {
    Scene { ann, .. } = asked_for_chiller()
    tab = ann.client.open_tab("/")
    tab.set_network(each(:lost_request(1), :lost_reply(1), :repeat(5s)))
    tab.click("It's off: Chiller in Library")
    tab.click("Yes, it's off")
    wait(45s)
    expect stages(ann) == [:confirmed] and tab.texts(css(".duties .badge")) == ["Off"]
    expect not tab.has_text(css("body"), "already been confirmed")
  })
}

test "a steward whose answer is overtaken by a withdrawal is told so" with scenarios, test_tabs {
  play(() => {
    Scene { ann, event, .. } = asked_for_chiller()
    tab = ann.client.open_tab("/")
    tab.set_network(:late_request(2s))
    tab.click("It's off: Chiller in Library")
    tab.click("Yes, it's off")
    event.withdraw(ann, "Chiller")
    expect becomes_true(10s, () => tab.has_text(css("body"), "was withdrawn, so it can stay on."))
    expect tab.texts(css(".duties .badge")) == ["No longer needed"]
  })
}

// ## Confirming only what was meant

// The target is 45 kW, and Ann has been asked for the chiller and the lights.
fn asked_for_two() -> (Cast, Outage) {
  (cast, event) = (library_and_gym(), declared(45))
  event.ask([cast.chiller, cast.lights])
  (cast, event)
}

fn on_a_phone(steward: Steward) -> BrowserTab {
  tab = steward.client.open_tab("/")
  tab.resize(390, 800)
  tab
}

// Touches whatever is in the middle of that spot by now.
fn tap_at(tab: BrowserTab, spot: BoundingBox) {
  top = css(if tab.is_visible(css("dialog")) { "dialog" } else { "html" })
  box = tab.bounding_box(top)
  tab.finger_down(top, spot.x + spot.width / 2.0 - box.x, spot.y + spot.height / 2.0 - box.y)
  tab.finger_up()
}

fn tap_twice(tab: BrowserTab, target: Str) {
  spot = tab.bounding_box(target)
  tap_at(tab, spot)
  wait(600ms)
  tap_at(tab, spot)
  wait(5s)
}

test "nothing is confirmed until the steward accepts the question" with scenarios, test_tabs {
  play(() => {
    (Cast { ann, .. }, event) = asked_for_two()
    tab = on_a_phone(ann)
    tab.tap("It's off: Chiller in Library")
    expect tab.is_visible("Is Chiller in Library off?") and event.savings() == 0
    tab.tap("Cancel")
    expect stages(ann) == [:asked, :asked]
    tab.tap("It's off: Chiller in Library")
    tab.tap("Yes, it's off")
    expect event.savings() == 40 and stages(ann) == [:confirmed, :asked]
  })
}

test "a second tap on the same spot doesn't confirm the next item" with scenarios, test_tabs {
  play(() => {
    (Cast { ann, .. }, event) = asked_for_two()
    (tab, is_accepting) = (on_a_phone(ann), each(false, true))
    if is_accepting { tab.tap("It's off: Chiller in Library") }
    tap_twice(tab, if is_accepting { "Yes, it's off" } else { "It's off: Chiller in Library" })
    expect stages(ann)[1] is :asked
    expect event.savings() == if is_accepting { 40 } else { 0 }
  })
}

test "a question whose request is overtaken closes, and says so" with scenarios, test_tabs {
  play(() => {
    (Cast { ann, bo, .. }, event) = asked_for_two()
    hand_over(ann.building_id, [ann.id, bo.id])
    (tab, is_withdrawn) = (on_a_phone(ann), each(false, true))
    tab.tap("It's off: Chiller in Library")
    accept = tab.bounding_box("Yes, it's off")
    if is_withdrawn { event.withdraw(ann, "Chiller") } else { bo.confirms("Chiller") }
    wait(5s)
    expect tab.has_text(css("body"), "This page changed before you could answer")
    tap_at(tab, accept)
    expect stages(ann)[1] is :asked and event.savings() == if is_withdrawn { 0 } else { 40 }
    expect event.operator.send(Server.history.log(event.id))[0].person
      == if is_withdrawn { "Admin" } else { "bo" }
  })
}

type Load = chiller | lights | lift

// What the operator or a second steward may do to the list. `ask` withdraws what's waiting first.
type Change = confirm(Load) | decline(Load) | withdraw(Load) | ask(Load) | next_event
type Changes = List<Change> where it.size <= 4

fn make(change: Change, bo: Steward, edit events: List<Outage>, item_ids: [Text]) {
  event = events[events.size - 1]
  shown = bo.duties().filter(it => it.event_id == event.id)
  stages = Load.all.map(load => shown.first_where(it => it.item == load.name)?.stage)
  match change {
    :confirm(load) if stages[Int(load)] == :asked => bo.confirms(load.name)
    :decline(load) if stages[Int(load)] == :asked => bo.declines(load.name, "")
    :withdraw(load) if stages[Int(load)] == :asked => event.withdraw(bo, load.name)
    :ask(load) if stages[Int(load)] != :confirmed => {
      if stages[Int(load)] == :asked { event.withdraw(bo, load.name) }
      bo.client.send(Server.answering.set_essential(item_ids[Int(load)], false))
      event.ask([item_ids[Int(load)]])
    }
    :next_event => {
      event.end()
      events.push(declared(45))
    }
    else => {}
  }
}

// The requests that the logs have Ann as having confirmed.
fn confirmed_by_ann(events: [Outage]) -> List<Text> {
  events
    .flat_map(event => event.operator.send(Server.history.log(event.id)))
    .filter(it => it.stage is :confirmed and it.person == "ann")
    .map(it => it.id)
}

test "a page confirms just the request that its question named, however the list changes" (
  load: Load,
  changes: Changes,
) with scenarios, test_tabs {
  set_time_limit(5m)
  play(() => {
    (ann, bo) = (steward_of("Library", "ann"), steward_of("Gym", "bo"))
    hand_over(ann.building_id, [ann.id, bo.id])
    var events: List<Outage> = [declared(45)]
    item_ids = Load.all.map(it => ann.lists(it.name, 5))
    events[0].ask(item_ids)
    (tab, named) = (ann.client.open_tab("/"), ann.request_for(load.name))
    tab.click("It's off: {load.name} in Library")
    for change in changes { make(change, bo, edit events, item_ids) }
    wait(5s)
    expect confirmed_by_ann(events) == []

    // The question is open for just as long as its request waits.
    if ann.duties().any(it => it.id == named and it.stage is :asked) {
      expect tab.is_visible("Is {load.name} in Library off?")
      tab.click("Yes, it's off")
      expect confirmed_by_ann(events) == [named]
    } else {
      expect not tab.is_visible(css("dialog"))
    }
  })
}

// ## Time limits

test "a cut is due by the limit that it was asked for with, even after a restart"
    with scenarios, test_tabs {
  play(() => {
    (Cast { ann, chiller, .. }, event) = (library_and_gym(), declared(40))
    ann.limits(chiller, 2)
    event.ask([chiller])
    ann.limits(chiller, 5)
    expect ann.duties()[0].due is none
    wait(10m)
    ann.confirms("Chiller")
    kill()
    start([])
    wait(119m)

    tabs = [ann.client.open_tab("/"), event.operator.open_tab("/")]
    for tab in tabs { expect tab.texts(css(".due"))[0] == "Due Mar 1, 11:10 AM" }
    wait(70s)
    for tab in tabs {
      expect tab.texts(css(".due"))[0] == "Due Mar 1, 11:10 AM Overdue"
    }

    expect tabs[0].is_visible("Please switch 1 overdue item back on")
    ann.restores("Chiller")
    for tab in tabs { expect becomes_true(5s, () => tab.count(css(".due")) == 0) }
  })
}
