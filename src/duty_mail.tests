import server/saved_state
import server/scenarios { checkpoint, kill, set_peer, start, wait }
import ./main { play }
import ./scenes { Cast, declared, hand_over, library_and_gym, steward_of }
import ./steward_mail { Advice, chiller_line, mail_to, pump_line }

test "a steward is mailed their own requests, and later what they left off" with scenarios {
  play(() => {
    (ann, bo, event) = (steward_of("Library", "ann"), steward_of("Gym", "bo"), declared(80))
    asking = checkpoint()
    event.ask([ann.lists("Chiller", 40), ann.lists("Lights", 2.5), bo.lists("Pump", 10)])
    wait(1m)
    expect mail_to("ann", asking).lines() == [[chiller_line, "Lights in Library, 2.5 kW"]]
    expect mail_to("bo", asking).lines() == [[pump_line]]

    ann.confirms("Chiller")
    asking_more = checkpoint()
    event.ask([ann.lists("Lift", 9)])
    wait(1m)
    expect mail_to("ann", asking_more).lines()
      == [["Lights in Library, 2.5 kW", "Lift in Library, 9 kW"]]
    expect mail_to("bo", asking_more).is_empty()

    ending = checkpoint()
    event.end()
    wait(1m)
    expect mail_to("ann", ending).lines()
      == [["Lights in Library, 2.5 kW", "Lift in Library, 9 kW", chiller_line]]
    expect mail_to("ann", ending).mails[0].body.contains("back on the grid")
    expect mail_to("bo", ending).advice() == [[(:not_needed, "Pump")]]
  })
}

test "someone who takes over a building is mailed what it has yet to answer" with scenarios {
  play(() => {
    (ann, bo, event) = (steward_of("Library", "ann"), steward_of("Gym", "bo"), declared(80))
    event.ask([ann.lists("Chiller", 40)])
    wait(1m)
    joining = checkpoint()
    hand_over(ann.building_id, [ann.id, bo.id])
    wait(1m)
    expect mail_to("bo", joining).lines() == [[chiller_line]]
    expect mail_to("ann", joining).is_empty()
  })
}

test "a steward is told to switch back on, even if that mail was held up into the next event"
    with scenarios {
  play(() => {
    (ann, first) = (steward_of("Library", "ann"), declared(80))
    first.ask([ann.lists("Chiller", 40)])
    ann.confirms("Chiller")
    wait(1m)
    set_peer("smtp", :down)
    first.end()
    wait(1m)

    (second, since) = (declared(80), checkpoint())
    set_peer("smtp", :ok)
    wait(1h)
    second.end()
    wait(1m)
    expect mail_to("ann", since).lines() == [[chiller_line]]
  })
}

// ## Requests that are called off

test "a steward is mailed when a request is withdrawn or lapses" with scenarios {
  play(() => {
    Cast { ann, bo, chiller, lights, pump } = library_and_gym()
    event = declared(100)
    event.ask([chiller, lights, pump])
    wait(5m)
    withdrawing = checkpoint()
    event.withdraw(bo, "Pump")
    wait(1m)
    expect mail_to("bo", withdrawing).lines() == [[pump_line]]
    expect mail_to("bo", withdrawing).advice() == [[(:not_needed, "Pump")]]
    expect mail_to("ann", withdrawing).is_empty()

    ann.confirms("Chiller")
    ending = checkpoint()
    event.end()
    wait(1m)
    expect mail_to("ann", ending).advice() == [[(:not_needed, "Lights"), (:switch_on, "Chiller")]]
    expect mail_to("bo", ending).is_empty()
  })
}

test "a mail that was held up doesn't call off an item that's wanted again" with scenarios {
  play(() => {
    Cast { ann, chiller, .. } = library_and_gym()
    (event, asking) = (declared(100), checkpoint())
    event.ask([chiller])
    wait(1m)
    expect mail_to("ann", asking).advice() == [[(:switch_off, "Chiller")]]

    set_peer("smtp", :down)
    event.withdraw(ann, "Chiller")
    event.ask([chiller])
    is_off = each(false, true)
    if is_off { ann.confirms("Chiller") }
    wait(1m)
    since = checkpoint()
    set_peer("smtp", :ok)
    wait(15m)
    said = mail_to("ann", since).advice().flat_map(it => it)
    expect said.all(it => it == (:switch_off, "Chiller")) and said.is_empty() == is_off
  })
}

test "the news of a lapse outlasts a restart and the next event's start" with scenarios {
  play(() => {
    Cast { chiller, lights, .. } = library_and_gym()
    first = declared(100)
    first.ask([chiller, lights])
    wait(1m)
    set_peer("smtp", :down)
    first.end()
    kill()
    start([])
    declared(100).ask([chiller])
    wait(1m)
    since = checkpoint()
    set_peer("smtp", :ok)
    wait(15m)
    expect Set.of(mail_to("ann", since).advice().flat_map(it => it))
      == Set.of([(Advice.not_needed, Text("Lights")), (:switch_off, "Chiller")])
  })
}

// ## Older data

// The queue as older versions had it.
data OldOutbox {}

OldOutbox is jobs.Queue { name = "steward_mail" }

test "a job that an older version saved as text is still read" {
  var tx = saved_state.fake_tx("", Moment.epoch())
  OldOutbox {}.add(edit tx, "ann", "ann")
  OldOutbox {}.add(edit tx, "bo", "bo 7")
  expect Outbox {}.first_for(tx, "ann")?.value == DutyMail { steward_id: "ann" }
  expect Outbox {}.first_for(tx, "bo")?.value
    == DutyMail { steward_id: "bo", withdrawn_id: "7", ended_event_id: "7" }
}
