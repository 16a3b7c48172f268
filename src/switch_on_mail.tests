import server/scenarios { checkpoint, kill, move_clock, set_peer, start, wait }
import ./main { play }
import ./scenes {
  Cast, Cuts, InNextEvent, Outage, chiller_left_off, declared, hand_over, library_and_gym,
  steward_of,
}
import ./steward_mail { Advice, chiller_line, lights_line, mail_to }

test "a release is mailed once to each of its stewards, and one that's refused isn't"
    with scenarios {
  play(() => {
    (cast, cy) = (library_and_gym(), steward_of("Studio", "cy"))
    hand_over(cast.ann.building_id, [cast.ann.id, cy.id])
    (event, Cuts { chiller, lights, pump }) = cast.all_off(45)
    wait(1m)
    since = checkpoint()
    expect event.release([lights, pump]) fails e and e.message.contains("below the target")
    wait(3m)
    for name in ["ann", "bo", "cy"] { expect mail_to(name, since).is_empty() }

    event.set_target(10)
    event.release([chiller, lights])
    wait(1m)
    expect mail_to("ann", since).lines() == [[chiller_line, lights_line]]
    expect mail_to("cy", since).advice() == [[(:switch_on, "Chiller"), (:switch_on, "Lights")]]
    expect mail_to("bo", since).is_empty()
  })
}

type Meanwhile = nothing | restored | cut_again | ended | cut_in_the_next_event | handed_over

test "a mail that's held up leaves out a cut that's restored, or whose event has ended"
    with scenarios {
  play(() => {
    (cast, meanwhile) = (library_and_gym(), each(Meanwhile.all))
    advice = each(Advice.switch_on, :overdue)
    if advice is :overdue {
      for item in [cast.chiller, cast.lights] { cast.ann.limits(item, 1) }
    }

    (event, cuts) = cast.all_off(10)
    wait(1m)
    set_peer("smtp", :down, optional: true)
    if advice is :overdue { wait(1h) } else { event.release([cuts.chiller, cuts.lights]) }
    if meanwhile is :restored | :cut_again { cast.ann.restores("Chiller") }
    if meanwhile is :ended | :cut_in_the_next_event { event.end() }
    if meanwhile is :handed_over { hand_over(cast.ann.building_id, []) }
    if meanwhile is :cut_again | :cut_in_the_next_event {
      running = if meanwhile is :cut_again { event } else { declared(10) }
      running.ask([cast.chiller])
      cast.ann.confirms("Chiller")
      expect cast.ann.duties()[0].release is none
    }

    kill()
    start([])
    wait(1m)
    since = checkpoint()
    set_peer("smtp", :ok, optional: true)
    wait(15m)

    // An event's end has a mail of its own.
    expect mail_to("ann", since).advice().flat_map(it => it).sorted_by(it => it.1)
      == match meanwhile {
        :nothing => [(advice, "Chiller"), (advice, "Lights")]
        :ended => [(:switch_on, "Chiller"), (:switch_on, "Lights")]
        :restored | :cut_again => [(advice, "Lights")]
        :cut_in_the_next_event | :handed_over => []
      }
  })
}

// The target is 40 kW, and the chiller has just been confirmed, with a limit of two hours.
fn chiller_for_two_hours() -> (Cast, Outage) {
  (cast, event) = (library_and_gym(), declared(40))
  cast.ann.limits(cast.chiller, 2)
  event.ask([cast.chiller])
  cast.ann.confirms("Chiller")
  (cast, event)
}

test "a cut that falls due while the server is down is mailed once, and goes on counting"
    with scenarios {
  play(() => {
    (Cast { ann, .. }, event) = chiller_for_two_hours()
    wait(1m)
    since = checkpoint()
    wait(114m)
    kill()
    wait(10m)
    expect mail_to("ann", since).is_empty()
    start([])
    wait(1m)
    expect mail_to("ann", since).lines() == [[chiller_line]]
    kill()
    start([])
    expect event.savings() == 40
    expect event.release([ann.request_for("Chiller")]) fails e
      and e.message.contains("below the target")

    wait(24m)
    ann.restores("Chiller")
    expect event.roll().tally.shortfall == 40
    wait(30m)
    event.end()
    wait(1m)
    expect ann.credit() == 100 and mail_to("ann", since).advice() == [[(:overdue, "Chiller")]]
  })
}

test "a cut isn't mailed as due if it was restored before then, but is if its event ended"
    with scenarios {
  play(() => {
    (Cast { ann, .. }, event) = chiller_for_two_hours()
    wait(110m)
    is_restored = each(true, false)
    if is_restored { ann.restores("Chiller") } else { event.end() }
    wait(1m)
    since = checkpoint()
    wait(3h)
    expect mail_to("ann", since).advice()
      == if is_restored { [] } else { [[(:overdue, "Chiller")], [(:reminder, "Chiller")]] }
  })
}

test "a mail about a cut's being due waits for that again, if the clock is set back"
    with scenarios {
  play(() => {
    _ = chiller_for_two_hours()
    wait(1m)
    set_peer("smtp", :down)
    wait(2h)
    move_clock(-1h)
    since = checkpoint()
    set_peer("smtp", :ok)
    wait(58m)
    expect mail_to("ann", since).is_empty()
    wait(15m)
    expect mail_to("ann", since).advice() == [[(:overdue, "Chiller")]]
  })
}

test "someone who takes over a building is mailed its released and overdue cuts" with scenarios {
  play(() => {
    cast = library_and_gym()
    cast.ann.limits(cast.lights, 1)
    (event, cuts) = cast.all_off(5)
    event.ask([cast.ann.lists("Lift", 9)])
    cast.ann.confirms("Lift")
    hand_over(cast.ann.building_id, [])
    event.release([cuts.chiller, cuts.pump])
    wait(2h)
    since = checkpoint()
    hand_over(cast.ann.building_id, [cast.bo.id])
    wait(1m)
    expect mail_to("bo", since).advice() == [[(:overdue, "Lights"), (:switch_on, "Chiller")]]
  })
}

// ## Cuts that fall due once they're left off

test "a cut that was left off is mailed once when it falls due" with scenarios {
  play(() => {
    _ = chiller_left_off()
    wait(1m)
    since = checkpoint()
    wait(208m)
    reminder: List<(Advice, Text)> = [(:reminder, "Chiller"), (:reminder, "Lights")]
    expect mail_to("ann", since).advice() == [reminder]
    for delay in [2m, 24h] {
      wait(delay)
      expect mail_to("ann", since).advice() == [reminder, [(:overdue, "Chiller")]]
      expect mail_to("bo", since).advice() == [[(:reminder, "Pump")]]
    }

    expect mail_to("ann", since).subjects()[1] == "Please switch back on"
  })
}

test "a cut that was left off and falls due while the server is down is mailed once it's back"
    with scenarios {
  play(() => {
    _ = chiller_left_off()
    wait(200m)
    since = checkpoint()
    for _ in 0..2 {
      kill()
      wait(40m)
      start([])
      wait(1m)
      expect mail_to("ann", since).advice() == [[(:overdue, "Chiller")]]
    }
  })
}

test "during the next event, a cut is mailed as due only if it's listed as left off by then"
    with scenarios {
  play(() => {
    (cast, since, meanwhile) = (chiller_left_off(), checkpoint(), each(InNextEvent.all))
    wait(150m)
    second = declared(40)
    wait(30m)
    cast.goes_through(meanwhile, second)
    wait(31m)
    due: List<Text> = if meanwhile is :nothing | :withdrawn { ["Chiller"] } else { [] }
    expect mail_to("ann", since).items(:overdue) == due
    expect second.savings() == if meanwhile is :confirmed { 40 } else { 0 }

    // A cut that was hidden at the time brings none when it's listed again.
    wait(89m)
    second.end()
    wait(1h)
    expect mail_to("ann", since).items(:overdue) == due
  })
}

test "a mail that's held up leaves out a cut that's no longer listed as left off" with scenarios {
  play(() => {
    (cast, meanwhile) = (chiller_left_off(), each(InNextEvent.all))
    wait(200m)
    set_peer("smtp", :down)
    wait(20m)
    kill()
    start([])
    second = declared(40)
    cast.goes_through(meanwhile, second)
    since = checkpoint()
    set_peer("smtp", :ok)
    wait(15m)
    expect mail_to("ann", since).items(:overdue)
      == if meanwhile is :nothing | :withdrawn { ["Chiller"] } else { [] }
  })
}

test "a released cut that's left off is mailed once as due, even if the clock is set back"
    with scenarios {
  play(() => {
    cast = library_and_gym()
    cast.ann.limits(cast.chiller, 1)
    (event, cuts) = cast.all_off(10)
    wait(1m)
    set_peer("smtp", :down)
    wait(55m)
    event.release([cuts.chiller])
    event.end()
    wait(5m)
    move_clock(-30m)
    since = checkpoint()
    set_peer("smtp", :ok)
    wait(28m)
    expect mail_to("ann", since).items(:overdue) == []
    wait(30m)
    expect mail_to("ann", since).items(:overdue) == ["Chiller"]
    expect not since.outgoing_calls("MAIL").any(it => it.body.contains("has released"))
  })
}

// ## Older data

test "a job that an older version saved keeps its scope" {
  (ending, scope) = each(
    ("}", Scope.running_event),
    (`,"were_left_off":false}`, Scope.running_event),
    (`,"were_left_off":true}`, Scope.left_off),
  )
  expect json.decode_saved<SwitchOnMail>(`{"steward_id":"ann","request_ids":["7"]` + ending)
    == SwitchOnMail { steward_id: "ann", request_ids: ["7"], scope }
}
