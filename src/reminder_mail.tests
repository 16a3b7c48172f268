import tasks
import server/scenarios { checkpoint, kill, set_peer, start, wait }
import ./events
import ./history
import ./main { play }
import ./scenes { Cast, InNextEvent, declared, hand_over, library_and_gym }
import ./steward_mail { chiller_line, lights_line, mail_to, pump_line }

test "nobody is reminded if everything was restored in time" with scenarios {
  play(() => {
    (cast, since) = (library_and_gym(), checkpoint())
    _ = cast.left_off()
    wait(1h)
    for item in ["Lights", "Chiller"] { cast.ann.restores(item) }
    cast.bo.restores("Pump")
    wait(2h)
    expect mail_to("ann", since).reminders().is_empty()
    expect mail_to("bo", since).reminders().is_empty()
  })
}

test "a steward is reminded once, two hours after the end, and that changes no record"
    with scenarios {
  play(() => {
    (cast, since) = (library_and_gym(), checkpoint())
    (Cast { ann, bo, .. }, event) = (copy cast, cast.left_off())
    wait(30m)
    ann.restores("Lights")
    wait(88m)
    bo.restores("Pump")
    wait(1m)
    expect mail_to("ann", since).reminders().is_empty() and ann.credit() == 24 and bo.credit() == 10
    (report, log) = (Server.history.report(event.id), Server.history.log(event.id))
    record = (event.operator.send(report), event.operator.send(log))

    for delay in [2m, 24h] {
      wait(delay)
      expect mail_to("ann", since).reminders().lines() == [[chiller_line]]
      expect mail_to("bo", since).reminders().is_empty()
      expect ann.credit() == 24 and bo.credit() == 10
      expect (event.operator.send(report), event.operator.send(log)) == record
    }
  })
}

test "a reminder that falls due while the server is down goes once it's back" with scenarios {
  play(() => {
    (cast, since) = (library_and_gym(), checkpoint())
    _ = cast.left_off()
    wait(110m)
    for _ in 0..2 {
      kill()
      wait(70m)
      start([])
      wait(1m)
      expect mail_to("ann", since).reminders().lines() == [[chiller_line, lights_line]]
      expect mail_to("bo", since).reminders().lines() == [[pump_line]]
    }
  })
}

test "a reminder goes to whoever is the steward by then, as one mail" with scenarios {
  play(() => {
    (cast, since, has_heir) = (library_and_gym(), checkpoint(), each(true, false))
    _ = cast.left_off()
    wait(1h)
    hand_over(cast.bo.building_id, if has_heir { [cast.ann.id] } else { [] })
    wait(61m)
    named: List<Text> = [chiller_line, lights_line, pump_line]
    expect mail_to("ann", since).reminders().lines()
      == [named.filter(it => has_heir or it != pump_line)]
    expect mail_to("bo", since).reminders().is_empty()
  })
}

test "a reminder has only its own event's cuts" with scenarios {
  play(() => {
    cast = library_and_gym()
    _ = cast.left_off()
    wait(4h)
    (second, since) = (declared(5), checkpoint())
    second.ask([cast.lights])
    wait(30m)
    cast.ann.confirms("Lights")
    wait(30m)
    second.end()
    wait(121m)
    expect mail_to("ann", since).reminders().lines() == [[lights_line]]
    expect mail_to("bo", since).reminders().is_empty()
  })
}

test "nobody is reminded during the next event, whose closing mail lists those cuts"
    with scenarios {
  play(() => {
    (cast, since) = (library_and_gym(), checkpoint())
    _ = cast.left_off()
    wait(1h)
    second = declared(5)
    second.ask([cast.lights])
    cast.ann.confirms("Lights")
    wait(2h)
    expect mail_to("ann", since).reminders().is_empty()
    expect mail_to("bo", since).reminders().is_empty()

    ending = checkpoint()
    second.end()
    wait(1m)
    expect mail_to("ann", ending).lines() == [[chiller_line, lights_line]]
    expect mail_to("bo", ending).lines() == [[pump_line]]
    for delay in [2h, 24h] {
      wait(delay)
      expect mail_to("ann", since).reminders().lines() == [[lights_line]]
      expect mail_to("bo", since).reminders().is_empty()
    }
  })
}

test "a reminder that's held up into the next event is dropped" with scenarios {
  play(() => {
    cast = library_and_gym()
    _ = cast.left_off()
    wait(110m)
    set_peer("smtp", :down)
    wait(20m)
    second = declared(5)
    wait(20m)
    since = checkpoint()
    set_peer("smtp", :ok)
    wait(90m)
    second.end()
    wait(24h)
    expect mail_to("ann", since).advice() == [[(:switch_on, "Chiller"), (:switch_on, "Lights")]]
    expect mail_to("bo", since).advice() == [[(:switch_on, "Pump")]]
  })
}

test "a reminder still goes if the next event is over by then" with scenarios {
  play(() => {
    (cast, since) = (library_and_gym(), checkpoint())
    _ = cast.left_off()
    wait(1h)
    second = declared(5)
    second.ask([cast.lights])
    cast.ann.confirms("Lights")
    wait(30m)
    second.end()
    wait(31m)
    expect mail_to("ann", since).reminders().lines() == [[chiller_line]]
    expect mail_to("bo", since).reminders().lines() == [[pump_line]]
  })
}

test "after the next event, a reminder leaves out a cut that a new request has replaced"
    with scenarios {
  play(() => {
    (cast, since, meanwhile) = (library_and_gym(), checkpoint(), each(InNextEvent.all))
    _ = cast.left_off()
    wait(1h)
    second = declared(40)
    cast.goes_through(meanwhile, second)
    second.end()
    wait(61m)
    named: List<Text> = [chiller_line, lights_line]
    expect mail_to("ann", since).reminders().lines()
      == [named.filter(it => meanwhile is :nothing | :asked | :withdrawn or it != chiller_line)]
  })
}

test "a reminder that's held up leaves out what's been restored or handed over" with scenarios {
  play(() => {
    cast = library_and_gym()
    _ = cast.left_off()
    wait(1m)
    set_peer("smtp", :down)
    wait(121m)
    cast.ann.restores("Lights")
    hand_over(cast.bo.building_id, [])
    kill()
    start([])
    since = checkpoint()
    set_peer("smtp", :ok)
    wait(15m)
    expect mail_to("ann", since).reminders().lines() == [[chiller_line]]
    expect mail_to("bo", since).reminders().is_empty()
  })
}

test "when two operators end an event at once, there's one reminder" with scenarios {
  play(() => {
    (cast, since) = (library_and_gym(), checkpoint())
    (event, _) = cast.all_off(55)
    replies = simulate(only: [], () => {
      tasks.map_index(2, _ => event.operator.post_call(Server.events.end(event.id)))
    })

    expect replies.count(reply => reply.status() == 200) == 1
    wait(3h)
    expect mail_to("bo", since).reminders().lines() == [[pump_line]]
  })
}
