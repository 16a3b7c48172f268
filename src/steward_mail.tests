import server/scenarios { Checkpoint, checkpoint, last_as_reply, set_peer, wait }
import ./main { play }
import ./scenes { declared, hand_over, steward_of }

// The items in the one mail that they've had since then, if they've had any.
fn mailed_items(name: Str, since: Checkpoint) -> List<Text> {
  wait(1m)
  mails = since.outgoing_calls("MAIL {name}@example.com")
  if mails.is_empty() { return [] }
  expect mails.size == 1
  letter = last_as_reply(mails)
  letter.body.lines().filter(line => line.starts_with("- ")).map(line => Text(line))
}

test "a steward is mailed their own requests, and later what they left off" with scenarios {
  play(() => {
    (ann, bo, event) = (steward_of("Library", "ann"), steward_of("Gym", "bo"), declared(80))
    asking = checkpoint()
    event.ask([ann.lists("Chiller", 40), ann.lists("Lights", 2.5), bo.lists("Pump", 10)])
    expect mailed_items("ann", asking)
      == ["- Chiller in Library, 40 kW", "- Lights in Library, 2.5 kW"]
    expect mailed_items("bo", asking) == ["- Pump in Gym, 10 kW"]

    ann.confirms("Chiller")
    asking_more = checkpoint()
    event.ask([ann.lists("Lift", 9)])
    expect mailed_items("ann", asking_more)
      == ["- Lights in Library, 2.5 kW", "- Lift in Library, 9 kW"]
    expect mailed_items("bo", asking_more).is_empty()

    ending = checkpoint()
    event.end()
    expect mailed_items("ann", ending) == ["- Chiller in Library, 40 kW"]
    expect last_as_reply(ending.outgoing_calls("MAIL ann@example.com")).contains("back on the grid")
    expect mailed_items("bo", ending).is_empty()
  })
}

test "someone who takes over a building is mailed what it has yet to answer" with scenarios {
  play(() => {
    (ann, bo, event) = (steward_of("Library", "ann"), steward_of("Gym", "bo"), declared(80))
    event.ask([ann.lists("Chiller", 40)])
    wait(1m)
    joining = checkpoint()
    hand_over(ann.building_id, [ann.id, bo.id])
    expect mailed_items("bo", joining) == ["- Chiller in Library, 40 kW"]
    expect mailed_items("ann", joining).is_empty()
  })
}

test "a steward is told to switch back on, even if that mail was held up into the next event"
    with scenarios {
  play(() => {
    (ann, first) = (steward_of("Library", "ann"), declared(80))
    first.ask([ann.lists("Chiller", 40)])
    ann.confirms("Chiller")
    wait(1m)
    set_peer("smtp", :down)
    first.end()
    wait(1m)

    (second, since) = (declared(80), checkpoint())
    set_peer("smtp", :ok)
    wait(1h)
    second.end()
    expect mailed_items("ann", since) == ["- Chiller in Library, 40 kW"]
  })
}
