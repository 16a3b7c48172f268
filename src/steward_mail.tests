import server/scenarios { Checkpoint, checkpoint, last_as_reply, wait }
import ./main { play }
import ./scenes { declared, steward_of }

// The items in the one mail that they've had since then, if they've had any.
fn mailed_items(name: Str, since: Checkpoint) -> List<Text> {
  wait(1m)
  mails = since.outgoing_calls("MAIL {name}@example.com")
  if mails.is_empty() { return [] }
  expect mails.size == 1
  letter = last_as_reply(mails)
  letter.body.lines().filter(line => line.starts_with("- ")).map(line => Text(line))
}

test "a steward is mailed their own requests, and later what they left off" with scenarios {
  play(() => {
    (ann, bo, event) = (steward_of("Library", "ann"), steward_of("Gym", "bo"), declared(80))
    asking = checkpoint()
    event.ask([ann.lists("Chiller", 40), ann.lists("Lights", 2.5), bo.lists("Pump", 10)])
    expect mailed_items("ann", asking)
      == ["- Chiller in Library, 40 kW", "- Lights in Library, 2.5 kW"]
    expect mailed_items("bo", asking) == ["- Pump in Gym, 10 kW"]

    ann.confirms("Chiller")
    asking_more = checkpoint()
    event.ask([ann.lists("Lift", 9)])
    expect mailed_items("ann", asking_more)
      == ["- Lights in Library, 2.5 kW", "- Lift in Library, 9 kW"]
    expect mailed_items("bo", asking_more).is_empty()

    ending = checkpoint()
    event.end()
    expect mailed_items("ann", ending) == ["- Chiller in Library, 40 kW"]
    expect last_as_reply(ending.outgoing_calls("MAIL ann@example.com")).contains("back on the grid")
    expect mailed_items("bo", ending).is_empty()
  })
}
