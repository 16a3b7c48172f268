import calls { Seen }
import server/scenarios { anonymous }
import ./account { joined, signed_in }
import ./items { ItemDetails }
import ./main { play }
import ./people { invited }
import ./scenes { Cast, declared, hand_over, library_and_gym }

fn listed() -> List<(Text, Text?)> {
  signed_in("admin").send(Server.still_off.list()).map(cut => (cut.item, cut.stewards))
}

test "only operators and admins get the list" with scenarios {
  play(() => {
    cast = library_and_gym()
    _ = cast.left_off()
    for allowed in [signed_in("admin"), invited("olu", :operator).0] {
      expect allowed.send(Server.still_off.list()).size == 3
    }

    for refused in [copy cast.ann.client, joined("mal")] {
      expect refused.send(Server.still_off.list()) fails e and e.kind is :forbidden
    }

    expect anonymous().post_call(Server.still_off.list()).status() == 401
  })
}

test "a cut is listed with its building's stewards, whether it has several or none" with scenarios {
  play(() => {
    cast = library_and_gym()
    _ = cast.left_off()
    hand_over(cast.ann.building_id, [cast.ann.id, cast.bo.id])
    hand_over(cast.bo.building_id, [])
    expect listed() == [("Pump", none), ("Lights", "ann, bo"), ("Chiller", "ann, bo")]
  })
}

test "a cut stays listed when its item is removed, until it's restored" with scenarios {
  play(() => {
    cast = library_and_gym()
    _ = cast.left_off()
    details = ItemDetails { name: "Pump", power: 10, instructions: "" }
    cast.bo.client.send(Server.items.remove(cast.pump, Seen.of(details)))
    expect listed() == [("Pump", "bo"), ("Lights", "ann"), ("Chiller", "ann")]
    cast.bo.restores("Pump")
    expect listed() == [("Lights", "ann"), ("Chiller", "ann")]
  })
}

// ## The order

const noon = Moment.epoch() + 12h

// A cut as it's listed at noon.
fn cut_of(id: Str, off_for: Duration, limit: Duration? = none) -> LeftCut {
  since = noon - off_for
  LeftCut {
    id,
    item: "Fan",
    power: 5,
    building: "Library",
    stewards: none,
    since,
    due: limit.map(it => since + it),
    is_overdue: limit is some(longest) and longest <= off_for,
  }
}

fn order_of(cuts: [LeftCut]) -> List<Text> { most_urgent_first(cuts).map(cut => cut.id) }

test "overdue cuts go by when they were due, and the rest by how long they've been off" {
  expect order_of([]) == []
  expect order_of([
    cut_of("nearly due", 1h - 1ms, limit: 1h),
    cut_of("just due", 5h, limit: 5h),
    cut_of("no limit", 9h),
    cut_of("long due", 3h, limit: 1h),
    cut_of("due in days", 10h, limit: 72h),
  ]) == ["long due", "just due", "due in days", "no limit", "nearly due"]
}

test "a tie goes to the earlier request" {
  expect order_of([cut_of("2", 3h, limit: 2h), cut_of("1", 2h, limit: 1h)]) == ["1", "2"]
  expect order_of([cut_of("2", 2h, limit: 5h), cut_of("1", 2h)]) == ["1", "2"]
}
