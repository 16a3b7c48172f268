import calls { Edit, Seen }
import server/access_test { Customer }
import server/scenarios { Reply, TestClient, anonymous }
import server/two_worlds
import ../share/units { Hours }
import ./account { joined, signed_in }
import ./asking
import ./campus
import ./events
import ./items { ItemDetails }
import ./main { play }
import ./people { invited }
import ./plan { Offer }
import ./reset
import ./roll_call
import ./scenes { Outage, Steward, declared, steward_of }
import ./answering

// This fails if a user can see or change what's another's, or use what's only for staff. It finds
// each export by itself. What the app is meant to share is listed here.
test "each route keeps users apart" with scenarios {
  set_time_limit(5m)
  access_test.run(play_during_an_event, set_up_users, [
    :shared("/_calls/account/join"),
    :shared("/_calls/reset/*"),
    :shared("/_calls/buildings/list"),
    :shared("/_calls/roll_call/current"),
    :shared("/_calls/history/past_events"),
    :shared("/_calls/history/report"),
    :shared_input("/_calls/history/log", "event_id"),
  ])
}

// The test above lets a `:shared` route send anything. This one plays a scene twice, changing only
// a secret, and fails if any route then sends an outsider something different. Copy it for each
// thing that your app hides, such as a private title or a bid.
test "only staff can tell what a member's email address is" with scenarios {
  set_time_limit(5m)
  two_worlds.run(play, worlds => {
    (admin, (bo, _)) = (signed_in("admin"), invited("bo"))
    _ = worlds.secretly_either(
      owner: admin,
      outsiders: [bo, anonymous()],
      () => admin.post_call(Server.people.invite("Ann", "ann@example.com", :member)),
      () => admin.post_call(Server.people.invite("Ann", "amy@example.com", :member)),
    )
    for outsider in [copy bo, anonymous()] { try_limits(outsider) }
  })
}

test "another building's steward can't tell what an item is, or why it stayed on" with scenarios {
  set_time_limit(5m)
  two_worlds.run(play, worlds => {
    (ann, bo, event) = (steward_of("Lab", "ann"), steward_of("Gym", "bo"), declared(100))
    _ = worlds.secretly_either(
      owner: ann.client,
      outsiders: [bo.client, anonymous()],
      () => list_and_decline(ann, event, "Freezer"),
      () => list_and_decline(ann, event, "Reactor"),
    )
  })
}

test "another building's steward can't tell what an item's limit is" with scenarios {
  set_time_limit(5m)
  two_worlds.run(play, worlds => {
    (ann, bo, event) = (steward_of("Lab", "ann"), steward_of("Gym", "bo"), declared(100))
    _ = worlds.secretly_either(
      owner: ann.client,
      outsiders: [bo.client, anonymous()],
      () => limit_and_confirm(ann, event, 48),
      () => limit_and_confirm(ann, event, 72),
    )
  })
}

fn limit_and_confirm(steward: Steward, event: Outage, limit: Hours) -> Reply {
  freezer = steward.lists("Freezer", 40)
  steward.limits(freezer, limit)
  event.ask([freezer])
  steward.client.post_call(Server.answering.confirm(steward.request_for("Freezer")))
}

fn list_and_decline(steward: Steward, event: Outage, item: Str) -> Reply {
  event.ask([steward.lists(item, 40, instructions: "{item} room")])
  steward.client.post_call(Server.answering.decline(steward.request_for(item), "{item} is busy"))
}

// Signing in is left out, since the test would try it with the operator's own password.
test "someone with no building can't tell that the campus is on its generators" with scenarios {
  set_time_limit(5m)
  two_worlds.run(
    play,
    worlds => {
      (operator, stranger) = (signed_in("admin"), joined("mal"))
      declaring = Server.events.declare(events.EventDetails { reason: "Storm", target: 100 })
      _ = worlds.secretly(
        owner: operator,
        outsiders: [stranger, anonymous()],
        () => operator.post_call(declaring),
      )
      for outsider in [copy stranger, anonymous()] {
        expect outsider.send(Server.reset.set_password("a-guess", "a-password")) fails _
        try_limits(outsider)
      }
    },
    except: ["POST /_calls/account/sign_in"],
  )
}

// two_worlds can't make up a limit that's in range, so it's shown these calls.
fn try_limits(outsider: TestClient) {
  details = ItemDetails { name: "Fan", power: 5, instructions: "", limit: 2 }
  offer = Offer { id: "a-guess", name: "Fan", power: 5, limit: 2 }
  expect outsider.send(Server.items.add("a-guess", details)) fails _
  expect outsider.send(Server.items.change("a-guess", Edit.of(details, details))) fails _
  expect outsider.send(Server.asking.ask("a-guess", [offer])) fails _
}

// List what a lower role may use after `except`, so that a route that's added later is refused too.
const only_for_admins = """
  /_calls/people/* except /_calls/people/list /_calls/people/invite /_calls/people/withdraw
  /_calls/people/set_disabled
  """

const only_for_operators = """
  /_calls/people/* /_calls/buildings/* /_calls/campus/* /_calls/events/* /_calls/asking/*
  /_calls/plan/* /_calls/releasing/* /_calls/still_off/*
  except /_calls/buildings/list /_calls/buildings/one
  """

// This is called for each of two users, on one server. If the test can't make an export work, it
// prints a line to add here, and a release waits for that.
fn set_up_users(name: Str) -> Customer {
  steward = steward_of("{name} Hall", name)
  use_items(steward, name)
  (signed_out, admin) = (joined("old-{name}"), signed_in("admin"))
  expect signed_out.post("/_calls/sign_out", "").status() == 204
  ((clerk, _), (leaver, leaver_id)) =
    (invited("clerk-{name}", :operator), invited("left-{name}", :operator))
  admin.send(Server.campus.set_time_zone("UTC"))
  use_requests(steward, Outage { id: current_event(admin), operator: admin }, name)
  Customer {
    people: [steward.client],
    staff: [copy admin, copy clerk],  // They may see every user's data.
    staff_only: [only_for_operators],
    refused: [(signed_out, "/_calls/account/me"), (clerk, only_for_admins)],
    leavers: [(leaver, admin.new_call(Server.people.set_disabled(leaver_id, true)))],
  }
}

fn use_items(steward: Steward, name: Str) {
  details = ItemDetails { name: "{name} chiller", power: 40, instructions: "{name} panel" }
  adding = Server.items.add(steward.building_id, details)
  (kept, removed) = (steward.client.send(adding), steward.client.send(adding))
  _ = steward.client.send(Server.items.change(kept, Edit.of(details, details)))
  steward.client.send(Server.items.remove(removed, Seen.of(details)))
}

fn play_during_an_event(scene: fn()) {
  play(() => {
    declared(100).end()  // so that there's a past event to read
    _ = declared(100)
    scene()
  })
}

// Both users are asked in the same event, since ending it would change what the other has to do.
fn current_event(operator: TestClient) -> Text {
  :on_generators(roll) =
    operator.send(Server.roll_call.current()) else panic("one is always running")
  running = roll.event
  _ = operator.send(Server.events.change(running.id, Edit.of(running.details, running.details)))
  running.id
}

fn use_requests(steward: Steward, event: Outage, name: Str) {
  // `event.ask` makes a call for each building, and both users have to make the same calls.
  offers = ["pump", "fan", "oven", "sign", "lift"].map(item => Offer {
    id: steward.lists("{name} {item}", 5),
    name: "{name} {item}",
    power: 5,
  })

  event.operator.send(Server.asking.ask(event.id, offers))
  steward.confirms("{name} pump")
  steward.restores("{name} pump")
  steward.confirms("{name} fan")
  steward.declines("{name} oven", "{name} is baking")
  event.withdraw(steward, "{name} sign")
}
