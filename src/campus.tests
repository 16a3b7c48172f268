import test_tabs { css }
import time
import server/scenarios { wait }
import ./account { signed_in }
import ./main { play }
import ./scenes { Cast, library_and_gym, steward_of }

fn at(text: Str) -> Moment { time.parse(text) else panic("that's a time") }

test "today ends at the campus's midnight, even on a day when the clocks change" {
  expect end_of_today("America/Chicago", at("2027-03-02T03:00:00Z")) == at("2027-03-02T06:00:00Z")
  expect end_of_today("America/Chicago", at("2027-03-02T06:00:00Z")) == at("2027-03-03T06:00:00Z")
  expect end_of_today("America/Chicago", at("2027-11-07T05:00:00Z")) == at("2027-11-08T06:00:00Z")
  expect end_of_today("", at("2027-03-02T03:00:00Z")) == at("2027-03-03T03:00:00Z")
}

test "in every zone, a mark lasts for the rest of the day and no longer" (hours: u16) {
  now = at("2027-01-01T00:00:00Z") + 1h * Int(hours)
  for name in tzdata.names() {
    (zone, end) = (tzdata.load(name) else panic("it's listed"), end_of_today(name, now))
    expect now < end and zone.to_local(end - 1ms).date == zone.to_local(now).date
    expect zone.to_local(end).date > zone.to_local(now).date
  }
}

test "an item stays essential until midnight on the campus" with scenarios {
  play(() => {
    ann = steward_of("Library", "ann")
    expect ann.client.send(Server.campus.set_time_zone("UTC")) fails e and e.kind is :forbidden
    expect signed_in("admin").send(Server.campus.set_time_zone("Mars")) fails e
      and e.kind is :invalid

    // A scene starts just after 23:00 in this zone.
    signed_in("admin").send(Server.campus.set_time_zone("Pacific/Honolulu"))
    ann.sets_essential(ann.lists("Chiller", 40), true)
    wait(55m)
    expect ann.items()[0].is_essential
    wait(5m)
    expect not ann.items()[0].is_essential
  })
}

test "changing the time zone doesn't move a mark that has been made" with scenarios {
  play(() => {
    Cast { ann, chiller, lights, .. } = library_and_gym()
    for (zone, item) in [("UTC", chiller), ("Pacific/Honolulu", lights)] {
      signed_in("admin").send(Server.campus.set_time_zone(zone))
      ann.sets_essential(item, true)
    }

    // These end at 9:59, 10:01, 23:59 and 0:01 in UTC.
    essential = [59m, 2m, 13h + 58m, 2m].map(delay => {
      wait(delay)
      ann.items().filter(it => it.is_essential).map(it => it.details.name)
    })

    expect essential == [["Chiller", "Lights"], ["Chiller"], ["Chiller"], []]
  })
}

test "an operator chooses the time zone, and sees what a steward marks" with scenarios, test_tabs {
  play(() => {
    ann = steward_of("Library", "ann")
    _ = ann.lists("Chiller", 40)
    office = signed_in("admin").open_tab("/buildings")
    office.type("Campus time zone", "chicago")
    office.click("America/Chicago")
    office.click("Save time zone")
    expect office.has_text(css("main"), "until midnight in America/Chicago")

    ann.client.open_tab("/buildings/{ann.building_id}").click("Chiller is essential today")
    office.visit("/buildings/{ann.building_id}")
    expect office.texts(css("li .badge")) == ["Essential today"]
  })
}
