// The campus's time zone, which says when "today" ends.
import calls
import tzdata
import server/backend { Staff }
import ./state { State }

export query time_zone(_: Staff, db: State) -> Text { db.time_zone }

export query time_zones(_: Staff, _db: State) -> List<Text> { tzdata.names() }

export mutation set_time_zone(_: Staff, edit db: State, zone_name: Text) {
  if tzdata.load(zone_name) is none { fail calls.invalid("That isn't a time zone that we know.") }
  db.time_zone = zone_name
}

// The next midnight on the campus. Until a zone has been chosen it's a day from now, so that an
// item doesn't stop being essential in the middle of someone's afternoon.
pub fn end_of_today(zone_name: Str, now: Moment) -> Moment {
  zone = tzdata.load(zone_name) else return now + 24h
  tomorrow = zone.to_local(now).date.plus_days(1) else panic("the clock is past the calendar's end")
  zone.start_of_day(tomorrow)
}
