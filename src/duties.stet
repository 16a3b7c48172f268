// What a steward has to attend to. Their screen and their mail both go by this.
import ./access
import ./request { Request }
import ./state { State }

// During an event, this is the latest request for each of the steward's items. Between events,
// it's what they have yet to switch back on.
pub fn of(db: State, steward_id: Str) -> List<(Text, Request)> {
  own = access.own_requests(db, steward_id)
  match db.running_event() {
    some((event_id, _)) => latest_by_item(own.filter(row => row.1.event_id == event_id))
    none => latest_by_item(own.filter(row => row.1.was_confirmed())).filter(row => row.1.is_open())
  }
}

fn latest_by_item(oldest_first: [(Text, Request)]) -> List<(Text, Request)> {
  var latest = Map<Text, (Text, Request)>()
  for row in oldest_first { latest[row.1.item_id] = row }
  latest.values()
}
