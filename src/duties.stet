// What a steward has to attend to. Their screen and their mail both go by this.
import ./access
import ./request { Request }
import ./state { State }

// During an event, this is the latest request for each of the steward's items. Between events,
// it's what they have yet to switch back on.
pub fn of(db: State, steward_id: Str) -> List<(Text, Request)> {
  own = access.own_requests(db, steward_id)
  match db.running_event() {
    some((event_id, _)) => latest_by_item(own.filter(row => row.1.event_id == event_id))
    none => latest_by_item(own.filter(row => row.1.was_confirmed())).filter(row => row.1.is_open())
  }
}

// The steward's requests that were called off by one withdrawal, or by the end of one event.
// `cause_id` is that request's id, or that event's.
pub fn called_off(db: State, steward_id: Str, cause_id: Str) -> List<(Text, Request)> {
  // However late the news comes, it never has them switch on something that the campus needs off.
  claim every row in result {
    every id: Text { not (db.is_running(id) and db.is_asked_or_off(id, row.1.item_id)) }
  }

  access.own_requests(db, steward_id).filter(((id, request)) => {
    (id == cause_id or (request.event_id == cause_id and request.status is :asked))
      and not db.is_in_use(request.item_id)
  })
}

fn latest_by_item(oldest_first: [(Text, Request)]) -> List<(Text, Request)> {
  var latest = Map<Text, (Text, Request)>()
  for row in oldest_first { latest[row.1.item_id] = row }
  latest.values()
}
