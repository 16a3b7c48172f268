// What a steward has to attend to. Their screen and their mail both go by this.
import ./access
import ./request { Request }
import ./state { State }

// The latest request for each of the steward's items in the running event, if there is one, and
// then what they have yet to switch back on from earlier events.
pub fn of(db: State, steward_id: Str) -> List<(Text, Request)> {
  (own, running_id) = (access.own_requests(db, steward_id), db.running_event()?.0)
  current = latest_by_item(own.filter(row => row.1.event_id == running_id))

  // A later request takes an old cut's place while it waits, and for good once it's answered.
  standing = latest_by_item(own.filter(((_, request)) => match request.status {
    :asked => request.event_id == running_id
    :withdrawn(_) => false
    :declined(_) | :confirmed(_) | :restored(_, _) => true
  }))

  current + standing.filter(row => row.1.status is :confirmed(_) and row.1.event_id != running_id)
}

// The steward's requests that were called off by one withdrawal, or by the end of one event.
// `cause_id` is that request's id, or that event's.
pub fn called_off(db: State, steward_id: Str, cause_id: Str) -> List<(Text, Request)> {
  // However late the news comes, it never has them switch on something that the campus needs off.
  claim every row in result {
    every id: Text {
      not (db.is_running(id) and db.is_asked_or_off(id, row.1.item_id))
    }
  }

  access.own_requests(db, steward_id).filter(((id, request)) => {
    (id == cause_id or (request.event_id == cause_id and request.status is :asked))
      and not db.is_in_use(request.item_id)
  })
}

fn latest_by_item(oldest_first: [(Text, Request)]) -> List<(Text, Request)> {
  var latest = Map<Text, (Text, Request)>()
  for row in oldest_first { latest[row.1.item_id] = row }
  latest.values()
}
