// What a steward has to attend to. Their screen and the duty mail both go by this.
import ./access
import ./request { Request, latest_by_item }
import ./state { State }

// The latest request for each of the steward's items in the running event, if there is one, and
// then what they have yet to switch back on from earlier events.
pub fn of(db: State, steward_id: Str) -> List<(Text, Request)> {
  claim every row in result { db.is_running(row.1.event_id) or db.is_left_off(row.0) }
  claim every id: Text {
    if db.is_left_off(id)
        and db.requests.row(id) is some(cut)
        and db.is_steward(steward_id, cut.building_id) {
      result.has((id, cut))
    }
  }

  (own, running_id) = (access.own_requests(db, steward_id), db.running_event()?.0)
  latest_by_item(own.filter(row => row.1.event_id == running_id)) + db.left_off_among(own)
}
