// Which cuts were left off when their events ended.
part of state

// Whether it's a cut that its steward has yet to restore, from an event that has ended.
pub spec fn State.is_left_off(self, id: Str) -> Bool {
  @requests.row(id) is some(cut)
    and cut.status is :confirmed(_)
    and not @is_running(cut.event_id)
    and not @is_replaced(id, cut)
}

pub fn State.lists_as_left_off(self, id: Str) -> Bool {
  claim result == @is_left_off(id)

  cut = @requests.get(id) else return false
  cut.status is :confirmed(_) and not @is_running(cut.event_id) and not @is_replaced(id, cut)
}

pub fn State.has_cut_left_off(self, building_id: Str, item_id: Str) -> Bool {
  claim result == any id: Text {
    @requests.row(id) is some(cut)
      and cut.building_id == building_id
      and cut.item_id == item_id
      and @is_left_off(id)
  }

  @building_rows(building_id).any(((id, cut)) => cut.item_id == item_id and @lists_as_left_off(id))
}

// A request takes the place of its item's earlier cuts while it waits, and for good once it's
// answered.
fn replaces_earlier(later: Request, running_ids: [Text]) -> Bool {
  match later.status {
    :asked => running_ids.has(later.event_id)
    :withdrawn(_) => false
    :declined(_) | :confirmed(_) | :restored(_, _) => true
  }
}

// Whether this is from an earlier event, and a later request for its item has taken its place.
pub fn State.is_replaced(self, id: Str, saved: Request) -> Bool {
  claim result
    == (not @is_running(saved.event_id) and any later_id: Text {
      id < later_id
        and @requests.row(later_id) is some(later)
        and later.building_id == saved.building_id
        and later.item_id == saved.item_id
        and later.status is not :withdrawn(_)
        and (later.status is not :asked or @is_running(later.event_id))
    })

  running_ids = @running_ids()
  if running_ids.has(saved.event_id) { return false }
  @requests.all_with_key(it => it.building, saved.building_id).keys().any(later_id => {
    if later_id <= id { return false }
    later = @requests.get(later_id) else panic("an index has only rows that are there")
    later.item_id == saved.item_id and replaces_earlier(later, running_ids)
  })
}

// This takes one pass. Asking `lists_as_left_off` of each row would give the same cuts, but would
// go through a building's history again for each.
pub fn State.left_off_among(self, rows: [(Text, Request)]) -> List<(Text, Request)> {
  proved require @are_histories(rows)
  claim every row in result { rows.has(row) and @is_left_off(row.0) }
  claim every row in rows {
    if @is_left_off(row.0) { result.has(row) }
  }

  claim result.all_distinct(row => row.0)

  running_ids = @running_ids()
  latest_by_item(rows.filter(row => replaces_earlier(row.1, running_ids)))
    .filter(row => row.1.status is :confirmed(_) and not running_ids.has(row.1.event_id))
}

// Whether these rows are the whole history of each building that's among them, each in the order
// of asking.
pub spec fn State.are_histories(self, rows: [(Text, Request)]) -> Bool {
  (every row in rows { identical(@requests.row(row.0), some(row.1)) })
    and (every row in rows {
      every id: Text {
        if @requests.row(id) is some(other) and other.building_id == row.1.building_id {
          rows.has((id, other))
        }
      }
    })
    and every j in 0..rows.size {
      every i in 0..j {
        if rows[i].1.building_id == rows[j].1.building_id { rows[i].0 < rows[j].0 }
      }
    }
}
