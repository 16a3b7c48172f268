// Fetching an event's or a building's requests. A "row" is a request with its id.
part of state

// Oldest first, since a later id sorts after an earlier one.
pub spec fn State.all_requests(self) -> [Request] { @requests.entries().map(row => row.1) }

pub spec fn State.requests_in(self, event_id: Str) -> [Request] {
  @all_requests().filter(it => it.event_id == event_id)
}

pub spec fn State.rows_in(self, event_id: Str) -> [(Text, Request)] {
  @requests.entries().filter(row => row.1.event_id == event_id)
}

// ## With their ids

pub fn State.event_rows(self, event_id: Str) -> List<(Text, Request)> {
  claim identical(result, @rows_in(event_id))
  claim identical(result.map(row => row.1), @requests_in(event_id))

  rows = @requests.all_with_key(it => it.event, event_id).to_list()
  proof walk_is_a_filter(self, rows, it => it.event_id == event_id)
  rows
}

pub fn State.building_rows(self, building_id: Str) -> List<(Text, Request)> {
  claim every row in result {
    identical(@requests.row(row.0), some(row.1)) and row.1.building_id == building_id
  }

  claim every id: Text {
    if @requests.row(id) is some(saved) and saved.building_id == building_id {
      result.has((id, saved))
    }
  }

  claim result.strictly_sorted((a, b) => a.0 < b.0)

  @requests.all_with_key(it => it.building, building_id).to_list()
}

// ## Without their ids
// These give the same requests as those above. They're kept for speed, since copying the ids cost
// the slowest queries about a tenth of their time.

pub fn State.event_requests(self, event_id: Str) -> List<Request> {
  claim identical(result, @requests_in(event_id))

  requests_under(self, :event, event_id)
}

pub fn State.building_requests(self, building_id: Str) -> List<Request> {
  claim identical(result, @all_requests().filter(it => it.building_id == building_id))

  requests_under(self, :building, building_id)
}

type Heading = building | event

spec fn is_under(request: Request, heading: Heading, key: Str) -> Bool {
  key == if heading is :building { request.building_id } else { request.event_id }
}

// This is just the walk's `values`. It's written as a loop because a proof needs the ids to know
// that no row comes twice, and it takes a Heading so that the proof is written once.
fn requests_under(db: State, heading: Heading, key: Str) -> List<Request> {
  claim identical(result, db.all_requests().filter(it => is_under(it, heading, key)))

  walk = match heading {
    :building => db.requests.all_with_key(it => it.building, key)
    :event => db.requests.all_with_key(it => it.event, key)
  }

  var found = List<Request>()
  spec var rows: [(Text, Request)] = []
  for row in walk {
    invariant identical(found, rows.map(it => it.1))
    invariant every it in rows {
      identical(db.requests.row(it.0), some(it.1)) and is_under(it.1, heading, key)
    }

    invariant every id: Text {
      (db.requests.row(id) is some(saved) and is_under(saved, heading, key))
        == (_rest.rows_left().has(id) or rows.map(it => it.0).has(id))
    }

    invariant every it in rows {
      every id: Text {
        if _rest.rows_left().has(id) { it.0 < id }
      }
    }

    invariant rows.strictly_sorted((a, b) => a.0 < b.0)

    spec rows = rows + [(row.key(), row.value())]
    found.push(row.value())
  }

  proof walk_is_a_filter(db, rows, it => is_under(it, heading, key))
  found
}

proof fn walk_is_a_filter(db: State, rows: [(Text, Request)], is_wanted: fn(Request) -> Bool) {
  require rows.strictly_sorted((a, b) => a.0 < b.0)
  require every row in rows {
    identical(db.requests.row(row.0), some(row.1)) and is_wanted(row.1)
  }

  require every id: Text {
    if db.requests.row(id) is some(saved) and is_wanted(saved) { rows.map(row => row.0).has(id) }
  }

  claim identical(rows, db.requests.entries().filter(row => is_wanted(row.1)))
  claim identical(rows.map(row => row.1), db.all_requests().filter(is_wanted))

  wanted = db.requests.entries().filter(row => is_wanted(row.1))
  prove every row in rows { wanted.has(row) }
  prove every row in wanted { rows.has(row) }
  same_members_sorted(rows, wanted, (a, b) => a.0 < b.0)
}
