// The record of each event.
import fields
import time
import server/backend { Now, User }
import ../share/units { KilowattHours, Kilowatts }
import ./access
import ./credit { earned, kilowatt_hours }
import ./request { Request }
import ./roll_call { RollCall, take_roll }
import ./shown_request { ShownRequest, show_request }
import ./state { Event, State }
import ./timeline { Step }

// `target` is the event's last, and `short_for` is how long less was off than the one then in
// force. `peak` is the most that was off at one time.
pub data Summary {
  key id: Text,
  reason: Text,
  started: Moment,
  length: time.Milliseconds,
  target: Kilowatts,
  short_for: time.Milliseconds,
  peak: Kilowatts,
  energy: KilowattHours,
}

pub Summary is fields.Fields

pub data Report { summary: Summary, roll: RollCall, steps: List<Step>, targets: List<Step> }

// Gives the newest first.
export query past_events(user: User, db: State) -> List<Summary> {
  claim succeeds == access.takes_part(db, user)
  claim if succeeds {
    every summary in result {
      db.events.row(summary.id) is some(event)
        and event.ended is some(end)
        and is_summary_of(summary, event, db.requests_in(summary.id), end)
    }
  }

  viewer = access.viewer(db, user)
  access.events(db, viewer).filter_map(((id, event)) => {
    event.ended.map(
      end => summarize(id, event, access.event_requests_for_totals(db, viewer, id), end)
    )
  })
}

export query report(user: User, db: State, now: Now, id: Text) -> Report {
  claim succeeds == (access.takes_part(db, user) and db.events.has(id))
  claim if succeeds and db.events.row(id) is some(event) {
    is_summary_of(result.summary, event, db.requests_in(id), event.ended else now)
      and roll_call.is_roll_of(result.roll, db, id, event, now)
      and timeline.are_steps_of(result.steps, db.requests_in(id), event.ended else now)
      and timeline.are_targets_of(result.targets, event, event.ended else now)
  }

  // No building confirms more than it promised, and no more was off at once than was confirmed.
  claim if succeeds {
    every row in result.roll.buildings { row.delivered <= row.ever_promised }
  }

  claim if succeeds and db.has_each_requests_building() {
    result.summary.peak <= result.roll.buildings.sum(row => row.delivered)
  }

  viewer = access.viewer(db, user)
  event = access.event(db, viewer, id)
  (requests, end) = (access.event_requests_for_totals(db, viewer, id), event.ended else now)
  (summary, roll) = (summarize(id, event, requests, end), take_roll(db, viewer, id, event, now))
  proof roll_call.promises_cover_cuts(roll.buildings, db, requests, end)
  proof if db.has_each_requests_building() {
    roll_call.cuts_cover_the_peak(roll.buildings, db, requests, end, summary.peak)
  }

  Report {
    summary,
    roll,
    steps: timeline.steps(requests, end),
    targets: timeline.targets(event, end),
  }
}

// A steward gets only their own buildings' requests.
export query log(user: User, db: State, now: Now, event_id: Text) -> List<ShownRequest> {
  claim if db.has_each_requests_building() { succeeds == access.takes_part(db, user) }
  claim if succeeds {
    every shown in result {
      db.requests.row(shown.id) is some(saved)
        and (access.is_operator(user) or db.is_steward(user.id, saved.building_id))
        and shown_request.hides_no_answer(shown, db, saved)
        and shown_request.hides_no_release(shown, db, saved)
    }
  }

  viewer = access.viewer(db, user)
  access.visible_event_rows(db, viewer, event_id)
    .map(((id, saved)) => show_request(db, viewer, id, saved, now))
}

fn summarize(id: Str, event: Event, requests: [Request], end: Moment) -> Summary {
  claim result.id == id and is_summary_of(result, event, requests, end)

  Summary {
    id,
    reason: event.reason,
    started: event.started,
    length: max(0s, end - event.started),
    target: event.target,
    short_for: timeline.time_short(event, requests, end),
    peak: timeline.peak(requests, end),
    energy: kilowatt_hours(requests.sum(it => earned(it, end))),
  }
}

spec fn is_summary_of(summary: Summary, event: Event, requests: [Request], end: Moment) -> Bool {
  summary.target == event.target
    and timeline.is_time_short(summary.short_for, event, requests, end)
    and timeline.is_peak_of(summary.peak, requests, end)
    and roll_call.is_energy_of(summary.energy, requests, end)
}
