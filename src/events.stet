// An event is one spell on the generators. The operator declares it, adjusts it and ends it.
import calls { Edit }
import server/backend { Staff, Tx }
import ../share/units { Power }
import ./duty_mail
import ./state { EarlierTarget, Event, Name, State }

pub data EventDetails { reason: Name, target: Power }
pub data ShownEvent { id: Text, details: EventDetails, started: Moment, ended: Moment? }

pub fn shown(id: Str, event: Event) -> ShownEvent {
  details = EventDetails { reason: event.reason, target: event.target }
  ShownEvent { id, details, started: event.started, ended: event.ended }
}

export mutation declare(_: Staff, edit db: State, edit tx: Tx, details: EventDetails) -> Text {
  if db.running_count() > 0 {
    fail calls.invalid("An event is already running. You can change its target instead.")
  }

  id = tx.new_id()
  db.events.insert(id, Event { reason: details.reason, target: details.target, started: tx.now })
  id
}

export mutation change(
  _: Staff,
  edit db: State,
  edit tx: Tx,
  id: Text,
  details: Edit<EventDetails>,
) -> EventDetails {
  var event = still_running(db, id)
  edited = details.over(shown(id, event).details)
  if edited.target != event.target {
    event.earlier_targets.push(EarlierTarget { target: event.target, until: tx.now })
  }

  db.events.put(id, Event { ..event, reason: edited.reason, target: edited.target })
  edited
}

// How long stewards have to switch things back on before they're mailed again.
const reminder_delay = 2h

export mutation end(_: Staff, edit db: State, edit tx: Tx, id: Text) {
  event = still_running(db, id)
  db.events.put(id, Event { ..event, ended: tx.now })
  db.reminder_timers.put(id, tx.now + reminder_delay)
  duty_mail.queue_for_end(db, edit tx, id)
}

// Calls name their event, so that one from an old screen can't land on the next event.
pub fn still_running(db: State, id: Str) -> Event {
  event = db.events.get(id) else fail calls.not_found("There's no such event.")
  if event.ended is not none { fail calls.invalid("That event has ended.") }
  event
}
