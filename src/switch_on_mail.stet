// The switch-on mail, which tells a steward that some of their cuts are released or due.
import json { Json }
import server/backend { Tx }
import server/jobs
import ./access
import ./request { Request }
import ./state { database, State }
import ./steward_mail { Letter, list_of, send, switch_back_on }

// Where a mail's cuts stood when it was queued. It's news only of those that still stand there, so
// a release that's held up past its event's end is dropped.
type Scope = running_event | left_off

// It names its cuts, so that it's never taken for news of a later cut of the same item.
data SwitchOnMail { steward_id: Text, request_ids: List<Text>, scope: Scope }

SwitchOnMail is Json {
  is_saved = true
  version = 2

  fn upgrade(take old: SwitchOnMailV1) -> SwitchOnMail {
    scope: Scope = if old.were_left_off { :left_off } else { :running_event }
    SwitchOnMail { steward_id: old.steward_id, request_ids: old.request_ids, scope }
  }
}

// The job as older versions saved it.
data SwitchOnMailV1 { steward_id: Text, request_ids: List<Text>, were_left_off: Bool = false }

SwitchOnMailV1 is Json

data Outbox {}

Outbox is jobs.Queue {
  name = "relief_mail"  // Its first name has to stay, or the waiting jobs would be left behind.
  Value = SwitchOnMail
}

pub fn queue_for_release(db: State, edit tx: Tx, request_ids: [Text]) {
  queue_for_cuts(db, edit tx, request_ids, :running_event)
}

// Each steward gets one mail, with those of the cuts that are theirs.
fn queue_for_cuts(db: State, edit tx: Tx, request_ids: [Text], scope: Scope) {
  var by_steward = Map<Text, List<Text>>()
  for id in request_ids {
    cut = db.requests.get(id) else panic("a request is never removed")
    for steward_id in db.buildings.get(cut.building_id)?.steward_ids else [] {
      by_steward.get_or_insert(steward_id, []).push(id)
    }
  }

  for steward_id, own in by_steward {
    Outbox {}.add(edit tx, steward_id, SwitchOnMail { steward_id, request_ids: own, scope })
  }
}

// Someone who takes on a building has missed the news of its cuts.
pub fn queue_for_new_steward(db: State, edit tx: Tx, steward_id: Str, building_id: Str) {
  (event_id, _) = db.running_event() else return
  request_ids = access.own_requests(db, steward_id)
    .filter(((_, cut)) => cut.event_id == event_id and cut.building_id == building_id)
    .filter(((_, cut)) => cut.status is :confirmed(_) and cut.is_released_or_due(tx.now))
    .map(row => row.0)
  if request_ids.is_empty() { return }
  Outbox {}.add(edit tx, steward_id, SwitchOnMail {
    steward_id,
    request_ids,
    scope: :running_event,
  })
}

// Runs until the server stops.
pub fn run_due_timers() {
  jobs.when_due(database, db => db.due_timers.times(it => it.due), queue_for_due_cut)
}

fn queue_for_due_cut(edit db: State, edit tx: Tx, request_id: Str) {
  // The savings and everyone's credit come from the other tables.
  claim identical(db, State { ..old db, due_timers: db.due_timers })

  db.due_timers.remove(request_id)
  scope: Scope = if db.lists_as_left_off(request_id) { :left_off } else { :running_event }
  queue_for_cuts(db, edit tx, [request_id], scope)
}

// Runs until the server stops.
pub fn send_queued() {
  Outbox {}.run_calls(database, :one_peer, job => {
    now = Clock.now()
    letter = write_letter(database.state(), job.value, now) else return
    send(job.value.steward_id, letter)
  })
}

fn write_letter(db: State, mail: SwitchOnMail, now: Moment) -> Letter? {
  // A cut's timer goes off only once, so a mail that's too early has to wait.
  cuts = to_switch_on(db, mail, now) else fail jobs.again_in(1m)
  if cuts.is_empty() { return none }

  overdue = cuts.filter(row => row.1.is_overdue(now))
  lists = [
    ("These have reached their longest time off. Please switch on", overdue),
    (
      "The operator has released these. You can switch on",
      cuts.filter(row => not row.1.is_overdue(now)),
    ),
  ]
  parts = lists.filter(it => not it.1.is_empty()).map(it => "{it.0}:\n\n{list_of(db, it.1)}\n\n")
  Letter {
    subject: if overdue.is_empty() { switch_back_on } else { "Please switch back on" },
    text: "{parts.join("")}Then mark each one restored here:",
  }
}

// The cuts that the mail names. It's none if it's too early for one of them, which means that the
// clock has been set back since that fell due.
fn to_switch_on(db: State, mail: SwitchOnMail, now: Moment) -> List<(Text, Request)>? {
  claim (result is none) == any id in mail.request_ids {
    is_still_news(db, mail, id) and not may_switch_on(db, mail.scope, id, now)
  }

  // However late the news comes, it's of their own cut, which is still off and is released or due.
  claim if result is some(named) {
    every row in named {
      mail.request_ids.has(row.0)
        and db.requests.row(row.0) == row.1
        and is_still_news(db, mail, row.0)
        and may_switch_on(db, mail.scope, row.0, now)
    }
  }

  claim if result is some(named) {
    every id in mail.request_ids {
      if is_still_news(db, mail, id) { named.any(row => row.0 == id) }
    }
  }

  // News of an old cut never has them switch on something that the campus needs off.
  claim if mail.scope is :left_off and result is some(named) {
    every row in named {
      every id: Text {
        not (db.is_running(id) and db.is_asked_or_off(id, row.1.item_id))
      }
    }
  }

  cuts = mail.request_ids
    .filter_map(id => db.requests.get(id).map(cut => (id, cut)))
    .filter(((id, cut)) => {
      mail.scope.covers(db, id, cut) and db.is_steward(mail.steward_id, cut.building_id)
    })

  if cuts.any(row => mail.scope.is_too_early(row.1, now)) { return none }
  cuts
}

fn Scope.covers(self, db: State, id: Str, cut: Request) -> Bool {
  match self {
    :running_event => cut.status is :confirmed(_) and db.is_running(cut.event_id)
    :left_off => db.lists_as_left_off(id) and not db.is_in_use(cut.item_id)
  }
}

// A release means nothing once its event has ended.
fn Scope.is_too_early(self, cut: Request, now: Moment) -> Bool {
  match self {
    :running_event => not cut.is_released_or_due(now)
    :left_off => not cut.is_overdue(now)
  }
}

spec fn is_still_news(db: State, mail: SwitchOnMail, id: Str) -> Bool {
  db.requests.row(id) is some(cut)
    and db.is_steward(mail.steward_id, cut.building_id)
    and cut.status is :confirmed(_)
    and match mail.scope {
      :running_event => db.is_running(cut.event_id)
      :left_off => db.is_left_off(id) and not db.is_in_use(cut.item_id)
    }
}

spec fn may_switch_on(db: State, scope: Scope, id: Str, now: Moment) -> Bool {
  db.requests.row(id) is some(cut)
    and cut.status is :confirmed(off)
    and ((scope is :running_event and cut.released is not none)
      or (cut.limit is some(hours) and off.at + 1h * hours <= now))
}
