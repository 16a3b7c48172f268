// The steward's side of a request.
import calls
import server/backend { Now, Tx, User }
import server/private_rows { Private }
import ./access
import ./asking { check_unanswered }
import ./campus
import ./duties
import ./request { Request, Stamp }
import ./shown_request { ShownRequest, show_request }
import ./state { Item, Note, State }

export query mine(user: User, db: State, now: Now) -> List<ShownRequest> {
  if not access.takes_part(db, user) { return [] }
  viewer = access.viewer(db, user)
  duties.of(db, user.id).map(((id, saved)) => show_request(db, viewer, id, saved, now))
}

export mutation confirm(user: User, edit db: State, edit tx: Tx, id: Text) {
  claim succeeds == may_answer(old db, user, id)
  claim if succeeds { db.requests.row(id)?.status is some(:confirmed(_)) }
  claim db.requests.differs_only_at(old db.requests, id)

  saved = access.own_request(db, user, id)
  check_unanswered(db, saved)
  cut = Request { ..saved, status: :confirmed(stamp(tx)) }
  db.requests.put(id, cut)
  if cut.due() is some(due) { db.due_timers.put(id, due) }

  // A mark that has run out would come back if the clock were set back.
  if db.items.get(saved.item_id) is some(item) and item.building_id == saved.building_id {
    db.items.put(saved.item_id, Item { ..item, essential_until: none })
  }
}

// Saying that an item can't be spared today is the same as marking it essential.
export mutation decline(user: User, edit db: State, edit tx: Tx, id: Text, reason: Note) {
  claim succeeds
    == (may_answer(old db, user, id)
      and (old db).requests.row(id) is some(asked)
      and may_mark(old db, user, asked.item_id, true))
  claim db.requests.differs_only_at(old db.requests, id)
  claim if succeeds {
    db.requests.row(id) is some(answered)
      and answered.status is :declined(_)
      and db.items.row(answered.item_id)?.essential_until
        == campus.end_of_today(db.time_zone, tx.now)
  }

  saved = access.own_request(db, user, id)
  check_unanswered(db, saved)
  mark_essential(user, edit db, tx, saved.item_id)
  db.requests.put(id, Request { ..saved, status: :declined(stamp(tx)) })
  db.reasons.insert(id, Private(saved.building_id, reason))
}

export mutation restore(user: User, edit db: State, edit tx: Tx, id: Text) {
  claim succeeds == may_restore(old db, user, id)
  claim if succeeds { db.requests.row(id)?.status is some(:restored(_, _)) }
  claim db.requests.differs_only_at(old db.requests, id)

  saved = access.own_request(db, user, id)
  :confirmed(off) = saved.status else fail calls.invalid("{saved.item_name} isn't switched off.")

  // They would think that they had restored the new cut, which would go on counting.
  if db.is_replaced(id, saved) {
    fail calls.invalid("{saved.item_name} has been asked for again since, so nothing was restored.")
  }

  db.requests.put(id, Request { ..saved, status: :restored(off, stamp(tx)) })
}

export mutation set_essential(
  user: User,
  edit db: State,
  edit tx: Tx,
  id: Text,
  is_essential: Bool,
) {
  claim if succeeds { may_mark(old db, user, id, is_essential) }
  claim if not is_essential and may_mark(old db, user, id, false) { succeeds }
  claim db.items.differs_only_at(old db.items, id)
  claim if succeeds {
    db.items.row(id) is some(marked)
      and marked.essential_until
        == if is_essential { some(campus.end_of_today(db.time_zone, tx.now)) } else { none }
  }

  item = access.own_item(db, user, id)
  if not is_essential {
    return db.items.put(id, Item { ..item, essential_until: none })
  }

  mark_essential(user, edit db, tx, id)

  // Otherwise the operator would go on waiting for an answer.
  request_id = db.open_request_for(id) else return
  saved = access.own_request(db, user, request_id)
  if saved.status is :asked and db.is_running(saved.event_id) {
    db.requests.put(request_id, Request { ..saved, status: :declined(stamp(tx)) })
  }
}

fn mark_essential(user: User, edit db: State, tx: Tx, item_id: Str) {
  var item = access.own_item(db, user, item_id)
  if db.is_counted(item_id) {
    fail calls.invalid("{item.name} is switched off for this event. Restore it first.")
  }

  item.essential_until = campus.end_of_today(db.time_zone, tx.now)
  db.items.put(item_id, item)
}

fn stamp(tx: Tx) -> Stamp { Stamp { user_id: tx.user_id, at: tx.now } }

// A server that refused every answer would keep the store's rules, so these say which it accepts.
spec fn may_answer(db: State, user: User, id: Str) -> Bool {
  db.requests.row(id) is some(saved)
    and db.is_steward(user.id, saved.building_id)
    and db.is_running(saved.event_id)
    and saved.status is :asked
}

spec fn may_restore(db: State, user: User, id: Str) -> Bool {
  db.requests.row(id) is some(saved)
    and db.is_steward(user.id, saved.building_id)
    and saved.status is :confirmed(_)
    and not db.is_replaced(id, saved)
}

spec fn may_mark(db: State, user: User, item_id: Str, is_essential: Bool) -> Bool {
  db.items.row(item_id) is some(item)
    and db.is_steward(user.id, item.building_id)
    and not (is_essential and db.is_counted(item_id))
}
