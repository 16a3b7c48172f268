// The operator's side of a request.
import calls
import server/backend { Staff, Tx }
import ./duty_mail
import ./events
import ./plan { Offer }
import ./request { Request, Stamp }
import ./state { Item, State }

// The page sends the items that the operator saw. If one of them has changed, or can no longer be
// asked for, none is, since the operator chose them together.
export mutation ask(_: Staff, edit db: State, edit tx: Tx, event_id: Text, offers: List<Offer>) {
  // The operator never asks for anything but what they were shown.
  claim every id: Text {
    if succeeds and db.requests.row(id) is some(made) and not (old db).requests.has(id) {
      was_offered(made, offers)
    }
  }

  // So whatever a plan offers is accepted, unless something has changed since.
  claim succeeds
    == ((old db).is_running(event_id)
      and offers.all_distinct(it => it.id)
      and every it in offers { still_stands(it, old db, event_id, old tx.now) })
  claim if succeeds {
    every id: Text {
      db.is_asked_or_off(event_id, id)
        == ((old db).is_asked_or_off(event_id, id) or offers.any(it => it.id == id))
    }
  }

  _ = events.still_running(db, event_id)
  for done, offer in offers {
    invariant every id: Text {
      identical(db.requests.row(id), (old db).requests.row(id))
        or (not (old db).requests.has(id)
          and db.requests.row(id) is some(made)
          and (old db).may_be_asked(made, tx.now))
    }

    invariant offers[..done].all_distinct(it => it.id)
    invariant every it in offers[..done] { still_stands(it, old db, event_id, old tx.now) }
    invariant every id: Text {
      db.is_asked_or_off(event_id, id)
        == ((old db).is_asked_or_off(event_id, id) or offers[..done].any(it => it.id == id))
    }

    item = db.items.get(offer.id) else fail calls.not_found("One of those items has been removed.")
    if why_not_ask(db, event_id, offer, item, tx.now) is some(reason) {
      fail calls.invalid("{offer.name} {reason}, so nothing was sent.")
    }

    db.requests.insert(tx.new_id(), Request {
      event_id,
      building_id: item.building_id,
      item_id: offer.id,
      item_name: item.name,
      power: item.power,
      asked_at: tx.now,
      limit: item.limit,
    })
  }

  building_ids = offers.filter_map(it => db.items.get(it.id)?.building_id)
  duty_mail.queue_for_requests(db, edit tx, building_ids)
}

spec fn still_stands(offer: Offer, db: State, event_id: Str, now: Moment) -> Bool {
  db.can_ask_for(event_id, offer.id, now)
    and db.items.row(offer.id) is some(item)
    and item.name == offer.name
    and item.power == offer.power
    and item.limit == offer.limit
}

spec fn was_offered(made: Request, offers: [Offer]) -> Bool {
  offers.any(
    it => it.id == made.item_id
      and it.name == made.item_name
      and it.power == made.power
      and it.limit == made.limit
  )
}

fn why_not_ask(db: State, event_id: Str, offer: Offer, item: Item, now: Moment) -> Literal? {
  if item.name != offer.name or item.power != offer.power or item.limit != offer.limit {
    return "has just been edited"
  }

  if item.is_essential(now) { return "is essential today" }
  if db.has_open_request(event_id, offer.id) { return "has already been asked for" }
  if db.buildings.get(item.building_id)?.steward_ids.is_empty() != false {
    return "has no steward to answer for it"
  }

  none
}

export mutation withdraw(_: Staff, edit db: State, edit tx: Tx, id: Text) {
  saved = db.requests.get(id) else fail calls.not_found("There's no such request.")
  check_unanswered(db, saved)
  stamp = Stamp { user_id: tx.user_id, at: tx.now }
  db.requests.put(id, Request { ..saved, status: :withdrawn(stamp) })
  duty_mail.queue_for_withdrawal(db, edit tx, saved.building_id, id)
}

pub fn check_unanswered(db: State, saved: Request) {
  claim succeeds == (db.is_running(saved.event_id) and saved.status is :asked)

  _ = events.still_running(db, saved.event_id)
  match saved.status {
    :asked => {}
    :withdrawn(_) =>
      fail calls.invalid("The request for {saved.item_name} was withdrawn, so it can stay on.")
    :declined(_) => fail calls.invalid("{saved.item_name} has already been declined.")
    :confirmed(_) | :restored(_, _) =>
      fail calls.invalid("{saved.item_name} has already been confirmed.")
  }
}
