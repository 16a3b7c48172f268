// What a plan has to be, in terms of the saved rows.
part of plan

// Each item that can be asked for is in just one of the three lists, once, and no other is in any.
spec fn offers_just_what_can_be_asked(plan: Plan, db: State, event_id: Str, now: Moment) -> Bool {
  (proposed, later, resting) = (offers(plan.proposed), offers(plan.later), offers(plan.resting))
  proposed.all_distinct(it => it.id)
    and later.all_distinct(it => it.id)
    and resting.all_distinct(it => it.id)
    and every id: Text {
      can_be_asked = db.can_ask_for(event_id, id, now)
      is_at_rest = was_lately_let_off(db, event_id, id, now)
      names(resting, id) == (can_be_asked and is_at_rest)
        and (names(proposed, id) or names(later, id)) == (can_be_asked and not is_at_rest)
        and not (names(proposed, id) and names(later, id))
    }
}

// Each item has its listed name, size and limit, and is under its building's name and credit.
spec fn is_true_to_the_rows(plan: Plan, db: State) -> Bool {
  are_shown_truly(db, plan.proposed)
    and are_shown_truly(db, plan.later)
    and are_shown_truly(db, plan.resting)
}

// Through the proposal, and on down the line, no item is ahead of one whose building gave up less.
spec fn goes_by_turn(plan: Plan, db: State) -> Bool {
  is_in_turn(db, offers(plan.proposed) + offers(plan.later))
}

// It proposes enough, or else the whole line. Without its last item it wouldn't be enough.
spec fn covers_the_gap(plan: Plan, gap: Kilowatts) -> Bool {
  proposed = offers(plan.proposed)
  plan.lacking == max(0, gap - proposed.sum(it => it.power))
    and (plan.lacking == 0 or offers(plan.later).size == 0)
    and (proposed.size == 0 or proposed[..proposed.size - 1].sum(it => it.power) < gap)
}

spec fn are_the_unanswered(listed: [Unanswered], db: State, event_id: Str) -> Bool {
  every id: Text {
    (any it in listed { it.request.id == id })
      == (db.requests.row(id) is some(request)
        and request.event_id == event_id
        and request.status is :asked)
  }
}

// ## The terms that those use

// The part of the target that's neither asked for, nor off and not leaving.
spec fn gap_in(db: State, event_id: Str, event: Event, now: Moment) -> Kilowatts {
  requests = db.requests_in(event_id)
  staying = requests.sum(it => if it.status is :confirmed(_) and not it.is_leaving(now) {
    it.power
  } else {
    0
  })

  asked = requests.sum(it => if it.status is :asked { it.power } else { 0 })
  max(0, event.target - staying - asked)
}

spec fn is_in_turn(db: State, line: [Offer]) -> Bool {
  every i in 0..line.size {
    every j in i..line.size {
      credit_behind(db, line[i].id) <= credit_behind(db, line[j].id)
    }
  }
}

spec fn credit_behind(db: State, item_id: Str) -> Int {
  item = db.items.row(item_id) else return 0
  turns.given_up(db, item.building_id)
}

spec fn are_shown_truly(db: State, listed: [Turn]) -> Bool {
  every turn in listed {
    every offer in turn.items {
      db.items.row(offer.id) is some(item)
        and offer.name == item.name
        and offer.power == item.power
        and offer.limit == item.limit
        and db.buildings.row(item.building_id)?.name == turn.building
        and turn.credit.units == (turns.given_up(db, item.building_id) + 1800) / 3600
    }
  }
}

// This doesn't use `rest`, so that a slip there is noticed.
spec fn was_lately_let_off(db: State, event_id: Str, item_id: Str, now: Moment) -> Bool {
  any request in db.requests_in(event_id) {
    request.item_id == item_id and match request.status {
      :withdrawn(step) => now < step.at + 1h
      :restored(off, on) => now < on.at + 1h or now < on.at + (on.at - off.at)
      else => false
    }
  }
}

spec fn names(listed: [Offer], item_id: Str) -> Bool {
  any it in listed { it.id == item_id }
}

spec fn offers(listed: [Turn]) -> [Offer] { listed.flat_map(turn => turn.items) }

spec fn is_in(db: State, item_id: Str, building_id: Str) -> Bool {
  db.items.row(item_id)?.building_id == building_id
}

spec fn are_as_listed(db: State, candidates: [Candidate]) -> Bool {
  every candidate in candidates {
    db.items.row(candidate.item_id) is some(item)
      and candidate.item == item.name
      and candidate.power == item.power
      and candidate.limit == item.limit
      and db.buildings.row(item.building_id)?.name == candidate.building
      and candidate.credit == turns.given_up(db, item.building_id)
  }
}

// ## From the candidates to the turns that show them

spec fn are_headed_as(listed: [Turn], candidates: [Candidate]) -> Bool {
  every turn in listed {
    every offer in turn.items {
      any it in candidates {
        offer == offer_of(it)
          and turn.building == it.building
          and turn.credit.units == (it.credit + 1800) / 3600
      }
    }
  }
}

proof fn shows_truly(db: State, candidates: [Candidate], listed: [Turn]) {
  require are_as_listed(db, candidates) and are_headed_as(listed, candidates)
  claim are_shown_truly(db, listed)
}

proof fn keeps_turns(db: State, candidates: [Candidate], line: [Offer]) {
  require are_as_listed(db, candidates) and proposal.is_in_turn(candidates)
  require identical(line, candidates.map(offer_of))
  claim is_in_turn(db, line)
}
