// The operator's part of the roll call: whom to ask next, and who hasn't answered.
import widgets/relative_time { RelativeTime }
import ../../share/units { Kilowatts, kw, kwh }
import ../../src/asking
import ../../src/plan { Plan, Turn, Unanswered }
import ../../src/roll_call { RollCall }
import ./layout { ItemText }

pub view OperatorDesk(roll: RollCall) {
  live fetched = Server.plan.next()

  some(next) = @fetched else return
  current = next else return

  <div class="columns desk">
    <Proposal roll={roll} next={current}/>
    <Waiting unanswered={current.unanswered}/>
  </div>
}

view Proposal(roll: RollCall, next: Plan) {
  live offers = next.proposed.flat_map(turn => turn.items)

  <section>
    <header>
      <hgroup><h2>"Ask next"</h2><p>"Whoever has given up the least goes first."</p></hgroup>
      if not @offers.is_empty() {
        <button class="primary" on.click={await Server.asking.ask(roll.event.id, @offers)}>
          "Ask for {@offers.size.with_noun("item", "items")}, {kw(total(next.proposed))}"
        </button>
      }
    </header>
    if next.lacking > 0 {
      <p class="alert danger">
        "If everything in line were confirmed, the campus would still be {kw(next.lacking)} short"
        if roll.leaving > 0 { " without the cuts that are leaving." } else { "." }
      </p>
    } else if roll.tally.confirmed - roll.leaving >= roll.event.details.target {
      <p class="empty">"The target is met, so nobody else needs to be asked."</p>
    } else if @offers.is_empty() {
      need = if roll.tally.shortfall > 0 { "the shortfall" } else { "the cuts that are leaving" }
      <p class="empty">
        "The unanswered requests would cover {need}. If one is taking too long, withdraw it."
      </p>
    } else if roll.leaving > 0 {
      <p class="alert warning">"This allows for the {kw(roll.leaving)} that's leaving."</p>
    }
    <div class="stack proposed"><Turns event_id={roll.event.id} turns={next.proposed}/></div>
    <Reserve title="Next in line" event_id={roll.event.id} turns={next.later}/>
    <Reserve
      title="Resting after being withdrawn or restored"
      event_id={roll.event.id}
      turns={next.resting}
    />
  </section>
}

fn total(turns: [Turn]) -> Kilowatts { turns.sum(turn => turn.items.sum(item => item.power)) }

view Reserve(title: Str, event_id: Str, turns: List<Turn>) {
  if turns.is_empty() { return }
  <details>
    <summary>"{title} ({kw(total(turns))})"</summary>
    <div class="stack"><Turns event_id={event_id} turns={turns}/></div>
  </details>
}

view Turns(event_id: Str, turns: List<Turn>) {
  for turn in turns {
    <div>
      <h3 class="turn-heading">
        "{turn.building} "<small>"{kwh(turn.credit)} given up so far"</small>
      </h3>
      <ul class="list">
        for item in turn.items {
          <li>
            <ItemText name={item.name} power={item.power} limit={item.limit}/>
            <button
              class="small"
              aria-label="Ask {turn.building} for {item.name}"
              on.click={await Server.asking.ask(event_id, [item])}
            >
              "Ask"
            </button>
          </li>
        }
      </ul>
    </div>
  }
}

view Waiting(unanswered: List<Unanswered>) {
  <section class="waiting">
    <hgroup><h2>"Unanswered"</h2><p>"The longest wait is at the top."</p></hgroup>
    if unanswered.is_empty() { <p class="empty">"Nobody owes an answer."</p> }
    <ul class="list">
      for waiting in unanswered key waiting.request.id {
        request = waiting.request
        <li>
          <ItemText name={request.item} power={request.power} limit={request.limit}>
            "{request.building} · "
            match waiting.stewards {
              some(names) => "{names}"
              none => <span class="badge warning">"No steward to answer"</span>
            }
            " · asked "
            <RelativeTime at={request.since} is_past={true}/>
          </ItemText>
          <button
            class="small"
            aria-label="Withdraw {request.item} in {request.building}"
            on.click={await Server.asking.withdraw(request.id)}
          >
            "Withdraw"
          </button>
        </li>
      }
    </ul>
  </section>
}
