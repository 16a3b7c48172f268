// How near the running event is to its target.
import ../../share/units { Kilowatts, kw, kwh }
import ../../src/roll_call { RollCall }
import ./layout { percent }

pub view Progress(roll: RollCall) {
  (tally, target) = (roll.tally, roll.event.details.target)

  <div class="card stack dark progress">
    <dl class="stats">
      <div>
        <dt><span class="swatch confirmed"></span>"Confirmed off"</dt>
        <dd>{kw(tally.confirmed)}</dd>
        <dd>"of {kw(target)} needed"</dd>
      </div>
      <div>
        <dt><span class="swatch unanswered"></span>"Unanswered"</dt>
        <dd>{kw(tally.unanswered)}</dd>
        <dd>"Doesn't count until it's confirmed"</dd>
      </div>
      <div>
        <dt>"Shortfall"</dt>
        <dd class={if tally.shortfall > 0 { "danger" } else { "success" }}>
          {kw(tally.shortfall)}
        </dd>
        <dd>{outlook(roll)}</dd>
      </div>
      <div>
        <dt>"Leaving"</dt>
        <dd class.warning={roll.leaving > 0}>{kw(roll.leaving)}</dd>
        <dd>"Released, or due within 30 minutes"</dd>
      </div>
      <div>
        <dt>"Saved so far"</dt><dd>{kwh(roll.energy)}</dd><dd>"Credited when the event ends"</dd>
      </div>
    </dl>
    <Gauge target={target} confirmed={tally.confirmed} unanswered={tally.unanswered}/>
  </div>
}

fn outlook(roll: RollCall) -> Text {
  spare = roll.tally.confirmed - roll.event.details.target
  if spare > 0 { return "Target met, with {kw(spare)} to spare" }
  if spare == 0 { return "Target met" }
  if roll.tally.unasked > 0 { return "{kw(roll.tally.unasked)} of it not yet asked for" }
  "All of it has been asked for"
}

view Gauge(target: Kilowatts, confirmed: Kilowatts, unanswered: Kilowatts) {
  scale = max(target, confirmed + unanswered).units

  <div class="gauge" role="img" aria-label="{kw(confirmed)} confirmed of {kw(target)}">
    <div class="bar">
      <span class="confirmed" style.width="{percent(confirmed.units, scale)}%"></span>
      <span class="unanswered" style.width="{percent(unanswered.units, scale)}%"></span>
    </div>
    <div class="target" style.width="{percent(target.units, scale)}%">"Target"</div>
  </div>
}
