// Draws the confirmed cuts over the length of an event, against the target as it changed.
import locale
import ../../share/units { Kilowatts, kw }
import ../../src/history { Summary }
import ../../src/timeline { Step }
import ./layout { percent }

pub view CutsChart(summary: Summary, steps: List<Step>, targets: List<Step>) {
  // An event that lasted no time has no steps.
  first_target = targets.first()?.power else summary.target
  changes = targets.filter(step => step.at > summary.started)
  top = max(targets.map(step => step.power).max() else first_target, summary.peak).units * 5 / 4

  <figure class="chart">
    <div class="plot">
      <svg
        viewBox="0 0 100 100"
        preserveAspectRatio="none"
        role="img"
        aria-label="Confirmed cuts over time, which peaked at {kw(summary.peak)}"
      >
        <polygon points="{line(summary, 0, steps, top)} 100.0,100.0"/>
        <polyline points={line(summary, first_target, changes, top)}/>
      </svg>
      <div class="target" style.height="{percent(first_target.units, top)}%">
        <span>"Target, {kw(first_target)}"</span>
      </div>
    </div>
    <figcaption>
      <span>{locale.date_time(summary.started, :month_and_day)}</span>
      <span class="wide-only">"Confirmed off over time"</span>
      <span>{locale.date_time(summary.started + summary.length, :month_and_day)}</span>
    </figcaption>
  </figure>
  if not changes.is_empty() {
    <p class="muted">
      <small>"The target changed {changes.map(describe).join(", and then ")}."</small>
    </p>
  }
}

fn describe(change: Step) -> Text {
  "to {kw(change.power)} at {locale.date_time(change.at, :month_and_day)}"
}

// The corners of a line that starts at the left edge and follows the steps to the right edge.
fn line(summary: Summary, first: Kilowatts, steps: [Step], top: Int) -> Text {
  var corners: List<(F64, Kilowatts)> = [(0.0, first)], power = first
  for step in steps {
    x = percent((step.at - summary.started).ms(), summary.length.ms())
    corners.extend([(x, power), (x, step.power)])
    power = step.power
  }

  corners.push((100.0, power))
  corners.map(((x, y)) => "{x.to_fixed(1)},{(100.0 - percent(y.units, top)).to_fixed(1)}").join(" ")
}
