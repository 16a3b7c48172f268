// Draws the confirmed cuts over the length of an event, against its final target.
import locale
import ../../share/units { kw }
import ../../src/history { Summary }
import ../../src/timeline { Step }
import ./layout { percent }

pub view CutsChart(summary: Summary, steps: List<Step>) {
  top = max(summary.target, summary.peak).units * 5 / 4

  <figure class="chart">
    <div class="plot">
      <svg
        viewBox="0 0 100 100"
        preserveAspectRatio="none"
        role="img"
        aria-label="Confirmed cuts over time, which peaked at {kw(summary.peak)}"
      >
        <polygon points={outline(summary, steps, top)}/>
      </svg>
      <div class="target" style.height="{percent(summary.target.units, top)}%">
        <span>"Target, {kw(summary.target)}"</span>
      </div>
    </div>
    <figcaption>
      <span>{locale.date_time(summary.started, :month_and_day)}</span>
      <span class="wide-only">"Confirmed off over time"</span>
      <span>{locale.date_time(summary.started + summary.length, :month_and_day)}</span>
    </figcaption>
  </figure>
}

fn outline(summary: Summary, steps: [Step], top: Int) -> Text {
  var corners: List<(F64, F64)> = [(0.0, 0.0)], height = 0.0
  for step in steps {
    x = percent((step.at - summary.started).ms(), summary.length.ms())
    corners.push((x, height))
    height = percent(step.power.units, top)
    corners.push((x, height))
  }

  corners.extend([(100.0, height), (100.0, 0.0)])
  corners.map(((x, y)) => "{x.to_fixed(1)},{(100.0 - y).to_fixed(1)}").join(" ")
}
