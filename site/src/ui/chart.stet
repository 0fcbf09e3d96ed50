// Charts the clear water of the trials that are running.
import ../rules/filter { tank_ml }
import ../rules/lab { Stand }
import ./session

const chart_width = 215.0
const chart_height = 80.0

pub view Chart() {
  // The chart grows by half a minute at a time.
  live longest = session.readings.map(reading => reading.history.size - 1).max() else 0
  live seconds = max(@longest.ceil_div(30), 2) * 30

  <section>
    <h2>"Clear water so far"</h2>
    <svg
      class="chart"
      viewBox="-44 -6 262 100"
      role="img"
      aria-label="A chart of each filter's clear water over time"
    >
      for ml in [0, tank_ml / 3, tank_ml * 2 / 3, tank_ml] {
        <line x2={chart_width} y1={height_of(ml)} y2={height_of(ml)}/>
        <text x="-4" y={height_of(ml) + 3.0}>"{ml} mL"</text>
      }
      <text x={chart_width} y={chart_height + 12.0}>"{@seconds} seconds"</text>
      for reading in session.readings {
        <polyline class="stand-{reading.stand.name}" points={points_of(reading.history, @seconds)}/>
      }
    </svg>
    <ul class="hint key lines" aria-label="Key to the chart">
      for stand in Stand.all {
        <li class="stand-{stand.name}">
          <svg viewBox="-2 -4 26 8" aria-hidden="true"><line x2="22"/></svg>
          <b>{stand.letter}</b>
        </li>
      }
    </ul>
  </section>
}

fn height_of(ml: Int) -> F64 { chart_height * (1.0 - F64(ml) / tank_ml) }

fn points_of(history: [Int], seconds: Int) -> Text {
  points = List.filled_by(history.size, second => {
    x = chart_width * F64(second) / F64(seconds)
    "{x.to_fixed(1)},{height_of(history[second]).to_fixed(1)}"
  })

  points.join(" ")
}

expect points_of([0, 750, 1500], 2) == "0.0,80.0 107.5,40.0 215.0,0.0"
