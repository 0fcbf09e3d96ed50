// Compares the designs: a chart of the trials that are running, and a table of the finished ones.
import fields { Fields }
import extra/data_table { column }
import ../rules/filter { tank_ml }
import ../rules/lab { Stand }
import ./saving
import ./session

const chart_width = 215.0
const chart_height = 80.0

pub view Chart() {
  // The chart grows by half a minute at a time.
  live longest = session.readings.map(reading => reading.history.size - 1).max() else 0
  live seconds = max(@longest.ceil_div(30), 2) * 30

  <section>
    <h2>"Clear water so far"</h2>
    <svg
      class="chart"
      viewBox="-44 -6 262 100"
      role="img"
      aria-label="A chart of each filter's clear water over time"
    >
      for ml in [0, tank_ml / 3, tank_ml * 2 / 3, tank_ml] {
        <line x2={chart_width} y1={height_of(ml)} y2={height_of(ml)}/>
        <text x="-4" y={height_of(ml) + 3.0}>"{ml} mL"</text>
      }
      <text x={chart_width} y={chart_height + 12.0}>"{@seconds} seconds"</text>
      for reading in session.readings {
        <polyline class="stand-{reading.stand.name}" points={points_of(reading.history, @seconds)}/>
      }
    </svg>
    <ul class="hint key lines" aria-label="Key to the chart">
      for stand in Stand.all {
        <li class="stand-{stand.name}">
          <svg viewBox="-2 -4 26 8" aria-hidden="true"><line x2="22"/></svg>
          <b>{stand.letter}</b>
        </li>
      }
    </ul>
  </section>
}

fn height_of(ml: Int) -> F64 { chart_height * (1.0 - F64(ml) / tank_ml) }

fn points_of(history: [Int], seconds: Int) -> Text {
  points = List.filled_by(history.size, second => {
    x = chart_width * F64(second) / F64(seconds)
    "{x.to_fixed(1)},{height_of(history[second]).to_fixed(1)}"
  })

  points.join(" ")
}

expect points_of([0, 750, 1500], 2) == "0.0,80.0 107.5,40.0 215.0,0.0"

data Row { name: Text, clear_ml: Int?, percent_used: Int? }
Row is Fields

pub view Scores() {
  live rows = saving.class_board.entries.map(entry => Row {
    name: entry.name,
    clear_ml: entry.clear_ml,
    percent_used: entry.percent_used,
  })

  live columns = [
    column("name", "Design", width: 104),
    column("clear_ml", "Clear mL", width: 80),
    column("percent_used", "% full", width: 60),
  ]
  live table =
    data_table.table(@rows, row => row.name, @columns, default_sort: "-clear_ml", is_paged: false)

  <section>
    <h2>"Class results"</h2>
    if @rows.is_empty() {
      <p class="hint">"A design is scored when its filter clogs or its tank runs out."</p>
    } else {
      <data_table.Table
        table={@table}
        label="Class results"
        cards={false}
        class="counts scores"
        style.max-height="12rem"
      >
        view cell(row, field) {
          if field == "name" {
            <button
              class="link"
              data-tip="Put this design in filter B"
              on.click={bring_back(row.name)}
            >
              {row.name}
            </button>
          } else if field == "clear_ml" and row.clear_ml is none {
            "Testing…"
          } else {
            "{@table.cell_text(row, field)}"
          }
        }
      </data_table.Table>
    }
    <button class="ghost small new-class" on.click={session.start_new_class()}>"New class…"</button>
  </section>
}

fn bring_back(name: Str) {
  entry = saving.class_board.entries.first_where(it => it.name == name) else return
  session.send(:load(:b, entry.design))
}
