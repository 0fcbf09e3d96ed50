// The side panel's short list of the class's results.
import fields { Fields }
import extra/data_table { column }
import ../saving/saved_board
import ./new_class { NewClassButton }
import ./session

data Row { name: Text, clear_ml: Int?, percent_used: Int? }
Row is Fields

pub view ScoreList() {
  live rows = saved_board.current.entries.map(entry => Row {
    name: entry.name,
    clear_ml: entry.clear_ml,
    percent_used: entry.percent_used,
  })

  live columns = [
    column("name", "Design", width: 104),
    column("clear_ml", "Clear mL", width: 80),
    column("percent_used", "% full", width: 60),
  ]
  live table =
    data_table.table(@rows, row => row.name, @columns, default_sort: "-clear_ml", is_paged: false)

  <section>
    <h2>"Class results"</h2>
    if @rows.is_empty() {
      <p class="hint">"A design is scored when its filter clogs or its tank runs out."</p>
    } else {
      <data_table.Table
        table={@table}
        label="Class results"
        cards={false}
        class="counts scores"
        style.max-height="12rem"
      >
        view cell(row, field) {
          if field == "name" {
            <button
              class="link"
              data-tip="Put this design in filter B"
              on.click={bring_back(row.name)}
            >
              {row.name}
            </button>
          } else if field == "clear_ml" and row.clear_ml is none {
            "Testing…"
          } else {
            "{@table.cell_text(row, field)}"
          }
        }
      </data_table.Table>
    }
    <NewClassButton/>
  </section>
}

fn bring_back(name: Str) {
  entry = saved_board.current.entries.first_where(it => it.name == name) else return
  session.send(:load(:b, entry.design))
}
