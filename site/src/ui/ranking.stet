// The board, which ranks the class's results and is large enough for a projector.
import fields { Fields }
import icons { Icon }
import extra/data_table { column }
import widgets/dialog
import ../rules/board { Entry }
import ../rules/lab { Stand }
import ../rules/places
import ./saving
import ./session
import ./thumbnail { Thumbnail }

pub view BoardButton() {
  var is_open = false

  <button class="open-board" on.click={@is_open = true}>
    <Icon name={icons.trophy}/>"Class results"
  </button>
  if @is_open { <BoardDialog on.close={@is_open = false}/> }
}

// `position` is the result's among the standings.
data Row { position: Int, place: Int?, name: Text, clear_ml: Int?, percent_used: Int? }
Row is Fields

view BoardDialog(on.close) {
  live standings = places.rank(saving.class_board.entries)
  live rows = List.filled_by(@standings.size, position => {
    entry = @standings[position].entry
    Row {
      position,
      place: @standings[position].place,
      name: entry.name,
      clear_ml: entry.clear_ml,
      percent_used: entry.percent_used,
    }
  })

  live columns = [
    column("place", "Place", sortable: false, width: 70, cell_class: "place"),
    column("layers", "Layers", width: 80, cell_class: "layers", has_data: false),
    column("name", "Design", sortable: false, cell_class: "name"),
    column("clear_ml", "Clear mL", sortable: false, width: 130, cell_class: "clear"),
    column("percent_used", "% full", sortable: false, width: 90, cell_class: "full"),
    column("tubes", "Put in tube", width: 170, cell_class: "tubes", has_data: false),
  ]
  live table = data_table.table(@rows, row => row.name, @columns, is_paged: false)

  <dialog.Dialog class="board" aria-labelledby="board-title" on.close={on.close()}>
    <header>
      <h2 id="board-title">"Class results"</h2>
      <button class="ghost icon" aria-label="Close the results" on.click={on.close()}>
        <Icon name={icons.x}/>
      </button>
    </header>
    <data_table.Table
      table={@table}
      label="The board"
      empty="No results yet. A design is scored when its filter clogs or its tank runs out."
      cards={false}
      class="standings"
    >
      view cell(row, field) {
        entry = @standings.get(row.position)?.entry else return
        match field {
          "layers" => <Thumbnail design={entry.design} name={entry.name}/>
          "tubes" => <Tubes entry={entry}/>
          else => "{@table.cell_text(row, field)}"
        }
      }
    </data_table.Table>
  </dialog.Dialog>
}

view Tubes(entry: Entry) {
  for reading in session.readings {
    <button
      class="tube stand-{reading.stand.name}"
      aria-label="Put {entry.name} in tube {reading.stand.letter}"
      aria-current={reading.design == entry.design}
      on.click={session.send(:load(reading.stand, entry.design))}
    >
      {reading.stand.letter}
    </button>
  }
}
