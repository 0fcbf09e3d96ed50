// Shows the board of the class's results, large enough for a projector.
import fields { Fields }
import icons { Icon }
import extra/data_table { column }
import widgets/dialog
import ../rules/board { Entry }
import ../rules/designs { preset_of }
import ../rules/inbox { Report }
import ../rules/ranking
import ../saving/classes { class_var }
import ../saving/saved_board
import ./adding { AddDialog, Reports }
import ./background_trials
import ./copying { CodeDialog }
import ./removing { RemovalNotice, RemoveButton }
import ./renaming { RenameDialog }
import ./session
import ./thumbnail { Thumbnail }

var is_open = false

pub view BoardButton() {
  <button class="open-board" on.click={@is_open = true}>
    <Icon name={icons.trophy}/>"Class results"
  </button>
}

pub view BoardIfOpen() {
  if @is_open { <BoardDialog on.close={close()}/> }
}

fn close() {
  @is_open = false
  removing.forget_outcome()
}

// `index` is the result's in the board. `id` spells its design, by which its row keeps the focus as
// it's renamed or moves, or as others are removed.
data Row { id: Text, index: Int, place: Int?, name: Text, clear_ml: Int?, percent_used: Int? }
Row is Fields

view BoardDialog(on.close) {
  live renaming = class_var<Entry?>(none)
  live reports = class_var<List<Report>>([])
  var is_adding = false

  fn report(given: List<Report>) {
    @reports.set(given)
    @is_adding = false
  }

  live rows = ranking.rank(saved_board.current.entries).map(standing => Row {
    id: standing.entry.design.map(material => "{Int(material)}").join(""),
    index: saved_board.current.find(standing.entry.design) else panic("it came from the board"),
    place: standing.place,
    name: standing.entry.name,
    clear_ml: standing.entry.clear_ml,
    percent_used: standing.entry.percent_used,
  })

  live columns = [
    column("place", "Place", sortable: false, width: 70, cell_class: "place"),
    column("layers", "Layers", width: 80, cell_class: "layers", has_data: false),
    column("name", "Design", sortable: false, cell_class: "name"),
    column("clear_ml", "Clear mL", sortable: false, width: 110, cell_class: "clear"),
    column("percent_used", "% full", sortable: false, width: 80, cell_class: "full"),
    column("tubes", "Put in tube", width: 170, cell_class: "tubes", has_data: false),
    column("more", "Code and name", width: 225, cell_class: "more", has_data: false),
    column("remove", "Take off", width: 110, cell_class: "remove", has_data: false),
  ]
  live table = data_table.table(@rows, row => row.id, @columns, is_paged: false)

  <dialog.Dialog class="board" aria-labelledby="board-title" on.close={on.close()}>
    <header>
      <h2 id="board-title">"Class results"</h2>
      if background_trials.count_waiting > 0 {
        <p class="muted to-test">"{background_trials.count_waiting} to test"</p>
      }
      <button class="primary" on.click={@is_adding = true}>"Add designs…"</button>
      <button class="ghost icon" aria-label="Close the results" on.click={on.close()}>
        <Icon name={icons.x}/>
      </button>
    </header>
    <div role="status">
      if not @reports.value.is_empty() {
        <Reports reports={@reports.value} on.close={@reports.set([])}/>
      }
      <RemovalNotice/>
    </div>
    <data_table.Table
      table={@table}
      label="The board"
      empty="No results yet. A design is scored when its filter clogs or its tank runs out."
      cards={false}
      class="standings"
    >
      view cell(row, field) {
        entry = saved_board.current.entries.get(row.index) else return
        match field {
          "layers" => <Thumbnail design={entry.design} name={entry.name}/>
          "clear_ml" if entry.is_waiting() => <span class="testing">"Testing…"</span>
          "tubes" => <Tubes entry={entry}/>
          "more" => {
            <button aria-label="Copy code of {entry.name}" on.click={copying.copy_code(entry)}>
              "Copy code"
            </button>
            if preset_of(entry.design) is none {
              <button aria-label="Rename {entry.name}" on.click={@renaming.set(entry)}>
                "Rename"
              </button>
            }
          }
          "remove" => <RemoveButton entry={entry}/>
          else => "{@table.cell_text(row, field)}"
        }
      }
    </data_table.Table>
    if @renaming.value is some(entry) {
      <RenameDialog entry={entry} on.close={@renaming.set(none)}/>
    }
    <CodeDialog/>
    if @is_adding {
      <AddDialog on.close={@is_adding = false} on.report={report(value)}/>
    }
  </dialog.Dialog>
}

view Tubes(entry: Entry) {
  for reading in session.readings {
    <button
      class="tube stand-{reading.stand.name}"
      aria-label="Put {entry.name} in tube {reading.stand.letter}"
      aria-current={reading.design == entry.design}
      on.click={session.send(:load(reading.stand, entry.design))}
    >
      {reading.stand.letter}
    </button>
  }
}
