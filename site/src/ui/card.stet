// The card under a filter, which has its design, its state and its count of specks.
import extra/data_table { column }
import widgets/menus
import ../rules/designs { Preset, preset_of }
import ../saving/saved_board
import ./reading { Count, Reading }
import ./session

pub view Card(reading: Reading) {
  live preset = preset_of(reading.design)
  live name = saved_board.current.name_of(reading.design) else "Your design"

  <section
    class="filter-card stand-{reading.stand.name}"
    aria-label="Filter {reading.stand.letter}"
  >
    <header>
      <b class="letter">{reading.stand.letter}</b>
      <menus.Select aria-label="Design of filter {reading.stand.letter}" class="small">
        view label() {
          <span class="design-name" class.long={@name.char_count() > 14}>{@name}</span>
        }
        for choice in Preset.all {
          <menus.Option
            selected={@preset == choice}
            on.click={session.send(:load(reading.stand, choice.design()))}
          >
            {choice.label}
          </menus.Option>
        }
      </menus.Select>
      <span class="state is-{reading.status.name}">{reading.status.label}</span>
    </header>
    <Counts counts={reading.counts} label="Specks in filter {reading.stand.letter}"/>
  </section>
}

view Counts(counts: List<Count>, label: Str) {
  live columns = [
    column("grade", "Specks", sortable: false),
    column("poured", "Poured", sortable: false),
    column("suspended", "Suspended", sortable: false),
    column("trapped", "Trapped", sortable: false),
    column("through", "Through", sortable: false),
    column("washed_out", "Washed", sortable: false),
  ]
  live table = data_table.table(counts, count => count.grade.name, @columns)

  <data_table.Table table={@table} label={label} cards={false} class="counts">
    view cell(count, field) {
      if field == "grade" {
        <span class="speck {count.grade.name}">{count.grade.label}</span>
      } else {
        "{@table.cell_text(count, field)}"
      }
    }
  </data_table.Table>
}
