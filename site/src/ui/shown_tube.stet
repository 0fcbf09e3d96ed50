// The one tube that a narrow window shows. At any width, the keyboard's cursor is in it.
import widgets/tabs
import ../rules/lab { Stand }
import ./painting

pub var stand = Stand.b

// A stroke mustn't go on in a tube that has slid out of sight.
pub fn show(chosen: Stand) {
  @stand = chosen
  painting.put_away()
}

pub view TubeTabs() {
  <tabs.Tabs
    id="filters"
    class="filter-tabs"
    aria-label="Filter to show"
    items={Stand.all}
    selected={@stand}
    on.select={show(value)}
  >
    view label(choice) { "Show {choice.letter}" }
  </tabs.Tabs>
}
