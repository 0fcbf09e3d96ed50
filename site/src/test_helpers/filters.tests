// Helpers for the tests that run one filter by itself.
import ../rules/bed { Design }
import ../rules/drift { ticks_per_second }
import ../rules/filter { Filter }
import ../rules/flow { Valve }

pub fn run(edit filter: Filter, valve: Valve, seconds: Int) {
  filter.set_valve(valve)
  for _ in 0..seconds * ticks_per_second { filter.tick() }
}

pub fn poured(design: Design, seconds: Int) -> Filter {
  var filter = Filter(design)
  run(edit filter, :forward, seconds)
  filter
}
