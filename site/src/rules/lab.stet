// The class's three filters, which run side by side.
import ./designs { Preset }
import ./filter { Filter }

pub table Stand | letter: Str | first_design: Preset {
  a             | "A"         | :upside_down
  b             | "B"         | :graded
  c             | "C"         | :pleated
}

pub type Lab { filters: List<Filter> } where filters.size == 3

pub fn Lab.new() -> Lab {
  Lab {
    filters: Stand.all.map(stand => {
      var filter = Filter(stand.first_design.design())
      filter.set_valve(:forward)
      filter
    }),
  }
}

pub fn Lab.filter(self, stand: Stand) -> read Filter { @filters[Int(stand)] }

pub fn Lab.tick(edit self) {
  for edit filter in @filters { filter.tick() }
}
