import ./designs { preset_of }

fn run(edit lab: Lab, seconds: Int) {
  for _ in 0..seconds * ticks_per_second { lab.tick() }
}

test "left alone, the lab scores its designs, backwashes them, and tries three more" {
  set_time_limit(3m)
  var lab = Lab()
  run(edit lab, 70)
  expect lab.scores.size == 3 and lab.trial(:b).status() == :backwashing
  run(edit lab, 20)
  presets = Stand.all.filter_map(stand => preset_of(lab.filter(stand).bed.design()))
  expect presets == [:all_gravel, :zigzag, :all_sand]
}

test "once someone has taken over, the filters wait for them" {
  set_time_limit(3m)
  var lab = Lab()
  lab.obey(:start_over)
  run(edit lab, 70)
  expect lab.trial(:b).status() == :clogged
  lab.obey(:toggle_demo)
  run(edit lab, 5)
  expect lab.trial(:b).status() == :backwashing
}

type Nudge = backwash | pour | daub(Stand, CellId, Material) | lay(Stand, grid.Row, Material)
type Nudges = List<Nudge> where it.size <= 8

test "whatever is done to it, a tick moves no speck out of a cell that it doesn't fit" (
  nudges: Nudges,
) {
  set_time_limit(3m)
  var lab = Lab()
  run(edit lab, 2)
  for nudge in nudges {
    lab.obey(match nudge {
      :backwash => :set_valve(:reversed)
      :pour => :set_valve(:forward)
      :daub(stand, cell, material) => :paint(stand, [cell], material)
      :lay(stand, row, material) =>
        :paint(stand, List.filled_by(24, column => row * 24 + column), material)
    })

    before = wedged_specks(lab)
    lab.tick()
    expect wedged_specks(lab) == before

    // Pores only change on every sixth tick, so the one that's checked is never one of those.
    for _ in 0..11 { lab.tick() }
  }
}

fn wedged_specks(lab: Lab) -> List<Int> {
  Stand.all.map(stand => {
    bed = lab.filter(stand).bed
    Int(bed.suspended.count(speck => bed.cells[speck.cell()].pore() < speck.grade.diameter))
  })
}
