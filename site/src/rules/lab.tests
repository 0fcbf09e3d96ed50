import random
import ../test_helpers/samples { bed_of }
import ./designs { Preset, preset_of }

// Returns the scores that were given meanwhile.
fn run(edit lab: Lab, seconds: Int) -> ignorable List<Score> {
  var scores = List<Score>()
  for _ in 0..seconds * ticks_per_second { scores.append(lab.tick()) }
  scores
}

test "left alone, the lab scores its designs, backwashes them, and tries three more" {
  set_time_limit(3m)
  var lab = Lab()
  scores = run(edit lab, 70)
  expect scores.size == 3 and lab.trial(:b).status() == :backwashing
  run(edit lab, 20)
  presets = Stand.all.filter_map(stand => preset_of(lab.filter(stand).bed.design()))
  expect presets == [:all_gravel, :zigzag, :all_sand]
}

test "left alone again, the lab goes on testing a painted design, and moves on from the others" {
  set_time_limit(3m)
  var lab = Lab()
  lab.obey(:paint(:b, [grid.cell_at(3, 20)], :clay))
  painted = lab.filter(:b).bed.design()
  lab.obey(:toggle_demo)
  run(edit lab, 100)
  expect preset_of(lab.filter(:a).bed.design()) == :all_gravel
  expect lab.filter(:b).bed.design() == painted and lab.trial(:b).is_fair
}

test "once someone has taken over, the filters wait for them" {
  set_time_limit(3m)
  var lab = Lab()
  lab.obey(:start_over)
  run(edit lab, 70)
  expect lab.trial(:b).status() == :clogged
  lab.obey(:toggle_demo)
  run(edit lab, 5)
  expect lab.trial(:b).status() == :backwashing
}

type Nudge = backwash | pour | daub(Stand, CellId, Material) | lay(Stand, grid.Row, Material)
type Nudges = List<Nudge> where it.size <= 8

test "whatever is done to it, a tick moves no speck out of a cell that it doesn't fit" (
  nudges: Nudges,
) {
  set_time_limit(3m)
  var lab = Lab()
  run(edit lab, 2)
  for nudge in nudges {
    lab.obey(match nudge {
      :backwash => :set_valve(:reversed)
      :pour => :set_valve(:forward)
      :daub(stand, cell, material) => :paint(stand, [cell], material)
      :lay(stand, row, material) =>
        :paint(stand, List.filled_by(24, column => row * 24 + column), material)
    })

    before = wedged_specks(lab)
    lab.tick()
    expect wedged_specks(lab) == before

    // Pores only change on every sixth tick, so the one that's checked is never one of those.
    for _ in 0..11 { lab.tick() }
  }
}

fn wedged_specks(lab: Lab) -> List<Int> {
  Stand.all.map(stand => {
    bed = lab.filter(stand).bed
    Int(bed.suspended.count(speck => bed.cells[speck.cell()].pore() < speck.grade.diameter))
  })
}

// The lab with this design in tube A, and nothing but clay in the other two.
fn lab_with(design: Design) -> Lab {
  var lab = Lab()
  for stand in Stand.all { lab.obey(:load(stand, sealed)) }
  lab.obey(:load(:a, design))
  lab
}

const sealed: Design = Preset.all_sand.design().map(it => if it == :sand { :clay } else { it })

fn finish(edit lab: Lab, stand: Stand) -> List<Score> {
  var scores = List<Score>()
  while not lab.trial(stand).status().is_finished { scores.append(lab.tick()) }
  scores
}

fn figures_of(scores: [Score], design: Design) -> List<(Int, Int)> {
  scores.filter(it => it.design == design).map(it => (it.clear_ml, it.percent_used))
}

test "a trial is scored even if it's backwashed as soon as it has finished" {
  set_time_limit(3m)
  var lab = lab_with(Preset.pleated.design())
  var scores = finish(edit lab, :a)
  lab.obey(:set_valve(:reversed))
  scores.append(run(edit lab, 2))
  expect figures_of(scores, Preset.pleated.design()) == [(480, 27)]
}

test "a score doesn't depend on how long the clogged filter is left standing" {
  set_time_limit(3m)
  var lab = lab_with(Preset.pleated.design())
  var scores = finish(edit lab, :a)
  scores.append(run(edit lab, 15))
  expect lab.trial(:a).percent_used() == 28
  expect figures_of(scores, Preset.pleated.design()) == [(480, 27)]
}

test "a sealed design that's opened after its trial began isn't fair" {
  var lab = lab_with(Preset.pleated.design())
  top_row = List.filled_by(24, column => grid.cell_at(column, 12))
  lab.obey(:paint(:a, top_row, :clay))
  run(edit lab, 1)
  expect lab.trial(:a).is_fair
  lab.obey(:paint(:a, top_row, :gravel))
  expect not lab.trial(:a).is_fair
}

test "a design gets the same score in any tube, whenever it starts and whatever goes on beside it" {
  set_time_limit(3m)
  (stand, beside, delay) =
    each((Stand.a, Stand.b, 1), (Stand.b, Stand.c, 34), (Stand.c, Stand.a, 59))
  var lab = Lab(), scores = List<Score>()
  for _ in 0..delay { lab.tick() }
  lab.obey(:load(stand, Preset.zigzag.design()))
  for second in 0..66 {
    lab.obey(:paint(beside, [grid.cell_at(second % 24, 20)], :water))
    lab.obey(:set_valve(:forward))
    for _ in 0..61 { scores.append(lab.tick()) }
  }

  expect figures_of(scores, Preset.zigzag.design()) == [(380, 20)]
}

test "a stroke is one step, and paint that changes no layer is none" {
  var lab = Lab()
  first = lab.designs()
  lab.obey(:paint(:b, [grid.cell_at(3, 5)], :water))
  expect not lab.history.can_undo()
  for column in 0..3 { lab.obey(:paint(:b, [grid.cell_at(column, 20)], :clay)) }
  second = lab.designs()
  lab.obey(:begin_stroke)
  lab.obey(:paint(:b, [grid.cell_at(9, 20)], :clay))
  for (command, designs) in [
    (Command.undo, second),
    (Command.undo, first),
    (Command.undo, first),
    (Command.redo, second),
  ] {
    lab.obey(command)
    expect lab.designs() == designs
  }
}

test "a design that's painted in a tube gets the same score there as out of sight" {
  set_time_limit(3m)
  seed = each(0..3)
  var rng = random.new(u64(seed)), lab = lab_with(Preset.graded.design())
  bands = List.filled_by(24, band => Material.all[min(band / 4 + rng.below(2), 4)])
  design =
    bed_of((_, row) => if rng.below(8) == 0 { Material.all[rng.below(7)] } else { bands[row] })
  for cell in 12 * 24..36 * 24 { lab.obey(:paint(:a, [cell], design[cell])) }
  expect finish(edit lab, :a).filter(it => it.design == design) == [trial.score_of(design)]
}
