import random
import ../test_helpers/samples { is_maze_wall, maze_of, with_clay }
import ./designs { Preset }

// Returns each status that the trial goes through.
fn finish(edit trial: Trial) -> List<Status> {
  var seen: List<Status> = [trial.status()]
  while not trial.status().is_finished {
    trial.tick()
    if seen.last() != trial.status() { seen.push(trial.status()) }
  }

  seen
}

test "graded layers run clear and fill much of their depth, but upside down they hardly fill any" {
  set_time_limit(2m)
  var graded = Trial(Preset.graded.design()), upside_down = Trial(Preset.upside_down.design())
  expect finish(edit graded) == [:rinsing, :clear, :clogged]
  expect finish(edit upside_down).last() == :clogged
  expect graded.percent_used() > 30 and upside_down.percent_used() < 5
  expect graded.history.last() == graded.clear_ml()
}

test "an empty tube runs cloudy for 53 seconds, and an empty tank can't be poured again" {
  set_time_limit(2m)
  var trial = Trial(Preset.empty.design())
  expect finish(edit trial) == [:rinsing, :cloudy, :emptied]
  expect trial.history == List.filled(54, 0)
  trial.set_valve(:forward)
  expect trial.filter.flow.rate == 0
}

test "a backwash makes a trial unfair for good" {
  var trial = Trial(Preset.graded.design())
  trial.set_valve(:forward)
  expect trial.is_fair
  trial.set_valve(:reversed)
  expect trial.status() == :backwashing
  trial.set_valve(:forward)
  expect not trial.is_fair
}

test "a design that's painted before its first tick starts just as if it had been loaded" (
  strokes: List<(List<CellId>, Material)>,
) {
  var trial = Trial(Preset.graded.design())
  for (cells, material) in strokes { trial.paint(cells, material) }
  expect trial == Trial(trial.filter.bed.design())
}

fn bed_row(row: Int) -> List<CellId> {
  List.filled_by(24, column => CellId((12 + row) * 24 + column))
}

// The clear water of the score that a trial's next tick gives, if any.
fn scored_ml(trial: Trial) -> List<Int> {
  var later = copy trial
  if later.tick() is some(score) { [score.clear_ml] } else { [] }
}

// A trial that's stopped by a layer of clay after this many ticks.
fn stopped_after(ticks: Int) -> Trial {
  var trial = Trial(Preset.graded.design())
  for _ in 0..ticks { trial.tick() }
  trial.paint(bed_row(8), :clay)
  trial
}

test "a trial is scored once, and only if it was fair and has finished" {
  expect scored_ml(Trial(Preset.graded.design())) == [] and scored_ml(stopped_after(1)) == []
  expect scored_ml(stopped_after(0)) == [0] and scored_ml(stopped_after(0).ticked()) == []
}

test "a row or a diagonal of clay is sealed at once, and scores nothing" {
  is_diagonal = each(false, true)
  trial = Trial(with_clay(:sand, (column, row) => row == if is_diagonal { column } else { 10 }))
  expect trial.status().label == "Sealed by clay" and scored_ml(trial) == [0]
}

test "a row of clay with one gap pours for 16 seconds, and then it's clogged" {
  set_time_limit(2m)
  var trial = Trial(with_clay(:sand, (column, row) => row == 10 and column != 12))
  expect finish(edit trial) == [:rinsing, :clogged]
  expect trial.history.size - 1 == 16
}

test "a maze of cloth is too slow at once, and scores nothing" {
  trial = Trial(maze_of(:cloth))
  expect trial.filter.ml_per_second().to_fixed(2) == "0.10"
  expect trial.status().label == "Too slow" and scored_ml(trial) == [0]
}

test "a maze of sand is slow but runs, so it's clogged when it stops" {
  set_time_limit(3m)
  var trial = Trial(maze_of(:sand))
  expect trial.filter.ml_per_second().to_fixed(2) == "0.32"
  expect finish(edit trial) == [:rinsing, :clogged]
  expect trial.history.size - 1 == 202
}

test "clay seals a dirty bed, and a dot of water opens it again, but it isn't scored" {
  set_time_limit(2m)
  var trial = Trial(Preset.graded.design())
  for _ in 0..20 * ticks_per_second { trial.tick() }
  trial.paint(bed_row(10), :clay)
  expect trial.status() == :sealed and trial.percent_used() > 0 and scored_ml(trial) == []
  trial.paint([bed_row(10)[12]], :water)
  expect trial.status().label == "Running clear"
  expect finish(edit trial).last() == :clogged and not trial.is_scored and scored_ml(trial) == []
}

test "a filter that dirt has stopped is blamed on its design as it's painted now" {
  set_time_limit(2m)
  var trial = Trial(Preset.upside_down.design())
  expect finish(edit trial).last() == :clogged

  // These rows are under the crust and the dirty cloth, which stay as they are.
  for cell in 16 * 24..36 * 24 { trial.paint([cell], maze_of(:cloth)[cell]) }
  expect trial.status() == :too_slow
  trial.paint([bed_row(21)[0]], :clay)
  expect trial.status() == :sealed
  for row in 4..24 { trial.paint(bed_row(row), :gravel) }
  expect trial.status() == :clogged
}

test "a backwash or an empty tank comes before a seal" {
  set_time_limit(2m)
  var trial = Trial(Preset.empty.design())
  expect finish(edit trial).last() == :emptied
  trial.paint(bed_row(10), :clay)
  expect trial.status() == :emptied
  trial = Trial(trial.filter.bed.design())
  trial.set_valve(:reversed)
  expect trial.status() == :backwashing
  trial.set_valve(:forward)
  expect trial.status() == :sealed
}

// Wets each cell that's beside a wet one, from the surface on, until no more get wet.
fn wets_the_outlet(design: Design) -> Bool {
  var wet = List.filled_by(36 * 24, cell => cell < 24), before = List<Bool>()
  while wet != before {
    before = wet
    for cell in 24..36 * 24 {
      is_beside_wet = wet[cell - 24]
        or (cell < 35 * 24 and wet[cell + 24])
        or (cell % 24 > 0 and wet[cell - 1])
        or (cell % 24 < 23 and wet[cell + 1])
      if is_beside_wet and design[cell] != :clay { wet[cell] = true }
    }
  }

  wet[35 * 24..].has(true)
}

test "a spotless filter is never clogged, and is sealed just when clay leaves no way down" {
  set_time_limit(2m)
  var rng = random.new(1), seen = List<Status>()
  for round in 0..200 {
    // Two cells in five of clay often seal a bed, but only a maze is slow, if its walls are whole.
    trial = Trial(with_clay(:cloth, (column, row) => if round % 2 == 0 {
      rng.below(5) < 2
    } else {
      is_maze_wall(column, row) != (rng.below(60) == 0)
    }))

    expected: Status = if not wets_the_outlet(trial.filter.bed.design()) {
      :sealed
    } else if trial.filter.ml_per_second() < 0.2 {
      :too_slow
    } else {
      :rinsing
    }

    expect trial.status() == expected
    seen.push(expected)
  }

  expect seen.has(:sealed) and seen.has(:too_slow) and seen.has(:rinsing)
}

// Tick, clear mL and % full.
table finish_of(preset: Preset) -> (Int, Int, Int) {
  :graded      => (3498, 840, 37)
  :upside_down => (2802, 300, 3)
  :zigzag      => (3774, 380, 20)
  :pleated     => (2490, 480, 27)
  :all_sand    => (3816, 0, 8)
  :all_gravel  => (3287, 0, 20)
  :empty       => (3129, 0, 0)
}

test "each ready-made design finishes with the score that classes have saved for it" {
  set_time_limit(3m)
  preset = each(Preset.all)
  var trial = Trial(preset.design())
  _ = finish(edit trial)
  expect (trial.ticks_poured, trial.clear_ml(), trial.percent_used()) == finish_of(preset)
  (_, clear_ml, percent_used) = finish_of(preset)
  expect score_of(preset.design()) == Score { design: preset.design(), clear_ml, percent_used }
}

// Only a trial can make a score, so the board's tests get theirs here.
pub fn made_up_score(design: Design, clear_ml: Int, percent_used: Int) -> Score {
  Score { design, clear_ml, percent_used }
}
