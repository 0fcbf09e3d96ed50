import ./designs { Preset }

// Returns each status that the trial goes through.
fn finish(edit trial: Trial) -> List<Status> {
  var seen: List<Status> = [trial.status()]
  while not trial.status().is_finished {
    trial.tick()
    if seen.last() != trial.status() { seen.push(trial.status()) }
  }

  seen
}

test "graded layers run clear and fill much of their depth, but upside down they hardly fill any" {
  set_time_limit(2m)
  var graded = Trial(Preset.graded.design()), upside_down = Trial(Preset.upside_down.design())
  expect finish(edit graded) == [:rinsing, :clear, :clogged]
  expect finish(edit upside_down).last() == :clogged
  expect graded.percent_used() > 30 and upside_down.percent_used() < 5
  expect graded.history.last() == graded.clear_ml()
}

test "an empty tube runs cloudy for 53 seconds, and an empty tank can't be poured again" {
  set_time_limit(2m)
  var trial = Trial(Preset.empty.design())
  expect finish(edit trial) == [:rinsing, :cloudy, :emptied]
  expect trial.history == List.filled(54, 0)
  trial.set_valve(:forward)
  expect trial.filter.flow.rate == 0
}

test "a backwash makes a trial unfair for good" {
  var trial = Trial(Preset.graded.design())
  trial.set_valve(:forward)
  expect trial.is_fair
  trial.set_valve(:reversed)
  expect trial.status() == :backwashing
  trial.set_valve(:forward)
  expect not trial.is_fair
}

test "a design that's painted before its first tick starts just as if it had been loaded" (
  strokes: List<(List<CellId>, Material)>,
) {
  var trial = Trial(Preset.graded.design())
  for (cells, material) in strokes { trial.paint(cells, material) }
  expect trial == Trial(trial.filter.bed.design())
}
