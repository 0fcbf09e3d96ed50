import ./designs { Preset }

// A trial that's stopped by a layer of clay after this many ticks.
fn stopped_after(ticks: Int) -> Trial {
  var trial = Trial(Preset.graded.design())
  for _ in 0..ticks { trial.tick() }
  trial.paint(List.filled_by(24, column => 480 + column), :clay)
  trial
}

test "a design is scored once, and only if its trial was fair and has finished" {
  var scores = List<Score>()
  record(edit scores, Trial(Preset.graded.design()))
  record(edit scores, stopped_after(1))
  expect scores.is_empty()
  for _ in 0..2 { record(edit scores, stopped_after(0)) }
  expect scores.map(score => "{score.name}: {score.clear_ml}") == ["Your design 1: 0"]
}
