test "at 60 frames a second each frame gets one tick, though it's a millisecond early or late" {
  var pace = Pace(0.0)
  for frame in 1..=600 {
    jitter = if frame % 2 == 0 { 1.0 } else { -1.0 }
    expect pace.ticks_for_frame(F64(frame) * 1000.0 / 60.0 + jitter, 1.0) == 1
  }
}

test "a long gap counts as a tenth of a second, and time that's paused isn't made up" {
  var pace = Pace(0.0)
  expect pace.ticks_for_frame(60_000.0, 1.0) == 6
  expect pace.ticks_for_frame(60_050.0, 0.0) == 0
  expect pace.ticks_for_frame(60_100.0, 4.0) == 12
}
