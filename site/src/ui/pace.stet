// Turns the time between frames into whole ticks of the lab's clock.
import ../rules/drift { ticks_per_second }

// A hidden tab gets no frames, so the gap is limited.
const most_ms_between_frames = 100.0

// At 60 or 120 frames a second, each frame is due a whole tick or a half. Starting from a quarter
// keeps the sum away from whole numbers, where a frame that's a little early would get no tick and
// the next would get two.
const first_ticks_due = 0.25

// Times are in milliseconds.
pub type Pace { last_frame: F64, ticks_due: F64 = first_ticks_due }

pub fn Pace.new(first_frame: F64) -> Pace { Pace { last_frame: first_frame } }

pub fn Pace.ticks_for_frame(edit self, now: F64, speed: F64) -> Int {
  @ticks_due += min(now - @last_frame, most_ms_between_frames) / 1000.0 * ticks_per_second * speed
  @last_frame = now
  ticks = @ticks_due.to_int_clamped()
  @ticks_due -= F64(ticks)
  ticks
}
