// A click on a list or a dialog may uncover the picture, which then gets the rest of a double
// click. A pointer's press has no count of clicks, so this goes by when and where it comes.
import browser

const most_ms_apart = 500.0

// How far a hand may slip between two clicks, in pixels.
const mouse_slip = 6.0
const finger_slip = 24.0

data Click { x: F64, y: F64, time: F64 }

// The latest click, unless it was aimed at the picture.
var elsewhere: Click? = none

// Call this for every release on the page.
pub fn note_release(event: PointerEvent) {
  target = browser.event_of(event.handle)?.target
  if target?.as<HTMLCanvasElement>() is none { @elsewhere = click_of(event) }
}

// Call this once for each press on the picture.
pub fn is_aimed(press: PointerEvent) -> Bool {
  before = @elsewhere.take() else return true
  slip = if press.touch or press.pen { finger_slip } else { mouse_slip }
  has_moved = max((press.client_x - before.x).abs(), (press.client_y - before.y).abs()) > slip
  if has_moved or press.time_stamp - before.time > most_ms_apart { return true }

  // A third click may follow.
  @elsewhere = click_of(press)
  false
}

fn click_of(event: PointerEvent) -> Click {
  Click { x: event.client_x, y: event.client_y, time: event.time_stamp }
}
