// Tests of painting and looking with only a keyboard.
import test_tabs { BrowserTab, css, wait }
import ./using { open_page }

with test_tabs

// Presses Tab until the picture has the focus.
fn tab_to_picture(tab: BrowserTab) {
  tab.focus("Run by itself")
  for _ in 0..3 {
    if not tab.is_focused(css("canvas")) { tab.press("tab") }
  }

  expect tab.is_focused(css("canvas"))
}

fn caption_after(tab: BrowserTab, keys: [Str]) -> Text {
  for key in keys { tab.press(key) }
  wait(300ms)
  tab.texts(css(".caption"))[0]
}

test "the keyboard can paint a cell, and hold the magnifier over it" {
  set_time_limit(2m)
  tab = open_page()
  for button in ["Pause", "New trial", "Cloth", "Dot"] { tab.press_in(button, "enter") }
  tab_to_picture(tab)
  for key in ["down", "enter", "left"] { tab.press(key) }
  tab.press_in("Magnifier", "enter")
  tab_to_picture(tab)
  expect caption_after(tab, []).starts_with("Gravel, 0% full.")
  expect caption_after(tab, ["enter"]).starts_with("Gravel, 0% full.")
  expect caption_after(tab, ["right"]).starts_with("Cloth, 0% full. Its pores are 80 µm")
  expect caption_after(tab, ["up", "up"]) == "Open water"
}
