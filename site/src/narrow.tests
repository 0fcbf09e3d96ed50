// Tests of a window that only has room for one tube.
import random
import test_tabs { BrowserTab, css, wait }
import ./rules/lab { Stand }
import ./test_helpers/bench { paint_at, point_at }
import ./test_helpers/opening { open_class }

with test_tabs

// The tube of the chosen tab, which the picture and the card have to be of too.
fn tube_shown(tab: BrowserTab) -> Stand {
  [chosen] = tab.texts(css("[role=tab][aria-selected=true]")) else panic("one tab is chosen")
  stand = Stand.all.first_where(it => chosen == "Show {it.letter}") else panic("it has a letter")
  expect tab.texts(css(".letter")) == [stand.letter]
  picture = tab.bounding_box(css("canvas"))
  expect (picture.x + picture.width / 3.0 * F64(Int(stand))).abs() < 1.0
  expect tab.bounding_box(css(".chalk .stand-{stand.name}")).x.abs() < 1.0
  stand
}

test "Tab doesn't slide the picture to another tube's button" {
  set_time_limit(3m)
  tab = open_class([])
  tab.resize(390, 768)
  tab.click("Show C")
  paint_at(tab, :c, 5.5, 20.5)
  tab.click("Show A")
  for key in ["tab", "shift+tab"] {
    for _ in 0..6 {
      tab.press(key)
      expect tube_shown(tab) == :a
    }
  }

  for stand in Stand.all {
    tab.click("Show {stand.letter}")
    expect tube_shown(tab) == stand
  }

  for _ in 0..3 { tab.press("tab") }
  expect tab.is_focused("Test C from clean")
}

test "the tab, the picture and the card are of one tube, whatever is pressed" {
  set_time_limit(10m)
  width = each(320, 520)
  var rng = random.new(u64(width))
  tab = open_class([])

  // Now every tube has a button, and one of them has the focus as the window narrows.
  for button in ["Backwash", "Pour"] { tab.click(button) }
  wait(300ms)
  tab.focus("Test A from clean")
  tab.resize(width, 600)
  for _ in 0..10 {
    start = rng.below(3)
    if start == 0 { tab.focus(css("canvas")) }
    if start == 1 { tab.click("Show {Stand.all[rng.below(3)].letter}") }
    key = ["tab", "tab", "shift+tab", "left", "right"][rng.below(5)]
    for _ in 0..if key is "left" | "right" { 13 } else { 5 } {
      tab.press(key)
      _ = tube_shown(tab)
    }
  }
}

test "a stroke ends when its tube slides out of sight" {
  set_time_limit(3m)
  tab = open_class([])
  tab.resize(390, 768)
  for button in ["Clay", "Dot", "Show B"] { tab.click(button) }
  point_at(tab, :b, 5.5, 14.5)
  tab.pointer_down()
  wait(200ms)
  painted = tab.stored(:local, "tubes")
  tab.press_in("Show B", "right")
  expect tube_shown(tab) == :c
  point_at(tab, :c, 6.5, 14.5)
  tab.pointer_up()
  expect painted is not none and tab.stored(:local, "tubes") == painted
}
