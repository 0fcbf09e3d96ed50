// Tests of a window that only has room for one tube.
import test_tabs { BrowserTab, css, wait }
import ./classes { open_class }
import ./rules/lab { Stand }
import ./using { paint_at }

with test_tabs

// The tube of the chosen tab, which the picture and the card have to be of too.
fn tube_shown(tab: BrowserTab) -> Stand {
  [chosen] = tab.texts(css("[role=tab][aria-selected=true]")) else panic("one tab is chosen")
  stand = Stand.all.first_where(it => chosen == "Show {it.letter}") else panic("it has a letter")
  expect tab.texts(css(".letter")) == [stand.letter]
  picture = tab.bounding_box(css("canvas"))
  expect (picture.x + picture.width / 3.0 * F64(Int(stand))).abs() < 1.0
  expect tab.bounding_box(css(".chalk .stand-{stand.name}")).x.abs() < 1.0
  stand
}

test "Tab doesn't slide the picture to another tube's button" {
  set_time_limit(3m)
  tab = open_class([])
  tab.resize(390, 768)
  tab.click("Show C")
  paint_at(tab, :c, 5.5, 20.5)
  tab.click("Show A")
  for key in ["tab", "shift+tab"] {
    for _ in 0..6 {
      tab.press(key)
      expect tube_shown(tab) == :a
    }
  }

  for stand in Stand.all {
    tab.click("Show {stand.letter}")
    expect tube_shown(tab) == stand
  }

  for _ in 0..2 { tab.press("tab") }
  expect tab.is_focused("Test C from clean")
}
