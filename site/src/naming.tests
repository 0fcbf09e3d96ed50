// Tests of naming a result.
import test_tabs { BrowserTab, css, wait }
import ./rules/designs { Preset }
import ./test_helpers/bench { design_names }
import ./test_helpers/opening { open_class, reload }
import ./test_helpers/pixels { on_canvas }
import ./test_helpers/results { close_board, open_board, rename, saved_score, standings }
import ./test_helpers/samples { all_of, three_layers }

with test_tabs

// Paints these bed rows of tube B.
fn paint_rows(tab: BrowserTab, material: Str, first: Int, last: Int) {
  tab.click(material)
  (x, top) = on_canvas(tab, :b, 5.5, F64(first) + 12.5)
  tab.point_at(css("canvas"), x, top)
  tab.pointer_down()
  tab.point_at(css("canvas"), x, on_canvas(tab, :b, 5.5, F64(last) + 12.5).1)
  tab.pointer_up()
}

// Gives a paused lab's tubes a fair trial, and pauses it again.
fn give_fair_trial(tab: BrowserTab) {
  for button in ["New trial", "Fast forward", "Pause"] { tab.click(button) }
  wait(20s)
  for button in ["Pause", "Fast forward"] { tab.click(button) }
}

fn painted_standings(tab: BrowserTab) -> List<Text> {
  rows = standings(tab).filter(row => not Preset.all.any(preset => row.contains(preset.label)))
  rows.map(row => Text(row.cut(' ').1 else panic("a place comes first")))
}

test "a design is scored and renamed, which frees its number for the next" {
  set_time_limit(10m)
  tab = open_class([])
  paint_rows(tab, "Gravel", 0, 7)
  paint_rows(tab, "Sand", 8, 15)
  paint_rows(tab, "Cloth", 16, 23)
  wait(300ms)
  expect design_names(tab)[1] == "Your design"
  give_fair_trial(tab)
  expect design_names(tab)[1] == "Your design 1"
  open_board(tab)
  expect painted_standings(tab) == ["Your design 1 560 / 26"]
  rename(tab, "Your design 1", "  Otters ")
  for _ in 0..2 {
    expect painted_standings(tab) == ["Otters 560 / 26"] and design_names(tab)[1] == "Otters"
    reload(tab)
    tab.click("Pause")
    open_board(tab)
  }

  close_board(tab)
  paint_rows(tab, "Charcoal", 0, 23)
  give_fair_trial(tab)
  open_board(tab)
  expect painted_standings(tab) == ["Otters 560 / 26", "Your design 1 340 / 4"]
}

fn open_otters() -> BrowserTab {
  tab = open_class([
    saved_score("Otters", three_layers(), 560, 26),
    saved_score("Your design 1", all_of(:charcoal), 340, 4),
    saved_score("All sand", Preset.all_sand.design(), 0, 8),
  ])
  open_board(tab)
  tab
}

test "a name that's refused gets a reason, and changes nothing" {
  set_time_limit(3m)
  tab = open_otters()
  tab.resize(each(1366, 390), 768)
  before = standings(tab)
  for (typed, reason) in [
    ("OTTERS", "Another result has that name."),
    ("zigzag", "A ready-made design has that name."),
    ("   ", "A name needs at least one character that isn't a space."),
    ("ABCDEFGHIJKLMNOPQRSTUVWXY", "A name can have 24 characters at most."),
  ] {
    rename(tab, "Your design 1", typed)
    expect tab.texts(css("form [role=alert]")) == [reason]
    tab.press("escape")
    expect standings(tab) == before and tab.is_focused("Rename Your design 1")
  }

  expect tab.is_visible("Rename Otters") and not tab.is_visible("Rename All sand")
}

test "a name can change its case, and shows just as it's typed" {
  set_time_limit(3m)
  tab = open_otters()
  tab.click("Put Otters in tube C")
  wait(300ms)

  // The old name is selected, so that typing replaces it.
  tab.click("Rename Otters")
  tab.press("x")
  expect tab.value("Name") == "x"
  tab.click("Cancel")
  var name = "Otters"
  for typed in ["OTTERS", "<b>Équipe 水</b>", "WWWWWWWWWWWWWWWWWWWWWWWW"] {
    rename(tab, name, typed)
    name = typed
    expect standings(tab)[0] == "1. {name} 560 / 26" and design_names(tab)[2] == name
    expect tab.is_focused("Rename {name}")
  }

  tab.resize(992, 768)
  headers = tab.bounding_boxes(css(".filter-card header"))
  expect headers[2].height == headers[0].height
  expect not tab.overflows_horizontally(css(".filter-card header"))
}
