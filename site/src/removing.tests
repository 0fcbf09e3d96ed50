// Tests of taking a result off the board, and of putting it back.
import test_tabs { BrowserTab, css, wait }
import ./rules/designs { Preset }
import ./test_helpers/bench { bench_state, choose, counts, design_names, tab_to }
import ./test_helpers/opening { open_class }
import ./test_helpers/results {
  add_designs, close_board, herons, listed, moles, open_board, otters, rename, saved_score,
  standings, standings_after_reload,
}
import ./test_helpers/samples { all_of, code_of, maze_of, three_layers, two_layers }
import ./test_helpers/windows { Windows }

with test_tabs

fn six_scores() -> List<Text> {
  [
    saved_score("Coarse to fine", Preset.graded.design(), 840, 37),
    saved_score("Pleated cloth", Preset.pleated.design(), 480, 27),
    saved_score("Fine to coarse", Preset.upside_down.design(), 300, 3),
    saved_score("Otters", three_layers(), 560, 26),
    saved_score("Herons", two_layers(), 300, 16),
    saved_score("Moles", all_of(:cloth), 280, 3),
  ]
}

fn open_six() -> BrowserTab {
  tab = open_class(six_scores())
  open_board(tab)
  tab
}

// The results of six_scores that nobody painted.
const ready_made: List<Text> = ["Coarse to fine", "Pleated cloth", "Fine to coarse"]

fn remove_each(tab: BrowserTab, names: [Text]) {
  for name in names { tab.click("Remove {name}") }
}

fn notice(tab: BrowserTab) -> List<Text> { tab.texts(css(".removal > *")) }

test "a ready-made design is removed, the places close up, and the bench is left alone" {
  set_time_limit(3m)
  tab = open_class(six_scores())
  if each(false, true) { choose(tab, "C", "Zigzag") }
  before = bench_state(tab)
  open_board(tab)
  tab.click("Remove Coarse to fine")
  five: List<Text> = [
    "1. Otters 560 / 26", "2. Pleated cloth 480 / 27", "3. Fine to coarse 300 / 3",
    "3. Herons 300 / 16", "5. Moles 280 / 3",
  ]
  expect standings(tab) == five and notice(tab) == ["Removed Coarse to fine", "Put back"]
  close_board(tab)
  expect listed(tab) == ["Otters", "Pleated cloth", "Fine to coarse", "Herons", "Moles"]
  expect bench_state(tab) == before and design_names(tab)[1] == "Coarse to fine"
  expect standings_after_reload(tab) == five and notice(tab) == []
}

test "a finished trial doesn't bring a removed result back, and the next adds it afresh" {
  set_time_limit(10m)
  tab = open_six()
  tab.click("Put Otters in tube B")
  close_board(tab)
  for button in ["Fast forward", "Pause"] { tab.click(button) }
  wait(20s)
  expect tab.texts(css(".state")) == ["Clogged", "Clogged", "Clogged"]
  tab.click("Pause")
  wait(300ms)
  (trapped, tubes) = (counts(tab, "b", "Trapped"), tab.stored(:local, "tubes"))
  expect design_names(tab)[1] == "Otters" and trapped.sum() > 0

  open_board(tab)
  tab.click("Remove Otters")
  close_board(tab)
  expect design_names(tab)[1] == "Your design"
  expect counts(tab, "b", "Trapped") == trapped and tab.stored(:local, "tubes") == tubes

  // At four times the speed, this is a minute.
  tab.click("Pause")
  wait(15s)
  expect listed(tab) == ["Coarse to fine", "Pleated cloth", "Fine to coarse", "Herons", "Moles"]
  tab.click("New trial")
  wait(20s)
  open_board(tab)
  expect standings(tab)[1] == "2. Your design 1 560 / 26" and standings(tab).size == 6

  // That's a new result, which putting the old one back leaves alone.
  before = standings(tab)
  tab.click("Put back")
  expect standings(tab) == before and notice(tab) == ["Already here as Your design 1"]
}

test "a waiting design that's removed is no longer tested, until it's put back" {
  set_time_limit(5m)
  tab = open_class([])
  open_board(tab)
  add_designs(tab, [code_of("Maze", maze_of(:sand)), code_of("Otters", three_layers())])
  expect standings(tab) == ["Maze Testing…", "Otters Testing…"]
  tab.click("Remove Maze")
  wait(10s)
  expect standings(tab) == ["1. Otters 560 / 26"]
  tab.click("Put back")
  expect standings(tab) == ["1. Otters 560 / 26", "Maze Testing…"]
  wait(1s)
  expect standings(tab) == ["1. Otters 560 / 26", "2. Maze 0 / 2"]
}

test "two tabs keep each other's removing and renaming, and a code adds the design afresh" {
  set_time_limit(5m)
  (one, other) = (open_six(), open_class([]))
  open_board(other)
  one.click("Remove Herons")
  rename(other, "Moles", "Voles")
  expect notice(one) == ["Removed Herons", "Put back"] and notice(other) == []
  five: List<Text> = [
    "1. Coarse to fine 840 / 37", "2. Otters 560 / 26", "3. Pleated cloth 480 / 27",
    "4. Fine to coarse 300 / 3", "5. Voles 280 / 3",
  ]
  for tab in [one, other] {
    expect standings(tab) == five and standings_after_reload(tab) == five
  }

  expect add_designs(one, [code_of("Herons", two_layers())]) == ["Line 1: Added as Herons"]
  wait(1s)
  expect standings(one)[4] == "4. Herons 300 / 16"
}

test "removing keeps what another tab has saved, even if this one hasn't heard of it" {
  set_time_limit(3m)
  var windows = Windows.open_boards(six_scores())
  (tab, other) = (windows.one, windows.other)
  remove_each(other, ready_made + ["Otters"])
  rename(other, "Moles", "Voles")
  windows.exchange(is_heard: false)
  expect standings(tab).size == 6
  tab.click("Remove Herons")
  expect standings_after_reload(tab) == ["1. Voles 280 / 3"]
}

test "the focus stays with its result as another tab removes others, and then on the board" {
  set_time_limit(3m)
  var windows = Windows.open_boards(six_scores())
  (tab, other) = (windows.one, windows.other)
  tab.focus("Remove Herons")
  remove_each(other, ready_made)
  windows.exchange()
  expect standings(tab).size == 3 and tab.is_focused("Remove Herons")
  remove_each(other, ["Otters", "Herons"])
  windows.exchange()
  expect tab.count(css(".board:focus-within")) == 1 and not tab.is_focused("Remove Moles")
}

test "a double click removes one result" {
  set_time_limit(3m)
  tab = open_six()
  tab.click("Remove Moles")
  tab.double_click("Remove Otters")
  expect standings(tab).size == 4 and notice(tab) == ["Removed Otters", "Put back"]
}

test "a result is put back with its score at once, as the newest to reach the board" {
  set_time_limit(3m)
  tab = open_six()
  tab.click("Remove Fine to coarse")
  always(
    () => not tab.has_text(css("body"), "Testing…"),
    () => {
      tab.click("Put back")
      wait(300ms)
    },
  )

  six: List<Text> = [
    "1. Coarse to fine 840 / 37", "2. Otters 560 / 26", "3. Pleated cloth 480 / 27",
    "4. Herons 300 / 16", "4. Fine to coarse 300 / 3", "6. Moles 280 / 3",
  ]
  expect standings(tab) == six and standings_after_reload(tab) == six
}

test "only the latest removal is offered, and only once, though the board is closed meanwhile" {
  set_time_limit(3m)
  tab = open_six()
  remove_each(tab, ["Herons", "Moles"])
  expect notice(tab) == ["Removed Moles", "Put back"]
  close_board(tab)
  open_board(tab)
  tab.click("Put back")
  expect standings(tab)[3..] == ["4. Fine to coarse 300 / 3", "5. Moles 280 / 3"]
  expect notice(tab) == ["Back on the board as Moles"]
  close_board(tab)
  open_board(tab)
  expect notice(tab) == []
}

test "a result is put back as it was last saved, and gives way if its name has been taken" {
  set_time_limit(3m)
  var windows = Windows.open_boards(six_scores())
  (tab, other) = (windows.one, windows.other)
  remove_each(other, ready_made + ["Herons"])
  rename(other, "Moles", "Voles")
  windows.exchange(is_heard: false)
  tab.click("Remove Moles")
  expect notice(tab) == ["Removed Voles", "Put back"]
  rename(tab, "Otters", "voles")
  tab.click("Put back")
  expect notice(tab) == ["Back on the board as Voles (2)"]
  expect standings(tab) == ["1. voles 560 / 26", "2. Voles (2) 280 / 3"]
}

test "an offer outlasts another tab's emptying the board, but not a new class in either tab" {
  set_time_limit(5m)
  (one, other) = (open_class(six_scores()[3..5]), open_class([]))
  for (tab, name) in [(one, "Otters"), (other, "Herons")] {
    open_board(tab)
    tab.click("Remove {name}")
  }

  expect notice(one) == ["Removed Otters", "Put back"]
  close_board(other)
  for button in ["New class…", "Erase"] { other.click(button) }
  open_board(other)
  expect notice(one) == [] and notice(other) == []
  add_designs(one, [code_of("Moles", all_of(:cloth))])
  one.click("Remove Moles")
  expect notice(one) == ["Removed Moles", "Put back"]
}

test "on a phone, the keyboard alone removes the only result and puts it back" {
  set_time_limit(3m)
  (name, width) = each(("Otters", 390), ("WWWWWWWWWWWWWWWWWWWWWWWW", 320))
  tab = open_class([saved_score(name, three_layers(), 560, 26)])
  tab.resize(width, 568)
  tab.press_in(css(".open-board"), "enter")
  tab_to(tab, "Remove {name}")
  tab.press("enter")
  expect tab.has_text(css(".board"), "No results yet.") and tab.is_focused(css(".removal p"))
  button = tab.bounding_box("Put back")
  expect button.x >= 0.0 and button.x + button.width <= F64(width)
  expect button.y >= 0.0 and button.y + button.height <= 568.0
  tab.press("tab")
  expect tab.is_focused("Put back")
  tab.press("enter")
  expect standings(tab) == ["1. {name} 560 / 26"] and tab.is_focused(css(".removal p"))
}

test "a result can be removed and put back when the browser can't save it" {
  set_time_limit(3m)
  tab = open_six()
  tab.set_storage_full(true)
  before = standings(tab)
  tab.click("Remove Moles")
  expect standings(tab) == before[..5]
  tab.click("Put back")
  expect standings(tab) == before
}

test "a result that's removed from an old class stays off, and gives up its name" {
  set_time_limit(3m)
  tab = open_class([otters(), herons(), moles()])
  open_board(tab)
  for button in ["Remove Otters", "Put back", "Remove Otters"] { tab.click(button) }
  rename(tab, "Moles", "Otters")
  expect standings_after_reload(tab) == ["1. Herons 300 / 16", "2. Otters 280 / 3"]
  expect add_designs(tab, [code_of("Otters", three_layers())]) == ["Line 1: Added as Otters (2)"]
  wait(1s)
  expect standings_after_reload(tab)
    == ["1. Otters (2) 560 / 26", "2. Herons 300 / 16", "3. Otters 280 / 3"]
}
