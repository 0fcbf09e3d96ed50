// Tests of taking a result off the board, and of putting it back.
import test_tabs { BrowserTab, css, wait }
import ./classes {
  add_designs, bench, close_board, open_board, open_class, rename, saved_score, standings,
  standings_after_reload,
}
import ./rules/designs { Preset }
import ./rules/samples { all_of, code_of, sand_maze, three_layers, two_layers }
import ./using { choose, counts, design_names }

with test_tabs

fn six_scores() -> List<Text> {
  [
    saved_score("Coarse to fine", Preset.graded.design(), 840, 37),
    saved_score("Pleated cloth", Preset.pleated.design(), 480, 27),
    saved_score("Fine to coarse", Preset.upside_down.design(), 300, 3),
    saved_score("Otters", three_layers(), 560, 26),
    saved_score("Herons", two_layers(), 300, 16),
    saved_score("Moles", all_of(:cloth), 280, 3),
  ]
}

fn open_six() -> BrowserTab {
  tab = open_class(six_scores())
  open_board(tab)
  tab
}

fn notice(tab: BrowserTab) -> List<Text> { tab.texts(css(".removal > *")) }

fn listed(tab: BrowserTab) -> List<Text> { tab.texts(css(".scores td:nth-child(1)")) }

test "a ready-made design is removed, the places close up, and the bench is left alone" {
  set_time_limit(3m)
  tab = open_class(six_scores())
  if each(false, true) { choose(tab, "C", "Zigzag") }
  before = bench(tab)
  open_board(tab)
  tab.click("Remove Coarse to fine")
  five: List<Text> = [
    "1. Otters 560 / 26", "2. Pleated cloth 480 / 27", "3. Fine to coarse 300 / 3",
    "3. Herons 300 / 16", "5. Moles 280 / 3",
  ]
  expect standings(tab) == five and notice(tab) == ["Removed Coarse to fine"]
  close_board(tab)
  expect listed(tab) == ["Otters", "Pleated cloth", "Fine to coarse", "Herons", "Moles"]
  expect bench(tab) == before and design_names(tab)[1] == "Coarse to fine"
  expect standings_after_reload(tab) == five and notice(tab) == []
}

test "a finished trial doesn't bring a removed result back, and the next adds it afresh" {
  set_time_limit(10m)
  tab = open_six()
  tab.click("Put Otters in tube B")
  close_board(tab)
  for button in ["Fast forward", "Pause"] { tab.click(button) }
  wait(20s)
  expect tab.texts(css(".state")) == ["Clogged", "Clogged", "Clogged"]
  tab.click("Pause")
  wait(300ms)
  (trapped, tubes) = (counts(tab, "b", "Trapped"), tab.stored(:local, "tubes"))
  expect design_names(tab)[1] == "Otters" and trapped.sum() > 0

  open_board(tab)
  tab.click("Remove Otters")
  close_board(tab)
  expect design_names(tab)[1] == "Your design"
  expect counts(tab, "b", "Trapped") == trapped and tab.stored(:local, "tubes") == tubes

  // At four times the speed, this is a minute.
  tab.click("Pause")
  wait(15s)
  expect listed(tab) == ["Coarse to fine", "Pleated cloth", "Fine to coarse", "Herons", "Moles"]
  tab.click("New trial")
  wait(20s)
  open_board(tab)
  expect standings(tab)[1] == "2. Your design 1 560 / 26" and standings(tab).size == 6
}

test "a waiting design that's removed is no longer tested" {
  set_time_limit(5m)
  tab = open_class([])
  open_board(tab)
  add_designs(tab, [code_of("Maze", sand_maze()), code_of("Otters", three_layers())])
  expect standings(tab) == ["Maze Testing…", "Otters Testing…"]
  tab.click("Remove Maze")
  wait(10s)
  expect standings(tab) == ["1. Otters 560 / 26"]
}

test "two tabs keep each other's removing and renaming, and a code adds the design afresh" {
  set_time_limit(5m)
  (one, other) = (open_six(), open_class([]))
  open_board(other)
  one.click("Remove Herons")
  rename(other, "Moles", "Voles")
  expect notice(one) == ["Removed Herons"] and notice(other) == []
  five: List<Text> = [
    "1. Coarse to fine 840 / 37", "2. Otters 560 / 26", "3. Pleated cloth 480 / 27",
    "4. Fine to coarse 300 / 3", "5. Voles 280 / 3",
  ]
  for tab in [one, other] {
    expect standings(tab) == five and standings_after_reload(tab) == five
  }

  expect add_designs(one, [code_of("Herons", two_layers())]) == ["Line 1: Added as Herons"]
  wait(1s)
  expect standings(one)[4] == "4. Herons 300 / 16"
}

test "removing keeps what another tab has saved, even if this one hasn't heard of it" {
  set_time_limit(3m)
  tab = open_six()
  elsewhere = [six_scores()[4], saved_score("Voles", all_of(:cloth), 280, 3)]
  tab.store(:local, "results", "[{elsewhere.join(",")}]", is_heard: false)
  tab.click("Remove Herons")
  expect standings_after_reload(tab) == ["1. Voles 280 / 3"]
}

test "the focus stays with its result as another tab removes others, and then on the board" {
  set_time_limit(3m)
  tab = open_six()
  tab.focus("Remove Herons")
  tab.store(:local, "results", "[{six_scores()[3..].join(",")}]")
  expect tab.is_focused("Remove Herons")
  tab.store(:local, "results", "[{six_scores()[5]}]")
  expect tab.count(css(".board:focus-within")) == 1 and not tab.is_focused("Remove Moles")
}

test "a double click removes one result" {
  set_time_limit(3m)
  tab = open_six()
  tab.click("Remove Moles")
  tab.double_click("Remove Otters")
  expect standings(tab).size == 4 and notice(tab) == ["Removed Otters"]
}
