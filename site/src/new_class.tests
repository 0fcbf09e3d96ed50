// Tests of what "New class" does to its own tab and to the others.
import test_tabs { BrowserTab, becomes_true, css, wait }
import ./rules/lab { Stand }
import ./test_helpers/bench {
  counts, design_names, expect_fresh_bench, first_designs, paint_at, point_at,
}
import ./test_helpers/opening { open_class, reload }
import ./test_helpers/results {
  add_designs, close_board, herons, open_board, otters, rename, saved_score, standings,
}
import ./test_helpers/samples { code_of, sealed }
import ./test_helpers/windows { Windows }

with test_tabs

const first_scores: List<Text> = [
  "1. Coarse to fine 840 / 37",
  "2. Pleated cloth 480 / 27",
  "3. Fine to coarse 300 / 3",
]

fn start_new_class(tab: BrowserTab) {
  for button in ["New class…", "Erase"] { tab.click(button) }
  wait(300ms)
}

test "a new class starts the bench afresh, but keeps the clock, the brush and the X-ray" {
  set_time_limit(3m)
  tab = open_class([otters()])
  for button in ["Fast forward", "Cloth", "Dot", "X-ray"] { tab.click(button) }
  paint_at(tab, :b, 5.5, 15.5)
  expect design_names(tab)[1] == "Your design"
  start_new_class(tab)
  expect_fresh_bench(tab)
  expect Stand.all.all(stand => counts(tab, stand.name, "Poured") == [0, 0, 0])
  expect tab.count(css(".scores")) == 0
  for button in ["Pause", "Fast forward", "Cloth", "Dot", "X-ray"] {
    expect tab.attribute(button, "aria-pressed") == "true"
  }
}

test "another tab's new class starts this one afresh" {
  set_time_limit(10m)
  tab = open_class([otters(), herons()])
  open_board(tab)
  for button in ["Put Otters in tube A", "Put Herons in tube B"] { tab.click(button) }
  close_board(tab)
  other = open_class([])
  start_new_class(other)
  other.close()
  expect_fresh_bench(tab)

  for button in ["Fast forward", "Pause"] { tab.click(button) }
  wait(15s)
  open_board(tab)
  expect standings(tab) == first_scores
}

// A tab that has Herons in tube B and has removed Otters, and that has missed a new class.
fn open_and_miss_new_class() -> BrowserTab {
  var windows = Windows.open([otters(), herons()])
  open_board(windows.one)
  for button in ["Put Herons in tube B", "Remove Otters"] { windows.one.click(button) }
  close_board(windows.one)
  windows.exchange()
  start_new_class(windows.other)
  windows.exchange(is_heard: false)
  windows.other.close()
  expect design_names(windows.one)[1] == "Herons"
  windows.one
}

test "a tab that has missed a new class puts nothing back" {
  set_time_limit(3m)
  tab = open_and_miss_new_class()
  open_board(tab)
  tab.click("Put back")
  expect standings(tab) == [] and tab.count(css(".removal")) == 0
  close_board(tab)
  expect_fresh_bench(tab)
}

test "a tab that has missed a new class doesn't score the old one's design" {
  set_time_limit(10m)
  tab = open_and_miss_new_class()
  for button in ["Fast forward", "Pause"] { tab.click(button) }
  expect becomes_true(15s, () => design_names(tab) == first_designs)
  expect tab.count(css(".scores")) == 0
  wait(15s)
  open_board(tab)
  expect standings(tab) == first_scores
}

// All the ways in which a tab can save something of its class.
type Act = put_back | remove | rename | finish_trials | paint | pick | undo

fn act_on_old_class(tab: BrowserTab, act: Act) {
  if act is :put_back | :remove | :rename | :pick { open_board(tab) }
  match act {
    :put_back => tab.click("Put back")
    :remove => tab.click("Remove Seals")
    :rename => rename(tab, "Seals", "Walruses")
    :pick => tab.click("Put Seals in tube C")
    :paint => {
      tab.click("Cloth")
      paint_at(tab, :a, 5.5, 14.5)
    }
    :undo => tab.click("Undo")
    :finish_trials => for _ in 0..2 {
      tab.click("Pause")
      wait(200ms)
    }
  }

  wait(300ms)
}

test "whatever a tab does before it hears of a new class, the new class is left as it was" {
  set_time_limit(10m)
  act = each(Act.all)

  // The new class is either saved already, or still on its way as the tab saves.
  is_on_its_way = each(false, true)
  var windows = Windows.open([
    saved_score("Seals", sealed(0), 0, 0),
    saved_score("Crabs", sealed(1), 0, 0),
  ])
  (teachers, behind) = (windows.one, windows.other)
  open_board(behind)
  for button in [
    "Put Seals in tube A",
    "Put Crabs in tube B",
    "Put Crabs in tube A",
    "Remove Crabs",
  ] {
    behind.click(button)
  }

  close_board(behind)
  windows.exchange()

  // The new class hands in one of the same designs.
  start_new_class(teachers)
  open_board(teachers)
  add_designs(teachers, [code_of("Newts", sealed(0))])
  wait(100ms)
  if not is_on_its_way { windows.exchange(is_heard: false) }
  act_on_old_class(behind, act)
  windows.exchange()
  expect standings(teachers) == ["1. Newts 0 / 0"]

  if behind.count(css(".board")) == 0 { open_board(behind) }
  expect standings(behind) == ["1. Newts 0 / 0"] and behind.count(css(".removal, form")) == 0
  close_board(behind)
  expect_fresh_bench(behind)
  reload(teachers)
  expect design_names(teachers) == first_designs
}

test "a new class takes the old one's names and codes off another tab's open board" {
  set_time_limit(5m)
  (tab, other) = (open_class([]), open_class([]))
  open_board(tab)
  add_designs(tab, [code_of("Seals", sealed(0))])
  tab.click(each("Rename Seals", "Copy code of Seals"))
  expect tab.count(css("dialog dialog, .reports")) == 2
  start_new_class(other)
  expect standings(tab) == [] and tab.count(css("dialog dialog, .reports")) == 0
}

test "a tab that has missed a new class hands codes in to the new one" {
  set_time_limit(3m)
  tab = open_and_miss_new_class()
  open_board(tab)
  expect add_designs(tab, [code_of("Herons", sealed(0))]) == ["Line 1: Added as Herons"]
  wait(300ms)
  expect standings(tab) == ["1. Herons 0 / 0"]
  close_board(tab)
  expect_fresh_bench(tab)
}

test "a stroke that began in the old class doesn't go on in the new one" {
  set_time_limit(3m)
  tab = open_and_miss_new_class()
  point_at(tab, :b, 5.5, 14.5)
  tab.pointer_down()
  wait(300ms)
  point_at(tab, :b, 5.5, 16.5)
  tab.pointer_up()
  expect_fresh_bench(tab)
}
