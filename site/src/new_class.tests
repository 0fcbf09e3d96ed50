// Tests of what "New class" does to the other tabs.
import test_tabs { BrowserTab, becomes_true, css, wait }
import ./classes { close_board, herons, open_board, open_class, otters, standings }
import ./using { design_names }
import ./windows { Windows }

with test_tabs

const first_designs: List<Text> = ["Fine to coarse", "Coarse to fine", "Pleated cloth"]

const first_scores: List<Text> = [
  "1. Coarse to fine 840 / 37",
  "2. Pleated cloth 480 / 27",
  "3. Fine to coarse 300 / 3",
]

fn start_new_class(tab: BrowserTab) {
  for button in ["New class…", "Erase"] { tab.click(button) }
  wait(300ms)
}

fn expect_fresh_bench(tab: BrowserTab) {
  expect design_names(tab) == first_designs and tab.is_disabled("Undo") and tab.is_disabled("Redo")
  expect tab.attribute("Run by itself", "aria-pressed") == "true"
}

test "another tab's new class starts this one afresh" {
  set_time_limit(10m)
  tab = open_class([otters(), herons()])
  open_board(tab)
  for button in ["Put Otters in tube A", "Put Herons in tube B"] { tab.click(button) }
  close_board(tab)
  other = open_class([])
  start_new_class(other)
  other.close()
  expect_fresh_bench(tab)

  for button in ["Fast forward", "Pause"] { tab.click(button) }
  wait(15s)
  open_board(tab)
  expect standings(tab) == first_scores
}

// A tab that has Herons in tube B and has removed Otters, and that has missed a new class.
fn open_and_miss_new_class() -> BrowserTab {
  var windows = Windows.open([otters(), herons()])
  open_board(windows.one)
  for button in ["Put Herons in tube B", "Remove Otters"] { windows.one.click(button) }
  close_board(windows.one)
  windows.exchange()
  start_new_class(windows.other)
  windows.exchange(is_heard: false)
  windows.other.close()
  expect design_names(windows.one)[1] == "Herons"
  windows.one
}

test "a tab that has missed a new class puts nothing back" {
  set_time_limit(3m)
  tab = open_and_miss_new_class()
  open_board(tab)
  tab.click("Put back")
  expect standings(tab) == [] and tab.count(css(".removal")) == 0
  close_board(tab)
  expect_fresh_bench(tab)
}

test "a tab that has missed a new class doesn't score the old one's design" {
  set_time_limit(10m)
  tab = open_and_miss_new_class()
  for button in ["Fast forward", "Pause"] { tab.click(button) }
  expect becomes_true(15s, () => design_names(tab) == first_designs)
  expect tab.count(css(".scores")) == 0
  wait(15s)
  open_board(tab)
  expect standings(tab) == first_scores
}
