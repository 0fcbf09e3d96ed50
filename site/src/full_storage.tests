// Tests of the board when the browser can't save it.
import test_tabs { css, wait }
import ./test_helpers/opening { open_class }
import ./test_helpers/results {
  add_designs, close_board, herons, moles, open_board, otters, rename, saved_score, standings,
  standings_after_reload,
}
import ./test_helpers/samples { code_of, sealed_sand }
import ./test_helpers/windows { Windows }

with test_tabs

test "the board goes on working when the browser can't save it" {
  set_time_limit(3m)
  tab = open_class([])
  tab.set_storage_full(true)
  open_board(tab)
  expect add_designs(tab, [code_of("Seal", sealed_sand())]) == ["Line 1: Added as Seal"]
  wait(1s)
  rename(tab, "Seal", "Otters")
  expect standings(tab) == ["1. Otters 0 / 0"]
  expect tab.is_visible("Your changes couldn't be saved on this device.")
}

test "a change that couldn't be saved is saved with the next, unless its result has changed since" {
  set_time_limit(3m)
  var windows = Windows.open_boards([otters(), herons(), moles()])
  windows.one.set_storage_full(true)
  rename(windows.one, "Otters", "Stoats")
  windows.one.click("OK")
  rename(windows.one, "Herons", "Egrets")
  expect windows.one.count(css(".toast")) == 1
  windows.one.set_storage_full(false)
  windows.other.click("Remove Herons")
  windows.exchange()
  rename(windows.one, "Moles", "Voles")
  expect windows.one.count(css(".toast")) == 0
  expect standings_after_reload(windows.one) == ["1. Stoats 560 / 26", "2. Voles 280 / 3"]
}

test "a trial that finishes loses nothing that the browser couldn't save" {
  set_time_limit(3m)
  tab = open_class([saved_score("Seal", sealed_sand(), 0, 0)])
  tab.set_storage_full(true)
  open_board(tab)
  rename(tab, "Seal", "Walruses")
  tab.click("Put Walruses in tube B")
  close_board(tab)
  tab.click("Pause")
  wait(300ms)
  expect tab.texts(css(".state"))[1] == "Sealed by clay"
  expect tab.texts(css(".scores td")) == ["Walruses", "0", "0"]
}
