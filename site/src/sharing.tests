// Tests of the board that's saved, which tabs and tubes all change.
import test_tabs { BrowserTab, css, wait }
import ./test_helpers/bench { design_names }
import ./test_helpers/opening { open_class }
import ./test_helpers/results {
  add_designs, close_board, herons, listed, moles, open_board, otters, rename, saved_score,
  standings, standings_after_reload,
}
import ./test_helpers/samples { all_of, code_of, sealed, sealed_sand, three_layers, two_layers }
import ./test_helpers/windows { Windows }

with test_tabs

// Two tabs of a class that was saved before there were names or codes, with their boards open.
fn open_old_class_twice() -> (BrowserTab, BrowserTab) {
  one = open_class([
    saved_score("Your design 1", three_layers(), 560, 26),
    saved_score("Your design 2", all_of(:charcoal), 340, 4),
  ])
  other = open_class([])
  for tab in [one, other] { open_board(tab) }
  (one, other)
}

test "an old class opens with pictures and codes, and two tabs keep each other's work" {
  set_time_limit(3m)
  (one, other) = open_old_class_twice()
  expect standings(one) == ["1. Your design 1 560 / 26", "2. Your design 2 340 / 4"]
  expect one.count(css(".thumbnail")) == 2
  one.click("Copy code of Your design 2")
  expect one.copied() == code_of("Your design 2", all_of(:charcoal))
  one.click("Done")

  rename(one, "Your design 1", "Otters")
  add_designs(other, [code_of("Herons", two_layers())])
  wait(1s)
  all: List<Text> = ["1. Otters 560 / 26", "2. Your design 2 340 / 4", "3. Herons 300 / 16"]
  for tab in [one, other] {
    expect standings(tab) == all and standings_after_reload(tab) == all
  }
}

test "if two tabs rename one design at once, the later name wins" {
  set_time_limit(3m)
  (one, other) = open_old_class_twice()
  other.click("Rename Your design 1")
  other.type("Name", "Beavers")
  rename(one, "Your design 1", "Otters")
  other.click("Save name")
  expect standings_after_reload(one) == ["1. Beavers 560 / 26", "2. Your design 2 340 / 4"]
}

test "a name that another tab is seen to have given is refused" {
  set_time_limit(3m)
  (one, other) = open_old_class_twice()
  rename(one, "Your design 1", "Otters")
  rename(other, "Your design 2", "Otters")
  expect other.texts(css("form [role=alert]")) == ["Another result has that name."]
}

test "a name that a tab hasn't heard was taken is settled as in handing in" {
  set_time_limit(3m)
  var windows = Windows.open_boards([saved_score("Your design 1", three_layers(), 560, 26)])
  (tab, other) = (windows.one, windows.other)
  tab.click("Rename Your design 1")
  tab.type("Name", "otters")
  add_designs(other, [code_of("Otters", all_of(:charcoal))])
  wait(1s)
  windows.exchange(is_heard: false)
  tab.click("Save name")
  expect standings_after_reload(tab) == ["1. otters (2) 560 / 26", "2. Otters 340 / 4"]
}

test "a design that's being tested doesn't come back once its record has been deleted" {
  set_time_limit(3m)
  tab = open_class([])
  open_board(tab)
  add_designs(tab, [code_of("Seal", sealed_sand())])
  is_heard = each(true, false)
  for key in tab.stored_keys(:local) { tab.store(:local, key, none, is_heard: is_heard) }
  wait(1s)
  expect standings_after_reload(tab) == []
}

test "a result that another tab removes stays off after its trial, until a new one scores it" {
  set_time_limit(3m)
  var windows = Windows.open_boards([saved_score("Seal", sealed_sand(), 0, 0)])
  (tab, other) = (windows.one, windows.other)
  tab.click("Put Seal in tube B")
  close_board(tab)
  tab.click("Pause")
  wait(300ms)
  other.click("Remove Seal")
  windows.exchange()
  expect tab.count(css(".scores")) == 0 and design_names(tab)[1] == "Your design"
  tab.click("New trial")
  wait(300ms)
  expect tab.texts(css(".scores td")) == ["Your design 1", "0", "0"]
}

test "a tube that finishes first scores a waiting design, which keeps its name" {
  set_time_limit(3m)
  tab = open_class([])
  tab.set_frame_rate(60)
  tab.click("Pause")
  open_board(tab)

  // A test's worker takes 10 ms for each, so the last of these has 400 ms to wait.
  add_designs(tab, List.filled_by(40, group => code_of("Group {group + 1}", sealed(group))))

  tab.scroll_by(css(".standings"), 0.0, 9000.0)
  wait(50ms)
  tab.click("Put Group 40 in tube A")
  wait(50ms)
  expect standings(tab).last() == "Group 39 Testing…"
  wait(1s)
  expect standings(tab).last() == "1. Group 40 0 / 0"
}

test "the board goes on working when the browser can't save it" {
  set_time_limit(3m)
  tab = open_class([])
  tab.set_storage_full(true)
  open_board(tab)
  expect add_designs(tab, [code_of("Seal", sealed_sand())]) == ["Line 1: Added as Seal"]
  wait(1s)
  rename(tab, "Seal", "Otters")
  expect standings(tab) == ["1. Otters 0 / 0"]
  expect tab.is_visible("Your changes couldn't be saved on this device.")
}

test "a change that couldn't be saved is saved with the next, unless its result has changed since" {
  set_time_limit(3m)
  var windows = Windows.open_boards([otters(), herons(), moles()])
  windows.one.set_storage_full(true)
  rename(windows.one, "Otters", "Stoats")
  windows.one.click("OK")
  rename(windows.one, "Herons", "Egrets")
  expect windows.one.count(css(".toast")) == 1
  windows.one.set_storage_full(false)
  windows.other.click("Remove Herons")
  windows.exchange()
  rename(windows.one, "Moles", "Voles")
  expect windows.one.count(css(".toast")) == 0
  expect standings_after_reload(windows.one) == ["1. Stoats 560 / 26", "2. Voles 280 / 3"]
}

test "a fair trial scores a design that another tab has removed, even if this one hasn't heard" {
  set_time_limit(3m)
  var windows = Windows.open_boards([saved_score("Seal", sealed_sand(), 0, 0)])
  (tab, other) = (windows.one, windows.other)
  tab.click("Put Seal in tube B")
  close_board(tab)
  other.click("Remove Seal")
  windows.exchange(is_heard: false)
  expect listed(tab) == ["Seal"]
  tab.click("Pause")
  wait(300ms)
  expect tab.texts(css(".scores td")) == ["Your design 1", "0", "0"]
}

test "a trial that finishes loses nothing that the browser couldn't save" {
  set_time_limit(3m)
  tab = open_class([saved_score("Seal", sealed_sand(), 0, 0)])
  tab.set_storage_full(true)
  open_board(tab)
  rename(tab, "Seal", "Walruses")
  tab.click("Put Walruses in tube B")
  close_board(tab)
  tab.click("Pause")
  wait(300ms)
  expect tab.texts(css(".state"))[1] == "Sealed by clay"
  expect tab.texts(css(".scores td")) == ["Walruses", "0", "0"]
}
