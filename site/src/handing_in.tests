// Tests of taking a design to another computer.
import test_tabs { BrowserTab, css, wait }
import ./rules/designs { Preset }
import ./test_helpers/bench { bench_state, design_names }
import ./test_helpers/opening { open_class, reload }
import ./test_helpers/results {
  add_designs, close_board, open_board, rename, saved_score, standings, standings_after_reload,
}
import ./test_helpers/samples {
  all_of, code_of, maze_of, sealed, sealed_sand, three_layers, two_layers,
}

with test_tabs

test "each result's code is copied and shown, and has its name as it is now" {
  set_time_limit(2m)
  tab = open_class([
    saved_score("Your design 1", three_layers(), 560, 26),
    saved_score("Zigzag", Preset.zigzag.design(), 380, 20),
  ])
  tab.resize(each(1366, 390), 768)
  open_board(tab)
  rename(tab, "Your design 1", "Otters")
  for (name, design) in [("Otters", three_layers()), ("Zigzag", Preset.zigzag.design())] {
    tab.press_in("Copy code of {name}", "enter")
    expect tab.copied() == code_of(name, design) and tab.value("Code") == code_of(name, design)
    expect tab.has_text(css("dialog dialog"), "Copied.")
    tab.click("Done")
    expect tab.is_focused("Copy code of {name}")
  }
}

test "six pasted lines are reported by their numbers, and add two results" {
  set_time_limit(3m)
  tab = open_class([])
  otters = code_of("Otters", three_layers())
  open_board(tab)
  expect add_designs(tab, [
    "  {otters} ",
    "",
    code_of("otters", all_of(:charcoal)),
    code_of("Beavers", three_layers()),
    otters[..otters.size - 1],
    "hello",
  ])
    == [
      "Line 1: Added as Otters", "Line 3: Added as otters (2)", "Line 4: Already here as Otters",
      "Line 5: Can't be read", "Line 6: Can't be read",
    ]

  expect standings(tab) == ["Otters Testing…", "otters (2) Testing…"]
  wait(1s)
  expect standings(tab) == ["1. Otters 560 / 26", "2. otters (2) 340 / 4"]
}

test "41 codes are refused together, and 40 are each reported" {
  set_time_limit(3m)
  tab = open_class([])
  otters = code_of("Otters", three_layers())
  open_board(tab)
  for (lines, problem) in [
    (List.filled(41, otters), "That's 41 lines, so none was added. Paste 40 at most."),
    (List.filled(2, Text(" ")), "Paste a code first."),
  ] {
    expect add_designs(tab, lines) == [] and tab.texts(css("form [role=alert]")) == [problem]
    tab.click("Cancel")
    expect standings(tab) == []
  }

  report = add_designs(tab, List.filled(40, otters))
  expect report[0] == "Line 1: Added as Otters" and standings(tab).size == 1
  expect report[1..] == List.filled_by(39, k => "Line {k + 2}: Already here as Otters")
}

test "a code from another browser is tested while paused, and then goes in a tube" {
  set_time_limit(3m)
  group = open_class([saved_score("Otters", three_layers(), 9000, 99)], browser: "group")
  open_board(group)
  group.click("Copy code of Otters")
  code = group.value("Code")
  group.close()

  tab = open_class([])
  before = bench_state(tab)
  open_board(tab)
  expect add_designs(tab, [code]) == ["Line 1: Added as Otters"]
  expect standings(tab) == ["Otters Testing…"] and tab.texts(css(".to-test")) == ["1 to test"]
  expect tab.texts(css(".scores td")) == ["Otters", "Testing…", ""]
  wait(1s)
  expect standings(tab) == ["1. Otters 560 / 26"] and tab.count(css(".to-test")) == 0
  close_board(tab)
  expect bench_state(tab) == before and tab.attribute("Run by itself", "aria-pressed") == "true"

  open_board(tab)
  tab.click("Put Otters in tube C")
  close_board(tab)
  expect design_names(tab) == ["Fine to coarse", "Coarse to fine", "Otters"]
  cells = three_layers().map(material => "\"{material.name}\"").join(",")
  expect tab.stored(:local, "tubes")?.ends_with("[{cells}]],\"class_number\":0}") == true
  tab.click("Undo")
  wait(300ms)
  expect design_names(tab)[2] == "Pleated cloth"
}

test "added designs wait at the bottom, and take their places once they're tested" {
  set_time_limit(3m)
  tab = open_class([
    saved_score("Coarse to fine", Preset.graded.design(), 840, 37),
    saved_score("Pleated cloth", Preset.pleated.design(), 480, 27),
    saved_score("Fine to coarse", Preset.upside_down.design(), 300, 3),
  ])
  open_board(tab)
  add_designs(tab, [
    code_of("Otters", three_layers()),
    code_of("Herons", two_layers()),
    code_of("Moles", all_of(:cloth)),
  ])
  expect standings(tab)[3..] == ["Otters Testing…", "Herons Testing…", "Moles Testing…"]

  // A teacher may go to another tab for more codes.
  tab.hide()
  wait(1s)
  saved = tab.stored_keys(:local).filter_map(key => tab.stored(:local, key))
  expect saved.sum(text => text.count("clear_ml")) == 6
  tab.show()
  expect standings(tab) == [
    "1. Coarse to fine 840 / 37", "2. Otters 560 / 26", "3. Pleated cloth 480 / 27",
    "4. Fine to coarse 300 / 3", "4. Herons 300 / 16", "6. Moles 280 / 3",
  ]
}

fn add_maze_and_seal() -> BrowserTab {
  tab = open_class([])
  open_board(tab)
  add_designs(tab, [code_of("Maze", maze_of(:sand)), code_of("Seal", sealed_sand())])
  expect standings(tab) == ["Maze Testing…", "Seal Testing…"]
  tab
}

test "testing starts again after a reload" {
  set_time_limit(5m)
  tab = add_maze_and_seal()
  reload(tab)
  open_board(tab)
  expect standings(tab) == ["1. Maze 0 / 2", "1. Seal 0 / 0"]
}

test "a new class erases the designs that are being tested, for good" {
  set_time_limit(5m)
  tab = add_maze_and_seal()
  tab.click("Close the results")
  tab.click("New class…")
  expect tab.texts(css(".scores td:nth-child(2)")) == ["Testing…", "Testing…"]
  tab.click("Erase")
  for _ in 0..2 {
    wait(1s)
    open_board(tab)
    expect standings(tab) == []
    reload(tab)
  }
}

test "a tube that finishes first scores a waiting design, which keeps its name" {
  set_time_limit(3m)
  tab = open_class([])
  tab.set_frame_rate(60)
  tab.click("Pause")
  open_board(tab)

  // A test's worker takes 10 ms for each, so the last of these has 400 ms to wait.
  add_designs(tab, List.filled_by(40, group => code_of("Group {group + 1}", sealed(group))))
  tab.scroll_by(css(".standings"), 0.0, 9000.0)
  wait(50ms)
  tab.click("Put Group 40 in tube A")
  wait(50ms)
  expect standings(tab).last() == "Group 39 Testing…"
  wait(1s)
  expect standings(tab).last() == "1. Group 40 0 / 0"
}

test "a design that's being tested doesn't come back once its record has been deleted" {
  set_time_limit(3m)
  tab = open_class([])
  open_board(tab)
  add_designs(tab, [code_of("Seal", sealed_sand())])
  is_heard = each(true, false)
  for key in tab.stored_keys(:local) { tab.store(:local, key, none, is_heard: is_heard) }
  wait(1s)
  expect standings_after_reload(tab) == []
}
