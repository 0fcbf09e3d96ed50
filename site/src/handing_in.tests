// Tests of taking a design to another computer.
import test_tabs { css, role, wait }
import ./classes { add_designs, open_board, open_class, rename, saved_score, standings }
import ./rules/designs { Preset }
import ./rules/samples { all_of, code_of, three_layers }

with test_tabs

test "each result's code is copied and shown, and has its name as it is now" {
  set_time_limit(2m)
  tab = open_class([
    saved_score("Your design 1", three_layers(), 560, 26),
    saved_score("Zigzag", Preset.zigzag.design(), 380, 20),
  ])
  open_board(tab)
  rename(tab, "Your design 1", "Otters")
  for (name, design) in [("Otters", three_layers()), ("Zigzag", Preset.zigzag.design())] {
    tab.press_in("Copy code of {name}", "enter")
    expect tab.copied() == code_of(name, design) and tab.value("Code") == code_of(name, design)
    expect tab.has_text(css("dialog dialog"), "Copied.")
    tab.click("Done")
    expect tab.is_focused("Copy code of {name}")
  }
}

test "six pasted lines are reported by their numbers, and add two results" {
  set_time_limit(3m)
  tab = open_class([])
  otters = code_of("Otters", three_layers())
  open_board(tab)
  expect add_designs(tab, [
    "  {otters} ",
    "",
    code_of("otters", all_of(:charcoal)),
    code_of("Beavers", three_layers()),
    otters[..otters.size - 1],
    "hello",
  ])
    == [
      "Line 1: Added as Otters", "Line 3: Added as otters (2)", "Line 4: Already here as Otters",
      "Line 5: Can't be read", "Line 6: Can't be read",
    ]

  expect standings(tab) == ["Otters Testing…", "otters (2) Testing…"]
}

test "41 codes are refused together, and 40 are each reported" {
  set_time_limit(3m)
  tab = open_class([])
  otters = code_of("Otters", three_layers())
  open_board(tab)
  for (lines, problem) in [
    (List.filled(41, otters), "That's 41 lines, so none was added. Paste 40 at most."),
    (List.filled(2, Text(" ")), "Paste a code first."),
  ] {
    expect add_designs(tab, lines) == [] and tab.texts(css("form [role=alert]")) == [problem]
    tab.click("Cancel")
    expect standings(tab) == []
  }

  report = add_designs(tab, List.filled(40, otters))
  expect report[0] == "Line 1: Added as Otters" and standings(tab).size == 1
  expect report[1..] == List.filled_by(39, k => "Line {k + 2}: Already here as Otters")
}
