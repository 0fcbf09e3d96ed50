// Tests of taking a design to another computer.
import test_tabs { css, role, wait }
import ./classes { code_of, open_board, open_class, rename, saved_score }
import ./rules/designs { Preset }
import ./rules/samples { three_layers }

with test_tabs

test "each result's code is copied and shown, and has its name as it is now" {
  set_time_limit(2m)
  tab = open_class([
    saved_score("Your design 1", three_layers(), 560, 26),
    saved_score("Zigzag", Preset.zigzag.design(), 380, 20),
  ])
  open_board(tab)
  rename(tab, "Your design 1", "Otters")
  for (name, design) in [("Otters", three_layers()), ("Zigzag", Preset.zigzag.design())] {
    tab.press_in("Copy code of {name}", "enter")
    expect tab.copied() == code_of(name, design) and tab.value("Code") == code_of(name, design)
    expect tab.has_text(css("dialog dialog"), "Copied.")
    tab.click("Done")
    expect tab.is_focused("Copy code of {name}")
  }
}
