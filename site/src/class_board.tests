// Tests of what the board shows, and of putting a result in a tube.
import test_tabs { css, wait }
import ./rules/designs { Preset }
import ./rules/lab { Stand }
import ./test_helpers/bench { design_names, materials_at, tab_to }
import ./test_helpers/opening { open_class }
import ./test_helpers/results { close_board, open_board, saved_score, standings }
import ./test_helpers/samples { all_of, three_layers, two_layers, with_clay }

with test_tabs

fn five_scores() -> List<Text> {
  [
    saved_score("Fine to coarse", Preset.upside_down.design(), 300, 3),
    saved_score("Your design 1", three_layers(), 560, 26),
    saved_score("Your design 2", all_of(:cloth), 280, 3),
    saved_score("Pleated cloth", Preset.pleated.design(), 480, 27),
    saved_score("WWWWWWWWWWWWWWWWWWWWWWWW", two_layers(), 300, 16),
  ]
}

test "the board ranks the results, and has a picture of each one's layers" {
  set_time_limit(2m)
  tab = open_class(five_scores())
  open_board(tab)
  expect standings(tab) == [
    "1. Your design 1 560 / 26", "2. Pleated cloth 480 / 27", "3. Fine to coarse 300 / 3",
    "3. WWWWWWWWWWWWWWWWWWWWWWWW 300 / 16", "5. Your design 2 280 / 3",
  ]

  picture = `svg[aria-label="Layers of Your design 1"]`
  for (material, first_row) in [("gravel", 12), ("sand", 20), ("cloth", 28)] {
    rows = List.filled_by(8, row => "M0 {first_row + row}h24v1h-24z")
    expect tab.attribute(css("{picture} .of-{material}"), "d") == rows.join("")
  }

  expect tab.attribute(css("{picture} .of-clay"), "d") == ""
}

test "an empty board says how to fill it" {
  set_time_limit(2m)
  tab = open_class([])
  open_board(tab)
  expect standings(tab).is_empty() and tab.has_text(css(".board"), "No results yet.")
}

test "the board's button is in view without scrolling, and nothing on the board is cut off" {
  set_time_limit(2m)
  tab = open_class(five_scores())
  for (width, height) in [
    (1366, 768), (1024, 768), (992, 600), (800, 600), (390, 800), (320, 568),
  ] {
    tab.resize(width, height)
    button = tab.bounding_box(css(".open-board"))
    expect button.y >= 0.0 and button.y + button.height < F64(height)
    expect button.x >= 0.0 and button.x + button.width < F64(width)
    open_board(tab)
    expect not tab.overflows_horizontally(css(".board, .standings, .standings td"))
    expect tab.bounding_box(css(".board")).width <= F64(width)
    close_board(tab)
  }
}

test "the keyboard can put a result in any tube, as a pick that Undo takes back" {
  set_time_limit(2m)
  stand = each(Stand.all)
  tab = open_class(five_scores())
  first = design_names(tab)
  tab.press_in(css(".open-board"), "enter")
  button = "Put Your design 1 in tube {stand.letter}"
  tab_to(tab, button)
  tab.press("enter")
  wait(300ms)
  expect tab.attribute(button, "aria-current") == "true"
  tab.press("escape")
  expect tab.is_focused(css(".open-board"))
  expect materials_at(tab, [(stand, 0, 19), (stand, 0, 20), (stand, 23, 28)])
    == ["Gravel", "Sand", "Cloth"]
  expect design_names(tab)[Int(stand)] == "Your design 1"
  tab.click("Undo")
  wait(300ms)
  expect design_names(tab) == first and tab.is_disabled("Undo")
}

test "the keyboard reaches the last of a large class's results, on a phone too" {
  set_time_limit(5m)
  tab = open_class(List.filled_by(40, group => {
    design = with_clay(:sand, (column, row) => row * 24 + column == group)
    saved_score("Group {group + 1}", design, 1000 - 20 * group, 5)
  }))

  tab.resize(each(1366, 390), 768)
  open_board(tab)
  last = css(`[aria-label="Put Group 40 in tube C"]`)
  tab_to(tab, last, most_presses: 250)
  expect tab.bounding_box(last).y < 768.0
  expect standings(tab).last() == "40. Group 40 220 / 5"
}
