// Helpers for the tests of the board.
import test_tabs { BrowserTab, css, wait }
import ../rules/bed { Design }
import ./opening { reload }
import ./samples { all_of, three_layers, two_layers }

// A result as the page has saved it since before it had a board.
pub fn saved_score(name: Str, design: Design, clear_ml: Int, percent_used: Int) -> Text {
  cells = design.map(material => "\"{material.name}\"").join(",")
  "\{\"name\":\"{name}\",\"design\":[{cells}],\"clear_ml\":{clear_ml},\"percent_used\":{percent_used}}"
}

pub fn otters() -> Text { saved_score("Otters", three_layers(), 560, 26) }
pub fn herons() -> Text { saved_score("Herons", two_layers(), 300, 16) }
pub fn moles() -> Text { saved_score("Moles", all_of(:cloth), 280, 3) }

pub fn open_board(tab: BrowserTab) { tab.click(css(".open-board")) }

pub fn close_board(tab: BrowserTab) {
  tab.click("Close the results")
  wait(300ms)
}

// The open board's rows, as in "2. Otters 560 / 26".
pub fn standings(tab: BrowserTab) -> List<Text> {
  column = ["place", "name", "clear", "full"].map(name => tab.texts(css(".standings td.{name}")))
  List.filled_by(column[1].size, row => {
    (place, full) = (column[0][row], column[3][row])
    "{place}{if place == "" { "" } else { ". " }}{column[1][row]} {column[2][row]}"
      + if full == "" { "" } else { " / {full}" }
  })
}

pub fn standings_after_reload(tab: BrowserTab) -> List<Text> {
  reload(tab)
  open_board(tab)
  standings(tab)
}

pub fn rename(tab: BrowserTab, name: Str, typed: Str) {
  tab.click("Rename {name}")
  tab.type("Name", typed)
  tab.press("enter")
}

// Hands in these lines, and returns the report.
pub fn add_designs(tab: BrowserTab, lines: [Text]) -> ignorable List<Text> {
  tab.click("Add designs…")
  tab.paste("Codes, one on each line", lines.join("\n"))
  tab.click("Add")
  tab.texts(css(".reports li"))
}

// The names in the side panel's list, each of which is a button.
pub fn listed(tab: BrowserTab) -> List<Text> {
  tab.texts(css(".scores td:nth-child(1):has(button)"))
}
