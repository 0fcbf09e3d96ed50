// Tests of changes that two windows make to the board at the same moment.
import test_tabs { wait }
import ./classes { herons, moles, open_board, otters, rename, standings, standings_after_reload }
import ./windows { Windows }

with test_tabs

fn open_boards(saved: [Text]) -> Windows {
  windows = Windows.open(saved)
  for tab in [windows.one, windows.other] { open_board(tab) }
  windows
}

test "one window's removal and another's new name both stay, in a class that was saved before" {
  set_time_limit(3m)
  var windows = open_boards([otters(), herons(), moles()])
  for tab in [windows.one, windows.other] {
    expect standings(tab) == ["1. Otters 560 / 26", "2. Herons 300 / 16", "3. Moles 280 / 3"]
  }

  windows.one.click("Remove Otters")
  rename(windows.other, "Moles", "Voles")
  windows.exchange()
  two: List<Text> = ["1. Herons 300 / 16", "2. Voles 280 / 3"]
  for tab in [windows.one, windows.other] {
    expect standings(tab) == two and standings_after_reload(tab) == two
  }
}
