// Tests of changes that two windows make to the board at the same moment.
import random
import test_tabs { BrowserTab, css, wait }
import ./rules/bed { Design }
import ./test_helpers/bench { choose }
import ./test_helpers/opening { reload }
import ./test_helpers/results {
  add_designs, close_board, herons, moles, open_board, otters, rename, saved_score, standings,
  standings_after_reload,
}
import ./test_helpers/samples { code_of, sealed }
import ./test_helpers/windows { Windows }

with test_tabs

test "one window's removal and another's new name both stay, in a class that was saved before" {
  set_time_limit(3m)
  var windows = Windows.open_boards([otters(), herons(), moles()])
  for tab in [windows.one, windows.other] {
    expect standings(tab) == ["1. Otters 560 / 26", "2. Herons 300 / 16", "3. Moles 280 / 3"]
  }

  windows.one.click("Remove Otters")
  rename(windows.other, "Moles", "Voles")
  windows.exchange()
  two: List<Text> = ["1. Herons 300 / 16", "2. Voles 280 / 3"]
  for tab in [windows.one, windows.other] {
    expect standings(tab) == two and standings_after_reload(tab) == two
  }
}

type Change = remove | rename | hand_in | score | put_back

// What a change should do to the board's list of names.
type Effect = gone(Text) | renamed(Text, Text) | added(Text)

// Gets a window ready to change this result. One that's to return has to leave first.
fn prepare(tab: BrowserTab, change: Change, name: Str, edit model: List<Text>) {
  if change == :score { tab.click("Put {name} in tube B") }
  if change is :score | :put_back {
    tab.click("Remove {name}")
    model.retain(other => other != name)
  }
}

// Both windows want the same name in each round. `seen` has the names that this one can see.
fn make(
  tab: BrowserTab,
  change: Change,
  name: Str,
  round: Int,
  fresh: Design,
  seen: [Text],
) -> Effect {
  wait(600ms)
  match change {
    :remove => {
      tab.click("Remove {name}")
      :gone(name)
    }
    :rename => {
      rename(tab, name, "Team {round}")
      :renamed(name, "Team {round}")
    }
    :hand_in => {
      add_designs(tab, [code_of("Team {round}", fresh)])
      wait(100ms)
      tab.click("Hide report")
      :added("Team {round}")
    }
    :score => {
      close_board(tab)
      tab.click("Pause")
      wait(200ms)
      tab.click("Pause")
      open_board(tab)
      var number = 1
      while seen.has("Your design {number}") { number += 1 }
      :added("Your design {number}")
    }
    :put_back => {
      tab.click("Put back")
      :added(name)
    }
  }
}

fn apply(edit model: List<Text>, effect: Effect) {
  match effect {
    :gone(name) => model.retain(other => other != name)
    :renamed(name, wanted) => {
      given = free_name(wanted, model)
      model = model.map(other => if other == name { given } else { other })
    }
    :added(wanted) => model.push(free_name(wanted, model))
  }
}

fn free_name(wanted: Str, taken: [Text]) -> Text {
  var name = Text(wanted), number = 2
  while taken.has(name) { (name, number) = ("{wanted} ({number})", number + 1) }
  name
}

test "any two changes to different results, made at one moment, end as if they'd been made in turn" {
  set_time_limit(10m)
  first = each(Change.all)
  var rng = random.new(u64(Int(first)))
  var model = List.filled_by(14, number => "Group {number}")
  var windows = Windows.open_boards(
    List.filled_by(14, number => saved_score(model[number], sealed(number), 0, 0))
  )
  for round, second in Change.all + Change.all.reversed() {
    var targets = copy model
    rng.shuffle(edit targets)
    prepare(windows.one, first, targets[0], edit model)
    windows.exchange()
    prepare(windows.other, second, targets[1], edit model)
    windows.exchange()

    earlier = make(windows.one, first, targets[0], round, sealed(100 + round), model)
    later = make(windows.other, second, targets[1], round, sealed(200 + round), model)
    for effect in [earlier, later] { apply(edit model, effect) }
    windows.exchange()
    for tab in [windows.one, windows.other] {
      expect standings(tab) == model.map(name => "1. {name} 0 / 0")
    }
  }

  // A reload starts a new trial, which would score a removed design that's still in the tube.
  close_board(windows.one)
  choose(windows.one, "B", "Zigzag")
  expect standings_after_reload(windows.one) == model.map(name => "1. {name} 0 / 0")
}

test "a name that gave way to another stays as it was settled, whatever becomes of the other" {
  set_time_limit(3m)
  var windows = Windows.open_boards([otters(), herons(), saved_score("Voles (2)", sealed(0), 0, 0)])
  rename(windows.one, "Herons", "Voles")
  wait(20ms)
  rename(windows.other, "Otters", "voles")
  windows.exchange()
  expect standings(windows.one)
    == ["1. voles (3) 560 / 26", "2. Voles 300 / 16", "3. Voles (2) 0 / 0"]

  // Keeping that name mustn't undo a change that's made to its result meanwhile.
  is_renamed = each(false, true)
  windows.other.click("Remove Voles")
  if is_renamed { rename(windows.one, "voles (3)", "Stoats") }
  windows.exchange()
  name = if is_renamed { "Stoats" } else { "voles (3)" }
  for tab in [windows.one, windows.other] {
    expect standings_after_reload(tab) == ["1. {name} 560 / 26", "2. Voles (2) 0 / 0"]
  }
}

// The board only draws the rows that are in view.
fn all_standings(tab: BrowserTab) -> List<Text> {
  var rows = Set<Text>()
  for _ in 0..24 {
    for row in standings(tab) { rows.add(row) }
    tab.scroll_by(css(".standings"), 0.0, 500.0)
    wait(200ms)
  }

  rows.keys()
}

test "a class of 150 keeps 30 removals and 30 new names while two windows test 40 designs" {
  set_time_limit(15m)
  var windows =
    Windows.open_boards(List.filled_by(150, k => saved_score("Group {k}", sealed(k), 1000 - k, 5)))
  add_designs(windows.one, List.filled_by(40, k => code_of("New {k}", sealed(200 + k))))
  windows.one.click("Hide report")

  // The other window is still scoring after this, and hears of no change until it has finished.
  windows.exchange()
  expect windows.other.count(css(".to-test")) == 1
  for k in 0..30 {
    windows.one.click("Remove Group {2 * k}")
    rename(windows.one, "Group {2 * k + 1}", "Team {k}")
    wait(600ms)
  }

  windows.exchange()
  reload(windows.other)
  windows.other.click("Pause")
  open_board(windows.other)
  expect all_standings(windows.other)
    == List.filled_by(30, k => "{k + 1}. Team {k} {999 - 2 * k} / 5")
      + List.filled_by(90, k => "{k + 31}. Group {k + 60} {940 - k} / 5")
      + List.filled_by(40, k => "121. New {k} 0 / 0")
}
