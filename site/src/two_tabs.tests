// Tests of two tabs that change the board, in turn or at the same moment.
import random
import test_tabs { BrowserTab, css, wait }
import ./rules/bed { Design }
import ./test_helpers/bench { choose, design_names }
import ./test_helpers/opening { open_class, reload }
import ./test_helpers/results {
  add_designs, close_board, herons, listed, moles, open_board, otters, rename, saved_score,
  standings, standings_after_reload,
}
import ./test_helpers/samples { all_of, code_of, sealed, sealed_sand, three_layers, two_layers }
import ./test_helpers/windows { Windows }

with test_tabs

// Two tabs of a class that was saved before there were names or codes, with their boards open.
fn open_old_class_twice() -> (BrowserTab, BrowserTab) {
  one = open_class([
    saved_score("Your design 1", three_layers(), 560, 26),
    saved_score("Your design 2", all_of(:charcoal), 340, 4),
  ])
  other = open_class([])
  for tab in [one, other] { open_board(tab) }
  (one, other)
}

test "an old class opens with pictures and codes, and two tabs keep each other's work" {
  set_time_limit(3m)
  (one, other) = open_old_class_twice()
  expect standings(one) == ["1. Your design 1 560 / 26", "2. Your design 2 340 / 4"]
  expect one.count(css(".thumbnail")) == 2
  one.click("Copy code of Your design 2")
  expect one.copied() == code_of("Your design 2", all_of(:charcoal))
  one.click("Done")

  rename(one, "Your design 1", "Otters")
  add_designs(other, [code_of("Herons", two_layers())])
  wait(1s)
  all: List<Text> = ["1. Otters 560 / 26", "2. Your design 2 340 / 4", "3. Herons 300 / 16"]
  for tab in [one, other] {
    expect standings(tab) == all and standings_after_reload(tab) == all
  }
}

test "if two tabs rename one design at once, the later name wins" {
  set_time_limit(3m)
  (one, other) = open_old_class_twice()
  other.click("Rename Your design 1")
  other.type("Name", "Beavers")
  rename(one, "Your design 1", "Otters")
  other.click("Save name")
  expect standings_after_reload(one) == ["1. Beavers 560 / 26", "2. Your design 2 340 / 4"]
}

test "a name that another tab is seen to have given is refused" {
  set_time_limit(3m)
  (one, other) = open_old_class_twice()
  rename(one, "Your design 1", "Otters")
  rename(other, "Your design 2", "Otters")
  expect other.texts(css("form [role=alert]")) == ["Another result has that name."]
}

test "a name that a tab hasn't heard was taken is settled as in handing in" {
  set_time_limit(3m)
  var windows = Windows.open_boards([saved_score("Your design 1", three_layers(), 560, 26)])
  (tab, other) = (windows.one, windows.other)
  tab.click("Rename Your design 1")
  tab.type("Name", "otters")
  add_designs(other, [code_of("Otters", all_of(:charcoal))])
  wait(1s)
  windows.exchange(is_heard: false)
  tab.click("Save name")
  expect standings_after_reload(tab) == ["1. otters (2) 560 / 26", "2. Otters 340 / 4"]
}

test "a result that another tab removes stays off after its trial, until a new one scores it" {
  set_time_limit(3m)
  var windows = Windows.open_boards([saved_score("Seal", sealed_sand(), 0, 0)])
  (tab, other) = (windows.one, windows.other)
  tab.click("Put Seal in tube B")
  close_board(tab)
  tab.click("Pause")
  wait(300ms)
  other.click("Remove Seal")
  windows.exchange()
  expect tab.count(css(".scores")) == 0 and design_names(tab)[1] == "Your design"
  tab.click("New trial")
  wait(300ms)
  expect tab.texts(css(".scores td")) == ["Your design 1", "0", "0"]
}

test "a fair trial scores a design that another tab has removed, even if this one hasn't heard" {
  set_time_limit(3m)
  var windows = Windows.open_boards([saved_score("Seal", sealed_sand(), 0, 0)])
  (tab, other) = (windows.one, windows.other)
  tab.click("Put Seal in tube B")
  close_board(tab)
  other.click("Remove Seal")
  windows.exchange(is_heard: false)
  expect listed(tab) == ["Seal"]
  tab.click("Pause")
  wait(300ms)
  expect tab.texts(css(".scores td")) == ["Your design 1", "0", "0"]
}

test "one window's removal and another's new name both stay, in a class that was saved before" {
  set_time_limit(3m)
  var windows = Windows.open_boards([otters(), herons(), moles()])
  for tab in [windows.one, windows.other] {
    expect standings(tab) == ["1. Otters 560 / 26", "2. Herons 300 / 16", "3. Moles 280 / 3"]
  }

  windows.one.click("Remove Otters")
  rename(windows.other, "Moles", "Voles")
  windows.exchange()
  two: List<Text> = ["1. Herons 300 / 16", "2. Voles 280 / 3"]
  for tab in [windows.one, windows.other] {
    expect standings(tab) == two and standings_after_reload(tab) == two
  }
}

type Change = remove | rename | hand_in | score | put_back

// What a change should do to the board's list of names.
type Effect = gone(Text) | renamed(Text, Text) | added(Text)

// Gets a window ready to change this result. One that's to return has to leave first.
fn prepare(tab: BrowserTab, change: Change, name: Str, edit model: List<Text>) {
  if change == :score { tab.click("Put {name} in tube B") }
  if change is :score | :put_back {
    tab.click("Remove {name}")
    model.retain(other => other != name)
  }
}

// Both windows want the same name in each round. `seen` has the names that this one can see.
fn make(
  tab: BrowserTab,
  change: Change,
  name: Str,
  round: Int,
  fresh: Design,
  seen: [Text],
) -> Effect {
  wait(600ms)
  match change {
    :remove => {
      tab.click("Remove {name}")
      :gone(name)
    }
    :rename => {
      rename(tab, name, "Team {round}")
      :renamed(name, "Team {round}")
    }
    :hand_in => {
      add_designs(tab, [code_of("Team {round}", fresh)])
      wait(100ms)
      tab.click("Hide report")
      :added("Team {round}")
    }
    :score => {
      close_board(tab)
      tab.click("Pause")
      wait(200ms)
      tab.click("Pause")
      open_board(tab)
      var number = 1
      while seen.has("Your design {number}") { number += 1 }
      :added("Your design {number}")
    }
    :put_back => {
      tab.click("Put back")
      :added(name)
    }
  }
}

fn apply(edit model: List<Text>, effect: Effect) {
  match effect {
    :gone(name) => model.retain(other => other != name)
    :renamed(name, wanted) => {
      given = free_name(wanted, model)
      model = model.map(other => if other == name { given } else { other })
    }
    :added(wanted) => model.push(free_name(wanted, model))
  }
}

fn free_name(wanted: Str, taken: [Text]) -> Text {
  var name = Text(wanted), number = 2
  while taken.has(name) { (name, number) = ("{wanted} ({number})", number + 1) }
  name
}

test "any two changes to different results, made at one moment, end as if they'd been made in turn" {
  set_time_limit(10m)
  first = each(Change.all)
  var rng = random.new(u64(Int(first)))
  var model = List.filled_by(14, number => "Group {number}")
  var windows = Windows.open_boards(
    List.filled_by(14, number => saved_score(model[number], sealed(number), 0, 0))
  )
  for round, second in Change.all + Change.all.reversed() {
    var targets = copy model
    rng.shuffle(edit targets)
    prepare(windows.one, first, targets[0], edit model)
    windows.exchange()
    prepare(windows.other, second, targets[1], edit model)
    windows.exchange()

    earlier = make(windows.one, first, targets[0], round, sealed(100 + round), model)
    later = make(windows.other, second, targets[1], round, sealed(200 + round), model)
    for effect in [earlier, later] { apply(edit model, effect) }
    windows.exchange()
    for tab in [windows.one, windows.other] {
      expect standings(tab) == model.map(name => "1. {name} 0 / 0")
    }
  }

  // A reload starts a new trial, which would score a removed design that's still in the tube.
  close_board(windows.one)
  choose(windows.one, "B", "Zigzag")
  expect standings_after_reload(windows.one) == model.map(name => "1. {name} 0 / 0")
}

test "a name that gave way to another stays as it was settled, whatever becomes of the other" {
  set_time_limit(3m)
  var windows = Windows.open_boards([otters(), herons(), saved_score("Voles (2)", sealed(0), 0, 0)])
  rename(windows.one, "Herons", "Voles")
  wait(20ms)
  rename(windows.other, "Otters", "voles")
  windows.exchange()
  expect standings(windows.one)
    == ["1. voles (3) 560 / 26", "2. Voles 300 / 16", "3. Voles (2) 0 / 0"]

  // Keeping that name mustn't undo a change that's made to its result meanwhile.
  is_renamed = each(false, true)
  windows.other.click("Remove Voles")
  if is_renamed { rename(windows.one, "voles (3)", "Stoats") }
  windows.exchange()
  name = if is_renamed { "Stoats" } else { "voles (3)" }
  for tab in [windows.one, windows.other] {
    expect standings_after_reload(tab) == ["1. {name} 560 / 26", "2. Voles (2) 0 / 0"]
  }
}

// The board only draws the rows that are in view.
fn all_standings(tab: BrowserTab) -> List<Text> {
  var rows = Set<Text>()
  for _ in 0..24 {
    for row in standings(tab) { rows.add(row) }
    tab.scroll_by(css(".standings"), 0.0, 500.0)
    wait(200ms)
  }

  rows.keys()
}

test "a class of 150 keeps 30 removals and 30 new names while two windows test 40 designs" {
  set_time_limit(15m)
  var windows =
    Windows.open_boards(List.filled_by(150, k => saved_score("Group {k}", sealed(k), 1000 - k, 5)))
  add_designs(windows.one, List.filled_by(40, k => code_of("New {k}", sealed(200 + k))))
  windows.one.click("Hide report")

  // The other window is still scoring after this, and hears of no change until it has finished.
  windows.exchange()
  expect windows.other.count(css(".to-test")) == 1
  for k in 0..30 {
    windows.one.click("Remove Group {2 * k}")
    rename(windows.one, "Group {2 * k + 1}", "Team {k}")
    wait(600ms)
  }

  windows.exchange()
  reload(windows.other)
  windows.other.click("Pause")
  open_board(windows.other)
  expect all_standings(windows.other)
    == List.filled_by(30, k => "{k + 1}. Team {k} {999 - 2 * k} / 5")
      + List.filled_by(90, k => "{k + 31}. Group {k + 60} {940 - k} / 5")
      + List.filled_by(40, k => "121. New {k} 0 / 0")
}
