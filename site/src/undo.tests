// Tests of taking a change back.
import random
import test_tabs { wait }
import ./rules/designs { Preset }
import ./test_helpers/bench { choose, counts, design_names, let_demo_move_on, paint_at }
import ./test_helpers/opening { open_class, open_page }

with test_tabs

test "Undo leaves the other tubes alone, though the demo has changed them since" {
  set_time_limit(3m)
  tab = open_page()
  paint_at(tab, :b, 5.5, 14.5)
  let_demo_move_on(tab)
  tab.click("Pause")
  wait(300ms)
  expect design_names(tab) == ["All gravel", "Your design", "All sand"]
  poured = counts(tab, "a", "Poured")
  tab.click("Undo")
  wait(300ms)
  expect design_names(tab) == ["All gravel", "Coarse to fine", "All sand"]
  expect counts(tab, "a", "Poured") == poured and poured.sum() > 0
}

test "two Undos in one frame both take effect" {
  set_time_limit(2m)
  tab = open_page()
  choose(tab, "B", "Zigzag")
  choose(tab, "B", "Coarse to fine")
  tab.double_click("Undo")
  wait(300ms)
  expect design_names(tab)[1] == "Coarse to fine" and tab.is_disabled("Undo")
}

test "a design that's undone by mistake can be brought back" {
  set_time_limit(2m)
  tab = open_page()
  paint_at(tab, :b, 5.5, 14.5)
  tab.click("Undo")
  wait(300ms)
  expect design_names(tab)[1] == "Coarse to fine"
  tab.click("Redo")
  wait(300ms)
  expect design_names(tab)[1] == "Your design" and tab.is_disabled("Redo")
}

test "each Undo and Redo changes just the tube that its step did, whatever came between" {
  set_time_limit(5m)
  var rng = random.new(u64(each(0..3)))
  tab = open_page()

  // A step is a tube, and the design that it's to get back.
  var done = List<(Int, Text)>(), undone = List<(Int, Text)>()
  for round in 0..24 {
    if round == 8 { let_demo_move_on(tab) }
    var names = design_names(tab)
    (roll, tube, label) = (rng.below(5), rng.below(3), Preset.all[rng.below(7)].label)
    if roll < 2 and done.pop() is some((changed, name)) {
      undone.push((changed, replace(edit names[changed], name)))
      tab.click("Undo")
    } else if roll == 2 and undone.pop() is some((changed, name)) {
      done.push((changed, replace(edit names[changed], name)))
      tab.click("Redo")
    } else if names[tube] != label {
      done.push((tube, replace(edit names[tube], label)))
      undone.clear()
      choose(tab, "ABC"[tube..tube + 1], label)
    }

    wait(200ms)
    expect design_names(tab) == names and tab.is_disabled("Undo") == done.is_empty()
  }
}

test "Undo keeps the latest 100 steps" {
  set_time_limit(10m)
  tab = open_class([])
  choose(tab, "A", "Zigzag")
  for pick in 0..100 {
    choose(tab, "C", if pick % 2 == 0 { "All sand" } else { "All gravel" })
  }

  for _ in 0..100 {
    expect tab.is_enabled("Undo")
    tab.click("Undo")
    wait(100ms)
  }

  expect tab.is_disabled("Undo")
  expect design_names(tab) == ["Zigzag", "Coarse to fine", "Pleated cloth"]
}
