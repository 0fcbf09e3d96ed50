// Tests that the rest of a double click doesn't paint the tube that the first click uncovers.
import random
import test_tabs { BoundingBox, BrowserTab, css, role, wait }
import ./rules/designs { Preset }
import ./rules/lab { Stand }
import ./test_helpers/bench { design_names, expect_fresh_bench, first_designs, materials_at }
import ./test_helpers/opening { open_class }
import ./test_helpers/pixels { on_canvas }
import ./test_helpers/results { open_board, standings }

with test_tabs

fn click_here(tab: BrowserTab) {
  tab.pointer_down()
  tab.pointer_up()
}

fn click_twice(tab: BrowserTab, target: Str, gap: Duration) {
  tab.hover(target)
  click_here(tab)
  wait(gap)
  click_here(tab)
  wait(300ms)
}

fn click_bed_row(tab: BrowserTab, stand: Stand, row: Int) {
  (x, y) = on_canvas(tab, stand, 5.5, F64(row) + 12.5)
  tab.point_at(css("canvas"), x, y)
  click_here(tab)
}

fn pick_twice(gap: Duration) -> BrowserTab {
  tab = open_class([])
  tab.click("Design of filter A")
  click_twice(tab, role(:option, "Coarse to fine"), gap)
  expect design_names(tab)[0] == "Coarse to fine"
  tab
}

test "a double click on a design only picks it" {
  set_time_limit(3m)
  tab = pick_twice(each(80ms, 250ms))
  tab.click("Undo")
  wait(300ms)
  expect design_names(tab) == first_designs and tab.is_disabled("Undo")
}

test "a design that's picked by a double click gets its own score" {
  set_time_limit(10m)
  tab = pick_twice(80ms)
  for button in ["Fast forward", "Pause"] { tab.click(button) }
  wait(15s)
  open_board(tab)
  expect standings(tab) == ["1. Coarse to fine 840 / 37", "2. Pleated cloth 480 / 27"]
}

test "a double click on Cancel or Erase paints nothing, and quick clicks in a tube then do" {
  set_time_limit(3m)
  tab = open_class([])
  for answer in ["Cancel", "Erase"] {
    tab.click("New class…")
    click_twice(tab, answer, 80ms)
    expect_fresh_bench(tab)
  }

  click_bed_row(tab, :c, 3)
  wait(100ms)
  click_bed_row(tab, :c, 6)
  expect materials_at(tab, [(Stand.c, 9, 15), (:c, 9, 18)]) == ["Sand", "Sand"]
}

// Clicks or taps a place in the window, which has to be in the target.
fn press_at(tab: BrowserTab, target: Str, x: F64, y: F64, is_finger: Bool) {
  box = tab.bounding_box(target)
  if is_finger {
    tab.finger_down(target, x - box.x, y - box.y)
    tab.finger_up()
  } else {
    tab.point_at(target, x - box.x, y - box.y)
    click_here(tab)
  }
}

// Returns the middle of the choice, if that has uncovered the picture.
fn press_choice(tab: BrowserTab, choice: Str, is_finger: Bool) -> (F64, F64)? {
  box = tab.bounding_box(choice)
  (x, y) = (box.x + box.width / 2.0, box.y + box.height / 2.0)
  press_at(tab, choice, x, y, is_finger)
  around = BoundingBox { x, y: y + 20.0, width: 1.0, height: 1.0 }
  if tab.bounding_box(css("canvas")).overlaps(around) { (x, y) } else { none }
}

test "no choice over the picture paints, however often it's pressed and though the hand slips" {
  set_time_limit(10m)
  (width, height, is_finger) = each((1366, 768, false), (1280, 720, true), (1024, 768, true))
  var rng = random.new(u64(width))
  tab = open_class([])
  tab.resize(width, height)
  tab.click("Clay")
  var uncovered = 0
  for _ in 0..12 {
    stand = Stand.all[rng.below(3)]
    label = Preset.all[rng.below(7)].label
    (opener, choice) = match rng.below(4) {
      0 => (Text("New class…"), role(:button, "Cancel"))
      1 => (Text("New class…"), role(:button, "Erase"))
      else => ("Design of filter {stand.letter}", role(:option, label))
    }

    tab.click(opener)
    if press_choice(tab, choice, is_finger) is some((x, y)) {
      uncovered += 1
      slip = if is_finger { 12.0 } else { 3.0 }
      for _ in 0..=rng.below(2) {
        wait(Duration.from_ms(rng.below(450)))
        press_at(tab, css("canvas"), x + slip * rng.float(), y + slip * rng.float(), is_finger)
      }
    }

    wait(600ms)
    expect not design_names(tab).has("Your design")
  }

  expect uncovered >= 4
}

test "a click that's aimed at the picture paints, however soon it comes after a choice" {
  set_time_limit(5m)
  tab = open_class([])
  tab.click("Clay")
  tab.click("Design of filter A")
  (x, y) = press_choice(tab, role(:option, "Coarse to fine"), false) else panic("it's over a tube")

  // It's aimed if the hand has moved or waited, or has been to the picture in between.
  (down, pause) = each((-20.0, 0ms), (0.0, 600ms))
  wait(pause)
  press_at(tab, css("canvas"), x, y + down, false)
  wait(200ms)
  expect design_names(tab)[0] == "Your design"
  tab.press_in("Cloth", "enter")
  before = tab.stored(:local, "tubes")
  press_at(tab, css("canvas"), x, y, false)
  wait(200ms)
  expect tab.stored(:local, "tubes") != before
}

test "a double click on the button to test from clean starts a fair trial, and paints nothing" {
  set_time_limit(3m)
  tab = open_class([])
  tab.click("Clay")
  click_bed_row(tab, :b, 3)
  wait(200ms)
  tab.click("Water")
  click_twice(tab, "Test B from clean", 150ms)
  expect tab.count(css(".retest")) == 0 and tab.texts(css(".state"))[1] == "Sealed by clay"
  tab.click("Pause")
  wait(500ms)
  expect tab.texts(css(".scores td")) == ["Your design 1", "0", "0"]
  tab.click("Undo")
  wait(300ms)
  expect design_names(tab) == first_designs and tab.is_disabled("Undo")
}
