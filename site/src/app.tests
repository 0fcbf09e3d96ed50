// Tests of the page's controls and words, which need no GPU.
import test_tabs { css, open_blank_tab, wait }
import ./rules/lab { Stand }
import ./test_helpers/bench { choose, counts, design_names, materials_at, paint_at, point_at }
import ./test_helpers/opening { open_page }
import ./test_helpers/results { listed, open_board, standings }

with test_tabs

test "the page says if there's no GPU" {
  expect open_page().is_visible("This page needs WebGPU to show the filters.")
}

test "README.md's example paints a tube of cloth, and reads its score on the board" {
  set_time_limit(5m)
  tab = open_page()
  for button in ["Pause", "Cloth"] { tab.click(button) }
  point_at(tab, :b, 12.0, 6.0)
  tab.pointer_down()
  point_at(tab, :b, 12.0, 38.0)
  tab.pointer_up()
  expect design_names(tab)[1] == "Your design"
  for button in ["New trial", "Pause"] { tab.click(button) }
  wait(60s)
  expect tab.texts(css(".state")) == ["Clogged", "Clogged", "Clogged"]
  open_board(tab)
  expect standings(tab)
    == ["1. Pleated cloth 480 / 27", "2. Fine to coarse 300 / 3", "3. Your design 1 280 / 3"]
}

test "a trial runs to its end, and every speck is accounted for" {
  set_time_limit(5m)
  tab = open_page()
  choose(tab, "C", "Empty tube")
  tab.click("Fast forward")
  wait(16s)
  expect tab.texts(css(".state")) == ["Clogged", "Clogged", "Tank empty"]
  expect tab.texts(css(".clear-ml")) == ["300 mL", "840 mL", "0 mL"]
  expect tab.texts(css(".waste-ml")) == ["160 mL", "160 mL", "1500 mL"]
  expect counts(tab, "c", "Poured") == [1500, 4500, 9000]
  expect counts(tab, "c", "Trapped") == [0, 0, 0] and counts(tab, "c", "Washed") == [0, 0, 0]
  expect counts(tab, "c", "Suspended").sum() + counts(tab, "c", "Through").sum() == 15_000
  expect counts(tab, "b", "Through")[..2] == [0, 0]

  expect listed(tab) == ["Coarse to fine", "Fine to coarse", "Empty tube"]
  expect tab.texts(css(".scores td:nth-child(2)")) == ["840", "300", "0"]
  expect not tab.overflows_horizontally(css(".scores"))
  expect tab.attribute(css("polyline.stand-a"), "points")?.ends_with(",64.0") == true
  tab.click(css(".scores button", text: "Empty tube"))
  wait(200ms)
  expect tab.texts(css(".stand-b .rate")) == ["28.8 mL/s"]
}

test "a backwash washes specks out, and a new trial starts from nothing" {
  set_time_limit(5m)
  tab = open_page()
  expect tab.attribute("Run by itself", "aria-pressed") == "true"
  tab.click("Backwash")
  wait(2s)
  expect tab.attribute("Run by itself", "aria-pressed") == "false"
  expect tab.texts(css(".state")) == ["Backwashing", "Backwashing", "Backwashing"]
  expect counts(tab, "a", "Washed").all(count => count > 0)
  tab.click("Pause")
  tab.click("New trial")
  choose(tab, "A", "Empty tube")
  wait(1s)
  expect counts(tab, "b", "Poured") == [0, 0, 0]
  expect tab.texts(css(".stand-a .rate")) == ["28.8 mL/s"]
}

test "a phone shows one filter at a time" {
  set_time_limit(2m)
  tab = open_page()
  tab.resize(390, 800)
  tab.click("Show C")
  expect tab.texts(css(".letter")) == ["C"]
  expect tab.bounding_box(css(".chalk .stand-c")).x.abs() < 1.0
  expect not tab.overflows_horizontally(css("html"))
}

test "the scores are the same at any speed, at any frame rate, and after a pause" {
  set_time_limit(5m)
  tab = open_page()
  (is_fast, frame_rate) = each((false, 13), (true, 30))
  tab.set_frame_rate(frame_rate)
  if is_fast { tab.click("Fast forward") }
  (part, last_part) = if is_fast { (3100ms, 5s) } else { (12_400ms, 20s) }
  for _ in 0..3 {
    wait(part)
    tab.click("Pause")
    wait(300ms)
    paused = tab.texts(css(".counts td"))
    wait(1s)
    expect tab.texts(css(".counts td")) == paused
    tab.click("Pause")
  }

  // Only the pleated cloth has clogged, after 41.5 seconds. The next takes 46.7.
  wait(part / 8)
  expect tab.texts(css(".scores td:nth-child(2)")) == ["480"]
  wait(last_part)
  expect tab.texts(css(".scores td:nth-child(2)")) == ["840", "480", "300"]
  expect tab.texts(css(".scores td:nth-child(3)")) == ["37", "27", "3"]
}

test "a dot of paint goes in the one cell that's under the pointer" {
  set_time_limit(2m)
  tab = open_page()
  tab.click("Pause")
  tab.click("New trial")
  tab.click("Clay")
  tab.click("Dot")
  point_at(tab, :c, 5.5, 14.5)
  expect (tab.attribute(css(".stand-c rect"), "x"), tab.attribute(css(".stand-c rect"), "y"))
    == ("5", "14")
  tab.pointer_down()
  tab.pointer_up()

  places = [(Stand.c, 5, 14), (:c, 4, 14), (:c, 6, 14), (:c, 5, 13), (:c, 5, 15), (:b, 5, 14)]
  expect materials_at(tab, places) == ["Clay", "Gravel", "Gravel", "Gravel", "Gravel", "Gravel"]

  // It was painted before the first tick, so the trial is still fair.
  expect tab.count(css(".retest")) == 0
}

test "a card says when clay has sealed its filter, which is still scored" {
  set_time_limit(2m)
  tab = open_page()
  tab.click("Pause")
  tab.click("New trial")
  tab.click("Clay")
  paint_at(tab, :b, 5.5, 22.5)
  expect tab.texts(css(".state")) == ["Rinsing", "Sealed by clay", "Rinsing"]
  expect counts(tab, "b", "Poured") == [0, 0, 0]
  tab.click("Pause")
  wait(400ms)
  expect tab.texts(css(".scores td")) == ["Your design 1", "0", "0"]

  // A card is at its narrowest in the smallest window that has the side panel.
  for width in [992, 320] {
    tab.resize(width, 800)
    expect not tab.overflows_horizontally(css(".filter-card.stand-b header"))
  }
}

test "the key names the dark patches, or the X-ray's six looks, and fits a phone" {
  set_time_limit(2m)
  tab = open_page()
  tab.resize(each(1200, 320), 800)
  expect tab.texts(css(".looks li")) == ["Blocked by dirt"]
  expect tab.count(css(".looks .sludge")) == 1
  tab.click("X-ray")
  looks = ["blocked", "clay", "open", "coarse", "medium", "fine"]
  expect looks.flat_map(look => tab.texts(css(".looks li:has(.{look})"))) == [
    "Blocked by dirt", "Clay", "Open water", "Coarse specks fit", "Medium specks fit",
    "Fine specks fit",
  ]
  expect tab.count(css(".looks li")) == 6
  expect not tab.overflows_horizontally(css(".looks"))
    and not tab.overflows_horizontally(css("html"))
}

test "the chart's key names all three lines while they lie on 0 mL, on a phone too" {
  set_time_limit(2m)
  tab = open_page()
  tab.resize(each(1200, 320), 800)
  tab.click("Pause")
  tab.click("New trial")
  wait(300ms)
  for (name, letter) in [("a", "A"), ("b", "B"), ("c", "C")] {
    expect tab.attribute(css("polyline.stand-{name}"), "points") == "0.0,80.0"
    expect tab.texts(css(".lines .stand-{name}")) == [letter]
  }

  boxes = tab.bounding_boxes(css(".lines li"))
  expect boxes[0].x + boxes[0].width < boxes[1].x and boxes[1].x + boxes[1].width < boxes[2].x
  expect not tab.overflows_horizontally(css(".lines"))
}

test "a card's Washed column is never cut off, at any width" {
  set_time_limit(3m)
  tab = open_page()
  tab.click("Backwash")
  wait(2s)
  tab.click("Pause")
  for width in [320, 800, 992, 1024, 1100, 1150, 1188, 1200, 1240, 1366] {
    tab.resize(width, 768)
    card = tab.bounding_box(css(".filter-card.stand-b"))
    heading = tab.bounding_box(css(".stand-b .counts th", text: "Washed"))
    expect heading.x + heading.width <= card.x + card.width
    expect not tab.overflows_horizontally(css(".stand-b .counts"))
  }
}

test "the magnifier's caption covers no button to test from clean" {
  set_time_limit(2m)
  tab = open_blank_tab()
  if each(false, true) { tab.add_touch_screen() }
  tab.set_frame_rate(10)
  tab.visit("/")
  for button in ["Backwash", "Pour", "Pause", "Magnifier"] { tab.click(button) }
  for width in [1024, 1366, 390] {
    tab.resize(width, 768)
    tab.press_in(css("canvas"), "down")
    wait(300ms)
    (buttons, caption) = (tab.bounding_boxes(css(".retest")), tab.bounding_box(css(".caption")))
    expect buttons.size == (if width == 390 { 1 } else { 3 })
    expect not buttons.any(button => button.overlaps(caption))
  }
}
