// Tests that a class's work outlasts the page.
import test_tabs { BrowserTab, css, open_blank_tab, wait }
import ./rules/lab { Stand }
import ./test_helpers/bench {
  choose, design_names, first_designs, let_demo_move_on, materials_at, paint_at,
}
import ./test_helpers/opening { load_page, open_class, open_page, reload }
import ./test_helpers/results { listed, open_board, standings }

with test_tabs

// A layer of clay seals the tube, so its design is scored at once.
fn score_a_seal(tab: BrowserTab, stand: Stand) {
  tab.click("Clay")
  paint_at(tab, stand, 5.5, 14.5)
  tab.click("New trial")
  wait(400ms)
}

test "a painted design and its score are still there after a reload" {
  set_time_limit(2m)
  tab = open_page()
  score_a_seal(tab, :b)
  choose(tab, "B", "Zigzag")
  paint_at(tab, :a, 5.5, 32.5)
  reload(tab)
  expect design_names(tab) == ["Your design 2", "Zigzag", "Pleated cloth"]
  expect materials_at(tab, [(Stand.a, 9, 32), (:a, 9, 33)]) == ["Clay", "Gravel"]
  expect listed(tab).has("Your design 1")
  tab.click(css(".scores button", text: "Your design 1"))
  expect materials_at(tab, [(Stand.b, 9, 14), (:b, 9, 15)]) == ["Clay", "Gravel"]
}

type Change = pick | paint | keys | undo | redo

fn make(tab: BrowserTab, change: Change) {
  match change {
    :pick => choose(tab, "C", "All sand")
    :paint => paint_at(tab, :a, 5.5, 30.5)
    :keys => for _ in 0..2 { tab.press_in(css("canvas"), "enter") }
    :undo => {
      make(tab, :pick)
      choose(tab, "C", "Zigzag")
      tab.click("Undo")
    }
    :redo => {
      make(tab, :undo)
      tab.click("Redo")
    }
  }

  wait(200ms)
}

test "however a design was changed, a reload shows it as it was left" {
  set_time_limit(3m)
  tab = open_page()
  first = design_names(tab)
  make(tab, each(Change.all))
  changed = design_names(tab)
  reload(tab)
  expect design_names(tab) == changed and changed != first
}

test "two tabs keep each other's work, even if one is left to run by itself" {
  set_time_limit(5m)
  (one, other) = (open_page(), open_page())
  score_a_seal(one, :a)
  score_a_seal(other, :c)
  one.close()
  let_demo_move_on(other)
  expect design_names(other) == ["All gravel", "Zigzag", "Your design 2"]
  reload(other)
  expect design_names(other) == ["Your design 1", "Coarse to fine", "Your design 2"]
  expect listed(other).sorted() == ["Your design 1", "Your design 2"]
}

test "the lab opens as new if what was saved can't be read" {
  set_time_limit(2m)
  tab = open_page()
  first = design_names(tab)
  tab.store(:local, "tubes", each(`{"designs":[]}`, `{"designs":[["clay"],["clay"],["clay"]]}`))
  tab.store(:local, "results", "[1,")
  reload(tab)
  expect design_names(tab) == first and listed(tab).is_empty()
}

test "a new class starts from nothing, but only if someone says yes" {
  set_time_limit(2m)
  tab = open_page()
  first = design_names(tab)
  score_a_seal(tab, :b)
  for (answer, is_erased) in [("Cancel", false), ("Erase", true)] {
    tab.click("New class…")
    tab.click(answer)
    wait(300ms)
    for _ in 0..2 {
      expect (design_names(tab) == first, listed(tab).is_empty()) == (is_erased, is_erased)
      reload(tab)
    }
  }
}

test "a class that's saved in today's form opens without an earlier class's results" {
  set_time_limit(3m)
  above = "6".repeat(288)
  herons = above + "0".repeat(192) + "4".repeat(384)
  otters = above + "0".repeat(192) + "2".repeat(192) + "4".repeat(192)
  moles = above + "4".repeat(576)
  saved: List<(Text, Text)> = [
    ("classes", "2"),
    (
      "result/2/{herons}",
      `{"name":"Voles","clear_ml":300,"percent_used":16,"reached":10,"named":30}`,
    ),
    ("result/2/{herons}/30", "Voles (2)"),
    ("result/2/{otters}", `{"name":"Otters","reached":40,"named":40}`),
    ("result/1/{moles}", `{"name":"Moles","clear_ml":280,"percent_used":3,"reached":1,"named":1}`),
  ]

  tab = open_blank_tab()
  for (key, text) in saved { tab.store(:local, key, text) }
  load_page(tab, width: 1366, height: 768)
  wait(1s)
  open_board(tab)
  expect standings(tab) == ["1. Otters 560 / 26", "2. Voles (2) 300 / 16"]
}

test "a pick isn't saved if the demo has already put that design in the tube" {
  set_time_limit(3m)
  tab = open_class([])
  tab.click("Pause")
  let_demo_move_on(tab)
  expect design_names(tab) == ["All gravel", "Zigzag", "All sand"]
  choose(tab, "B", "Zigzag")
  expect tab.attribute("Run by itself", "aria-pressed") == "false" and tab.is_disabled("Undo")
  reload(tab)
  expect design_names(tab) == first_designs
}
