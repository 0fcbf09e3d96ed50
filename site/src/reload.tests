// Tests that a class's work outlasts the page.
import test_tabs { BrowserTab, css, wait }
import ./rules/lab { Stand }
import ./using { choose, design_names, materials_at, open_page, paint_at }

with test_tabs

fn reload(tab: BrowserTab) {
  tab.reload()
  wait(300ms)
}

fn scored(tab: BrowserTab) -> List<Text> { tab.texts(css(".scores td:nth-child(1) button")) }

// A layer of clay seals the tube, so its design is scored at once.
fn score_a_seal(tab: BrowserTab, stand: Stand) {
  tab.click("Clay")
  paint_at(tab, stand, 5.5, 14.5)
  tab.click("New trial")
  wait(400ms)
}

test "a painted design and its score are still there after a reload" {
  set_time_limit(2m)
  tab = open_page()
  score_a_seal(tab, :b)
  choose(tab, "B", "Zigzag")
  paint_at(tab, :a, 5.5, 32.5)
  reload(tab)
  expect design_names(tab) == ["Your design", "Zigzag", "Pleated cloth"]
  expect materials_at(tab, [(Stand.a, 9, 32), (:a, 9, 33)]) == ["Clay", "Gravel"]
  expect scored(tab).has("Your design 1")
  tab.click(css(".scores button", text: "Your design 1"))
  expect materials_at(tab, [(Stand.b, 9, 14), (:b, 9, 15)]) == ["Clay", "Gravel"]
}
