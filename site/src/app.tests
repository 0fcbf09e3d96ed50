import test_tabs { css, wait }
import ./test_helpers/bench { choose }
import ./test_helpers/opening { open_with_gpu }
import ./test_helpers/pixels {
  average, color_at, colors_across, is_amber, is_blue, is_coral, is_violet, on_canvas, skip,
  take_picture,
}

with test_tabs

test "each layer is drawn in its place, under the water and over the bench" {
  set_time_limit(20m)
  tab = open_with_gpu()
  wait(300ms)
  choose(tab, "C", "Empty tube")
  take_picture(tab)
  [cloth, charcoal, sand, grit, gravel] = [14.5, 17.0, 21.5, 26.5, 32.5].map(
    y => average(colors_across(tab, :a, y))
  ) else panic("six layers")
  expect is_blue(color_at(tab, :c, 12.0, 11.0))
  expect cloth.r > 150 and cloth.b > 150
  expect charcoal.r < 60 and charcoal.b < 70
  expect sand.r > 100 and sand.r > sand.b + 20
  expect grit.g > grit.r + 8 and grit.g > 70
  expect gravel.b > gravel.g > 65 and gravel.r > 50
  bench = color_at(tab, :a, 27.0, 49.5)
  expect bench.r > bench.b + 30
}

test "trapped specks sort into bands of amber, coral and violet, even if the GPU is lost meanwhile" {
  set_time_limit(20m)
  tab = open_with_gpu()
  skip(tab, 20s)
  tab.lose_gpu(missing_for: 1s)
  wait(5s)
  take_picture(tab)
  expect colors_across(tab, :b, 19.3).count(is_amber) >= 6
  expect colors_across(tab, :b, 24.5).count(is_coral) >= 4
  expect colors_across(tab, :b, 30.5).count(is_violet) >= 8
  expect colors_across(tab, :b, 30.5).count(is_amber) == 0
}

test "the tank drains, and the clear beaker fills" {
  set_time_limit(20m)
  tab = open_with_gpu()
  take_picture(tab)
  (full, dry) = (average(colors_across(tab, :b, -6.4)), color_at(tab, :b, 4.0, 47.6))
  expect full.r > full.b + 20 and dry.b < 80
  skip(tab, 22s)
  take_picture(tab)
  (drained, mud) = (average(colors_across(tab, :b, -6.4)), average(colors_across(tab, :b, -4.5)))
  expect drained.r < drained.b and mud.r > mud.b + 20
  expect is_blue(color_at(tab, :b, 4.0, 47.6)) and not is_blue(color_at(tab, :b, 4.0, 45.0))
}

test "mud clouds the water, and a crust that seals is darkened" {
  set_time_limit(20m)
  tab = open_with_gpu()
  skip(tab, 50s)
  for _ in 0..4 { take_picture(tab) }
  expect not is_blue(average(colors_across(tab, :b, 4.0)))
  crust = average(colors_across(tab, :a, 11.5))
  expect 130 > crust.r > crust.b
}

test "a backwash fills the open water with plumes" {
  set_time_limit(20m)
  tab = open_with_gpu()
  skip(tab, 24s)
  take_picture(tab)
  before = average(colors_across(tab, :b, 9.0))
  skip(tab, 0s)
  tab.click("Backwash")
  skip(tab, 8s)
  take_picture(tab)
  expect average(colors_across(tab, :b, 9.0)).r > before.r + 20
}

test "a stroke of clay is drawn where it's painted, stops the water, and can be undone" {
  set_time_limit(20m)
  tab = open_with_gpu()
  wait(300ms)
  tab.click("Clay")
  ((x, top), (_, bottom)) = (on_canvas(tab, :b, 5.0, 20.5), on_canvas(tab, :b, 5.0, 22.5))
  tab.point_at(css("canvas"), x, top)
  expect tab.count(css(".stand-b rect")) == 24 and tab.is_visible("Layers go below this line")
  tab.pointer_down()
  tab.point_at(css("canvas"), x, bottom)
  tab.pointer_up()
  take_picture(tab)
  (clay, grit) = (average(colors_across(tab, :b, 22.5)), average(colors_across(tab, :b, 23.5)))
  expect clay.r > clay.g + 30 and grit.r < grit.g + 20
  expect tab.texts(css(".state")) == ["Rinsing", "Sealed by clay", "Rinsing"]
  expect tab.has_text(css(".cards"), "Your design")
  expect tab.texts(css(".retest")) == ["Test B from clean"]

  tab.set_gpu_drawing(false)
  tab.click("Undo")
  wait(300ms)
  expect tab.texts(css(".state")) == ["Rinsing", "Rinsing", "Rinsing"]
  expect tab.is_disabled("Undo") and not tab.has_text(css(".cards"), "Your design")
}

test "the magnifier enlarges what it's over and describes it, and doesn't paint" {
  set_time_limit(20m)
  tab = open_with_gpu()
  tab.click("Pause")
  tab.click("New trial")
  tab.click("Magnifier")
  (x, y) = on_canvas(tab, :b, 12.0, 34.5)
  tab.point_at(css("canvas"), x, y)
  tab.pointer_down()
  take_picture(tab)
  expect tab.is_visible("Cloth, 0% full. Its pores are 80 µm, and fine specks (40 µm) still fit.")

  // Without the lens, there's charcoal here.
  expect average(colors_across(tab, :b, 31.0)).r > 120
}

test "the X-ray colors each layer by what fits through it, and shows streamlines" {
  set_time_limit(20m)
  tab = open_with_gpu()
  tab.click("X-ray")
  take_picture(tab)
  expect tab.texts(css(".legend span")) == ["300 µm", "120 µm", "40 µm"]
  expect colors_across(tab, :a, 33.5).count(is_amber) >= 12
  expect colors_across(tab, :a, 14.5).count(is_violet) >= 12
  expect 3 <= colors_across(tab, :a, 5.5).count(color => color.g > 70) <= 20
}
