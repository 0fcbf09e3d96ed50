// Tests of what the GPU draws. The later ones compare it with what the rules say is there, cell by
// cell and speck by speck.
import test_tabs { BrowserTab, TestColor, css, wait }
import ./rules/bed { Bed }
import ./rules/designs { Preset }
import ./rules/grid { CellId }
import ./rules/lab { Stand }
import ./rules/specks { Grade, Speck }
import ./rules/trial { Trial }
import ./test_helpers/bench { choose, paint_at, point_at }
import ./test_helpers/opening { open_with_gpu }
import ./test_helpers/pixels {
  average, color_at, colors_across, is_amber, is_blue, is_coral, is_violet, on_canvas, skip,
  take_picture,
}

with test_tabs

test "each layer is drawn in its place, under the water and over the bench" {
  set_time_limit(20m)
  tab = open_with_gpu()
  wait(300ms)
  choose(tab, "C", "Empty tube")
  take_picture(tab)
  [cloth, charcoal, sand, grit, gravel] = [14.5, 17.0, 21.5, 26.5, 32.5].map(
    y => average(colors_across(tab, :a, y))
  ) else panic("six layers")
  expect is_blue(color_at(tab, :c, 12.0, 11.0))
  expect cloth.r > 150 and cloth.b > 150
  expect charcoal.r < 60 and charcoal.b < 70
  expect sand.r > 100 and sand.r > sand.b + 20
  expect grit.g > grit.r + 8 and grit.g > 70
  expect gravel.b > gravel.g > 65 and gravel.r > 50
  bench = color_at(tab, :a, 27.0, 49.5)
  expect bench.r > bench.b + 30
}

test "trapped specks sort into bands of amber, coral and violet, even if the GPU is lost meanwhile" {
  set_time_limit(20m)
  tab = open_with_gpu()
  skip(tab, 20s)
  tab.lose_gpu(missing_for: 1s)
  wait(5s)
  take_picture(tab)
  expect colors_across(tab, :b, 19.3).count(is_amber) >= 6
  expect colors_across(tab, :b, 24.5).count(is_coral) >= 4
  expect colors_across(tab, :b, 30.5).count(is_violet) >= 8
  expect colors_across(tab, :b, 30.5).count(is_amber) == 0
}

test "the tank drains, and the clear beaker fills" {
  set_time_limit(20m)
  tab = open_with_gpu()
  take_picture(tab)
  (full, dry) = (average(colors_across(tab, :b, -6.4)), color_at(tab, :b, 4.0, 47.6))
  expect full.r > full.b + 20 and dry.b < 80
  skip(tab, 22s)
  take_picture(tab)
  (drained, mud) = (average(colors_across(tab, :b, -6.4)), average(colors_across(tab, :b, -4.5)))
  expect drained.r < drained.b and mud.r > mud.b + 20
  expect is_blue(color_at(tab, :b, 4.0, 47.6)) and not is_blue(color_at(tab, :b, 4.0, 45.0))
}

test "mud clouds the water, and a crust that seals is darkened" {
  set_time_limit(20m)
  tab = open_with_gpu()
  skip(tab, 50s)
  for _ in 0..4 { take_picture(tab) }
  expect not is_blue(average(colors_across(tab, :b, 4.0)))
  crust = average(colors_across(tab, :a, 11.5))
  expect 130 > crust.r > crust.b
}

test "a backwash fills the open water with plumes" {
  set_time_limit(20m)
  tab = open_with_gpu()
  skip(tab, 24s)
  take_picture(tab)
  before = average(colors_across(tab, :b, 9.0))
  skip(tab, 0s)
  tab.click("Backwash")
  skip(tab, 8s)
  take_picture(tab)
  expect average(colors_across(tab, :b, 9.0)).r > before.r + 20
}

test "a stroke of clay is drawn where it's painted, stops the water, and can be undone" {
  set_time_limit(20m)
  tab = open_with_gpu()
  wait(300ms)
  tab.click("Clay")
  ((x, top), (_, bottom)) = (on_canvas(tab, :b, 5.0, 20.5), on_canvas(tab, :b, 5.0, 22.5))
  tab.point_at(css("canvas"), x, top)
  expect tab.count(css(".stand-b rect")) == 24 and tab.is_visible("Layers go below this line")
  tab.pointer_down()
  tab.point_at(css("canvas"), x, bottom)
  tab.pointer_up()
  take_picture(tab)
  (clay, grit) = (average(colors_across(tab, :b, 22.5)), average(colors_across(tab, :b, 23.5)))
  expect clay.r > clay.g + 30 and grit.r < grit.g + 20
  expect tab.texts(css(".state")) == ["Rinsing", "Sealed by clay", "Rinsing"]
  expect tab.has_text(css(".cards"), "Your design")
  expect tab.texts(css(".retest")) == ["Test B from clean"]

  tab.set_gpu_drawing(false)
  tab.click("Undo")
  wait(300ms)
  expect tab.texts(css(".state")) == ["Rinsing", "Rinsing", "Rinsing"]
  expect tab.is_disabled("Undo") and not tab.has_text(css(".cards"), "Your design")
}

test "the magnifier enlarges what it's over and describes it, and doesn't paint" {
  set_time_limit(20m)
  tab = open_with_gpu()
  tab.click("Pause")
  tab.click("New trial")
  tab.click("Magnifier")
  (x, y) = on_canvas(tab, :b, 12.0, 34.5)
  tab.point_at(css("canvas"), x, y)
  tab.pointer_down()
  take_picture(tab)
  expect tab.is_visible("Cloth, 0% full. Its pores are 80 µm, and fine specks (40 µm) still fit.")

  // Without the lens, there's charcoal here.
  expect average(colors_across(tab, :b, 31.0)).r > 120
}

test "the X-ray colors each layer by what fits through it, and shows streamlines" {
  set_time_limit(20m)
  tab = open_with_gpu()
  tab.click("X-ray")
  take_picture(tab)
  expect tab.texts(css(".legend span")) == ["300 µm", "120 µm", "40 µm"]
  expect colors_across(tab, :a, 33.5).count(is_amber) >= 12
  expect colors_across(tab, :a, 14.5).count(is_violet) >= 12
  expect 3 <= colors_across(tab, :a, 5.5).count(color => color.g > 70) <= 20
}

// The lab, paused, with a clean bed of this design in filter C.
fn open_with(preset: Preset) -> BrowserTab {
  tab = open_with_gpu()
  tab.click("Pause")
  wait(300ms)
  choose(tab, "C", preset.label)
  tab
}

fn pour_for(tab: BrowserTab, time: Duration) {
  tab.click("Pause")
  skip(tab, time)
  tab.click("Pause")
  wait(300ms)
}

// Runs the design again here, until as many specks have been poured as filter C's card says.
fn bed_in_c(tab: BrowserTab, preset: Preset) -> Bed {
  figures = tab.texts(css(".stand-c .counts td:nth-child(2)"))
  poured = figures.sum(text => text.to_int() else panic("not a count"))
  var trial = Trial(preset.design())
  while trial.filter.bed.poured.total() < poured { trial.tick() }
  trial.filter.bed
}

// The glass shines over the columns at each side.
fn cells_in_view() -> List<CellId> {
  List.filled_by(grid.cell_count, cell => CellId(cell)).filter(cell => 3 <= cell % 24 < 22)
}

fn color_in(tab: BrowserTab, cell: CellId, x: F64 = 0.5, y: F64 = 0.5) -> TestColor {
  color_at(tab, :c, F64(cell % 24) + x, F64(cell / 24) + y)
}

fn is_dark(color: TestColor) -> Bool { color.r < 20 and color.g < 35 and color.b < 50 }

fn is_neutral(color: TestColor) -> Bool {
  (color.b - color.r).abs() <= 8 and (color.g - color.r).abs() <= 8
}

fn is_gray(color: TestColor) -> Bool { is_neutral(color) and 90 < color.r < 140 }
fn is_streamline(color: TestColor) -> Bool { color.b > 110 and color.g > color.r + 10 }

test "no current is drawn through a cell that clay or dirt has blocked" {
  set_time_limit(20m)
  tab = open_with(:zigzag)
  pour_for(tab, 44s)
  tab.click("X-ray")
  take_picture(tab)
  bed = bed_in_c(tab, :zigzag)
  blocked = cells_in_view().filter(cell => bed.cells[cell].is_blocked())
  expect blocked.count(cell => bed.cells[cell].material == :clay) == 34
  expect blocked.count(cell => bed.cells[cell].material != :clay) >= 5

  // Both looks are colorless, so even a faint line would tint them.
  for (x, y) in [(0.5, 0.5), (0.25, 0.25), (0.75, 0.25), (0.25, 0.75), (0.75, 0.75)] {
    expect blocked.filter(cell => not is_neutral(color_in(tab, cell, x: x, y: y))) == []
  }

  // The lines are there, crowded together just under the middle shelf.
  expect colors_across(tab, :c, 24.4).count(is_streamline) >= 6

  // Filter A has sealed, so even its open water is still.
  expect tab.texts(css(".state"))[0] == "Clogged"
  expect colors_across(tab, :a, 4.0)[2..].all(is_dark)
}

test "clay is drawn in just its own cells" {
  set_time_limit(20m)
  tab = open_with(:zigzag)
  take_picture(tab)
  design = Preset.zigzag.design()
  shelves = cells_in_view().filter(cell => cell / 24 is 17 | 23 | 29)
  drawn = shelves.filter(cell => is_clay(color_in(tab, cell)))
  expect drawn == shelves.filter(cell => design[cell] == :clay)
}

test "clay that's painted over dirt is still drawn as clay, and not as sludge" {
  set_time_limit(20m)
  tab = open_with_gpu()
  skip(tab, 12s)
  tab.click("Clay")
  paint_at(tab, :b, 5.5, 20.5)
  point_at(tab, :a, 5.5, 5.5)
  take_picture(tab)
  expect colors_across(tab, :b, 20.5).count(color => color.r > 110 and is_clay(color)) >= 30
}

fn is_clay(color: TestColor) -> Bool { color.r > color.g + 45 and color.g > color.b }

test "specks are drawn where they are, in the color of their size" {
  set_time_limit(20m)
  tab = open_with(:zigzag)
  pour_for(tab, 10s)
  take_picture(tab)
  bed = bed_in_c(tab, :zigzag)
  for specks in [bed.suspended, bed.trapped] {
    in_view = specks.filter(speck => 3 <= speck.cell() % 24 < 22 and speck.y > 1024)
    for grade in [Grade.coarse, :medium] {
      sample = in_view.filter(speck => speck.grade == grade)[..15]
      expect sample.count(speck => is_drawn(tab, speck)) >= 11
    }
  }
}

fn is_drawn(tab: BrowserTab, speck: Speck) -> Bool {
  color = color_at(tab, :c, F64(speck.x) / 1024.0, F64(speck.y) / 1024.0)
  if speck.grade == :coarse { is_amber(color) } else { is_coral(color) }
}

test "the X-ray gives each layer the color of the widest speck that fits it" {
  set_time_limit(20m)
  tab = open_with(:graded)
  tab.click("X-ray")
  take_picture(tab)

  // No streamline runs down the middle of this column.
  [gravel, grit, sand, charcoal, cloth] =
    [15, 21, 26, 30, 34].map(row => color_in(tab, grid.cell_at(10, row))) else panic("five layers")
  expect is_amber(gravel) and is_amber(grit) and gravel.r > grit.r
  expect is_coral(sand) and charcoal.r > 3 * charcoal.b and is_violet(cloth)
}

// The cells that are white with a dark mark in the middle.
fn crossed_out(tab: BrowserTab) -> List<CellId> {
  (rims, middles) = (color_in_each(tab, 0.5, 0.08), color_in_each(tab, 0.5, 0.5))
  cells_where(cell => rims[cell].r > 195 and is_neutral(rims[cell]) and middles[cell].r < 130)
}

// The color at one place in every cell of filter C. Measuring the canvas for each would be slow.
fn color_in_each(tab: BrowserTab, x: F64, y: F64) -> List<TestColor> {
  ((left, top), (right, _)) = (on_canvas(tab, :c, x, y), on_canvas(tab, :c, x + 1.0, y))
  side = right - left
  List.filled_by(
    grid.cell_count,
    cell => tab.color_at(css("canvas"), left + F64(cell % 24) * side, top + F64(cell / 24) * side),
  )
}

fn cells_where(is_chosen: fn(CellId) -> Bool) -> List<CellId> {
  List.filled_by(grid.cell_count, cell => CellId(cell)).filter(cell => is_chosen(cell))
}

test "the X-ray crosses out the 47 cells that clog Fine to coarse, and none after a backwash" {
  set_time_limit(20m)
  tab = open_with(:upside_down)
  tab.click("X-ray")
  pour_for(tab, 46s)

  // Pores change every sixth tick, which is once in each of these frames.
  while tab.texts(css(".state"))[2] != "Clogged" {
    tab.click("Pause")
    wait(100ms)
    tab.click("Pause")
    wait(300ms)
  }

  take_picture(tab)
  var trial = Trial(Preset.upside_down.design())
  while not trial.status().is_finished { trial.tick() }
  marked = crossed_out(tab)
  expect marked.size == 47
    and marked == cells_where(cell => trial.filter.bed.cells[cell].pore() == 0)

  tab.set_gpu_drawing(false)
  tab.click("Backwash")
  pour_for(tab, 60s)
  take_picture(tab)
  expect crossed_out(tab) == []
}

test "the X-ray shows a clean Zigzag's 42 cells of clay, its open water, and nothing blocked" {
  set_time_limit(20m)
  tab = open_with(:zigzag)
  tab.click("X-ray")
  take_picture(tab)
  design = Preset.zigzag.design()

  // A faint streamline over a colored cell can make one pixel gray, but not all three.
  samples = [0.2, 0.5, 0.8].map(x => color_in_each(tab, x, 0.5))
  gray = cells_where(cell => samples.all(colors => is_gray(colors[cell])))

  expect gray.size == 42 and gray == cells_where(cell => design[cell] == :clay)
  expect crossed_out(tab) == []

  // The open water ends at the bed. A streamline may cover one part of a cell.
  open = cells_in_view().filter(cell => samples.any(colors => is_dark(colors[cell])))
  expect open == cells_in_view().filter(cell => cell / 24 < 12)
}

// How far down the tube the brightest part of a streamline is. Pulses are 7 cells apart, and in an
// even flow one line is 11.25 cells from the left.
fn pulse_depth(tab: BrowserTab) -> F64 {
  depths = List.filled_by(28, k => 2.0 + F64(k) / 4.0)
  depths.max_by(y => color_at(tab, :c, 11.25, y).g) else panic("no depths")
}

test "streamlines show faintly without the X-ray" {
  set_time_limit(20m)
  tab = open_with(:empty)
  take_picture(tab)
  y = pulse_depth(tab)
  expect color_at(tab, :c, 11.25, y).g > color_at(tab, :c, 10.5, y).g + 40
}

test "pulses run down the streamlines while it pours, and up them in a backwash" {
  set_time_limit(20m)
  tab = open_with(:empty)
  tab.click("X-ray")
  for (button, low, high) in [("Pour", 0.7, 2.5), ("Backwash", -1.5, -0.2)] {
    tab.click(button)
    take_picture(tab)
    before = pulse_depth(tab)
    tab.click("Pause")
    wait(200ms)
    tab.click("Pause")
    moved = (pulse_depth(tab) - before + 3.5).floor_mod(7.0) - 3.5
    expect low < moved < high
  }
}

// Reads a beaker's level, in steps of 50 mL.
fn drawn_ml(tab: BrowserTab, stand: Stand, x: F64) -> Int {
  steps = List.filled_by(30, k => color_at(tab, stand, x, 48.25 - 6.5 * (F64(k) + 0.5) / 30.0))
  50 * steps.count(color => color.b > 95)
}

// Whether water is falling from the spout into the clear beaker.
fn has_stream(tab: BrowserTab, stand: Stand) -> Bool {
  List.filled_by(20, k => color_at(tab, stand, 8.0 + F64(k) / 10.0, 42.5)).any(is_streamline)
}

test "each beaker holds what its label says, and the spout runs into the right one until it clogs" {
  set_time_limit(20m)
  tab = open_with(:all_sand)
  pour_for(tab, 46s)
  take_picture(tab)
  expect tab.texts(css(".state")) == ["Clogged", "Running clear", "Running cloudy"]
  for (label, x) in [(".clear-ml", 3.0), (".waste-ml", 14.0)] {
    for index, text in tab.texts(css(label)) {
      ml = text.cut(' ').0.to_int() else panic("not an amount")
      expect (drawn_ml(tab, Stand.all[index], x) - ml).abs() <= 50
    }
  }

  // The spout is brass.
  expect color_at(tab, :b, 9.5, 40.2).r > 150 and color_at(tab, :c, 14.5, 40.2).r > 150
  expect has_stream(tab, :b) and not has_stream(tab, :a)
}

// The lab, paused, once every filter is running clear and its open water is muddy.
fn open_muddy() -> BrowserTab {
  tab = open_with_gpu()
  skip(tab, 14s)
  take_picture(tab)
  tab.set_gpu_drawing(false)
  tab.click("Pause")
  wait(200ms)
  tab
}

fn has_clean_water(tab: BrowserTab, stand: Stand) -> Bool {
  is_blue(average(colors_across(tab, stand, 6.0)))
}

// Which beaker the brass spout is over.
fn spout_of(tab: BrowserTab, stand: Stand) -> Str {
  match (color_at(tab, stand, 9.5, 40.2).r > 150, color_at(tab, stand, 14.5, 40.2).r > 150) {
    (true, false) => "clear"
    (false, true) => "cloudy"
    else => "neither"
  }
}

test "a new trial shows nothing of the last one, even while it's paused" {
  set_time_limit(20m)
  tab = open_muddy()
  tab.set_gpu_drawing(true)
  tab.click("New trial")
  take_picture(tab)
  expect (has_clean_water(tab, :b), spout_of(tab, :b)) == (true, "cloudy")
}

test "while it's paused, each tube's water and spout agree with its card after any change" {
  set_time_limit(20m)
  tab = open_muddy()
  paint_at(tab, :b, 5.5, 14.5)
  tab.set_gpu_drawing(true)
  choose(tab, "A", "Zigzag")
  tab.set_gpu_drawing(false)
  wait(3s)
  take_picture(tab)
  expect tab.texts(css(".state")) == ["Rinsing", "Running clear", "Running clear"]
  expect Stand.all.map(stand => (has_clean_water(tab, stand), spout_of(tab, stand)))
    == [(true, "cloudy"), (false, "clear"), (false, "clear")]

  tab.set_gpu_drawing(false)
  for button in ["Backwash", "Pour"] { tab.click(button) }
  wait(3s)
  take_picture(tab)
  expect tab.texts(css(".state"))[2] == "Rinsing" and spout_of(tab, :c) == "cloudy"
}
