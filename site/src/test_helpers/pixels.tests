// Helpers for the tests that look at the picture.
import test_tabs { BrowserTab, TestColor, css, wait }
import ../rules/lab { Stand }

pub fn take_picture(tab: BrowserTab) {
  tab.set_gpu_drawing(true)
  wait(300ms)
}

pub fn skip(tab: BrowserTab, time: Duration) {
  tab.set_gpu_drawing(false)
  tab.click("Fast forward")
  wait(time / 4)
  tab.click("Fast forward")
}

// Finds a place on the canvas, given in cells from the top left of a tube. It doesn't use the
// page's own layout, so as to catch mistakes in that.
pub fn on_canvas(tab: BrowserTab, stand: Stand, x: F64, y: F64) -> (F64, F64) {
  box = tab.bounding_box(css("canvas"))
  scale = min(box.width / 3.0 / 34.0, box.height / 59.0)
  (box.width / 3.0 * (F64(Int(stand)) + 0.5) + (x - 12.5) * scale, box.height - (50.5 - y) * scale)
}

pub fn color_at(tab: BrowserTab, stand: Stand, x: F64, y: F64) -> TestColor {
  (left, top) = on_canvas(tab, stand, x, y)
  tab.color_at(css("canvas"), left, top)
}

// The colors of 40 places in a line across a tube.
pub fn colors_across(tab: BrowserTab, stand: Stand, y: F64) -> List<TestColor> {
  ((left, top), (right, _)) = (on_canvas(tab, stand, 2.5, y), on_canvas(tab, stand, 22.1, y))
  List.filled_by(40, k => tab.color_at(css("canvas"), left + (right - left) * F64(k) / 40.0, top))
}

pub fn average(colors: [TestColor]) -> TestColor {
  TestColor {
    r: colors.sum(color => color.r) / colors.size,
    g: colors.sum(color => color.g) / colors.size,
    b: colors.sum(color => color.b) / colors.size,
  }
}

pub fn is_amber(color: TestColor) -> Bool { color.r > color.g + 35 and color.g > color.b + 60 }
pub fn is_coral(color: TestColor) -> Bool { color.r > color.g + 85 and color.r > color.b + 70 }
pub fn is_violet(color: TestColor) -> Bool { color.b > color.r + 25 and color.r > color.g + 15 }
pub fn is_blue(color: TestColor) -> Bool { color.b > color.g and color.g > color.r + 25 }
