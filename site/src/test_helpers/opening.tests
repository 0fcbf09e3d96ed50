// The ways in which a test can open the page.
import test_tabs { BrowserTab, open_blank_tab, wait }

// Every frame has to be run, so there are few of them.
pub fn load_page(tab: BrowserTab, width: Int = 1200, height: Int = 800) {
  tab.resize(width, height)
  tab.set_frame_rate(10)
  tab.visit("/")
}

// The page as it first runs, with no GPU.
pub fn open_page() -> BrowserTab {
  tab = open_blank_tab()
  load_page(tab)
  wait(300ms)
  tab
}

// Drawing in software is slow, so it stays off until a test asks for a picture.
pub fn open_with_gpu() -> BrowserTab {
  tab = open_blank_tab()
  tab.add_gpu()
  load_page(tab)
  tab.set_gpu_drawing(false)
  tab
}

// Opens a class that has these results, in the one list that earlier versions saved. It's paused
// before its tubes have added any.
pub fn open_class(saved: [Text], browser: Str = "tab") -> BrowserTab {
  tab = open_blank_tab(browser)
  if not saved.is_empty() { tab.store(:local, "results", "[{saved.join(",")}]") }
  load_page(tab, width: 1366, height: 768)
  wait(300ms)
  tab.click("Pause")
  wait(300ms)
  tab
}

pub fn reload(tab: BrowserTab) {
  tab.reload()
  wait(300ms)
}
