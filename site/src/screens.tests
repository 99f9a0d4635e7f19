// Screens of several sizes, for the tests of where the page is scrolled to.
import test_tabs { BrowserTab, css, wait }
import ./helpers { open_page }
import ./logbook_helpers { store_old_catches }

pub data Screen { width: Int, height: Int, is_touched: Bool = false }

pub const phone = Screen { width: 390, height: 664, is_touched: true }
pub const narrow_window = Screen { width: 560, height: 800 }

pub const screens: List<Screen> = [
  phone,
  narrow_window,
  Screen { width: 768, height: 1024, is_touched: true },
  Screen { width: 844, height: 390, is_touched: true },
  Screen { width: 1280, height: 640 },
]

pub fn Screen.open_logbook(self, count: Int) -> BrowserTab {
  tab = open_page(@width, @height, frame_rate: 2, is_touched: @is_touched)
  store_old_catches(tab, count)
  @press(tab, "Go to the logbook")
  tab
}

pub fn Screen.press(self, tab: BrowserTab, target: Str) {
  if @is_touched { tab.tap(target) } else { tab.click(target) }
  wait(500ms)
}

pub fn Screen.shows(self, tab: BrowserTab, target: Str) -> Bool {
  box = tab.bounding_box(target)
  box.y > -1.0 and box.y + box.height < F64(@height) + 1.0
}

// This changes if either the page or the panel scrolls.
pub fn scroll_position(tab: BrowserTab) -> F64 { tab.bounding_box(css(".logbook h2")).y }
