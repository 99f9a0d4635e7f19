// What opens over the page has to leave the player where they were.
import test_tabs { BrowserTab, css, role, wait }
import ./helpers { open_page }
import ./logbook_helpers { catches, delete_button, store_old_catches, thumbnail }

with test_tabs

data Screen { width: Int, height: Int, is_touched: Bool = false }

const phone = Screen { width: 390, height: 664, is_touched: true }
const narrow_window = Screen { width: 560, height: 800 }
const first_delete = delete_button(1)

fn Screen.open_logbook(self, count: Int) -> BrowserTab {
  tab = open_page(@width, @height, frame_rate: 2, is_touched: @is_touched)
  store_old_catches(tab, count)
  @press(tab, "Go to the logbook")
  tab
}

fn Screen.press(self, tab: BrowserTab, target: Str) {
  if @is_touched { tab.tap(target) } else { tab.click(target) }
  wait(500ms)
}

fn Screen.shows(self, tab: BrowserTab, target: Str) -> Bool {
  box = tab.bounding_box(target)
  box.y > -1.0 and box.y + box.height < F64(@height) + 1.0
}

// This changes if either the page or the panel scrolls.
fn place(tab: BrowserTab) -> F64 { tab.bounding_box(css(".album h2")).y }

test "Delete's question leaves me in the logbook, whichever way I answer" {
  set_time_limit(120s)
  (screen, is_by_keys) = (each(phone, narrow_window), each(false, true))
  tab = screen.open_logbook(2)
  start = place(tab)
  for reply in ["Cancel", "Delete"] {
    if is_by_keys { tab.press_in(first_delete, "enter") } else { screen.press(tab, first_delete) }
    expect place(tab) == start and tab.count(css("dialog")) == 1
    if is_by_keys { tab.press_in(reply, "enter") } else { screen.press(tab, reply) }
    expect screen.shows(tab, css(".album")) and screen.shows(tab, css(":focus"))
    if reply == "Cancel" { expect place(tab) == start }
  }

  expect catches(tab).size == 1
}

test "How it works leaves me in the logbook" {
  tab = each(phone, narrow_window).open_logbook(2)
  start = place(tab)
  tab.press("?")
  expect place(tab) == start and tab.count(role(:dialog)) == 1
  tab.press("escape")
  expect place(tab) == start and tab.count(role(:dialog)) == 0
}

const screens: List<Screen> = [
  phone,
  narrow_window,
  Screen { width: 768, height: 1024, is_touched: true },
  Screen { width: 844, height: 390, is_touched: true },
  Screen { width: 1280, height: 640 },
]

test "at any size and place, each dialog opens in sight, and leaves the page and the focus be" {
  set_time_limit(180s)
  screen = each(screens)
  tab = screen.open_logbook(12)
  for opener in [
    delete_button(12),
    thumbnail(6),
    delete_button(1),
    css(".panel [aria-label='How it works']"),
  ] {
    for key in ["enter", "?"] {
      tab.hover(opener)
      tab.focus(opener)
      start = place(tab)
      tab.press(key)
      wait(500ms)
      expect place(tab) == start and screen.shows(tab, css("dialog"))
      tab.press("escape")
      wait(500ms)
      expect place(tab) == start and tab.is_focused(opener) and screen.shows(tab, opener)
    }
  }
}

test "a deletion moves me no further than it shortens the page, and the focus is in sight" {
  set_time_limit(180s)
  screen = each(screens)
  tab = screen.open_logbook(12)
  for row in [12, 6, 1] {
    tab.hover(delete_button(row))
    (start, before) = (place(tab), tab.bounding_box(css(".album")))
    tab.press_in(delete_button(row), "enter")
    tab.press_in("Delete", "enter")
    after = tab.bounding_box(css(".album:focus-visible"))
    expect after.height < before.height
    expect (place(tab) - start).abs() <= before.height - after.height + 1.0
    expect after.y < F64(screen.height) - 20.0 and after.y + after.height > 20.0
  }
}

test "a tooltip shows beside its button, wherever the page has been scrolled to" {
  tab = narrow_window.open_logbook(2)
  tab.hover(first_delete)
  wait(1s)
  gap = tab.bounding_box(role(:tooltip)).y - tab.bounding_box(first_delete).y
  expect gap.abs() < 50.0 and narrow_window.shows(tab, role(:tooltip))
}
