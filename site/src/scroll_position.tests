// What opens over the page has to leave the player where they were.
import test_tabs { css, role, wait }
import ./logbook_helpers { delete_button, thumbnail }
import ./screens { narrow_window, phone, screens, scroll_position }

with test_tabs

test "How it works leaves me in the logbook" {
  tab = each(phone, narrow_window).open_logbook(2)
  start = scroll_position(tab)
  tab.press("?")
  expect scroll_position(tab) == start and tab.count(role(:dialog)) == 1
  tab.press("escape")
  expect scroll_position(tab) == start and tab.count(role(:dialog)) == 0
}

test "at any size and place, each dialog opens in sight, and leaves the page and the focus be" {
  set_time_limit(180s)
  screen = each(screens)
  tab = screen.open_logbook(12)
  for opener in [
    delete_button(12),
    thumbnail(6),
    delete_button(1),
    css(".panel [aria-label='How it works']"),
  ] {
    for key in ["enter", "?"] {
      tab.hover(opener)
      tab.focus(opener)
      start = scroll_position(tab)
      tab.press(key)
      wait(500ms)
      expect scroll_position(tab) == start and screen.shows(tab, css("dialog"))
      tab.press("escape")
      wait(500ms)
      expect scroll_position(tab) == start and tab.is_focused(opener) and screen.shows(tab, opener)
    }
  }
}

test "a tooltip shows beside its button, wherever the page has been scrolled to" {
  tab = narrow_window.open_logbook(2)
  tab.hover(delete_button(1))
  wait(1s)
  gap = tab.bounding_box(role(:tooltip)).y - tab.bounding_box(delete_button(1)).y
  expect gap.abs() < 50.0 and narrow_window.shows(tab, role(:tooltip))
}
