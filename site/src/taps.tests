// Taps on the panel, while other fingers are on the glass.
import test_tabs { BrowserTab, css, wait }
import ./chance { Chance }
import ./helpers { FixedChance, answer, figures, open_phone, sprite_name, touch_at }

with test_tabs, Chance = FixedChance {}

// Those on the glass are numbered from 1.
const tapper = 10

fn put_finger_on(tab: BrowserTab, control: Str) {
  tab.finger_down(control, 10.0, 10.0, finger: tapper)
}

fn tap_beside(tab: BrowserTab, control: Str) {
  put_finger_on(tab, control)
  tab.finger_up(finger: tapper)
}

const switch = css(".watch")

fn pace(tab: BrowserTab) -> List<Text> { tab.texts(css("[aria-label=Speed] [aria-pressed=true]")) }

test "while I hold a rope, another finger stops time, calls a stroke and tries to catch it" {
  set_time_limit(120s)
  tab = open_phone()
  touch_at(tab, 0.6, -0.4, 1)
  wait(2s)
  tap_beside(tab, "Still")
  wait(300ms)
  expect pace(tab) == ["Still"] and figures(tab) == [360, 0, 0]
  tap_beside(tab, "Strike")
  tap_beside(tab, "Live")
  wait(600ms)
  expect pace(tab) == ["Live"] and sprite_name(tab) == "" and not tab.is_checked("Storm watch")

  tap_beside(tab, "Strike")
  wait(600ms)
  expect sprite_name(tab) == "Carrot"
  wait(1400ms)
  expect figures(tab) == [360, 0, 0, 0]
  tap_beside(tab, "Catch")
  wait(100ms)
  expect answer(tab) == "This sprite is too faint. Storm needs 180 units."
  tap_beside(tab, switch)
  expect not tab.is_checked("Storm watch")
  wait(1s)
  expect not tab.is_checked("Storm watch") and figures(tab) == [360, 0, 0]
}

test "a finger that slides away presses nothing, and one that outlasts the held one presses once" {
  set_time_limit(120s)
  tab = open_phone()
  touch_at(tab, 0.6, -0.4, 1)
  put_finger_on(tab, switch)
  tab.finger_move(switch, 130.0, 10.0, finger: tapper)
  tab.finger_up(finger: tapper)
  expect not tab.is_checked("Storm watch") and pace(tab) == ["Live"]

  put_finger_on(tab, switch)
  tab.finger_up(finger: 1)
  tab.finger_up(finger: tapper)
  expect tab.is_checked("Storm watch")
  wait(1s)
  expect tab.is_checked("Storm watch")
  tab.tap(switch)
  expect not tab.is_checked("Storm watch")
}
