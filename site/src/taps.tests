// Taps on the panel, while other fingers are on the glass.
import test_tabs { BrowserTab, css, role, wait }
import ./chance { Chance }
import ./helpers {
  Figures, FixedChance, chosen_pace, figures, globe, open_page, open_phone, pixel, shown_layout,
  sprite_name, touch_at,
}
import ./logbook_helpers {
  answer, delete_button, download_button, store_old_catches, thumbnail, too_faint,
}

with test_tabs, Chance = FixedChance {}

// Those on the glass are numbered from 1.
const tapper = 10

fn put_finger_on(tab: BrowserTab, control: Str) {
  tab.finger_down(control, 10.0, 10.0, finger: tapper)
}

fn tap_beside(tab: BrowserTab, control: Str) {
  put_finger_on(tab, control)
  tab.finger_up(finger: tapper)
}

const switch = css(".watch")

test "while I hold a rope, another finger stops time, calls a stroke and tries to catch it" {
  set_time_limit(120s)
  tab = open_phone()
  touch_at(tab, 0.6, -0.4, 1)
  wait(2s)
  tap_beside(tab, "Still")
  wait(300ms)
  expect chosen_pace(tab) == "Still" and figures(tab) == Figures { fingers: 360 }

  // A test can't aim at a grayed button, but Strike is first in its strip.
  tap_beside(tab, css(".strip > .strip"))
  tap_beside(tab, "Live")
  wait(600ms)
  expect chosen_pace(tab) == "Live" and sprite_name(tab) == "" and not tab.is_checked("Storm watch")

  tap_beside(tab, "Strike")
  wait(600ms)
  expect sprite_name(tab) == "Carrot"
  wait(1400ms)
  expect figures(tab) == Figures { fingers: 360, storm: 0 }
  tap_beside(tab, "Catch")
  wait(100ms)
  expect answer(tab) == too_faint
  tap_beside(tab, switch)
  expect not tab.is_checked("Storm watch")
  wait(1s)
  expect not tab.is_checked("Storm watch") and figures(tab) == Figures { fingers: 360 }
}

test "a finger that slides away presses nothing, and one that outlasts the held one presses once" {
  set_time_limit(120s)
  tab = open_phone()
  touch_at(tab, 0.6, -0.4, 1)
  put_finger_on(tab, switch)
  tab.finger_move(switch, 130.0, 10.0, finger: tapper)
  tab.finger_up(finger: tapper)
  expect not tab.is_checked("Storm watch") and chosen_pace(tab) == "Live"

  put_finger_on(tab, switch)
  tab.finger_up(finger: 1)
  tab.finger_up(finger: tapper)
  expect tab.is_checked("Storm watch")
  wait(1s)
  expect tab.is_checked("Storm watch")
  tab.tap(switch)
  expect not tab.is_checked("Storm watch")
}

test "a piece that I'm holding when I choose a shape is put away, and my finger drags no other" {
  tab = open_page(1024, 768, is_touched: true)
  tab.tap(role(:button, "Foil"))
  touch_at(tab, 0.3, 0.1, 1)
  tap_beside(tab, "Angel")
  (left, top) = pixel(tab, 0.3, 0.1)
  tab.finger_move(globe, left - 60.0, top, finger: 1)
  tab.finger_up(finger: 1)
  expect shown_layout(tab) == "Angel, 5 pieces, 78 km"
  tab.tap("Angel")
  expect shown_layout(tab) == "None, 1 pieces, 72 km"
}

type Move = hold | let_go | tap_down | tap_up

// Every order in which a tap and a hold can come and go.
const orders: List<List<Move>> = [
  [:hold, :tap_down, :tap_up, :let_go],
  [:hold, :tap_down, :let_go, :tap_up],
  [:hold, :let_go, :tap_down, :tap_up],
  [:tap_down, :hold, :tap_up, :let_go],
  [:tap_down, :hold, :let_go, :tap_up],
  [:tap_down, :tap_up, :hold, :let_go],
]

// What the tapping finger does before it lifts.
table Gesture      | is_a_tap: Bool {
  rest             | true
  wobble           | true
  slide_away       | false
  slide_and_return | false
}

fn Gesture.follow(self, tab: BrowserTab) {
  route: List<F64> = match self {
    :rest => []
    :wobble => [16.0]
    :slide_away => [130.0]
    :slide_and_return => [130.0, 10.0]
  }

  for x in route { tab.finger_move(switch, x, 10.0, finger: tapper) }
}

test "one tap is one press, however many fingers are on the glass, and whenever they come and go" {
  set_time_limit(180s)
  (gesture, tool, fingers) = each(
    (Gesture.rest, "Finger", 1),
    (Gesture.rest, "Finger", 9),
    (Gesture.wobble, "Foil", 2),
    (Gesture.slide_away, "Foil", 1),
    (Gesture.slide_and_return, "Finger", 2),
  )

  tab = open_phone()
  tab.set_frame_rate(1)
  if tool == "Foil" { tab.press("f") }
  for order in orders {
    was_on = tab.is_checked("Storm watch")
    for move in order {
      match move {
        :hold => for finger in 1..=fingers { touch_at(tab, 0.15 * F64(finger - 5), 0.3, finger) }
        :let_go => for finger in 1..=fingers { tab.finger_up(finger: finger) }
        :tap_down => put_finger_on(tab, switch)
        :tap_up => {
          gesture.follow(tab)
          tab.finger_up(finger: tapper)
        }
      }
    }

    wait(500ms)
    expect (tab.is_checked("Storm watch") != was_on) == gesture.is_a_tap
  }
}

test "a touch that's interrupted presses nothing, then or later" {
  tab = open_phone()
  touch_at(tab, 0.6, -0.4, 1)
  put_finger_on(tab, switch)
  tab.cancel_touch()
  expect not tab.is_checked("Storm watch")
  touch_at(tab, 0.6, -0.4, 1)
  tap_beside(tab, css("h1"))
  tab.finger_up(finger: 1)
  expect not tab.is_checked("Storm watch")
}

// The panel's buttons and its switch. One that opens a dialog is followed by one of the dialog's.
const controls: List<Text> = [
  "Slow", "Still", "Live", "Sound", "How it works", "Close", "Catch", switch, switch,
  "Strike", role(:button, "Foil"), "Finger", "Jellyfish", "Carrot", "Angel", "Blue jet",
  "Peel all off", "Go to the logbook", thumbnail(1), "Close",
  download_button(1), delete_button(1), "Cancel",
  delete_button(1), "Delete",
]

// What there is to see after each of those is tapped.
fn tap_every_control(is_holding: Bool) -> List<(List<Text>, Text, Int)> {
  tab = open_page(700, 1400, is_touched: true, browser: "{is_holding}")
  store_old_catches(tab, 1)
  expect tab.count(css(".panel :is(button, .watch)")) == 19
  if is_holding { touch_at(tab, 0.6, -0.4, 1) }
  wait(2s)
  tab.set_frame_rate(1)
  sights = controls.map(control => {
    tap_beside(tab, control)
    wait(300ms)
    expect (control, figures(tab).fingers) == (control, if is_holding { 360 } else { 0 })
    buttons = tab.screen().lines().filter(line => line.has('[') or line.has('<'))
    (buttons.map(line => copy line), answer(tab), tab.downloads().size)
  })

  tab.close()
  sights
}

test "every control answers a second finger as it does a lone one, and the held finger stays down" {
  set_time_limit(180s)
  expect tap_every_control(true) == tap_every_control(false)
}
