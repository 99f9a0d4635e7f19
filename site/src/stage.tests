import test_tabs { BrowserTab, css, role, wait }
import ./helpers {
  Figures, click_at, color_at, figures, globe, has_foil_at, is_blazing, open_globe, open_small,
  point_to, press_at, stripes, touch_at,
}

with test_tabs

test "a held finger takes all of the current, and gives it back when it lifts" {
  set_time_limit(120s)
  tab = open_globe()
  press_at(tab, 0.7, -0.4)
  wait(3s)
  expect figures(tab) == Figures { fingers: 360 }
  expect is_blazing(tab, 0.7, -0.4) and not is_blazing(tab, 0.7, 0.4)
  tab.pointer_up()
  wait(500ms)
  expect figures(tab) == Figures { glass: 360 }
}

// The most green that's near the horizontal axis at `x`. Only the core of a filament has much.
fn palest_across(tab: BrowserTab, x: F64) -> Int {
  List.filled_by(15, i => color_at(tab, x, 0.02 * F64(i - 7)).g).max() else 0
}

test "the rope is drawn all the way from the electrode to the finger, and the far side is dark" {
  set_time_limit(120s)
  tab = open_globe()
  press_at(tab, 0.9, 0.0)
  wait(3s)
  for x in [0.16, 0.3, 0.45, 0.6, 0.75] { expect palest_across(tab, x) > 120 }
  for x in [-0.3, -0.7] { expect palest_across(tab, x) < 40 }
}

test "a finger that slides off the globe stays on the rim, and lifts out there" {
  set_time_limit(120s)
  tab = open_globe()
  press_at(tab, -0.7, 0.0)
  point_to(tab, 1.5, 0.0)
  wait(3s)
  expect figures(tab) == Figures { fingers: 360 } and is_blazing(tab, 0.92, 0.0)
  tab.pointer_up()
  wait(500ms)
  expect figures(tab) == Figures { glass: 360 }
}

test "hovering, a right click and a press on the stand aren't touches" {
  set_time_limit(120s)
  tab = open_globe()
  point_to(tab, 0.5, 0.5)
  tab.right_click(globe)
  press_at(tab, 0.0, -1.25)
  wait(1s)
  expect figures(tab) == Figures { glass: 360 }
}

test "the stand invites a touch until the glass has had one" {
  tab = open_globe()
  click_at(tab, 0.0, -1.4)
  expect tab.texts(css(".invitation")) == ["Press and hold the glass"]
  click_at(tab, 0.5, 0.5)
  expect tab.texts(css(".invitation")) == []
}

test "the stand's invitation gives way to a sprite's name, and comes back" {
  set_time_limit(120s)
  tab = open_small()
  tab.press("f")
  expect tab.texts(css(".invitation")) == ["Tap the glass to lay foil"]
  tab.press("l")
  wait(1s)
  expect tab.texts(css(".invitation")) == []
  wait(3s)
  expect tab.texts(css(".invitation")) == ["Tap the glass to lay foil"]
}

test "two fingers each get a rope, and one keeps it all when the other lifts" {
  set_time_limit(120s)
  tab = open_globe()
  touch_at(tab, -0.7, 0.3, 1)
  touch_at(tab, 0.7, 0.3, 2)
  wait(3s)
  expect is_blazing(tab, -0.7, 0.3) and is_blazing(tab, 0.7, 0.3)
  tab.finger_up(finger: 1)
  wait(2s)
  expect figures(tab) == Figures { fingers: 360 }
  expect not is_blazing(tab, -0.7, 0.3) and is_blazing(tab, 0.7, 0.3)
}

test "a touch that's interrupted leaves no finger behind" {
  set_time_limit(120s)
  tab = open_globe()
  touch_at(tab, 0.5, 0.5, 1)
  wait(1s)
  expect figures(tab).fingers > 0
  tab.cancel_touch()
  wait(500ms)
  expect figures(tab) == Figures { glass: 360 }
}

test "the meter's stripes are as wide as their currents, which add up to its figures" {
  tab = open_globe()
  press_at(tab, 0.5, 0.5)
  wait(600ms)
  var totals = Figures {}
  for i, units in stripes(tab) {
    stripe = css(".bar span:nth-child({i + 1})")
    is_finger = (tab.attribute(stripe, "class") else "").contains("outlet-finger")
    if is_finger { totals.fingers += units } else { totals.glass += units }
  }

  expect tab.count(css(".bar span")) == 14
  expect figures(tab) == totals and totals.total() == 360 and 0 < totals.fingers < 360
}

test "a finger isn't left on the glass if its button is let go in another tab" {
  tab = open_globe()
  press_at(tab, 0.5, 0.5)
  wait(600ms)
  expect figures(tab).fingers > 0
  tab.hide()
  tab.show()
  wait(600ms)
  expect figures(tab) == Figures { glass: 360 }
}

// The ways to lose a pointer that never send its release.
type Interruption = tab_hidden | capture_lost

test "however a press is interrupted, nothing is left in the pointer's grip" {
  set_time_limit(120s)
  (tool, interruption) = (each("Finger", "Foil"), each(Interruption.all))
  tab = open_globe()
  tab.click(role(:button, tool))
  press_at(tab, 0.5, 0.5)
  wait(400ms)
  expect figures(tab).glass < 360
  match interruption {
    :tab_hidden => {
      tab.hide()
      tab.show()
    }
    :capture_lost => tab.fire_event(globe, "lostpointercapture")
  }

  point_to(tab, -0.5, -0.5)
  wait(400ms)
  expect figures(tab).fingers == 0
  if tool == "Foil" {
    expect has_foil_at(tab, 0.5, 0.5) and not has_foil_at(tab, -0.5, -0.5)
  }
}
