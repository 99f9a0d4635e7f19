import test_tabs { BrowserTab, css, role, wait }
import ./helpers {
  Figures, chosen_pace, click_at, color_at, figures, foil_count, has_foil_at, open_globe, open_page,
  point_to, press_at, stripes,
}

with test_tabs

// How much more red there is than blue, round a ring halfway to the glass.
fn redness(tab: BrowserTab) -> Int {
  var total = 0
  for step in 0..24 {
    angle = F64(step * 15).to_radians()
    color = color_at(tab, 0.45 * angle.cos(), 0.45 * angle.sin())
    total += color.r - color.b
  }

  total
}

test "thinning the gas turns the light from blue to red, and keeps the current" {
  tab = open_globe()
  tab.type("Thin the gas", "40")
  wait(500ms)
  expect tab.texts(css(".gas span")) == ["Like the air 40 km up", "287 Pa"]
  expect redness(tab) < 0
  tab.type("Thin the gas", "90")
  wait(500ms)
  expect tab.texts(css(".gas span")) == ["Like the air 90 km up", "0.18 Pa"]
  expect redness(tab) > 0
  expect figures(tab) == Figures { glass: 360 }
}

test "foil draws current where it's laid, can be moved, and comes off with a tap" {
  set_time_limit(120s)
  tab = open_globe()
  tab.click(role(:button, "Foil"))
  click_at(tab, 0.6, 0.3)
  wait(1s)
  expect foil_count(tab) == "1 of 8 pieces of foil" and has_foil_at(tab, 0.6, 0.3)
  foil = figures(tab).foil
  expect foil > 60 and figures(tab) == Figures { foil, glass: 360 - foil }

  press_at(tab, 0.6, 0.3)
  point_to(tab, -0.5, -0.5)
  tab.pointer_up()
  wait(200ms)
  expect has_foil_at(tab, -0.5, -0.5) and not has_foil_at(tab, 0.6, 0.3)

  click_at(tab, -0.5, -0.5)
  wait(400ms)
  expect foil_count(tab) == "0 of 8 pieces of foil" and figures(tab) == Figures { glass: 360 }
}

test "a ninth piece is refused with one notice at a time, and they can all be peeled off" {
  tab = open_globe()
  expect tab.is_disabled("Peel all off")
  tab.click(role(:button, "Foil"))
  for i in 0..8 {
    click_at(tab, F64(i % 4) * 0.4 - 0.6, F64(i / 4) * 0.8 - 0.4)
  }

  expect tab.count(css(".toast")) == 0
  click_at(tab, 0.0, 0.0)
  click_at(tab, 0.0, 0.0)
  expect foil_count(tab) == "8 of 8 pieces of foil"
  expect tab.count(css(".toast")) == 1
  expect tab.is_visible("That's all 8 pieces of foil. Tap one to peel it off.")

  tab.set_frame_rate(1)
  wait(5s)
  expect tab.count(css(".toast")) == 0
  click_at(tab, 0.0, 0.0)
  expect tab.is_visible("That's all 8 pieces of foil. Tap one to peel it off.")
  tab.click("Peel all off")
  expect foil_count(tab) == "0 of 8 pieces of foil"
}

test "a still globe doesn't change, even under a finger, until it's let go on" {
  set_time_limit(120s)
  tab = open_globe()
  wait(500ms)
  tab.click("Still")
  wait(300ms)
  expect tab.has_text(css(".advice"), "Time has stopped")
  (before, widths) = (redness(tab), stripes(tab))
  press_at(tab, 0.0, 0.9)
  wait(1s)
  expect redness(tab) == before and stripes(tab) == widths
  tab.pointer_up()
  tab.click("Live")
  wait(500ms)
  expect redness(tab) != before
}

test "in slow motion, a finger has only begun to gather when it would have finished" {
  set_time_limit(120s)
  tab = open_globe()
  tab.click("Slow")
  press_at(tab, 0.6, 0.3)
  wait(3s)
  expect 0 < figures(tab).fingers < 360
}

test "someone who has asked for less motion starts in slow motion" {
  tab = open_page(1280, 800, wants_less_motion: true)
  expect chosen_pace(tab) == "Slow"
}

test "the sound is off until it's asked for, and the globe runs on with it" {
  tab = open_globe()
  expect tab.attribute("Sound", "aria-pressed") == "false"
  tab.click("Sound")
  press_at(tab, 0.6, 0.3)
  wait(600ms)
  tab.pointer_up()
  expect tab.attribute("Sound", "aria-pressed") == "true" and figures(tab).fingers > 0
  tab.click("Sound")
  expect tab.attribute("Sound", "aria-pressed") == "false"
}
