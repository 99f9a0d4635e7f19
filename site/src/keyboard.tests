import test_tabs { BrowserTab, role, wait }
import ./helpers {
  Figures, click_at, color_at, figures, foil_count, globe, has_foil_at, is_blazing, open_globe,
}
import ./space { across, on_near_glass }

with test_tabs

test "Space holds a finger down, and the arrow keys slide it" {
  set_time_limit(120s)
  tab = open_globe()
  tab.focus(globe)
  tab.key_down("space")
  wait(2500ms)
  tab.key_repeat("space")
  expect figures(tab) == Figures { fingers: 360 } and is_blazing(tab, 0.55, 0.45)
  tab.key_down("left")
  wait(1s)
  tab.key_up("left")
  wait(500ms)
  expect is_blazing(tab, -0.55, 0.45) and not is_blazing(tab, 0.55, 0.45)
  tab.key_up("space")
  wait(500ms)
  expect figures(tab) == Figures { glass: 360 }
}

test "the finger lifts if the focus leaves while Space is down" {
  tab = open_globe()
  tab.focus(globe)
  tab.key_down("space")
  wait(600ms)
  expect figures(tab).fingers > 0
  tab.focus("Thin the gas")
  wait(500ms)
  expect figures(tab) == Figures { glass: 360 }
}

test "Space lays foil at the cursor, and peels it off again" {
  tab = open_globe()
  tab.click(role(:button, "Foil"))
  tab.press_in(globe, "space")
  wait(100ms)
  expect foil_count(tab) == "1 of 8 pieces of foil" and has_foil_at(tab, 0.55, 0.45)
  tab.key_down("space")
  tab.key_repeat("space")
  tab.key_up("space")
  expect foil_count(tab) == "0 of 8 pieces of foil"
}

test "an arrow key that's pressed and let go between two frames still moves the cursor" {
  tab = open_globe()
  tab.click(role(:button, "Foil"))
  for _ in 0..6 { tab.press_in(globe, "left") }

  tab.press("space")
  wait(100ms)
  expect foil_count(tab) == "1 of 8 pieces of foil" and not has_foil_at(tab, 0.55, 0.45)
}

test "however briefly an arrow is pressed, it carries foil its own way and doesn't peel it off" {
  set_time_limit(120s)
  (arrow, x, y) =
    each(("left", -1.0, 0.0), ("right", 1.0, 0.0), ("up", 0.0, 1.0), ("down", 0.0, -1.0))
  tab = open_globe()
  tab.set_frame_rate(60)
  tab.click("Still")
  tab.click(role(:button, "Foil"))
  tab.press_in(globe, "space")
  for length in [0ms, 5ms, 20ms, 35ms] {
    tab.key_down("space")
    tab.key_down(arrow)
    wait(length)
    tab.key_up(arrow)
    tab.key_up("space")
    expect foil_count(tab) == "1 of 8 pieces of foil"
  }

  wait(50ms)
  expect has_foil_at(tab, 0.55 + 0.25 * x, 0.45 + 0.25 * y) and not has_foil_at(tab, 0.55, 0.45)
}

// The ring is dashed, and nothing else at the cursor's first place is as pale.
fn has_ring(tab: BrowserTab) -> Bool {
  wait(100ms)
  middle = on_near_glass(0.55, 0.45)
  (side, other_side) = across(middle)
  places = List.filled_by(20, step => {
    angle = F64(step * 18).to_radians()
    middle + (side * angle.cos() + other_side * angle.sin()) * 0.17
  })

  places.count(at => color_at(tab, at.x, at.y).g > 130) >= 6
}

test "the ring is back when the explanation closes" {
  tab = open_globe()
  tab.press("tab")
  expect has_ring(tab)
  tab.press("?")
  tab.press("escape")
  expect tab.is_focused(globe) and has_ring(tab)
}

test "the ring shows whenever keys bring the focus to the globe, and not when a click does" {
  set_time_limit(120s)
  tab = open_globe()
  tab.click("Still")
  click_at(tab, -0.5, -0.5)
  expect tab.is_focused(globe) and not has_ring(tab)
  for (leave, come_back) in [
    ("tab", "shift+tab"), ("?", "escape"), ("?", "enter"), ("?", "space"),
  ] {
    tab.press(leave)
    expect not tab.is_focused(globe) and not has_ring(tab)
    tab.press(come_back)
    expect tab.is_focused(globe) and has_ring(tab)
  }
}
