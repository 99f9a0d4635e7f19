import test_tabs { BrowserTab, css, wait }
import ./helpers { opacity, open_globe, open_small }

with test_tabs

// The opacities along a line through the distant sprites, which differ from one flash to the next.
fn flash_print(tab: BrowserTab) -> List<Int> {
  height = tab.bounding_box(css(".flash")).height
  List.filled_by(
    12,
    i => tab.color_at(css(".flash"), (0.12 + 0.02 * F64(i)) * height, 0.46 * height).a,
  )
}

test "the distant storm flashes anew, but not while the globe is still" {
  set_time_limit(120s)
  tab = open_globe()
  tab.set_frame_rate(1)
  first = flash_print(tab)
  expect first.sum() > 0
  wait(9s)
  second = flash_print(tab)
  expect second != first
  tab.click("Still")
  wait(9s)
  expect flash_print(tab) == second
}

test "a watched stroke lights the cloud and shows its sprite, in place of the distant flashes" {
  set_time_limit(120s)
  tab = open_small()
  tab.type("Thin the gas", "80")
  tab.press("w")
  wait(2900ms)
  expect tab.count(css(".scenery canvas")) == 1
  wait(300ms)
  expect opacity(tab, ".lightning") > 0.8 and opacity(tab, ".sprite-angel") == 1.0
  (cloud, sprite) = (tab.bounding_box(css(".lightning")), tab.bounding_box(css(".sprite")))
  expect tab.color_at(css(".lightning"), 0.2 * cloud.height, 0.78 * cloud.height).a > 100
  expect tab.color_at(css(".sprite"), 0.5 * sprite.width, 0.25 * sprite.height).r > 200

  tab.click("Still")
  lit = opacity(tab, ".lightning")
  wait(1s)
  expect opacity(tab, ".lightning") == lit
  tab.click("Live")
  wait(3s)
  expect tab.count(css(".scenery canvas")) == 1

  tab.press("w")
  tab.set_frame_rate(1)
  wait(7s)
  expect tab.count(css(".scenery canvas")) == 1
  wait(2s)
  expect flash_print(tab).sum() > 0
}

// All that decides whether the sky is lit, apart from a fade.
fn sky_print(tab: BrowserTab) -> List<Int> {
  [".flash", ".fading", ".lightning", ".sprite"].map(part => tab.count(css(part)))
}

test "however fast the watch or the pace is switched, the sky changes at most 3 times a second" {
  set_time_limit(120s)
  (key, has_sprite) = each(("w", true), ("w", false), ("p", false), ("s", false))
  tab = open_small()
  if has_sprite {
    tab.press("w")
    wait(3200ms)
  }

  if key == "w" { tab.press("p") }
  var last = sky_print(tab), changes = List<Int>()
  for tick in 0..30 {
    tab.press(key)
    wait(70ms)
    if sky_print(tab) != last { changes.push(70 * tick) }
    last = sky_print(tab)
  }

  expect changes.size >= 3
  for i in 3..changes.size { expect changes[i] - changes[i - 3] > 1000 }
}

test "however Strike is rattled, the cloud lights within half a second, and at most 3 times in one" {
  set_time_limit(240s)
  (first_keys, keys) = each(("s", "l"), ("", "l"), ("", "w l"), ("", "w l p w w p"))
  tab = open_small()
  for key in first_keys.words() { tab.press(key) }

  var last = 0.0, flashes: List<Int> = []
  last_press = 32
  for tick in 0..last_press + 10 {
    if tick <= last_press {
      for key in keys.words() { tab.press(key) }
    }

    wait(50ms)
    if opacity(tab, ".lightning") > last { flashes.push(50 * tick) }
    last = opacity(tab, ".lightning")

    // Turning the watch off takes back the press before it, so then only the last has to be lit.
    if keys == "l" and tick <= last_press { expect 50 * tick - (flashes.last() else 0) < 500 }
  }

  expect flashes.any(time => time >= 50 * last_press)
  for i in 3..flashes.size { expect flashes[i] - flashes[i - 3] > 1000 }
}

test "a stroke that's called just after the sky has changed doesn't light the last one again" {
  set_time_limit(120s)
  tab = open_small()
  tab.press("l")
  wait(1s)
  for key in ["p", "w"] { tab.press(key) }

  wait(500ms)
  for key in ["w", "p", "l"] { tab.press(key) }

  lit = opacity(tab, ".lightning")
  wait(200ms)
  expect lit > 0.3 and opacity(tab, ".lightning") <= lit
  wait(200ms)
  expect opacity(tab, ".lightning") > 0.7
}
