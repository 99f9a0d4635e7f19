import test_tabs { BrowserTab, css, role, wait }
import ./helpers { Figures, chosen_pace, figures, open_globe, open_page, open_small, press_at }
import ./logbook_helpers { answer, catches }
import ./pace { Pace }

with test_tabs

// The tool, and then the pace.
fn pressed(tab: BrowserTab) -> List<Text> {
  tab.texts(css("[aria-labelledby=tool-title] [aria-pressed=true]")) + [chosen_pace(tab)]
}

test "the keys do what the help says, and undo it when pressed again" {
  tab = open_globe()
  expect pressed(tab) == ["Finger", "Live"]
  tab.press("f")
  tab.press("s")
  expect pressed(tab) == ["Foil", "Slow"]
  tab.press("f")
  tab.press("p")
  expect pressed(tab) == ["Finger", "Still"]
  tab.press("p")
  expect pressed(tab) == ["Finger", "Slow"]
  tab.press("s")
  tab.press("m")
  expect pressed(tab) == ["Finger", "Live"] and tab.attribute("Sound", "aria-pressed") == "true"
}

test "the gas keys stop at each end of the slider" {
  tab = open_globe()
  tab.press("]")
  expect tab.value("Thin the gas") == "77"
  for _ in 0..4 { tab.press("]") }
  expect tab.value("Thin the gas") == "90"
  for _ in 0..11 { tab.press("[") }
  expect tab.value("Thin the gas") == "40"
}

test "a finger still lifts if the tool is swapped while it's down" {
  tab = open_globe()
  press_at(tab, 0.5, 0.5)
  tab.press("f")
  wait(600ms)
  expect figures(tab).fingers > 0
  tab.pointer_up()
  wait(400ms)
  expect figures(tab) == Figures { glass: 360 }
}

test "the explanation opens by its button or its key, and closes again" {
  tab = open_globe()
  tab.click("How it works")
  expect tab.has_text(role(:dialog), "14 filaments and exactly 360 units")
  tab.click("Close")
  expect tab.count(role(:dialog)) == 0
  tab.press("?")
  expect tab.has_text(role(:dialog), "Swap finger and foil")
  for words in [
    "Turn on Storm watch",
    "Strike calls down the next stroke",
    "Call down a stroke",
    "at least 180 units",
    "keeps 12 catches",
    "Catch the sprite",
  ] {
    expect tab.has_text(role(:dialog), words)
  }

  tab.press("escape")
  expect tab.count(role(:dialog)) == 0
}

test "a finger isn't left on the glass if the explanation opens over it" {
  tab = open_globe()
  press_at(tab, 0.5, 0.5)
  wait(400ms)
  expect figures(tab).fingers > 0
  tab.press("?")
  tab.pointer_up()
  wait(400ms)
  expect figures(tab) == Figures { glass: 360 }
}

test "time stays stopped if its key is held a little too long" {
  tab = open_globe()
  tab.key_down("p")
  tab.key_repeat("p")
  tab.key_up("p")
  expect pressed(tab) == ["Finger", "Still"]
}

fn all_that_keys_change(tab: BrowserTab) -> (List<Text>, Text?, Text, Int, Int) {
  (
    pressed(tab),
    tab.attribute(css("[aria-label=Sound]"), "aria-pressed"),
    tab.texts(css(".gas strong")).join(""),
    tab.count(role(:dialog)),
    tab.count(css("[role=switch]:checked")),
  )
}

test "a key that's held does its job once, except that the gas keeps changing" {
  set_time_limit(120s)
  command = each(commands)
  tab = open_globe()
  tab.press(command.keys)
  if command.id is :thin_gas | :thicken_gas { tab.press(command.keys) }
  expected = all_that_keys_change(tab)
  tab.reload()
  tab.key_down(command.keys)
  tab.key_repeat(command.keys)
  tab.key_up(command.keys)
  expect all_that_keys_change(tab) == expected
}

test "someone who has asked for less motion is still in slow motion after a pause" {
  tab = open_page(1280, 800, wants_less_motion: true)
  tab.press("p")
  tab.press("p")
  expect pressed(tab) == ["Finger", "Slow"]
}

test "time goes on at whatever pace it had, whether a key or a button stopped it" {
  set_time_limit(120s)
  tab = open_globe()
  for pace in Pace.all.filter(pace => pace != :still) {
    for is_by_key in [false, true] {
      tab.click(pace.label)
      if is_by_key { tab.press("p") } else { tab.double_click("Still") }
      tab.press("p")
      expect pressed(tab) == ["Finger", pace.label]
    }
  }
}

test "Ctrl+C catches nothing, and S goes from Still to Slow, whatever the pace was before" {
  set_time_limit(120s)
  tab = open_small()
  tab.press("l")
  wait(1200ms)
  for key in ["p", "ctrl+c"] { tab.press(key) }

  wait(100ms)
  expect catches(tab) == [] and answer(tab) == ""
  for (keys, pace) in [("s", "Slow"), ("p s", "Slow"), ("s", "Live")] {
    for key in keys.words() { tab.press(key) }

    expect chosen_pace(tab) == pace
  }
}
