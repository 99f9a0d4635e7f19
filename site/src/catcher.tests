import test_tabs { BrowserTab, css, wait }
import ./chance { Chance }
import ./helpers {
  FixedChance, open_small, press_at, sprite_name, stop_in_a_sprite, storm_units, stripes,
}
import ./logbook_helpers {
  StuckShelf, already_caught, answer, catch_count, catches, caught, delete_catch, logbook_is_full,
  no_sprite, not_saved, old_catch, store_old_catches, too_faint, try_catch,
}
import ./shelf { Shelf }

with test_tabs, Chance = FixedChance {}

test "a still sprite is caught once, with the meter's units, and is there after a reload" {
  set_time_limit(120s)
  tab = stop_in_a_sprite()

  // A finger on the root leaves the sprite less than the whole supply.
  press_at(tab, 0.0, -0.92)
  tab.set_frame_rate(1)
  wait(1m)
  units = storm_units(tab)
  expect 180 <= units < 360 and try_catch(tab) == caught("Carrot")
  logbook = catches(tab)
  expect logbook == ["Carrot {units} units at 72 km Mar 1, 2027, 9:01:05 AM"]
  expect try_catch(tab) == already_caught and catches(tab) == logbook

  tab.press("w")
  expect try_catch(tab) == no_sprite
  tab.press("w")
  expect try_catch(tab) == already_caught
  tab.reload()
  expect catches(tab) == logbook and not tab.is_checked("Storm watch")
}

test "there's nothing to catch before a stroke, nor in a shape from the guide" {
  set_time_limit(120s)
  tab = open_small()
  tab.click("Carrot")
  expect try_catch(tab) == no_sprite
  tab.press("w")
  wait(2500ms)
  tab.click("Catch")
  expect answer(tab) == no_sprite and catches(tab) == []
}

test "a new sprite clears the words that there's none, for good" {
  set_time_limit(120s)
  tab = open_small()
  tab.press("w")
  wait(2500ms)
  expect try_catch(tab) == no_sprite
  wait(900ms)
  expect sprite_name(tab) == "Carrot" and answer(tab) == ""
  wait(3s)
  expect sprite_name(tab) == "" and answer(tab) == ""
}

test "a sprite whose current a finger has taken is too faint" {
  set_time_limit(120s)
  tab = open_small()
  press_at(tab, 0.6, -0.4)
  tab.press("w")
  wait(4500ms)
  expect try_catch(tab) == too_faint and catches(tab) == []
}

test "a catch has the kind that the stroke fixed and the gas as it is, and the newest is first" {
  set_time_limit(180s)
  tab = open_small()
  tab.type("Thin the gas", "88")
  tab.press("w")
  wait(3500ms)
  tab.type("Thin the gas", "40")
  wait(1500ms)
  tab.click("Catch")
  wait(2s)
  expect test_tabs.becomes_true(8s, () => sprite_name(tab) == "Blue jet")
  wait(1s)
  tab.click("Slow")
  tab.double_click("Catch")
  wait(100ms)
  expect answer(tab) == already_caught
  expect tab.texts(css(".logbook strong")) == ["Blue jet", "Jellyfish"]
  expect catches(tab).all(facts => facts.contains(" units at 40 km "))
}

fn stripes_after(presses: [Str]) -> List<Int> {
  tab = open_small()
  tab.press("w")
  wait(4s)
  for key in presses { tab.press(key) }

  wait(1s)
  expect catches(tab).size == presses.size and sprite_name(tab) == "Carrot"
  tab.press("p")
  wait(300ms)
  widths = stripes(tab)
  tab.close()
  widths
}

test "a catch doesn't disturb the globe" {
  set_time_limit(120s)
  expect stripes_after([]) == stripes_after(["c"])
}

// Each has a sprite of its own, and they share 11 catches.
fn two_tabs() -> (BrowserTab, BrowserTab) {
  (first, second) = (open_small(), open_small())
  store_old_catches(first, 11)
  for tab in [first, second] { tab.press("w") }

  wait(4s)
  for tab in [first, second] { tab.press("p") }

  expect catches(first).size == 11 and catches(second).size == 11
  (first, second)
}

test "tabs share the logbook, and none adds a thirteenth catch or drops one to make room" {
  set_time_limit(120s)
  (first, second) = two_tabs()
  expect try_catch(first) == caught("Carrot")
  logbook = catches(first)
  expect logbook.size == 12 and catches(second) == logbook
  expect logbook[1] == "Angel 200 units at 80 km Jan 11, 2020, 12:00:00 PM"
  expect try_catch(second) == logbook_is_full and try_catch(first) == already_caught
  expect catches(first) == logbook and catches(second) == logbook
  expect catch_count(second) == "12 of 12 catches"
}

test "a tab reads a file again if it has changed since it was last read" {
  tab = open_small()
  store_old_catches(tab, 1)
  wait(1s)
  tab.store_file("catch/old-1", old_catch(2))
  expect catches(tab) == ["Angel 200 units at 80 km Jan 2, 2020, 12:00:00 PM"]
}

test "a damaged catch is kept, takes no room, and stops no other" {
  set_time_limit(120s)
  damaged = each(List<u8>(), "nonsense".bytes.list(), old_catch(5)[..120].list())
  tab = open_small()
  store_old_catches(tab, 12)
  tab.store_file("catch/old-5", damaged)
  tab.reload()
  sound = catches(tab)
  expect sound.size == 11 and tab.count(css(".damaged")) == 1
  tab.press("w")
  wait(4s)
  expect try_catch(tab) == caught("Carrot") and catches(tab)[1..] == sound
  expect tab.stored_file("catch/old-5")?.body == damaged
}

test "if the browser won't save a catch, the logbook is as it was, and a later try works" {
  set_time_limit(120s)
  tab = stop_in_a_sprite()
  store_old_catches(tab, 2)
  logbook = catches(tab)
  tab.set_storage_full(true)
  expect try_catch(tab) == not_saved
  expect logbook.size == 2 and catches(tab) == logbook
  tab.set_storage_full(false)
  wait(1s)
  expect catches(tab) == logbook
  expect try_catch(tab) == caught("Carrot") and catches(tab)[1..] == logbook
}

test "a browser with no storage is the last reason given"
    with Shelf = StuckShelf { is_shut: true } {
  set_time_limit(120s)
  tab = open_small()
  press_at(tab, 0.6, -0.4)
  tab.press("w")
  wait(3200ms)
  expect try_catch(tab) == too_faint
  tab.pointer_up()
  wait(1s)
  expect try_catch(tab) == not_saved and Shelf.save.calls.size == 0
}

fn strike_and_catch(tab: BrowserTab) -> Text {
  tab.press("l")
  wait(1300ms)
  words = try_catch(tab)
  wait(600ms)
  words
}

test "twelve sprites of one visit fill the logbook, and the next visit's first is a new one" {
  set_time_limit(240s)
  tab = open_small()
  for _ in 0..12 { expect strike_and_catch(tab) == caught("Carrot") }

  expect catch_count(tab) == "12 of 12 catches" and strike_and_catch(tab) == logbook_is_full
  delete_catch(tab, 1)
  tab.reload()
  expect strike_and_catch(tab) == caught("Carrot") and catch_count(tab) == "12 of 12 catches"
}

test "Catch's answer stays for 6 s from the last press" {
  tab = open_small()
  tab.set_frame_rate(1)
  tab.press("c")
  wait(4s)
  tab.press("c")
  wait(5s)
  expect answer(tab) == no_sprite
  wait(2s)
  expect answer(tab) == ""
}
