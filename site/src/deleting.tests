// Deleting a catch: the question, what goes, and where that leaves the player.
import test_tabs { BrowserTab, css, wait }
import ./chance { Chance }
import ./helpers { FixedChance, chosen_pace, open_globe, open_small, stop_in_a_sprite }
import ./logbook_helpers {
  StuckShelf, catch_count, catches, caught, delete_button, delete_catch, logbook_is_full, marks,
  old_catch, store_old_catches, thumbnail, try_catch,
}
import ./screens { narrow_window, phone, screens, scroll_position }
import ./shelf { Label, Shelf }

with test_tabs, Chance = FixedChance {}

test "a catch goes only once that's confirmed, takes its mark along, and can be caught again" {
  set_time_limit(120s)
  tab = stop_in_a_sprite()
  expect marks(tab) == [] and try_catch(tab) == caught("Carrot") and marks(tab) == ["Carrot"]
  for refuse in ["enter", "escape"] {
    tab.press_in(delete_button(1), "enter")
    expect tab.is_visible("Delete the Carrot of Mar 1, 2027, 9:00:05 AM?")
    tab.press(refuse)
    expect catches(tab).size == 1 and marks(tab) == ["Carrot"]
  }

  delete_catch(tab, 1)
  expect catches(tab) == [] and marks(tab) == []
  expect try_catch(tab) == caught("Carrot") and catches(tab).size == 1
  tab.reload()
  expect marks(tab) == ["Carrot"]
}

test "a catch can be deleted by the keys alone" {
  tab = open_globe()
  store_old_catches(tab, 2)
  tab.press_in("Go to the logbook", "enter")
  for key in ["tab", "tab", "tab", "enter", "tab", "enter"] { tab.press(key) }

  expect catches(tab) == ["Angel 200 units at 80 km Jan 1, 2020, 12:00:00 PM"]
  expect tab.is_focused(css(".logbook"))
}

test "a damaged catch can be deleted" {
  tab = open_globe()
  store_old_catches(tab, 1)
  tab.store_file("catch/torn", "torn")
  tab.click("Delete the damaged catch")
  tab.click("Delete")
  expect tab.stored_file("catch/torn") is none and tab.count(css(".logbook li")) == 1
}

test "a catch that the browser won't delete stays, and the page says so"
    with Shelf = StuckShelf { is_shut: false } {
  tab = open_small()
  tab.click("Delete the Angel of Jan 3, 2020, 12:00:00 PM")
  tab.click("Delete")
  expect tab.is_visible("The browser wouldn't delete it.") and catches(tab).size == 1
}

test "Delete's question leaves me in the logbook, whichever way I answer" {
  set_time_limit(120s)
  (screen, is_by_keys) = (each(phone, narrow_window), each(false, true))
  tab = screen.open_logbook(2)
  start = scroll_position(tab)
  for reply in ["Cancel", "Delete"] {
    if is_by_keys {
      tab.press_in(delete_button(1), "enter")
    } else {
      screen.press(tab, delete_button(1))
    }

    expect scroll_position(tab) == start and tab.count(css("dialog")) == 1
    if is_by_keys { tab.press_in(reply, "enter") } else { screen.press(tab, reply) }
    expect screen.shows(tab, css(".logbook")) and screen.shows(tab, css(":focus"))
    if reply == "Cancel" { expect scroll_position(tab) == start }
  }

  expect catches(tab).size == 1
}

test "a deletion moves me no further than it shortens the page, and the focus is in sight" {
  set_time_limit(180s)
  screen = each(screens)
  tab = screen.open_logbook(12)
  for row in [12, 6, 1] {
    tab.hover(delete_button(row))
    (start, before) = (scroll_position(tab), tab.bounding_box(css(".logbook")))
    tab.press_in(delete_button(row), "enter")
    tab.press_in("Delete", "enter")
    after = tab.bounding_box(css(".logbook:focus-visible"))
    expect after.height < before.height
    expect (scroll_position(tab) - start).abs() <= before.height - after.height + 1.0
    expect after.y < F64(screen.height) - 20.0 and after.y + after.height > 20.0
  }
}

// The first tab has stopped in a sprite and caught it. Few frames are needed from then on.
fn two_tabs_with_a_catch() -> (BrowserTab, BrowserTab) {
  first = open_small()
  first.press("l")
  wait(1500ms)
  first.click("Still")
  expect try_catch(first) == caught("Carrot")
  second = open_small()
  for tab in [first, second] { tab.set_frame_rate(1) }

  (first, second)
}

test "a question about a catch that has gone doesn't delete the next catch of that sprite" {
  set_time_limit(120s)
  km = each(40, 72)
  (first, second) = two_tabs_with_a_catch()
  second.click(delete_button(1))
  delete_catch(first, 1)
  first.type("Thin the gas", "{km}")
  expect try_catch(first) == caught("Carrot")
  second.click("Delete")
  for tab in [first, second] {
    logbook = catches(tab)
    expect catch_count(tab) == "1 of 12 catches"
    expect logbook[0].starts_with("Carrot 360 units at {km} km")
    tab.reload()
    expect catch_count(tab) == "1 of 12 catches" and catches(tab) == logbook
  }
}

test "a catch that one tab deletes goes from the tab that caught it" {
  set_time_limit(120s)
  (first, second) = two_tabs_with_a_catch()
  delete_catch(second, 1)
  expect [first, second].all(tab => catch_count(tab) == "0 of 12 catches")
}

test "an enlarged catch stays open while another is deleted, and closes when it goes itself" {
  set_time_limit(120s)
  (first, second) = two_tabs_with_a_catch()
  first.type("Thin the gas", "88")
  for meddling in [Meddling.raise_sprite, Meddling.catch_sprite] { meddling.follow(first) }

  expect second.texts(css(".logbook strong")) == ["Jellyfish", "Carrot"]
  second.click(thumbnail(2))
  delete_catch(first, 1)
  expect second.texts(css("dialog strong")) == ["Carrot"]
  expect catch_count(second) == "1 of 12 catches"
  delete_catch(first, 1)
  expect second.count(css("dialog")) == 0 and catch_count(second) == "0 of 12 catches"
  second.click("Slow")
  expect chosen_pace(second) == "Slow"
}

// What another tab can do while a question is open.
type Meddling = delete_newest | catch_sprite | raise_sprite

fn Meddling.follow(self, tab: BrowserTab) {
  // The logbook tells its catches apart by their seconds.
  wait(1s)
  match self {
    :delete_newest => delete_catch(tab, 1)
    :catch_sprite => _ = try_catch(tab)
    :raise_sprite => {
      tab.set_frame_rate(20)
      for key in ["p", "l"] { tab.press(key) }

      wait(1s)
      tab.press("p")
      tab.set_frame_rate(1)
    }
  }
}

test "whatever another tab does while the question is open, only the catch that it names goes" {
  set_time_limit(240s)
  opening = each(Meddling.all)
  (first, second) = two_tabs_with_a_catch()
  store_old_catches(first, 6)
  for sequel in Meddling.all {
    Meddling.catch_sprite.follow(first)
    named = catches(second)[0]
    second.click(delete_button(1))
    for meddling in [opening, sequel] { meddling.follow(first) }

    others = catches(first).filter(facts => facts != named)
    second.click("Delete")
    expect catches(first) == others and catches(second) == others
  }
}

test "a catch that one tab deletes from a full logbook makes room for another tab's" {
  set_time_limit(120s)
  (first, second) = two_tabs_with_a_catch()
  store_old_catches(first, 11)
  second.press("p")
  Meddling.raise_sprite.follow(second)
  logbook = catches(first)
  expect try_catch(second) == logbook_is_full
  first.click("Delete the Angel of Jan 1, 2020, 12:00:00 PM")
  first.click("Delete")
  expect catches(second) == logbook[..11] and try_catch(second) == caught("Carrot")
  expect first.texts(css(".logbook strong"))
    == ["Carrot", "Carrot"] + List<Text>.filled(10, "Angel")
}

test "a file is deleted only if it still holds what the question named" {
  set_time_limit(120s)
  contents: List<List<u8>> = [old_catch(1), old_catch(2), "torn".bytes.list()]
  tab = open_small()
  tab.set_frame_rate(1)
  for named in contents {
    for found in contents {
      wait(1s)
      tab.store_file("catch/old", named)
      tab.click(delete_button(1))
      wait(1s)
      tab.store_file("catch/old", found)
      tab.click("Delete")
      expect tab.stored_file("catch/old")?.body == if found == named { none } else { some(found) }
    }
  }
}

// All tabs share it. Its first deletion is held up until after the next save, as it may be in a
// tab that the browser suspends.
shared type LateShelf {
  files: Map<Text, List<u8>> = Map(),
  deletions: Int = 0,
  held_up: Text? = none,
}

LateShelf is Shelf {
  fn list(self) -> Shelf.list {
    :found(@files.map((key, bytes) => Label { key, size: bytes.size, written: 0.0 }))
  }

  fn read(self, key: Str) -> Shelf.read { :found(@files.get(key) else return :missing) }

  fn save(edit self, key: Str, bytes: [u8]) -> Shelf.save {
    @files[key] = bytes
    if @held_up.take() is some(late) { _ = @files.swap_remove(late) }
    :done
  }

  fn delete(edit self, key: Str) -> Shelf.delete {
    @deletions += 1
    if @deletions == 1 { @held_up = key } else { _ = @files.swap_remove(key) }
    :done
  }
}

test "a deletion that's still on its way spares what another tab catches meanwhile"
    with Shelf = LateShelf {} {
  set_time_limit(120s)
  (first, second) = two_tabs_with_a_catch()
  for tab in [second, first] { Meddling.delete_newest.follow(tab) }

  first.type("Thin the gas", "40")
  expect Shelf.delete.calls.size == 2 and try_catch(first) == caught("Carrot")
  second.reload()
  expect catch_count(second) == "1 of 12 catches"
  expect catches(second)[0].starts_with("Carrot 360 units at 40 km")
}
