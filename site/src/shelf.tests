// What the page does when the browser's storage refuses.
import test_tabs { wait }
import ./chance { Chance }
import ./helpers { FixedChance, open_small, press_at }
import ./logbook_helpers { catches, not_saved, old_catch, too_faint, try_catch }

// It has one catch, and won't change. If it's shut, it can't even be read.
data StuckShelf { is_shut: Bool }

StuckShelf is Shelf {
  fn list(self) -> Shelf.list {
    if @is_shut { :refused } else { :found([Label { key: "catch/old", size: 1, written: 0.0 }]) }
  }

  fn read(self, _key: Str) -> Shelf.read { :found(old_catch(3)) }

  fn save(self, _key: Str, _bytes: [u8]) -> Shelf.save { :refused }

  fn delete(self, _key: Str) -> Shelf.delete { :refused }
}

with test_tabs, Chance = FixedChance {}

test "a browser with no storage is the last reason given"
    with Shelf = StuckShelf { is_shut: true } {
  set_time_limit(120s)
  tab = open_small()
  press_at(tab, 0.6, -0.4)
  tab.press("w")
  wait(3200ms)
  expect try_catch(tab) == too_faint
  tab.pointer_up()
  wait(1s)
  expect try_catch(tab) == not_saved and Shelf.save.calls.size == 0
}

test "a catch that the browser won't delete stays, and the page says so"
    with Shelf = StuckShelf { is_shut: false } {
  tab = open_small()
  tab.click("Delete the Angel of Jan 3, 2020, 12:00:00 PM")
  tab.click("Delete")
  expect tab.is_visible("The browser wouldn't delete it.") and catches(tab).size == 1
}
