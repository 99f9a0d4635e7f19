// What the tests of catching and of the logbook share.
import codec
import test_tabs { BrowserTab, css, role, wait }
import ./catch_file
import ./logbook { Catch }
import ./shelf { Label, Shelf }

// Catch's answers are written out again here, so that a slip in the page's own can't hide.
pub const no_sprite = "There's no sprite to catch."
pub const already_caught = "This sprite is in the logbook already."
pub const too_faint = "This sprite is too faint. Storm needs 180 units."
pub const logbook_is_full = "The logbook is full. Delete one of its 12 first."
pub const not_saved = "The browser wouldn't save this catch."

pub fn caught(title: Str) -> Text { "Caught! The {title} is in the logbook, below." }

// What Catch said last.
pub fn answer(tab: BrowserTab) -> Text { tab.texts(css(".answer")).join("") }

pub fn try_catch(tab: BrowserTab) -> Text {
  tab.press("c")
  wait(100ms)
  answer(tab)
}

pub fn catches(tab: BrowserTab) -> List<Text> { tab.texts(css(".logbook .facts")) }

pub fn catch_count(tab: BrowserTab) -> Text { tab.texts(css(".catch-count")).join("") }

// The species that the guide marks as being in the logbook.
pub fn marks(tab: BrowserTab) -> List<Text> {
  titles: List<Text> = ["Jellyfish", "Carrot", "Angel", "Blue jet"]
  titles.filter(title => tab.count(role(:img, "{title} is in the logbook")) == 1)
}

// The logbook's rows are numbered from 1, which is the newest.
fn in_row(row: Int, control: Str) -> Text { css(".logbook li:nth-child({row}) {control}") }

pub fn thumbnail(row: Int) -> Text { in_row(row, ".thumbnail") }

pub fn download_button(row: Int) -> Text { in_row(row, "[data-tip=Download]") }

pub fn delete_button(row: Int) -> Text { in_row(row, "[data-tip=Delete]") }

pub fn delete_catch(tab: BrowserTab, row: Int) {
  tab.click(delete_button(row))
  tab.click("Delete")
}

const dot =
  "iVBORw0KGgoAAAANSUhEUgAAAAEAAAABCAYAAAAfFcSJAAAADUlEQVR42mP8z8DwHwAFBQIAX8jx0gAAAABJRU5ErkJggg=="

// The file of an Angel that was caught on this day of January 2020.
pub fn old_catch(day: Int) -> List<u8> {
  at = Moment.from_ms(1_577_880_000_000) + 24h * (day - 1)
  png = codec.from_base64(dot) else panic("that isn't base64")
  catch_file.write(Catch { species: :angel, units: 200, altitude: 80, at }, png)
}

pub fn store_old_catches(tab: BrowserTab, count: Int) {
  for day in 1..=count { tab.store_file("catch/old-{day}", old_catch(day)) }
}

// This shelf has one catch, and won't change. If it's shut, it can't even be read.
pub data StuckShelf { is_shut: Bool }

pub StuckShelf is Shelf {
  fn list(self) -> Shelf.list {
    if @is_shut { :refused } else { :found([Label { key: "catch/old", size: 1, written: 0.0 }]) }
  }

  fn read(self, _key: Str) -> Shelf.read { :found(old_catch(3)) }

  fn save(self, _key: Str, _bytes: [u8]) -> Shelf.save { :refused }

  fn delete(self, _key: Str) -> Shelf.delete { :refused }
}
