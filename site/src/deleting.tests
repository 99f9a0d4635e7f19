// Which catch is deleted, when other tabs are busy with the logbook too.
import test_tabs { BrowserTab, css, wait }
import ./chance { Chance }
import ./helpers { FixedChance, catches, open_small, try_catch }

with test_tabs, Chance = FixedChance {}

const delete_button = css(".album [data-tip=Delete]")

// The first tab has stopped in a sprite and caught it. Few frames are needed from then on.
fn two_tabs_with_a_catch() -> (BrowserTab, BrowserTab) {
  first = open_small()
  first.press("l")
  wait(1500ms)
  first.click("Still")
  expect try_catch(first).starts_with("Caught!")
  second = open_small()
  for tab in [first, second] { tab.set_frame_rate(1) }

  (first, second)
}

fn catch_count(tab: BrowserTab) -> Text { tab.texts(css(".catch-count")).join("") }

test "a question about a catch that has gone doesn't delete the next catch of that sprite" {
  set_time_limit(120s)
  km = each(40, 72)
  (first, second) = two_tabs_with_a_catch()
  second.click(delete_button)
  first.click(delete_button)
  first.click("Delete")
  first.type("Thin the gas", "{km}")
  expect try_catch(first).starts_with("Caught!")
  second.click("Delete")
  for tab in [first, second] {
    logbook = catches(tab)
    expect catch_count(tab) == "1 of 12 catches"
    expect logbook[0].starts_with("Carrot 360 units at {km} km")
    tab.reload()
    expect catch_count(tab) == "1 of 12 catches" and catches(tab) == logbook
  }
}

test "a catch that one tab deletes goes from the tab that caught it" {
  set_time_limit(120s)
  (first, second) = two_tabs_with_a_catch()
  second.click(delete_button)
  second.click("Delete")
  expect [first, second].all(tab => catch_count(tab) == "0 of 12 catches")
}
