import test_tabs { BrowserTab, TestColor, css, role, wait }
import ./chance { Chance }
import ./helpers { FixedChance, globe, open_globe, open_small, stop_in_a_sprite }
import ./logbook_helpers { catches, delete_button, download_button, store_old_catches, thumbnail }
import ./png { Png }

with test_tabs, Chance = FixedChance {}

test "a catch can be reached, enlarged and downloaded by the keys alone" {
  tab = open_globe()
  store_old_catches(tab, 2)
  tab.press_in("Go to the logbook", "enter")
  expect tab.bounding_box(css(".logbook h2")).y < 600.0
  for key in ["tab", "enter"] { tab.press(key) }

  wait(300ms)
  expect tab.has_text(role(:dialog), "200 units at 80 km, Jan 2, 2020, 12:00:00 PM")
  for key in ["escape", "tab", "enter"] { tab.press(key) }

  expect tab.downloads().map(file => file.name) == ["sprite-angel-2020-01-02T12-00-00.000Z.png"]
  tab.press("tab")
  expect tab.is_focused(delete_button(1))
}

// Pixels all over the ball of a small globe, whose canvas has one for each of the page's.
const samples = List.filled_by(20 * 20, i => (50 + 8 * (i % 20), 50 + 8 * (i / 20)))

fn shown_picture(tab: BrowserTab) -> List<TestColor> {
  squash = tab.bounding_box(globe).height / 300.0
  expect tab.attribute(globe, "width") == "256" and tab.attribute(globe, "height") == "300"
  samples.map(((x, y)) => tab.color_at(globe, F64(x) + 0.5, (F64(y) + 0.5) * squash))
}

fn downloaded_picture(tab: BrowserTab) -> List<TestColor> {
  tab.click(download_button(1))
  png = Png((tab.downloads().last() else panic("nothing was downloaded")).body)
  expect (png.width, png.height) == (256, 300)
  samples.map(((x, y)) => png.color_at(x, y))
}

test "after a reload, a catch downloads as the picture that the still globe showed, and enlarges" {
  set_time_limit(120s)
  tab = stop_in_a_sprite()
  shown = shown_picture(tab)
  expect shown.count(color => color.r > 200) > 20
  tab.press("c")
  tab.reload()
  expect downloaded_picture(tab) == shown
  tab.click(thumbnail(1))
  wait(300ms)
  expect tab.bounding_box(css("dialog img")).width > 4.0 * tab.bounding_box(thumbnail(1)).width
}

test "a live catch has the picture of that instant, even if the gas was set since the last frame" {
  set_time_limit(120s)
  tab = open_small()
  tab.type("Thin the gas", "88")
  tab.press("w")
  wait(5s)
  tab.type("Thin the gas", "40")
  tab.press("c")
  tab.press("p")
  wait(200ms)
  shown = shown_picture(tab)
  lit = shown.filter(color => max(color.r, color.b) > 120)
  expect lit.size > 20 and lit.count(color => color.b > color.r) > lit.size / 2
  tab.press("p")
  wait(2s)
  expect shown_picture(tab) != shown and downloaded_picture(tab) == shown
  expect catches(tab)[0].starts_with("Jellyfish") and catches(tab)[0].contains("at 40 km")
}
