// What the page shows, and leaves alone, while time is stopped.
import test_tabs { BrowserTab, css, role, wait }
import ./chance { Chance }
import ./helpers { FixedChance, click_at, figures, is_blazing, open_globe, press_at, stripes }

with test_tabs, Chance = FixedChance {}

// The class that colors each of the meter's stripes, such as "foil".
fn tints(tab: BrowserTab) -> List<Text> {
  List.filled_by(tab.count(css(".bar span")), i => {
    classes = tab.attribute(css(".bar span:nth-child({i + 1})"), "class") else ""
    classes.words().list().filter_map(word => word.strip_prefix("outlet-")).join(" ")
  })
}

test "foil that's peeled off a still globe loses its current, and has it again when it's back" {
  set_time_limit(120s)
  tab = open_globe()
  tab.click("Jellyfish")
  wait(4s)
  tab.click("Still")
  wait(500ms)
  (first_figures, first_tints, widths) = (figures(tab), tints(tab), stripes(tab))
  expect first_figures[1] > 300 and first_tints.has("foil")

  tab.click("Peel all off")
  wait(500ms)
  expect figures(tab) == [0, 0, 360]
  expect tints(tab) == List.filled(14, "glass") and stripes(tab) == widths

  tab.click("Jellyfish")
  wait(500ms)
  expect figures(tab) == first_figures and tints(tab) == first_tints and stripes(tab) == widths
}

test "a still rope's current goes to whatever is at its end now" {
  set_time_limit(120s)
  tab = open_globe()
  press_at(tab, 0.6, 0.4)
  wait(3s)
  tab.press("p")
  wait(500ms)
  expect figures(tab) == [360, 0, 0]
  widths = stripes(tab)
  tab.pointer_up()
  wait(500ms)
  expect figures(tab) == [0, 0, 360] and is_blazing(tab, 0.6, 0.4)

  tab.click(role(:button, "Foil"))
  click_at(tab, 0.6, 0.4)
  wait(500ms)
  expect figures(tab) == [0, 360, 0]
  tab.click(role(:button, "Finger"))
  press_at(tab, 0.6, 0.4)
  wait(500ms)
  expect figures(tab) == [360, 0, 0]
  tab.pointer_up()
  wait(500ms)
  expect figures(tab) == [0, 360, 0] and stripes(tab) == widths
}
