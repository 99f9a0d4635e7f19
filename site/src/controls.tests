import test_tabs { BrowserTab, css, wait }
import ./helpers { color_at, figures, open_globe }

with test_tabs

// How much more red there is than blue, round a ring halfway to the glass.
fn redness(tab: BrowserTab) -> Int {
  var total = 0
  for step in 0..24 {
    angle = F64(step * 15).to_radians()
    color = color_at(tab, 0.45 * angle.cos(), 0.45 * angle.sin())
    total += color.r - color.b
  }

  total
}

test "thinning the gas turns the light from blue to red, and keeps the current" {
  tab = open_globe()
  tab.type("Thin the gas", "40")
  wait(500ms)
  expect tab.texts(css(".gas span")) == ["Like the air 40 km up", "287 Pa"]
  expect redness(tab) < 0
  tab.type("Thin the gas", "90")
  wait(500ms)
  expect tab.texts(css(".gas span")) == ["Like the air 90 km up", "0.18 Pa"]
  expect redness(tab) > 0
  expect figures(tab) == [0, 0, 360]
}
