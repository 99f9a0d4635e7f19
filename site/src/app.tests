import test_tabs { css, wait }
import ./helpers { color_at, figures, globe, open_globe }

with test_tabs

test "the globe is lit as soon as the page opens, and all of its current goes to bare glass" {
  tab = open_globe()
  wait(300ms)
  expect color_at(tab, 0.0, 0.0).b > 200
  expect color_at(tab, -1.1, 1.1).a == 0
  expect tab.texts(css(".meter dt")) == ["Fingers", "Foil", "Bare glass"]
  expect figures(tab) == [0, 0, 360]
}
