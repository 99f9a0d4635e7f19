import test_tabs { BrowserTab, css, wait }
import ./helpers { open_globe }

with test_tabs

// The opacities along a line through the distant sprites, which differ from one flash to the next.
fn flash_print(tab: BrowserTab) -> List<Int> {
  height = tab.bounding_box(css(".flash")).height
  List.filled_by(
    12,
    i => tab.color_at(css(".flash"), (0.12 + 0.02 * F64(i)) * height, 0.46 * height).a,
  )
}

test "the distant storm flashes anew, but not while the globe is still" {
  set_time_limit(120s)
  tab = open_globe()
  tab.set_frame_rate(1)
  first = flash_print(tab)
  expect first.sum() > 0
  wait(9s)
  second = flash_print(tab)
  expect second != first
  tab.click("Still")
  wait(9s)
  expect flash_print(tab) == second
}
