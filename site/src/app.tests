import test_tabs { open_tab, role, wait }

with test_tabs

const globe = role(:img, "The globe")

test "the globe is lit as soon as the page opens" {
  tab = open_tab("/")
  wait(300ms)
  box = tab.bounding_box(globe)
  middle = tab.color_at(globe, box.width / 2.0, box.width / 2.0)
  expect middle.r + middle.b > 200
  expect tab.color_at(globe, 2.0, 2.0).a == 0
}
