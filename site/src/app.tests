import test_tabs { BrowserTab, css, wait }
import ./helpers { Figures, color_at, figures, globe, open_globe, open_page, stripes }
import ./logbook_helpers { store_old_catches }

with test_tabs

test "the globe is lit as soon as the page opens, and all of its current goes to bare glass" {
  tab = open_globe()
  wait(300ms)
  expect color_at(tab, 0.0, 0.0).b > 200
  expect color_at(tab, -1.1, 1.1).a == 0
  expect tab.texts(css(".meter dt")) == ["Fingers", "Foil", "Bare glass"]
  expect figures(tab) == Figures { glass: 360 }
}

test "on any screen the whole globe shows at once, is round, and is clear of the panel" {
  set_time_limit(120s)
  tab = open_globe()
  for (width, height) in [(320, 568), (390, 844), (844, 390), (820, 1180), (1280, 720)] {
    tab.resize(width, height)
    wait(100ms)
    (ball, panel) = (tab.bounding_box(globe), tab.bounding_box(css(".panel")))
    expect not tab.overflows_horizontally(css("html"))
    expect not tab.overflows_horizontally(css(".panel"))
    expect ball.y >= 0.0 and ball.y + ball.height <= F64(height) + 1.0 and ball.width >= 300.0
    expect (ball.height / ball.width).is_near(2.62 / 2.24, 0.01)
    expect ball.x + ball.width <= panel.x + 1.0 or ball.y + ball.height <= panel.y + 1.0
    expect color_at(tab, 0.0, 0.0).b > 200
  }
}

test "nothing that someone does at random breaks the page, or loses a unit" {
  set_time_limit(120s)
  tab = open_globe()
  tab.set_frame_rate(2)
  tab.run_random_steps(40)
  expect figures(tab).total() == 360
}

test "each visit has a globe of its own" {
  tab = open_globe()
  first = stripes(tab)
  tab.reload()
  expect first.sum() == 360 and stripes(tab) != first
}

test "the globe is painted whole in a window that makes it 300 pixels wide" {
  tab = open_page(644, 500, frame_rate: 60)
  wait(100ms)
  expect tab.bounding_box(globe).width == 300.0
  expect color_at(tab, 0.0, 0.0).b > 200
}

// Whether the electrode is in the middle, and the glass ends where it should on three sides. The
// stand is on the fourth.
fn is_painted_in_place(tab: BrowserTab) -> Bool {
  color_at(tab, 0.0, 0.0).b > 200 and [(-1.0, 0.0), (1.0, 0.0), (0.0, 1.0)].all(((x, y)) => {
    color_at(tab, 0.97 * x, 0.97 * y).a == 255 and color_at(tab, 1.03 * x, 1.03 * y).a == 0
  })
}

test "the picture fits its canvas on whatever screen it opens, and after that's turned" {
  set_time_limit(120s)
  (width, pixel_ratio) = (each(200, 240, 300, 390), each(1.0, 1.25, 1.5))
  tab = open_page(width, 2 * width, frame_rate: 10, pixel_ratio: pixel_ratio)
  wait(200ms)
  expect is_painted_in_place(tab)
  tab.resize(2 * width, width, pixel_ratio: pixel_ratio)
  wait(200ms)
  expect is_painted_in_place(tab)
}

test "the globe, the sprite's name and the storm's controls all show without scrolling" {
  set_time_limit(180s)
  (width, height, is_touched) = each((390, 664, true), (390, 664, false), (1000, 640, false))
  tab = open_page(width, height, is_touched: is_touched)
  tab.press("w")
  wait(3200ms)
  tab.press("c")
  controls = ["Live", "Slow", "Still", "Storm watch", "Strike", "Catch"].map(label => copy label)
  parts = controls + [css(".sprite-name", text: "Carrot"), css(".answer"), css(".sprite"), globe]
  boxes = parts.map(part => tab.bounding_box(part))
  for box in boxes {
    expect box.x >= 0.0 and box.x + box.width <= F64(width) and box.width > 20.0
    expect box.y >= 0.0 and box.y + box.height <= F64(height) + 0.5 and box.height > 12.0
  }

  expect not tab.overflows_horizontally(css(".strip, .watch"))

  // Pressing one would scroll to it if it had to.
  for control in controls {
    if control == "Strike" { tab.click("Live") }
    tab.click(control)
  }

  expect controls.map(control => tab.bounding_box(control)) == boxes[..controls.size]
}

test "no control sticks out past the panel's margin, or covers another" {
  set_time_limit(120s)
  is_touched = each(false, true)
  tab = open_page(1280, 800, frame_rate: 1, is_touched: is_touched)
  store_old_catches(tab, 1)
  for (width, height) in [(390, 664), (1000, 640), (1280, 800), (320, 568), (1920, 1080)] {
    tab.resize(width, height)
    panel = tab.bounding_box(css(".panel"))
    boxes = tab.bounding_boxes(css(".panel :is(button, label.watch, #gas)"))
    expect boxes.size == 20 and not tab.overflows_horizontally(css(".strip, .strip button"))
    for i, box in boxes {
      expect box.x >= panel.x + 20.0 and box.x + box.width <= panel.x + panel.width - 20.0
      expect boxes[..i].all(other => not other.overlaps(box))
    }
  }
}
