// What the tests of the page share.
import test_tabs { BrowserTab, TestColor, css, open_blank_tab, wait }
import ./chance { Chance }

pub const globe = css("canvas.globe")

// With this as the page's Chance, a test can run a twin of its globe.
pub data FixedChance {}

pub const fixed_seed = 7

pub FixedChance is Chance {
  fn seed(self) -> Int { fixed_seed }
}

// Every frame has to be painted, so the usual rate is the lowest that keeps to real time. Tabs
// share their storage if they have the same `browser`.
pub fn open_page(
  width: Int,
  height: Int,
  frame_rate: Int = 20,
  pixel_ratio: F64 = 1.0,
  is_touched: Bool = false,
  wants_less_motion: Bool = false,
  browser: Str = "tab",
) -> BrowserTab {
  tab = open_blank_tab(browser: browser)
  if is_touched { tab.add_touch_screen() }
  if wants_less_motion { tab.set_reduced_motion(true) }
  tab.resize(width, height, pixel_ratio: pixel_ratio)
  tab.set_frame_rate(frame_rate)
  tab.visit("/")
  tab
}

pub fn open_globe() -> BrowserTab { open_page(1000, 640) }

// A small globe is quicker to paint, for a test that waits for the storm.
pub fn open_small() -> BrowserTab { open_page(600, 400) }

pub fn open_phone() -> BrowserTab { open_page(390, 664, is_touched: true) }

// At ten frames a second, each frame is long enough to count as 50 ms.
pub fn open_at_ten_frames(pixel_ratio: F64 = 1.0) -> BrowserTab {
  open_page(1000, 640, frame_rate: 10, pixel_ratio: pixel_ratio)
}

// The canvas's pixel for a place that's given in radii from the globe's center, with y going up.
pub fn pixel(tab: BrowserTab, x: F64, y: F64) -> (F64, F64) {
  radius = tab.bounding_box(globe).width / 2.24
  ((1.12 + x) * radius, (1.12 - y) * radius)
}

pub fn point_to(tab: BrowserTab, x: F64, y: F64) {
  (left, top) = pixel(tab, x, y)
  tab.point_at(globe, left, top)
}

pub fn press_at(tab: BrowserTab, x: F64, y: F64) {
  point_to(tab, x, y)
  tab.pointer_down()
}

pub fn click_at(tab: BrowserTab, x: F64, y: F64) {
  press_at(tab, x, y)
  tab.pointer_up()
}

pub fn touch_at(tab: BrowserTab, x: F64, y: F64, finger: Int) {
  (left, top) = pixel(tab, x, y)
  tab.finger_down(globe, left, top, finger: finger)
}

pub fn color_at(tab: BrowserTab, x: F64, y: F64) -> TestColor {
  (left, top) = pixel(tab, x, y)
  tab.color_at(globe, left, top)
}

// Whether a place is full red over a wider patch than one filament could cover.
pub fn is_blazing(tab: BrowserTab, x: F64, y: F64) -> Bool {
  [-0.02, 0.0, 0.02].all(nudge => color_at(tab, x + nudge, y).r > 230)
}

// Foil is gray, so it has more green than the glass does, and less red than a filament.
pub fn has_foil_at(tab: BrowserTab, x: F64, y: F64) -> Bool {
  color = color_at(tab, x - 0.02, y + 0.02)
  color.g > 70 and color.r < 240
}

pub fn foil_count(tab: BrowserTab) -> Text { tab.texts(css(".foil-count")).join("") }

pub fn chosen_pace(tab: BrowserTab) -> Text {
  tab.texts(css("[aria-label=Speed] [aria-pressed=true]")).join(" and ")
}

// The title of the guide's button that's pressed, or "None".
pub fn chosen_species(tab: BrowserTab) -> Text {
  titles = tab.texts(css(".guide [aria-pressed=true]"))
  if titles.is_empty() { "None" } else { titles.join(" and ") }
}

// The species that's chosen, the pieces of foil, and the gas.
pub fn shown_layout(tab: BrowserTab) -> Text {
  "{chosen_species(tab)}, {foil_count(tab).cut(' ').0} pieces, {tab.value("Thin the gas")} km"
}

// What the meter shows. It has a figure for Storm only while the watch is on.
pub data Figures { fingers: Int = 0, foil: Int = 0, storm: Int? = none, glass: Int = 0 }

pub fn Figures.total(self) -> Int { @fingers + @foil + (@storm else 0) + @glass }

pub fn figures(tab: BrowserTab) -> Figures {
  texts = tab.texts(css(".meter dd"))
  match texts.map(text => text.to_int() else panic("{text} isn't a whole number")) {
    [fingers, foil, glass] => Figures { fingers, foil, glass }
    [fingers, foil, storm, glass] => Figures { fingers, foil, storm, glass }
    else => panic("the meter has {texts.size} figures")
  }
}

pub fn storm_units(tab: BrowserTab) -> Int { figures(tab).storm else panic("Storm isn't shown") }

// The current of each filament, by the width of its stripe in the meter.
pub fn stripes(tab: BrowserTab) -> List<Int> {
  List.filled_by(tab.count(css(".bar span")), i => {
    style = tab.attribute(css(".bar span:nth-child({i + 1})"), "style") else ""
    style.replace("flex-grow:", "").replace(";", "").trim().to_int() else panic("{style}")
  })
}

pub fn sprite_name(tab: BrowserTab) -> Text { tab.texts(css(".sprite-name")).join("") }

pub fn opacity(tab: BrowserTab, canvas: Str) -> F64 {
  if tab.count(css(canvas)) == 0 { return 0.0 }
  style = tab.attribute(css(canvas), "style") else ""
  style.replace("opacity:", "").replace(";", "").trim().to_float() else panic("{style}")
}

pub fn stop_in_a_sprite() -> BrowserTab {
  tab = open_small()
  tab.press("w")
  wait(4500ms)
  tab.click("Still")
  wait(500ms)
  tab
}
