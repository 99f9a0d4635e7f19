// What the page shows, and leaves alone, while time is stopped.
import random { Rng }
import test_tabs { BrowserTab, css, role, wait }
import ./chance { Chance }
import ./frame { Spot }
import ./glass { Glass, Material }
import ./globe { Globe }
import ./hands { Hands }
import ./helpers {
  Figures, FixedChance, click_at, figures, is_blazing, open_at_ten_frames, open_globe, pixel,
  point_to, press_at, stripes, touch_at,
}
import ./space { Point, distance }
import ./species { Species }
import ./twins { Twins }

with test_tabs, Chance = FixedChance {}

// The class that colors each of the meter's stripes, such as "foil".
fn tints(tab: BrowserTab) -> List<Text> {
  List.filled_by(tab.count(css(".bar span")), i => {
    classes = tab.attribute(css(".bar span:nth-child({i + 1})"), "class") else ""
    classes.words().list().filter_map(word => word.strip_prefix("outlet-")).join(" ")
  })
}

test "foil that's peeled off a still globe loses its current, and has it again when it's back" {
  set_time_limit(120s)
  tab = open_globe()
  tab.click("Jellyfish")
  wait(4s)
  tab.click("Still")
  wait(500ms)
  (first_figures, first_tints, widths) = (figures(tab), tints(tab), stripes(tab))
  expect first_figures.foil > 300 and first_tints.has("foil")

  tab.click("Peel all off")
  wait(500ms)
  expect figures(tab) == Figures { glass: 360 }
  expect tints(tab) == List.filled(14, "glass") and stripes(tab) == widths

  tab.click("Jellyfish")
  wait(500ms)
  expect figures(tab) == first_figures and tints(tab) == first_tints and stripes(tab) == widths
}

test "a still rope's current goes to whatever is at its end now" {
  set_time_limit(120s)
  tab = open_globe()
  press_at(tab, 0.6, 0.4)
  wait(3s)
  tab.press("p")
  wait(500ms)
  expect figures(tab) == Figures { fingers: 360 }
  widths = stripes(tab)
  tab.pointer_up()
  wait(500ms)
  expect figures(tab) == Figures { glass: 360 } and is_blazing(tab, 0.6, 0.4)

  tab.click(role(:button, "Foil"))
  click_at(tab, 0.6, 0.4)
  wait(500ms)
  expect figures(tab) == Figures { foil: 360 }
  tab.click(role(:button, "Finger"))
  press_at(tab, 0.6, 0.4)
  wait(500ms)
  expect figures(tab) == Figures { fingers: 360 }
  tab.pointer_up()
  wait(500ms)
  expect figures(tab) == Figures { foil: 360 } and stripes(tab) == widths
}

// The owner's rule, for a filament that ends at a point.
fn tint_at(end: Point, glass: Glass) -> Text {
  if glass.fingers.any(finger => distance(finger.at, end) < 0.24) { return "finger" }
  if glass.foils.any(foil => distance(foil.at, end) < 0.24) { "foil" } else { "glass" }
}

fn expect_true_meter(tab: BrowserTab, twin: Globe, glass: Glass) {
  wait(500ms)
  expected = twin.filaments.map(filament => tint_at(filament.path.landing(), glass))
  expect tints(tab) == expected and stripes(tab) == twin.units
  var totals = Map<Text, Int>()
  for strand, tint in expected { totals.get_or_insert(tint, 0) += twin.units[strand] }

  expect figures(tab) == Figures {
    fingers: totals.get("finger") else 0,
    foil: totals.get("foil") else 0,
    glass: totals.get("glass") else 0,
  }
}

// Somewhere near a filament's end, as a viewer sees it, so that it's often just in or out of reach.
fn near_an_end(twin: Globe, edit rng: Rng) -> Spot {
  end = twin.filaments[rng.below(twin.filaments.size)].path.landing()
  at = Spot { x: end.x + 0.3 * rng.float() - 0.15, y: end.y + 0.3 * rng.float() - 0.15 }.on_glass()
  Spot { x: at.x, y: at.y }
}

type Device = mouse | touch | keys

// The keys can only come down at their cursor.
const cursor = Spot { x: 0.55, y: 0.45 }

fn Device.press(self, tab: BrowserTab, at: Spot) {
  match self {
    :mouse => press_at(tab, at.x, at.y)
    :touch => touch_at(tab, at.x, at.y, 1)
    :keys => {
      tab.focus(helpers.globe)
      tab.key_down("space")
    }
  }
}

fn Device.slide(self, tab: BrowserTab, to: Spot) {
  (left, top) = pixel(tab, to.x, to.y)
  if self == :mouse { point_to(tab, to.x, to.y) }
  if self == :touch { tab.finger_move(helpers.globe, left, top) }
}

fn Device.release(self, tab: BrowserTab) {
  match self {
    :mouse => tab.pointer_up()
    :touch => tab.finger_up()
    :keys => tab.key_up("space")
  }
}

test "however a still globe's glass is changed, the meter follows it and no current changes" {
  set_time_limit(180s)
  device = each(Device.all)
  var twins = Twins(), hands = Hands(), rng = random.new(Int(device))
  twins.choose(:angel, 78)
  twins.run(20)
  (tab, twin) = (twins.tab, twins.globe)
  tab.click("Still")
  for species in Species.all {
    tab.click(species.title)
    hands.replace_foil(species.foil())
    expect_true_meter(tab, twin, hands.glass)
    for (label, tool) in [("Foil", Material.foil), ("Finger", Material.finger)] {
      from = if device == :keys { cursor } else { near_an_end(twin, edit rng) }
      to = if device == :keys { cursor } else { near_an_end(twin, edit rng) }
      tab.click(role(:button, label))
      device.press(tab, from)
      hands.press(tool, 1, from)
      expect_true_meter(tab, twin, hands.glass)
      device.slide(tab, to)
      hands.slide(1, to)
      expect_true_meter(tab, twin, hands.glass)

      // Every other round is ended by leaving the window.
      if Int(species) % 2 == 0 {
        tab.hide()
        tab.show()
        hands.cancel_all()
        expect_true_meter(tab, twin, hands.glass)
      }

      device.release(tab)
      hands.release(1, to)
      expect_true_meter(tab, twin, hands.glass)
    }
  }

  tab.click("Peel all off")
  expect_true_meter(tab, twin, Glass())
}

// Lets a still globe go on for half a second, and gives each filament's current then.
fn go_on(tab: BrowserTab) -> List<Int> {
  tab.press("p")
  wait(500ms)
  tab.press("p")
  wait(300ms)
  stripes(tab)
}

fn stop_while_gathering() -> BrowserTab {
  tab = open_globe()
  press_at(tab, 0.6, 0.4)
  wait(800ms)
  tab.press("p")
  tab
}

test "a finger goes on gathering as it would have, if it's lifted and put back in Still" {
  set_time_limit(120s)
  last_x = each(0.6, 0.3)
  undisturbed = stop_while_gathering()
  point_to(undisturbed, last_x, 0.4)
  expected = go_on(undisturbed)
  undisturbed.close()

  tab = stop_while_gathering()
  tab.pointer_up()
  wait(500ms)
  tab.pointer_down()
  point_to(tab, last_x, 0.4)
  expect go_on(tab) == expected
}

// What's on the glass when time stops. A finger would keep the filaments from choosing among foil.
type Scene = blue_jet | foil | two_fingers

// Changes that end with the glass and the gas as they were.
table Detour        | scene: Scene {
  gas               | :foil
  guide             | :blue_jet
  extra_finger      | :two_fingers
  extra_foil        | :foil
  finger_slid_back  | :two_fingers
  fingers_put_back  | :two_fingers
  finger_put_beside | :two_fingers
  foil_dragged_back | :foil
  foil_put_back     | :foil
}

// These are close together, so that a filament often has a choice of them.
const scraps = [(-0.3, 0.6), (0.0, 0.7), (0.3, 0.6)]

fn tap_foil(tab: BrowserTab, places: [(F64, F64)]) {
  tab.press("f")
  for (x, y) in places { click_at(tab, x, y) }

  tab.press("f")
}

fn stop_with(scene: Scene) -> BrowserTab {
  tab = open_at_ten_frames()
  match scene {
    :blue_jet => tab.click("Blue jet")
    :foil => tap_foil(tab, scraps)
    :two_fingers => {
      touch_at(tab, -0.4, -0.4, 1)
      wait(300ms)
      touch_at(tab, 0.4, -0.4, 2)
    }
  }

  // The filaments are still finding their way to the contacts.
  wait(100ms)
  tab.press("p")
  tab
}

fn Detour.follow(self, tab: BrowserTab) {
  match self {
    :gas => for key in ["[", "]"] { tab.press(key) }
    :guide => for title in ["Jellyfish", "Peel all off", "Blue jet"] { tab.click(title) }
    :extra_finger => click_at(tab, 0.0, 0.0)
    :extra_foil => tap_foil(tab, [(0.0, 0.0), (0.0, 0.0)])
    :finger_slid_back => for x in [-0.8, -0.4] { Device.touch.slide(tab, Spot { x, y: -0.4 }) }
    :fingers_put_back => {
      for finger in [1, 2] { tab.finger_up(finger: finger) }
      touch_at(tab, 0.4, -0.4, 3)
      touch_at(tab, -0.4, -0.4, 4)
    }
    :finger_put_beside => {
      tab.finger_up()
      touch_at(tab, -0.8, -0.4, 1)
      Device.touch.slide(tab, Spot { x: -0.4, y: -0.4 })
    }
    :foil_dragged_back => {
      tab.press("f")
      press_at(tab, -0.3, 0.6)
      for x in [-0.7, -0.3] { point_to(tab, x, 0.6) }
      tab.pointer_up()
    }
    :foil_put_back => tap_foil(tab, scraps + scraps.reversed())
  }
}

test "no change that's undone in Still makes a difference to what the filaments do next" {
  set_time_limit(120s)
  detour = each(Detour.all)
  undisturbed = stop_with(detour.scene)
  expected = go_on(undisturbed)
  undisturbed.close()

  tab = stop_with(detour.scene)
  detour.follow(tab)
  wait(100ms)
  expect go_on(tab) == expected
}
