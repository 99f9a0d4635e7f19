// These read the canvas itself. Each runs a twin of the page's globe, to know where to look.
import test_tabs { BrowserTab, TestColor, wait }
import ../chance { Chance }
import ../frame { Spot }
import ../gas { Altitude, thinness_at }
import ../glass { Glass }
import ../helpers { FixedChance, fixed_seed, point_to, press_at, stripes }
import ../light { lit_branches_of }
import ../lit_branch { LitBranch }
import ../path_helpers { points_of }
import ../space { Point, point }
import ../trail { Trail }
import ../twins { Twins }

with test_tabs, Chance = FixedChance {}

fn twins_at(km: Altitude, pixel_ratio: F64) -> Twins {
  var twins = Twins(pixel_ratio: pixel_ratio)
  twins.set_gas(km)
  twins
}

// The keyboard's finger comes down at a place that's known exactly.
const keyboard_place = Spot { x: 0.55, y: 0.45 }.on_glass()

fn hold_finger(edit twins: Twins, frames: Int, at: Point = keyboard_place) {
  twins.tab.focus(helpers.globe)
  twins.tab.key_down("space")
  twins.glass.press(1, at)
  twins.run(frames)
  twins.tab.key_up("space")
  twins.glass.lift(1)
}

// A page whose time has been stopped. The globe's radius is `across` by `down` of the page's
// pixels.
data Still { tab: BrowserTab, across: F64, down: F64, twin: Globe }

fn stop(twins: Twins) -> Still {
  twins.stop_and_compare(300ms)

  // The canvas's height is rounded up, so it's shown a little squashed, by more than a twig's
  // width.
  box = twins.tab.bounding_box(helpers.globe)
  squash = size_of(twins.tab, "width") / size_of(twins.tab, "height") * box.height / box.width
  Still {
    tab: twins.tab,
    across: box.width / 2.24,
    down: box.width / 2.24 * squash,
    twin: twins.globe,
  }
}

// On a coarser screen, the finest twigs are thinner than a pixel.
const fine_screen = 2.5

fn still_globe(km: Altitude) -> Still {
  var twins = twins_at(km, fine_screen)
  twins.run(20)
  stop(twins)
}

fn size_of(tab: BrowserTab, side: Str) -> F64 {
  tab.attribute(helpers.globe, side)?.to_float() else panic("the canvas has no {side}")
}

fn Still.color_at(self, at: Point) -> TestColor {
  @tab.color_at(helpers.globe, (1.12 + at.x) * @across, (1.12 - at.y) * @down)
}

fn Still.light_at(self, at: Point) -> Int {
  color = @color_at(at)
  color.r + color.g + color.b
}

// Only the thread in the middle of a lit branch is so sharp and pale that it has much more green
// than the gas right beside it. The edge of a blue blur has about 5 more. Threads may run side by
// side, so this looks all round.
fn Still.has_thread_at(self, at: Point) -> Bool {
  green = @color_at(at).g
  [0.0, 90.0, 180.0, 270.0, 45.0, 135.0, 225.0, 315.0].any(degrees => {
    angle = degrees.to_radians()
    green >= @color_at(at + point(angle.cos(), angle.sin(), 0.0) * 0.008).g + 8
  })
}

// Whether a place is well away from every lit branch, and from the electrode, its stem and the rim.
fn is_clear(at: Point, lit_branches: [LitBranch]) -> Bool {
  0.2 < at.x.hypot(at.y) < 0.82
    and (at.y > 0.0 or at.x.abs() > 0.1)
    and lit_branches.all(lit => gap_to(lit, at) > 0.05)
}

// How far a place seems to be from the nearest of a lit branch's legs, to a viewer.
fn gap_to(lit: LitBranch, at: Point) -> F64 {
  var nearest = F64.infinity(), previous = lit.start
  for next in lit.points {
    for quarter in 1..=4 {
      on_leg = previous.mix(next, F64(quarter) / 4.0)
      nearest = min(nearest, (on_leg.x - at.x).hypot(on_leg.y - at.y))
    }

    previous = next
  }

  nearest
}

// Places that a lit branch's smooth curve goes through: just after it leaves its source, halfway
// along, and just before it ends.
fn places_on(lit: LitBranch) -> List<Point> {
  points = lit.points
  if points.size == 1 { return [lit.start.mix(points[0], 0.5)] }
  [
    lit.start * 0.25 + points[0] * 0.625 + points[1] * 0.125,
    points[points.size / 2 - 1].mix(points[points.size / 2], 0.5),
    points[points.size - 2].mix(lit.end(), 0.75),
  ]
}

test "every lit branch is painted, from its source to its end" {
  set_time_limit(180s)
  still = still_globe(each(40, 90))
  lit_branches = lit_branches_of(still.twin)
  expect lit_branches.count(lit => lit.source is not none and lit.last_shell() < 24) > 50
  places = lit_branches.flat_map(lit => places_on(lit))
  expect places.filter(at => not still.has_thread_at(at)) == []
}

fn clear_places(lit_branches: [LitBranch]) -> List<Point> {
  grid = List.filled_by(25 * 25, i => point(F64(i % 25 - 12) * 0.07, F64(i / 25 - 12) * 0.07, 0.0))
  grid.filter(at => is_clear(at, lit_branches))
}

test "there's no thread where no branch is lit" {
  set_time_limit(180s)
  still = still_globe(each(40, 90))
  lit_branches = lit_branches_of(still.twin)
  clear = clear_places(lit_branches)
  expect clear.size > 80
  expect clear.filter(at => still.has_thread_at(at)) == []
}

// A rope's threads run together, so this looks for their pale light and not for their edges.
test "a rope is painted along every one of its branches, and there's no thread anywhere else" {
  set_time_limit(180s)
  var twins = twins_at(each(40, 90), fine_screen)
  hold_finger(edit twins, 60)
  still = stop(twins)
  lit_branches = lit_branches_of(still.twin)
  places = lit_branches.flat_map(lit => places_on(lit))
  expect places.size > 100 and places.filter(at => still.color_at(at).g < 60) == []
  clear = clear_places(lit_branches)
  expect clear.size > 300 and clear.filter(at => still.color_at(at).g >= 60) == []
}

fn usual_green(still: Still, lit_branches: [LitBranch]) -> Int {
  greens = lit_branches.flat_map(lit => places_on(lit)).map(at => still.color_at(at).g)
  greens.sorted()[greens.size / 2]
}

test "a thread with more current is brighter" {
  set_time_limit(180s)
  still = still_globe(72)
  lit_branches = lit_branches_of(still.twin)
  twigs = usual_green(still, lit_branches.filter(lit => lit.units == 1))
  limbs = usual_green(still, lit_branches.filter(lit => 5 <= lit.units <= 8))
  trunks = usual_green(still, lit_branches.filter(lit => lit.units >= 20))
  expect twigs < limbs < trunks and trunks > 2 * twigs
}

fn trails_of(globe: Globe) -> List<Trail> { globe.filaments.flat_map(filament => filament.trails) }

test "the gas that a filament has left is a blur, and dimmer than a usual twig of one unit" {
  set_time_limit(180s)
  still = still_globe(each(40, 90))
  lit_branches = lit_branches_of(still.twin)
  warm = trails_of(still.twin).flat_map(trail => points_of(trail.path))
  left = warm.filter(at => is_clear(at, lit_branches))
  twigs = lit_branches.filter(lit => lit.units == 1).flat_map(lit => places_on(lit))

  // If tuning the globe leaves too little to look at, choose another moment.
  expect left.size > 50 and twigs.size > 50
  usual_twig = twigs.map(at => still.light_at(at)).sorted()[twigs.size / 2]
  expect left.filter(at => still.has_thread_at(at) or still.light_at(at) >= usual_twig) == []
}

test "a rope that has been let go leaves no blaze where no branch is lit" {
  set_time_limit(180s)
  var twins = twins_at(90, 1.0)
  hold_finger(edit twins, 46)
  twins.run(8)
  still = stop(twins)
  lit_branches = lit_branches_of(still.twin)
  left = trails_of(still.twin).flat_map(trail => trail.path.feet())
  clear = left.filter(at => is_clear(at, lit_branches))
  expect clear.size > 50
  expect clear.count(at => still.color_at(at).r > 230) == 0
}

// How many trails end near a place, counting each for less as it cools.
fn pile_at(at: Point, trails: [Trail]) -> F64 {
  trails.sum(trail => if trail.path.distance_to(at, 24) < 0.04 { trail.warmth } else { 0.0 })
}

// A place in the clear gas, `waited` frames after a finger that was `held` for so many has lifted.
data Pile { held: Int, waited: Int, at: Point, depth: F64 }

// Tries many moments after a rope is let go, for the one where the most trails lie together.
fn deepest_pile(km: Altitude) -> Pile {
  var globe = Globe(fixed_seed), glass = Glass(), piles = List<Pile>()
  glass.press(1, keyboard_place)
  for held in 1..=70 {
    glass.hold(0.05)
    globe.advance(glass.contacts(), thinness_at(km), 0.05)
    if held < 40 { continue }
    var let_go = copy globe
    for waited in 1..=10 {
      let_go.advance([], thinness_at(km), 0.05)
      (lit_branches, trails) = (lit_branches_of(let_go), trails_of(let_go))
      for at in trails.map(trail => trail.path.landing()) {
        if is_clear(at, lit_branches) {
          piles.push(Pile { held, waited, at, depth: pile_at(at, trails) })
        }
      }
    }
  }

  piles.max_by(pile => pile.depth) else panic("no trail ends in the clear gas")
}

test "however many trails lie together, their gas has under half of the full light" {
  set_time_limit(180s)
  km = each(40, 90)
  pile = deepest_pile(km)
  expect pile.depth > 4.0
  var twins = twins_at(km, 1.0)
  hold_finger(edit twins, pile.held)
  twins.run(pile.waited)
  color = stop(twins).color_at(pile.at)
  expect max(color.r, color.b) < 128
}

fn Still.set_gas(self, km: Altitude) {
  @tab.type("Thin the gas", "{km}")
  wait(500ms)
}

fn Still.colors_at(self, places: [Point]) -> List<TestColor> { places.map(at => @color_at(at)) }

test "a still globe's light takes on the gas that's set, and is as it was when that's set back" {
  set_time_limit(180s)
  still = still_globe(90)
  lit_branches = lit_branches_of(still.twin)
  (threads, clear) = (lit_branches.flat_map(lit => places_on(lit)), clear_places(lit_branches))
  trunks = lit_branches.filter(lit => lit.source is none).flat_map(lit => places_on(lit))
  picture = still.colors_at(threads + clear)
  expect still.colors_at(trunks).count(color => color.b > color.r) < trunks.size / 2

  still.set_gas(40)
  expect still.colors_at(trunks).count(color => color.b > color.r) > trunks.size * 9 / 10
  expect threads.filter(at => not still.has_thread_at(at)) == []
  expect clear.filter(at => still.has_thread_at(at)) == []
  expect stripes(still.tab) == still.twin.units

  still.set_gas(90)
  expect still.colors_at(threads + clear) == picture

  var twins = Twins { tab: still.tab, km: 90, globe: still.twin }
  twins.tab.click("Live")
  twins.run(10)
  twins.stop_and_compare(300ms)
}

// Places that are too far from any lit branch for a fine halo to reach, but not for a soft one.
fn places_beside(lit_branches: [LitBranch]) -> List<Point> {
  grid = List.filled_by(61 * 61, i => point(F64(i % 61 - 30) * 0.03, F64(i / 61 - 30) * 0.03, 0.0))
  grid.filter(at => {
    gap = lit_branches.map(lit => gap_to(lit, at)).min() else F64.infinity()
    0.3 < at.x.hypot(at.y) < 0.82 and 0.015 < gap < 0.02
  })
}

test "whatever gas time stopped in, each thinner one is redder and softer than the last" {
  set_time_limit(180s)
  still = still_globe(each(40, 90))
  beside = places_beside(lit_branches_of(still.twin))
  expect beside.size > 30
  var redness = List<Int>(), spill = List<Int>()
  for km in [40, 55, 70, 90] {
    still.set_gas(km)
    colors = still.colors_at(beside)
    redness.push(colors.sum(color => color.r - color.b))
    spill.push(colors.sum(color => max(color.r, color.b)))
  }

  for i in 1..redness.size {
    expect redness[i - 1] < redness[i] and spill[i - 1] < spill[i]
  }
}

// A row of places across the middle of a fingerprint, close enough together to meet its ridges.
fn row_at(x: F64, y: F64) -> List<Point> {
  List.filled_by(21, i => point(x + 0.004 * F64(i - 10), y, 0.0))
}

// A fingerprint reddens all of the row, and only its ridges add much green.
fn is_fingerprint(colors: [TestColor], bare: [TestColor]) -> Bool {
  gains = List.filled_by(bare.size, i => (colors[i].r - bare[i].r, colors[i].g - bare[i].g))
  gains.all(((red, _)) => red > 0) and gains.count(((_, green)) => green > 40) >= 2
}

test "a finger on a still globe is shown where it is, and leaves no mark" {
  set_time_limit(180s)
  still = still_globe(72)
  (left, right) = (row_at(-0.5, -0.5), row_at(0.5, -0.5))
  (bare_left, bare_right) = (still.colors_at(left), still.colors_at(right))
  everywhere = clear_places([])
  picture = still.colors_at(everywhere)

  press_at(still.tab, -0.5, -0.5)
  wait(500ms)
  expect is_fingerprint(still.colors_at(left), bare_left) and still.colors_at(right) == bare_right

  point_to(still.tab, 0.5, -0.5)
  wait(500ms)
  expect is_fingerprint(still.colors_at(right), bare_right) and still.colors_at(left) == bare_left

  still.tab.pointer_up()
  wait(500ms)
  expect still.colors_at(right) == bare_right and still.colors_at(everywhere) == picture
}

// Nudges the keyboard's cursor to the middle, and gives the place where that leaves it.
fn aim_at_middle(twins: Twins) -> Point {
  twins.tab.focus(helpers.globe)
  var x = 0.55, y = 0.45
  for (key, presses, dx, dy) in [("left", 11, -0.05, 0.0), ("down", 9, 0.0, -0.05)] {
    for _ in 0..presses {
      twins.tab.press(key)
      at = Spot { x: x + dx, y: y + dy }.on_glass()
      (x, y) = (at.x, at.y)
    }
  }

  Spot { x, y }.on_glass()
}

test "a rope to the very middle shows in front of the electrode, all the way to the finger" {
  set_time_limit(180s)
  var twins = twins_at(each(40, 90), fine_screen)
  middle = aim_at_middle(twins)
  expect middle.x.hypot(middle.y) < 0.001
  hold_finger(edit twins, 60, at: middle)

  // The finger has lifted, so that its own light can't pass for the rope's.
  still = stop(twins)
  near = lit_branches_of(still.twin).flat_map(lit => places_on(lit)).filter(at => at.z > 0.5)
  for (inner, outer) in [(0.0, 0.04), (0.04, 0.08), (0.08, 0.12)] {
    ring = near.filter(at => inner <= at.x.hypot(at.y) < outer)
    greens = ring.map(at => still.color_at(at).g).sorted()

    // Behind the electrode's smoked glass, a rope has at most about 180.
    expect greens.size >= 10 and greens[greens.size / 2] > 210
  }
}
