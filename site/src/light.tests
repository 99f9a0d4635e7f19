import random
import ./glass { Glass }
import ./space { Point, distance, on_near_glass, radius_of }
import ./species { Species }

// What a person can do to the globe between two frames.
type Deed =
  | press(pointer: Bool, x: i8, y: i8)
  | lift(pointer: Bool)
  | lay_foil(x: i8, y: i8)
  | set_gas(u8)
  | wait(milliseconds: u8)
  | set_shape(Species?)

fn units_from(strokes: [Stroke], source: Int) -> Int {
  strokes.filter(stroke => stroke.source == source).sum(stroke => Int(stroke.units))
}

// Walks back from each stroke by where it lies, and not by what it says its source is.
fn expect_all_to_reach_the_center(strokes: [Stroke]) {
  for stroke in strokes {
    var at = stroke.start
    while at != center {
      feeder = strokes.first_where(other => other.end() == at) else panic("a stroke is adrift")
      at = feeder.start
    }
  }
}

// Each trunk has its own filament's current, and every point of a stroke is on that one's path.
fn expect_to_show(strokes: [Stroke], globe: Globe) {
  trunks = strokes.filter(stroke => stroke.source is none)
  expect trunks.map(trunk => Int(trunk.units)) == globe.units.filter(units => units > 0)
  for stroke in strokes {
    path = globe.filaments[stroke.strand].path
    for i, at in stroke.points { expect path.distance_to(at, stroke.first_shell + i) == 0.0 }
  }
}

// A point that isn't a number fails this too, and no proof rules one out.
fn expect_no_leaps(stroke: Stroke) {
  var previous = stroke.start
  for i, at in stroke.points {
    expect at.length().is_near(radius_of(stroke.first_shell + i), 1e-9)
    expect distance(at, previous) < 0.4
    previous = at
  }
}

fn expect_sound_light(globe: Globe) {
  strokes = lit_strokes(globe)
  expect_all_to_reach_the_center(strokes)
  expect_to_show(strokes, globe)
  for i, stroke in strokes {
    expect_no_leaps(stroke)
    is_tip = F64(stroke.last_shell() + 1) > globe.filaments[stroke.strand].front
    expect units_from(strokes, i) == if is_tip { 0 } else { stroke.units }
  }
}

type Session {
  globe: Globe,
  glass: Glass = Glass(),
  thinness: F64 = 0.5,
  seconds: F64 = 0.03,
  shape: Species? = none,
}

fn Session.obey(edit self, deed: Deed) {
  @seconds = 0.03
  match deed {
    :press(pointer, x, y) => @glass.press(if pointer { 1 } else { 0 }, place(x, y))
    :lift(pointer) => @glass.lift(if pointer { 1 } else { 0 })
    :lay_foil(x, y) => _ = @glass.lay_foil(place(x, y))
    :set_gas(level) => @thinness = F64(level) / 255.0
    :wait(milliseconds) => @seconds = F64(milliseconds % 50) / 1000.0
    :set_shape(shape) => @shape = shape
  }
}

fn Session.advance(edit self) {
  @globe.advance(@glass.contacts(), @thinness, @seconds, shape: @shape)
}

fn place(x: i8, y: i8) -> Point { on_near_glass(F64(x) / 100.0, F64(y) / 100.0) }

test "whatever is done to it, the light is all in one piece and no fork loses a unit" (
  seed: u16,
  deeds: List<Deed>,
) {
  var session = Session { globe: Globe(seed) }
  for deed in deeds.first_items(12) {
    session.obey(deed)
    session.glass.hold(0.5)
    session.advance()
    expect_sound_light(session.globe)
  }
}

// Paths take seconds to stretch, and trails to pile up and cool, which a short session never sees.
test "the same holds through a minute of play" {
  set_time_limit(120s)
  seed = each(1..=4)
  var session = Session { globe: Globe(seed) }, rng = random.new(seed)
  for _ in 0..40 {
    (pointer, x, y) = (rng.chance(0.5), i8(rng.between(-110, 110)), i8(rng.between(-110, 110)))
    session.obey(match rng.below(11) {
      0 | 1 => :press(pointer, x, y)
      2 | 3 | 4 => :lift(pointer)
      5 => :lay_foil(x, y)
      6 => :set_gas(u8(rng.below(256)))
      7 | 8 => :set_shape(rng.choice(Species.all))
      9 => :set_shape(none)
      else => :wait(49)
    })

    for frame in 0..50 {
      session.glass.hold(session.seconds)
      session.advance()
      if frame % 5 == 0 { expect_sound_light(session.globe) }
    }
  }
}

test "the light grows from the electrode, until the whole supply reaches the glass" {
  var globe = Globe(1)
  expect lit_strokes(globe).all(stroke => stroke.last_shell() == 0)
  globe.advance([], 0.5, 0.05)
  expect lit_strokes(globe).map(stroke => stroke.last_shell()).max() == 10

  while globe.filaments.any(filament => filament.front < 24.0) { globe.advance([], 0.5, 0.05) }
  feet = lit_strokes(globe).filter(stroke => stroke.last_shell() == glass_shell)
  expect feet.sum(stroke => Int(stroke.units)) == 360
}
