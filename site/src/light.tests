import ./glass { Glass }
import ./space { Point, distance, on_near_glass }

// What a person can do to the globe between two frames.
type Deed =
  | press(pointer: Bool, x: i8, y: i8)
  | lift(pointer: Bool)
  | lay_foil(x: i8, y: i8)
  | set_gas(u8)
  | wait(milliseconds: u8)

fn units_from(strokes: [Stroke], source: Int) -> Int {
  strokes.filter(stroke => stroke.source == source).sum(stroke => Int(stroke.units))
}

// Walks back from each stroke by where it lies, and not by what it says its source is.
fn expect_all_to_reach_the_center(strokes: [Stroke]) {
  for stroke in strokes {
    var at = stroke.start
    while at != center {
      feeder = strokes.first_where(other => other.end() == at) else panic("a stroke is adrift")
      at = feeder.start
    }
  }
}

// Each trunk has its own filament's current, and every stroke lies on a filament's path.
fn expect_to_show(strokes: [Stroke], globe: Globe) {
  trunks = strokes.filter(stroke => stroke.source is none)
  expect trunks.map(trunk => Int(trunk.units)) == globe.units.filter(units => units > 0)
  for stroke in strokes {
    expect globe.filaments.any(filament => {
      filament.path.distance_to(stroke.end(), stroke.last_shell()) == 0.0
    })
  }
}

fn expect_no_leaps(stroke: Stroke) {
  var previous = stroke.start
  for at in stroke.points {
    expect distance(at, previous) < 0.4
    previous = at
  }
}

test "whatever is done to it, the light is all in one piece and no fork loses a unit" (
  seed: u16,
  deeds: List<Deed>,
) {
  var globe = Globe(seed), glass = Glass(), thinness = 0.5
  for deed in deeds.first_items(12) {
    var seconds = 0.03
    match deed {
      :press(pointer, x, y) => glass.press(if pointer { 1 } else { 0 }, place(x, y))
      :lift(pointer) => glass.lift(if pointer { 1 } else { 0 })
      :lay_foil(x, y) => _ = glass.lay_foil(place(x, y))
      :set_gas(level) => thinness = F64(level) / 255.0
      :wait(milliseconds) => seconds = F64(milliseconds % 50) / 1000.0
    }

    glass.hold(0.5)
    globe.advance(glass.contacts(), thinness, seconds)
    strokes = lit_strokes(globe)
    expect_all_to_reach_the_center(strokes)
    expect_to_show(strokes, globe)
    for i, stroke in strokes {
      expect_no_leaps(stroke)
      is_tip = F64(stroke.last_shell() + 1) > globe.filaments[stroke.strand].front
      expect units_from(strokes, i) == if is_tip { 0 } else { stroke.units }
    }
  }
}

fn place(x: i8, y: i8) -> Point { on_near_glass(F64(x) / 100.0, F64(y) / 100.0) }

test "the light grows from the electrode, until the whole supply reaches the glass" {
  var globe = Globe(1)
  expect lit_strokes(globe).all(stroke => stroke.last_shell() == 0)
  globe.advance([], 0.5, 0.05)
  expect lit_strokes(globe).map(stroke => stroke.last_shell()).max() == 10

  while globe.filaments.any(filament => filament.front < 24.0) { globe.advance([], 0.5, 0.05) }
  feet = lit_strokes(globe).filter(stroke => stroke.last_shell() == glass_shell)
  expect feet.sum(stroke => Int(stroke.units)) == 360
}
