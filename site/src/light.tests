import random
import ./glass { Glass }
import ./space { Point, distance, on_near_glass, radius_of }
import ./species { Species }

// What a person can do to the globe between two frames.
type Deed =
  | press(pointer: Bool, x: i8, y: i8)
  | lift(pointer: Bool)
  | lay_foil(x: i8, y: i8)
  | set_gas(u8)
  | wait(milliseconds: u8)
  | set_species(Species?)

fn units_from(lit_branches: [LitBranch], source: Int) -> Int {
  lit_branches.filter(lit => lit.source == source).sum(lit => Int(lit.units))
}

// Walks back from each lit branch by where it lies, and not by what it says its source is.
fn expect_all_to_reach_the_center(lit_branches: [LitBranch]) {
  for lit in lit_branches {
    var at = lit.start
    while at != center {
      feeder =
        lit_branches.first_where(other => other.end() == at) else panic("a lit branch is adrift")
      at = feeder.start
    }
  }
}

// Each trunk has its own filament's current, and every point of a lit branch is on that one's path.
fn expect_to_show(lit_branches: [LitBranch], globe: Globe) {
  trunks = lit_branches.filter(lit => lit.source is none)
  expect trunks.map(trunk => Int(trunk.units)) == globe.units.filter(units => units > 0)
  for lit in lit_branches {
    path = globe.filaments[lit.strand].path
    for i, at in lit.points { expect path.distance_to(at, lit.first_shell + i) == 0.0 }
  }
}

// A point that isn't a number fails this too, and no proof rules one out.
fn expect_no_leaps(lit: LitBranch) {
  var previous = lit.start
  for i, at in lit.points {
    expect at.length().is_near(radius_of(lit.first_shell + i), 1e-9)
    expect distance(at, previous) < 0.4
    previous = at
  }
}

fn expect_sound_light(globe: Globe) {
  lit_branches = lit_branches_of(globe)
  expect_all_to_reach_the_center(lit_branches)
  expect_to_show(lit_branches, globe)
  for i, lit in lit_branches {
    expect_no_leaps(lit)
    is_tip = F64(lit.last_shell() + 1) > globe.filaments[lit.strand].front
    expect units_from(lit_branches, i) == if is_tip { 0 } else { lit.units }
  }
}

type Session {
  globe: Globe,
  glass: Glass = Glass(),
  thinness: F64 = 0.5,
  seconds: F64 = 0.03,
  species: Species? = none,
}

fn Session.obey(edit self, deed: Deed) {
  @seconds = 0.03
  match deed {
    :press(pointer, x, y) => @glass.press(if pointer { 1 } else { 0 }, place(x, y))
    :lift(pointer) => @glass.lift(if pointer { 1 } else { 0 })
    :lay_foil(x, y) => _ = @glass.lay_foil(place(x, y))
    :set_gas(level) => @thinness = F64(level) / 255.0
    :wait(milliseconds) => @seconds = F64(milliseconds % 50) / 1000.0
    :set_species(species) => @species = species
  }
}

fn Session.advance(edit self) {
  @globe.advance(@glass.contacts(), @thinness, @seconds, species: @species)
}

fn place(x: i8, y: i8) -> Point { on_near_glass(F64(x) / 100.0, F64(y) / 100.0) }

test "whatever is done to it, the light is all in one piece and no fork loses a unit" (
  seed: u16,
  deeds: List<Deed>,
) {
  var session = Session { globe: Globe(seed) }
  for deed in deeds.first_items(12) {
    session.obey(deed)
    session.glass.hold(0.5)
    session.advance()
    expect_sound_light(session.globe)
  }
}

// Paths take seconds to stretch, and trails to pile up and cool, which a short session never sees.
test "the same holds through a minute of play" {
  set_time_limit(120s)
  seed = each(1..=4)
  var session = Session { globe: Globe(seed) }, rng = random.new(seed)
  for _ in 0..40 {
    (pointer, x, y) = (rng.chance(0.5), i8(rng.between(-110, 110)), i8(rng.between(-110, 110)))
    session.obey(match rng.below(11) {
      0 | 1 => :press(pointer, x, y)
      2 | 3 | 4 => :lift(pointer)
      5 => :lay_foil(x, y)
      6 => :set_gas(u8(rng.below(256)))
      7 | 8 => :set_species(rng.choice(Species.all))
      9 => :set_species(none)
      else => :wait(49)
    })

    for frame in 0..50 {
      session.glass.hold(session.seconds)
      session.advance()
      if frame % 5 == 0 { expect_sound_light(session.globe) }
    }
  }
}

test "the light grows from the electrode, until the whole supply reaches the glass" {
  var globe = Globe(1)
  expect lit_branches_of(globe).all(lit => lit.last_shell() == 0)
  globe.advance([], 0.5, 0.05)
  expect lit_branches_of(globe).map(lit => lit.last_shell()).max() == 10

  while globe.filaments.any(filament => filament.front < 24.0) { globe.advance([], 0.5, 0.05) }
  feet = lit_branches_of(globe).filter(lit => lit.last_shell() == glass_shell)
  expect feet.sum(lit => Int(lit.units)) == 360
}
