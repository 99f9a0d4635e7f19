import ./gas { Altitude, thinness_at }
import ./glass { Glass, most_foils }
import ./path_helpers { shells_along }
import ./space { Point, distance, on_near_glass }
import ./tally { Tally }

const frame = 1.0 / 30.0
const left = on_near_glass(-0.8, -0.3)
const right = on_near_glass(0.7, 0.4)

fn run(edit globe: Globe, edit glass: Glass, seconds: F64) {
  for _ in 0..(seconds / frame).to_int_clamped(0, 10_000) {
    glass.hold(frame)
    globe.advance(glass.contacts(), 0.6, frame)
  }
}

fn count_near(globe: Globe, at: Point) -> Int {
  globe.filaments.count(filament => distance(filament.path.landing(), at) < 0.24)
}

test "left alone, the filaments spread out and all stay lit" {
  seed = each(1..=5)
  var globe = Globe(seed), glass = Glass()
  run(edit globe, edit glass, 6.0)
  expect globe.units.all(units => units > 0)
  expect globe.filaments.all(filament => count_near(globe, filament.path.landing()) <= 3)
}

test "left alone, filaments snap onto part of their own trails, and also start afresh" {
  var globe = Globe(each(1..=5)), reused = 0, fresh = 0
  for _ in 0..300 {
    globe.advance([], 0.6, frame)
    for filament in globe.filaments {
      if filament.last_move != :snapped { continue }
      shared = filament.trails.map(trail => shells_along(filament.path, trail)).max() else 0
      if shared >= 3 { reused += 1 } else { fresh += 1 }

      // The light has to grow again from where the new path leaves the old one.
      expect filament.lit_shell() <= max(shared - 1, 0)
    }
  }

  expect reused >= 10 and fresh >= 10
}

// The proofs about light go only as far out as this has got.
test "a filament is lit all the way to the glass, unless it has snapped in the last 4 frames" {
  var globe = Globe(each(1..=5)), frames_since_snap = List.filled(filament_count, 0)
  for _ in 0..150 {
    globe.advance([], 0.6, frame)
    for strand, filament in globe.filaments {
      frames_since_snap[strand] += 1
      if filament.last_move == :snapped { frames_since_snap[strand] = 0 }
      expect filament.lit_shell() == 24 or frames_since_snap[strand] < 4
    }
  }
}

test "a held finger gathers every filament, and they scatter when it lifts" {
  seed = each(1..=5)
  var globe = Globe(seed), glass = Glass()
  glass.press(1, left)
  run(edit globe, edit glass, 0.2)
  expect count_near(globe, left) < filament_count / 2
  run(edit globe, edit glass, 2.8)
  expect count_near(globe, left) == filament_count
  glass.lift(1)
  run(edit globe, edit glass, 1.5)
  expect count_near(globe, left) <= 3
}

test "the rope follows a finger that sweeps across the globe, and stays lit all the way" {
  seed = each(1..=5)
  var globe = Globe(seed), glass = Glass()
  glass.press(1, left)
  run(edit globe, edit glass, 3.0)
  for step in 1..=15 {
    glass.slide_finger(1, left.mix(right, F64(step) / 15.0).normalize_or_zero())
    run(edit globe, edit glass, frame)
    expect globe.filaments.count(filament => filament.front == 24.0) >= 10
  }

  run(edit globe, edit glass, 0.5)
  expect count_near(globe, right) == filament_count
}

test "in any gas and at any frame rate, a rope forms anywhere, and keeps writhing" {
  at = each(on_near_glass(0.0, 0.0), on_near_glass(0.3, -0.3), on_near_glass(0.0, -0.94))
  (thinness, seconds) = (each(0.0, 1.0), each(0.05, 0.007))
  var globe = Globe(1), glass = Glass(), moves = 0
  glass.press(1, at)
  frames = (4.0 / seconds).to_int_clamped(0, 1000)
  for _ in 0..frames {
    glass.hold(seconds)
    globe.advance(glass.contacts(), thinness, seconds)
    moves += globe.filaments.count(filament => filament.last_move != :stayed)
  }

  expect count_near(globe, at) == filament_count
  expect moves * 10 > frames * filament_count * 9
}

test "a second finger takes some of the first one's rope" {
  seed = each(1..=5)
  var globe = Globe(seed), glass = Glass()
  glass.press(1, left)
  run(edit globe, edit glass, 3.0)
  glass.press(2, right)
  run(edit globe, edit glass, 3.0)
  expect count_near(globe, left) >= 3 and count_near(globe, right) >= 3
  expect count_near(globe, left) + count_near(globe, right) == filament_count
}

test "a held finger takes even the filaments that foil was holding" {
  seed = each(1..=5)
  var globe = Globe(seed), glass = Glass()
  _ = glass.lay_foil(right)
  run(edit globe, edit glass, 2.0)
  glass.press(1, left)
  run(edit globe, edit glass, 3.0)
  expect count_near(globe, left) == filament_count
}

test "foil holds a few filaments, brightens them, and leaves the rest free" {
  seed = each(1..=5)
  var globe = Globe(seed), glass = Glass()
  _ = glass.lay_foil(left)
  run(edit globe, edit glass, 4.0)
  expect 1 <= count_near(globe, left) <= 5
  brightest = globe.units.find_max_by(units => units) else panic("there are no filaments")
  expect distance(globe.filaments[brightest].path.landing(), left) < 0.24
}

// Whether a filament lands on a finger, and runs beside most of the others on its way there.
fn is_in_rope(globe: Globe, filament: Filament, finger: Point) -> Bool {
  shell = 8
  beside = globe.filaments.count(
    other => other.path.distance_to(filament.path.points[shell], shell) < 0.15
  )
  distance(filament.path.landing(), finger) < 0.24 and beside > filament_count / 2
}

test "on a slow device, no filament is left frozen beside a rope that's seen head on" {
  middle = on_near_glass(0.0, 0.0)
  var globe = Globe(1), glass = Glass()
  glass.press(1, middle)
  for _ in 0..80 {
    glass.hold(0.05)
    globe.advance(glass.contacts(), 1.0, 0.05)
  }

  expect globe.filaments.count(filament => filament.last_move == :stayed) == 0
  expect globe.filaments.all(filament => is_in_rope(globe, filament, middle))
}

// A place in the picture, in hundredths of the globe's radius.
type Hundredths = Int where -100 <= it <= 100
data Place { x: Hundredths, y: Hundredths }

fn Place.on_glass(self) -> Point { on_near_glass(F64(@x) / 100.0, F64(@y) / 100.0) }

// The page counts a longer frame as 50 ms.
type FrameMs = Int where 16 <= it <= 50

// Each piece is placed by how far it is from the finger, so that it's often under it or beside it.
type Scraps = List<Place> where it.size <= most_foils

// A filament may snap and form again, so it's allowed half a second to rejoin the rest.
test "a held finger keeps every filament in one rope, whatever foil is on the glass" (
  seed: u16,
  finger: Place,
  scraps: Scraps,
  km: Altitude,
  frame_ms: FrameMs,
) {
  set_time_limit(120s)
  var globe = Globe(seed), glass = Glass(), last_in_rope = List.filled(filament_count, 3000)
  at = finger.on_glass()
  for scrap in scraps {
    _ = glass.lay_foil(on_near_glass(at.x + F64(scrap.x) / 100.0, at.y + F64(scrap.y) / 100.0))
  }

  run(edit globe, edit glass, 0.5)
  seconds = F64(frame_ms) / 1000.0
  glass.press(1, at)
  for tick in 0..4500 / frame_ms {
    glass.hold(seconds)
    globe.advance(glass.contacts(), thinness_at(km), seconds)
    now = tick * frame_ms
    if now < 3000 { continue }
    for strand, reading in Tally.of(globe, glass).readings {
      if reading.outlet == :finger and is_in_rope(globe, globe.filaments[strand], at) {
        last_in_rope[strand] = now
      }

      expect now - last_in_rope[strand] <= 500
    }
  }
}

test "a rope keeps all of the current while it's dragged over foil" {
  var globe = Globe(each(1..=3)), glass = Glass()
  for x in [-0.45, -0.15, 0.15, 0.45] { _ = glass.lay_foil(on_near_glass(x, 0.3)) }

  glass.press(1, on_near_glass(-0.8, 0.3))
  run(edit globe, edit glass, 3.0)
  for step in -20..=20 {
    glass.slide_finger(1, on_near_glass(F64(step) * 0.04, 0.3))
    run(edit globe, edit glass, frame)
    expect Tally.of(globe, glass).units_to(:finger) == 360
  }
}

test "a finger that's held on a piece of foil still gathers one rope, and gets all of the current" {
  finger = on_near_glass(0.5, 0.3)
  var globe = Globe(1), glass = Glass()
  _ = glass.lay_foil(on_near_glass(0.5, 0.31))
  run(edit globe, edit glass, 2.0)
  glass.press(1, finger)
  run(edit globe, edit glass, 4.0)
  expect Tally.of(globe, glass).units_to(:finger) == 360
  expect globe.filaments.all(filament => is_in_rope(globe, filament, finger))
}
