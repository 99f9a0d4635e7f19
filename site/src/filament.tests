import random
import ./glass { Contact }
import ./path_helpers { shells_along, straight }
import ./space { on_near_glass, up }

const east = on_near_glass(1.0, 0.0)
const frame = 1.0 / 60.0

test "a filament takes a better path, and refuses a worse one or one that's only as good" {
  field = Field { contacts: [Contact { material: :finger, at: up, grip: 1.0 }] }
  var filament = Filament(straight(east))
  expect not filament.move_to(straight(-east), field, 0)
  expect filament.path == straight(east)
  expect filament.move_to(straight(up), field, 0)
  expect not filament.move_to(straight(east), field, 0)
  expect filament.path == straight(up)
}

test "a filament follows its warm trail upward, snaps, and forms again" (seed: u16) {
  var rng = random.new(seed), filament = Filament(straight(east))
  var risen = 0.0, snaps = 0
  for tick in 0..300 {
    field = Field { time: F64(tick) * frame }
    height = filament.path.landing().y
    filament.warm_the_gas(field, 0, frame)
    filament.seek(field, 0, frame, edit rng)
    match filament.last_move {
      :drifted => risen += filament.path.landing().y - height
      :snapped => snaps += 1
      :stayed => {}
    }

    // Only a snap leaves a trail behind. Drifting carries it along.
    expect filament.trails.size <= snaps + 1
  }

  expect risen > 0.0 and 1 <= snaps <= 15
}

test "a filament that snaps leaves its old trail to cool" {
  var filament = Filament(straight(east))
  filament.warm_the_gas(Field {}, 0, frame)
  filament.path = straight(up)
  filament.warm_the_gas(Field {}, 0, frame)
  [old_trail, new_trail] = filament.trails else panic("there should be two trails")
  expect old_trail.path.landing().x > 0.9 and new_trail.path.landing().y > 0.9
  expect old_trail.warmth < new_trail.warmth
}

test "about three in five new paths run along a trail, and an older trail gets its turn" {
  trails = [Trail(straight(up)), Trail(straight(east))]
  filament = Filament { path: straight(east), trails }
  var rng = random.new(each(1..=3)), counts = [0, 0, 0]
  for _ in 0..500 {
    (path, _) = filament.propose(Field {}, 0, 1.0, edit rng) else panic("it tries 7 in a second")
    counts[trails.find_where(trail => shells_along(path, trail) >= 3) else 2] += 1
  }

  [older, newer, fresh] = counts
  expect 110 < older < 190 and 110 < newer < 190 and 160 < fresh < 240
}

// The proofs take this measure as given. The figures are worked out in conductance.tests.
test "a filament feels the warmth of each of its trails, and isn't repelled by its own charge" {
  filament = Filament { path: straight(east), trails: [Trail(straight(up)), Trail(straight(east))] }
  expect filament.conductance_of(straight(up), Field {}, 0) == 308_641
  expect filament.conductance_of(straight(east), Field {}, 0) == 308_641

  // Another's charge adds 0.9 at the glass, and 1 / (0.5 + 1.3 + 0.9)² is 0.137174.
  field = Field { charges: [-east, east] }
  expect filament.conductance_of(straight(east), field, 0) == 137_174
  expect filament.conductance_of(straight(east), field, 1) > 307_000
}

test "a path that leaves a trail goes on to the finger that holds the filament" {
  field = Field { contacts: [Contact { material: :finger, at: east, grip: 1.0 }] }
  filament = Filament { path: straight(east), trails: [Trail(straight(east))] }
  var rng = random.new(1), tried = 0
  for _ in 0..100 {
    (path, shared_shells) = filament.propose(field, 0, 1.0, edit rng) else continue
    if shared_shells == 0 { continue }
    tried += 1
    expect path.feet().all(foot => distance(foot, east) < 0.18)
  }

  expect tried > 30
}
