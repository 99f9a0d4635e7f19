import ./glass { Contact }
import ./path_helpers { straight }
import ./space { distance, on_near_glass, on_shell, up }

const east = on_near_glass(1.0, 0.0)

test "a trail bows upward, and is cold after a second" {
  var trail = Trail { path: straight(east) }
  for _ in 0..30 { trail.drift(Field {}, 0, 1.0 / 60.0) }
  expect trail.path.points.all(at => at.y > 0.0) and not trail.is_cold()
  for _ in 0..30 { trail.drift(Field {}, 0, 1.0 / 60.0) }
  expect trail.is_cold()
}

test "a finger keeps a trail's foot from rising" {
  field = Field { contacts: [Contact { material: :finger, at: east, grip: 1.0 }] }
  var trail = Trail { path: straight(east) }
  for _ in 0..300 { trail.drift(field, 0, 1.0 / 60.0) }
  expect distance(trail.path.landing(), east) < 0.1
}

test "foil holds a trail's foot, and lets its middle rise" {
  field = Field { contacts: [Contact { material: :foil, at: east }] }
  var trail = Trail { path: straight(east) }
  for tick in 0..120 {
    trail.drift(Field { ..field, time: F64(tick) / 60.0 }, 0, 1.0 / 60.0)
  }

  expect distance(trail.path.landing(), east) < 0.05 and trail.path.points[12].y > 0.15
}

test "the gas is as warm as the best trail there" {
  trails = [Trail { path: straight(east), warmth: 0.4 }, Trail { path: straight(up) }]
  expect warmth_at(trails, on_shell(east, 20), 20).is_near(0.4, 1e-9)
  expect warmth_at(trails, on_shell(up, 20), 20).is_near(1.0, 1e-9)
  expect warmth_at(trails, on_shell(-up, 20), 20) < 0.02
  expect warmth_at([], up, 24) == 0.0
}
