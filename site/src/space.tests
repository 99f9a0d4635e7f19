fn is_at(found: Point, x: F64, y: F64, z: F64) -> Bool { distance(found, point(x, y, z)) < 1e-9 }

test "the shells run from the electrode to the glass" {
  expect is_at(on_shell(point(5.0, 0.0, 0.0), 0), 0.13, 0.0, 0.0)
  expect is_at(on_shell(point(0.0, -0.3, 0.4), glass_shell), 0.0, -0.6, 0.8)
  expect is_at(on_shell(center, glass_shell), 0.0, 1.0, 0.0)
}

test "a touch lands on the near side of the glass, or on the rim if it's outside" {
  expect is_at(on_near_glass(0.0, 0.0), 0.0, 0.0, 1.0)
  expect is_at(on_near_glass(0.6, 0.0), 0.6, 0.0, 0.8)
  expect is_at(on_near_glass(-3.0, 4.0), -0.6, 0.8, 0.0)
}

test "across gives a square frame" (x: i8, y: i8) {
  direction = on_near_glass(F64(x) / 100.0, F64(y) / 100.0)
  (side, other_side) = across(direction)
  expect distance(side.cross(other_side), direction) < 1e-6
  expect side.length().is_near(1.0, 1e-6) and other_side.length().is_near(1.0, 1e-6)
}
