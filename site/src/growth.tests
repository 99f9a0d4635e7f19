import random
import ./space { distance, on_near_glass, radius_of, up }

// Checks that a branch goes outward a shell at a time with no leaps, and that it ends on the glass.
fn expect_unbroken(branch: Branch, start: Point, first_shell: Int) {
  expect branch.first_shell == first_shell
  var previous = start
  for i, at in branch.points {
    expect at.length().is_near(radius_of(first_shell + i), 1e-9)
    expect distance(at, previous) < 0.2
    previous = at
  }

  next_shell = first_shell + branch.points.size
  expect branch.forks.is_empty() == (next_shell > glass_shell)
  for fork in branch.forks { expect_unbroken(fork, previous, next_shell) }
}

test "a new path runs unbroken from the electrode to the glass" (seed: u32, thinness: u8) {
  var rng = random.new(seed)
  field = Field { thinness: F64(thinness) / 255.0 }
  path = Grower { field, strand: 0, goal: none }.new_path(scatter(edit rng), edit rng)
  expect_unbroken(path, path.points[0], 0)
}

test "a path that reuses a trail lies on it up to the shell where it leaves" (seed: u32) {
  var rng = random.new(seed)
  field = Field {}
  grower = Grower { field, strand: 0, goal: none }
  trail = grower.new_path(up, edit rng)
  last_shell = rng.below(glass_shell)
  path = grower.new_path_along(trail, last_shell, edit rng)
  expect_unbroken(path, path.points[0], 0)
  for shell in 0..=last_shell { expect trail.distance_to(path.points[shell], shell) == 0.0 }
}

test "the field leads a path to a finger" (seed: u32) {
  var rng = random.new(seed)
  field = Field {}
  finger = Contact { material: :finger, at: on_near_glass(0.5, 0.8), grip: 1.0 }
  path = Grower { field, strand: 3, goal: finger }.new_path(up, edit rng)
  expect path.feet().all(foot => distance(foot, finger.at) < 0.18)
}

fn feet_of_a_hundred(thinness: F64) -> Int {
  var rng = random.new(1), feet = 0
  field = Field { thinness }
  for _ in 0..100 {
    feet += Grower { field, strand: 0, goal: none }.new_path(up, edit rng).feet().size
  }

  feet
}

test "paths fork, and more so in dense gas" {
  expect 300 < feet_of_a_hundred(1.0) < feet_of_a_hundred(0.0) - 100
}
