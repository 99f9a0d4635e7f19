import ./glass { Contact }
import ./path_helpers { straight }
import ./space { on_shell, point, up }

fn measure(path: Branch, field: Field, trails: [Trail]) -> Int {
  Surroundings { field, strand: 0, trails }.conductance(path)
}

// Such a path has a resistance of 1 in the gas and 1.3 at the glass, and 1 / 2.3² is 0.189035.
test "a cold, straight path to bare glass" { expect measure(straight(up), Field {}, []) == 189_035 }

test "a warm trail cuts the gas's resistance to 0.5" {
  expect measure(straight(up), Field {}, [Trail(straight(up))]) == 308_641
}

test "a finger cuts the glass's resistance to 0.02" {
  field = Field { contacts: [Contact { material: :finger, at: up, grip: 1.0 }] }
  expect measure(straight(up), field, []) == 961_168
}

test "a bowed path conducts worse than a straight one" {
  var bowed = straight(up)
  bowed.bend((at, shell) => at + point(0.2 * (F64(shell) / 8.0).sin(), 0.0, 0.0))
  expect measure(bowed, Field {}, []) < measure(straight(up), Field {}, [])
}

test "two forks conduct better than one, but not twice as well" {
  points = straight(up).points
  fork = Branch(12, points[12..].list(), [])
  forked = Branch(0, points[..12].list(), [fork, fork])
  single = measure(straight(up), Field {}, [])
  expect single < measure(forked, Field {}, []) < single * 2

  // The trunk has 11/24, and each fork 13/24 + 1.3. Together that's 11/24 + 1.8417 × 2^0.8 / 2, or
  // 2.0616.
  expect measure(forked, Field {}, []) == 235_283
}

// A trunk that goes up to shell 22, where one fork goes straight on, and the other ends `aside`.
fn forked(aside: Point) -> Branch {
  points = straight(up).points
  bent = Branch(23, [points[23], on_shell(aside, glass_shell)], [])
  Branch(0, points[..23].list(), [Branch(23, points[23..].list(), []), bent])
}

// The straight fork has a resistance of 2/24 + 1.3 = 1.383. The other's last step is 0.1047 long,
// or 2.89 shells, so it has (1 + 2.89²)/24 + 1.3 = 1.689. By the squares, that's 59.9% to 40.1%.
test "the straighter fork takes more of the current" {
  surroundings = Surroundings { field: Field {}, strand: 0, trails: [] }
  expect surroundings.divide(100, forked(point(0.1, 0.995, 0.0))) == [60, 40]
  expect surroundings.divide(100, forked(up)) == [50, 50]
}

test "a finger, a warm trail and a rival's charge each turn the current toward one fork" {
  aside = point(0.1, 0.995, 0.0)
  tree = forked(aside)
  finger = Field { contacts: [Contact { material: :finger, at: point(0.3, 0.954, 0.0) }] }
  rival = Field { charges: [up, point(-0.45, 0.893, 0.0)] }
  expect Surroundings { field: finger, strand: 0, trails: [] }.divide(100, tree)[1] > 50
  expect Surroundings { field: rival, strand: 0, trails: [] }.divide(100, tree)[1] > 40
  trails = [Trail(straight(aside))]
  expect Surroundings { field: Field {}, strand: 0, trails }.divide(100, tree)[1] > 40
}
