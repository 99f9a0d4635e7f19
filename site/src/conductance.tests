import ./glass { Contact }
import ./path { straight }
import ./space { on_near_glass, point, up }

fn measure(path: Branch, field: Field, trails: [Trail]) -> Int {
  Surroundings { field, strand: 0, trails }.conductance(path)
}

// Such a path has a resistance of 1 in the gas and 1.3 at the glass, and 1 / 2.3² is 0.189035.
test "a cold, straight path to bare glass" { expect measure(straight(up), Field {}, []) == 189_035 }

test "a warm trail cuts the gas's resistance to 0.5" {
  expect measure(straight(up), Field {}, [Trail(straight(up))]) == 308_641
}

test "a finger cuts the glass's resistance to 0.02" {
  field = Field { contacts: [Contact { material: :finger, at: up, grip: 1.0 }] }
  expect measure(straight(up), field, []) == 961_168
}

test "a bowed path conducts worse than a straight one" {
  var bowed = straight(up)
  bowed.bend((at, shell) => at + point(0.2 * (F64(shell) / 8.0).sin(), 0.0, 0.0))
  expect measure(bowed, Field {}, []) < measure(straight(up), Field {}, [])
}

test "two forks conduct better than one, but not twice as well" {
  points = straight(up).points
  fork = Branch(12, points[12..].list(), [])
  forked = Branch(0, points[..12].list(), [fork, fork])
  single = measure(straight(up), Field {}, [])
  expect single < measure(forked, Field {}, []) < single * 2
}
