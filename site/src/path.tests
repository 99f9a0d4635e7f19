import ./path_helpers { straight }
import ./space { point, up }

// A trunk that goes up, and forks to the left and the right for its last shell.
fn forked() -> Branch {
  forks: List<Branch> = [
    Branch { first_shell: glass_shell, points: [point(-0.6, 0.8, 0.0)], forks: [] },
    Branch { first_shell: glass_shell, points: [point(0.6, 0.8, 0.0)], forks: [] },
  ]
  Branch { first_shell: 0, points: straight(up).points[..glass_shell].list(), forks }
}

test "a tree lands between its feet" {
  expect forked().feet() == [point(-0.6, 0.8, 0.0), point(0.6, 0.8, 0.0)]
  expect distance(forked().landing(), up) < 1e-9
}

test "the distance to a tree is to its nearest fork on that shell" {
  expect forked().distance_to(point(0.6, 0.8, 0.3), glass_shell).is_near(0.3, 1e-9)
  expect forked().distance_to(point(0.2, 0.13, 0.0), 0).is_near(0.2, 1e-9)
}

test "bending moves the forks too, and keeps every point on its shell" {
  var tree = forked()
  tree.bend((_, _) => point(3.0, 0.0, 0.0))
  expect distance(tree.points[0], point(0.13, 0.0, 0.0)) < 1e-9
  expect tree.feet().all(foot => distance(foot, point(1.0, 0.0, 0.0)) < 1e-9)
}
