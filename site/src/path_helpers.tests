// What the tests of paths and trails share.
import ./path { Branch }
import ./space { Point, glass_shell, on_shell }
import ./trail { Trail }

// A trunk that goes straight to the glass, as a filament does in a still and even field.
pub fn straight(direction: Point) -> Branch {
  Branch(0, List.filled_by(glass_shell + 1, shell => on_shell(direction, shell)), [])
}

pub fn points_of(branch: Branch) -> List<Point> {
  branch.points + branch.forks.flat_map(fork => points_of(fork))
}

// How many shells a path shares with a trail, from the electrode outward.
pub fn shells_along(path: Branch, trail: Trail) -> Int {
  for shell, at in path.points {
    if trail.path.distance_to(at, shell) > 0.0 { return shell }
  }

  path.points.size
}
