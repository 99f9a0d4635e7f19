// The shape of a filament: a trunk that leaves the electrode, and forks on its way to the glass.
import ./space { Point, center, distance, glass_shell, on_shell }

// A branch has a point on each shell from `first_shell` outward. Its forks begin where it ends, and
// there's nowhere else to put one, so a branch can't come adrift from the tree.
pub data Branch { first_shell: Int, points: List<Point>, forks: List<Branch> = [] }
  where not points.is_empty()

// A trunk that goes straight to the glass, as a filament does in a still and even field.
pub fn straight(direction: Point) -> Branch {
  Branch {
    first_shell: 0,
    points: List.filled_by(glass_shell + 1, shell => on_shell(direction, shell)),
  }
}

pub fn Branch.end(self) -> Point { @points[@points.size - 1] }

// The places where this branch and its forks meet the glass.
pub fn Branch.feet(self) -> List<Point> {
  if @forks.is_empty() { [@end()] } else { @forks.flat_map(fork => fork.feet()) }
}

// The point of the glass in the middle of the feet.
pub fn Branch.landing(self) -> Point {
  var total = center
  for foot in @feet() { total += foot }

  on_shell(total, glass_shell)
}

// How far a point on a shell is from the nearest place where the tree crosses that shell.
pub fn Branch.distance_to(self, at: Point, shell: Int) -> F64 {
  if @points.get(shell - @first_shell) is some(crossing) { return distance(crossing, at) }
  var nearest = F64.infinity()
  for fork in @forks { nearest = min(nearest, fork.distance_to(at, shell)) }

  nearest
}

// Slides each point round its shell, toward where `destination` puts it.
pub fn Branch.bend(edit self, destination: fn(Point, Int) -> Point) {
  for i in 0..@points.size {
    shell = @first_shell + i
    @points[i] = on_shell(destination(@points[i], shell), shell)
  }

  for edit fork in @forks { fork.bend(destination) }
}
