// The shape of a filament: a trunk that leaves the electrode, and forks on its way to the glass.
import ./space { Point, center, distance, glass_shell, is_on_shell, on_shell }

// A branch has a point on each shell from `first_shell` outward. Its forks begin where it ends, and
// there's nowhere else to put one, so a branch can't come adrift from the tree.
pub type Branch {
  pub readonly first_shell: Int,
  pub readonly points: List<Point>,
  pub readonly forks: List<Branch>,
} where not points.is_empty()
  claim are_on_shells(@points, @first_shell)
  claim go_on_from(@forks, @first_shell + @points.size - 1)

// There's one of these points on each shell from `first_shell` outward, and none beyond the glass.
pub spec fn are_on_shells(points: [Point], first_shell: Int) -> Bool {
  0 <= first_shell
    and first_shell + points.size - 1 <= glass_shell
    and every i, at in points { is_on_shell(at, first_shell + i) }
}

// A branch that ends on `last_shell` has forks unless that's the glass, and each of them starts on
// the next shell. So no path stops short, which would make it conduct better.
pub spec fn go_on_from(forks: [Branch], last_shell: Int) -> Bool {
  forks.is_empty() == (last_shell == glass_shell)
    and every fork in forks { fork.first_shell == last_shell + 1 }
}

pub fn Branch.new(first_shell: Int, take points: List<Point>, take forks: List<Branch>) -> Branch {
  proved require not points.is_empty() and are_on_shells(points, first_shell)
  proved require go_on_from(forks, first_shell + points.size - 1)

  Branch { first_shell, points, forks }
}

pub fn Branch.end(self) -> Point { @points[@points.size - 1] }

// Whether a point is where this branch, or one that forks from it, crosses a shell.
pub spec fn Branch.passes_through(self, at: Point, shell: Int) -> Bool {
  (@points.get(shell - @first_shell) is some(crossing) and identical(crossing, at))
    or any fork in @forks { fork.passes_through(at, shell) }
}

// The places where this branch and its forks meet the glass.
pub fn Branch.feet(self) -> List<Point> {
  claim not result.is_empty() and every foot in result { is_on_shell(foot, glass_shell) }

  if @forks.is_empty() { [@end()] } else { @forks.flat_map(fork => fork.feet()) }
}

// The point of the glass in the middle of the feet.
pub fn Branch.landing(self) -> Point {
  var total = center
  for foot in @feet() { total += foot }

  on_shell(total, glass_shell)
}

// How far a point on a shell is from the nearest place where the tree crosses that shell.
pub fn Branch.distance_to(self, at: Point, shell: Int) -> F64 {
  proved require 0 <= shell <= glass_shell

  if @points.get(shell - @first_shell) is some(crossing) { return distance(crossing, at) }
  var nearest = F64.infinity()
  for fork in @forks { nearest = min(nearest, fork.distance_to(at, shell)) }

  nearest
}

// Slides each point round its shell, toward where `destination` puts it.
pub fn Branch.bend(edit self, destination: fn(Point, Int) -> Point) {
  claim @first_shell == old @first_shell

  for i in 0..@points.size {
    shell = @first_shell + i
    @points[i] = on_shell(destination(@points[i], shell), shell)
  }

  for edit fork in @forks { fork.bend(destination) }
}
