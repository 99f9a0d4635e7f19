// The inside of the globe, which is a ball of radius 1 with an electrode in its middle. x goes
// right, y goes up, and z comes toward the viewer.
import vectors { Vec3 }

pub type Point = Vec3<F64>

pub const center = point(0.0, 0.0, 0.0)
pub const up = point(0.0, 1.0, 0.0)
pub const electrode_radius = 0.13

// The gas is divided into shells, like an onion. Shell 0 is the electrode's skin, and a path has
// one point on each shell from there to the glass.
pub const glass_shell = 24
pub const shell_gap = (1.0 - electrode_radius) / F64(glass_shell)

pub fn point(x: F64, y: F64, z: F64) -> Point { Vec3 { x, y, z } }

pub fn distance(a: Point, b: Point) -> F64 { (a - b).length() }

// How far out a shell is, from 0 at the electrode to 1 at the glass.
pub fn height_of(shell: Int) -> F64 { F64(shell) / F64(glass_shell) }

pub fn radius_of(shell: Int) -> F64 { electrode_radius + shell_gap * F64(shell) }

// The point of a shell that lies in this direction. The center has no direction, so it goes up.
pub fn on_shell(direction: Point, shell: Int) -> Point {
  // The globe's radius is 1, so this limit leaves plenty of room.
  claim if 0 <= shell <= glass_shell and is_within(direction, 1000.0) {
    (result.length() - radius_of(shell)).abs() <= 1e-9
  }

  length = direction.length()
  if length < 1e-9 { up * radius_of(shell) } else { direction * (radius_of(shell) / length) }
}

spec fn is_within(at: Point, limit: F64) -> Bool {
  at.x.abs() <= limit and at.y.abs() <= limit and at.z.abs() <= limit
}

// Whether `on_shell` has put a point on this shell. Unlike a radius, that's exact.
pub spec fn is_on_shell(at: Point, shell: Int) -> Bool {
  any direction: Point { identical(at, on_shell(direction, shell)) }
}

// The point on the near side of the glass that the viewer sees at x and y. Beyond the globe's
// outline, it's the nearest point of the rim.
pub fn on_near_glass(x: F64, y: F64) -> Point {
  on_shell(point(x, y, max(1.0 - x * x - y * y, 0.0).sqrt()), glass_shell)
}

// Two unit vectors at right angles to a direction and to each other. They turn smoothly as the
// direction moves over the near side of the glass.
pub fn across(direction: Point) -> (Point, Point) {
  Vec3 { x, y, z } = on_shell(direction, glass_shell)
  bend = 1.0 / max(1.0 + z, 1e-9)
  (point(1.0 - x * x * bend, -x * y * bend, -x), point(-x * y * bend, 1.0 - y * y * bend, -y))
}

// Draws a point toward `middle`, by `share` of the distance that it has strayed beyond `slack`.
pub fn pinch_toward(middle: Point, slack: F64, at: Point, share: F64) -> Point {
  stray = at - middle
  if stray.length() <= slack { at } else { at - stray * (share * (1.0 - slack / stray.length())) }
}

// The share of a gap that closes in this time, if it closes at `rate` times its size each second.
pub fn closed_in(seconds: F64, rate: F64) -> F64 { 1.0 - (-rate * seconds).exp() }

pub fn mix(from: F64, to: F64, share: F64) -> F64 { from + (to - from) * share }
