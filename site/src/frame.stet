// The rectangle that the canvas shows, in the globe's own units. It has room below for the stand.
import ./space { Point, on_near_glass }

pub const left = -1.12
pub const top = 1.12
pub const width = 2.24
pub const height = 2.62

// A place in the picture, with the globe's center at 0 and y going up.
pub data Spot { x: F64, y: F64 }

// The spot that's this many pixels from the corner of a canvas that's `pixels_across` wide.
pub fn spot_at(x: F64, y: F64, pixels_across: F64) -> Spot {
  scale = width / max(pixels_across, 1.0)
  Spot { x: left + x * scale, y: top - y * scale }
}

// A touch that just misses the rim still counts.
pub fn Spot.is_on_globe(self) -> Bool { @x.hypot(@y) <= 1.08 }

// The nearest point of the glass. That stops short of the rim, where anything would be seen edge
// on.
pub fn Spot.on_glass(self) -> Point {
  shrink = 0.94 / max(@x.hypot(@y), 0.94)
  on_near_glass(@x * shrink, @y * shrink)
}
