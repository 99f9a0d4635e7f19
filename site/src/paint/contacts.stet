// Paints what lies on the glass.
import browser
import math { pi, tau }
import ../glass { Finger, Glass }
import ../space { Point, across }
import ./brush { Pen, glow, rgb }

const flesh = rgb(255.0, 60.0, 50.0)
const ridge = rgb(255.0, 214.0, 200.0)

pub fn paint_contacts(pen: Pen, glass: Glass) {
  for finger in glass.fingers { paint_finger(pen, finger) }
}

// Draws flat against the glass at a point, so that shapes narrow toward the rim.
fn on_glass(pen: Pen, at: Point, draw: fn()) {
  (side, other_side) = across(at)
  pen.save()
  pen.transform(side.x, side.y, other_side.x, other_side.y, at.x, at.y)
  draw()
  pen.restore()
}

// A fingerprint that's lit from below. It gains ridges as the finger is held.
fn paint_finger(pen: Pen, finger: Finger) {
  grip = finger.grip()
  on_glass(pen, finger.at, () => {
    pen.global_composite_operation = :lighter
    glow(pen, 0.0, 0.0, 0.16 + 0.12 * grip, flesh, 0.3)
    pen.line_width = 0.005
    pen.line_cap = :round
    for ring in 1..=7 {
      size = F64(ring)
      shown = (3.0 + 5.0 * grip - size).clamp(0.0, 1.0)
      gap = 2.4 * size
      pen.stroke_style = ridge.css(shown * (0.62 - 0.06 * size))
      pen.begin_path()
      pen.ellipse(0, 0, 0.017 * size, 0.021 * size, 0.3, gap, gap + 1.8 * pi)
      pen.stroke()
    }
  })
}
