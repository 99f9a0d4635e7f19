// Paints what lies on the glass.
import browser
import math { pi, tau }
import random
import ../glass { Finger, Foil, Glass, foil_radius }
import ../space { Point, across }
import ./brush { Pen, glow, rgb }

const flesh = rgb(255.0, 60.0, 50.0)
const silver = rgb(232.0, 234.0, 250.0)
const tarnish = rgb(70.0, 22.0, 44.0)
const ridge = rgb(255.0, 214.0, 200.0)

pub fn paint_contacts(pen: Pen, glass: Glass) {
  // Every finger gets its fingerprint, and nothing else does.
  claim paint_finger.calls.size == glass.fingers.size
  claim before paint_finger(_, finger) {
    identical(glass.fingers.get(paint_finger.calls.size), some(finger))
  }

  for foil in glass.foils { paint_foil(pen, foil) }
  for finger in glass.fingers { paint_finger(pen, finger) }
}

// The ring that shows where the keyboard will touch.
pub fn paint_cursor(pen: Pen, at: Point) {
  on_glass(pen, at, () => {
    pen.stroke_style = silver.css(0.9)
    pen.line_width = 0.008
    pen.set_line_dash([0.03, 0.023])
    pen.begin_path()
    pen.arc(0, 0, 0.17, 0, tau)
    pen.stroke()
  })
}

// Draws flat against the glass at a point, so that shapes narrow toward the rim.
fn on_glass(pen: Pen, at: Point, draw: fn()) {
  (side, other_side) = across(at)
  pen.save()
  pen.transform(side.x, side.y, other_side.x, other_side.y, at.x, at.y)
  draw()
  pen.restore()
}

// A torn, crumpled scrap. Its id seeds its creases, so they're the same in every frame.
fn paint_foil(pen: Pen, foil: Foil) {
  var rng = random.new(foil.id)
  corners = List.filled_by(9, i => {
    angle = tau * (F64(i) + 0.6 * rng.float()) / 9.0
    radius = foil_radius * (0.75 + 0.35 * rng.float())
    (radius * angle.cos(), radius * angle.sin())
  })

  (peak_x, peak_y) = (0.06 * rng.float() - 0.03, 0.06 * rng.float() - 0.03)
  on_glass(pen, foil.at, () => {
    pen.line_width = 0.002
    pen.line_join = :round
    pen.stroke_style = silver.css(0.55)
    for i, (x, y) in corners {
      (next_x, next_y) = corners[(i + 1) % corners.size]

      // The facets that face the window, at the upper left, catch the most light.
      shine = 0.35 + 0.6 * rng.float() + 1.8 * (y - x)
      pen.fill_style = tarnish.toward(silver, shine).css(0.9)
      pen.begin_path()
      pen.move_to(peak_x, peak_y)
      pen.line_to(x, y)
      pen.line_to(next_x, next_y)
      pen.close_path()
      pen.fill()
      pen.stroke()
    }
  })
}

// A fingerprint that's lit from below. It gains ridges as the finger is held.
fn paint_finger(pen: Pen, finger: Finger) {
  grip = finger.grip()
  on_glass(pen, finger.at, () => {
    pen.global_composite_operation = :lighter
    glow(pen, 0.0, 0.0, 0.16 + 0.12 * grip, flesh, 0.3)
    pen.line_width = 0.005
    pen.line_cap = :round
    for ring in 1..=7 {
      size = F64(ring)
      shown = (3.0 + 5.0 * grip - size).clamp(0.0, 1.0)
      gap = 2.4 * size
      pen.stroke_style = ridge.css(shown * (0.62 - 0.06 * size))
      pen.begin_path()
      pen.ellipse(0, 0, 0.017 * size, 0.021 * size, 0.3, gap, gap + 1.8 * pi)
      pen.stroke()
    }
  })
}
