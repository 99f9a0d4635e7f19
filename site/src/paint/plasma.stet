// Paints the light of the filaments.
import browser
import math { tau }
import ../globe { Globe }
import ../light { Stroke, lit_strokes }
import ../space { Point, center, glass_shell, height_of, mix }
import ./bloom { Bloom }
import ./brush { Color, Pen, glow, rgb, white }

// Nitrogen glows red where the gas is thin, and blue where it's dense and the field is strong.
const sprite_red = rgb(255.0, 34.0, 44.0)
const tendril_blue = rgb(96.0, 70.0, 255.0)

pub fn paint_plasma(pen: Pen, bloom: Bloom, globe: Globe) {
  thinness = globe.field.thinness
  strokes = lit_strokes(globe)
  haze = bloom.begin()
  haze.line_join = :round
  for stroke in strokes { paint_halo(haze, stroke, thinness) }

  pen.save()
  pen.begin_path()
  pen.arc(0, 0, 1, 0, tau)
  pen.clip()
  pen.global_composite_operation = :lighter
  bloom.shine_on(pen, mix(0.7, 1.0, thinness))
  pen.line_cap = :round
  pen.line_join = :round
  for stroke in strokes { paint_core(pen, stroke, thinness) }

  pen.restore()
}

// As in a sprite, the blue is lowest down, and it gives way to red sooner in thin gas.
pub fn color_at(shell: Int, thinness: F64) -> Color {
  turning_height = mix(0.8, -0.05, thinness)
  tendril_blue.toward(sprite_red, 0.5 + (height_of(shell) - turning_height) * 1.9)
}

// Light goes with current, so a stroke's width and its opacity each take the square root. Those at
// the back of the globe are fainter.
fn strength_of(stroke: Stroke) -> F64 {
  (F64(stroke.units) / 26.0).sqrt() * (1.0 + 0.3 * stroke.end().z)
}

fn paint_halo(pen: Pen, stroke: Stroke, thinness: F64) {
  strength = strength_of(stroke)
  pen.line_width = mix(0.012, 0.028, thinness) * (0.4 + 0.6 * strength)
  pen.stroke_style = shading(pen, stroke, thinness, 0.0, 0.1 + 0.24 * strength)
  trace(pen, stroke)
  if stroke.last_shell() == glass_shell {
    foot = stroke.end()
    glow(pen, foot.x, foot.y, 0.025 + 0.05 * strength, sprite_red, 0.3)
  }
}

fn paint_core(pen: Pen, stroke: Stroke, thinness: F64) {
  strength = strength_of(stroke)
  pen.line_width = 0.0012 + 0.0055 * strength
  pen.stroke_style = shading(pen, stroke, thinness, 0.1 + 0.35 * strength, 0.45 + 0.45 * strength)
  trace(pen, stroke)
}

fn shading(pen: Pen, stroke: Stroke, thinness: F64, paleness: F64, opacity: F64) -> CanvasGradient {
  (from, to) = (stroke.start, stroke.end())

  // A gradient of no length paints nothing, so its far end is nudged.
  gradient = pen.create_linear_gradient(from.x, from.y, to.x + 0.0001, to.y)
  for (offset, shell) in [(0, stroke.first_shell - 1), (1, stroke.last_shell())] {
    gradient.add_color_stop(offset, color_at(shell, thinness).toward(white, paleness).css(opacity))
  }

  gradient
}

// Draws a smooth curve that begins and ends exactly where the stroke does.
fn trace(pen: Pen, stroke: Stroke) {
  pen.begin_path()
  pen.move_to(stroke.start.x, stroke.start.y)
  for i in 1..stroke.points.size {
    (corner, next) = (stroke.points[i - 1], stroke.points[i])
    pen.quadratic_curve_to(corner.x, corner.y, (corner.x + next.x) / 2.0, (corner.y + next.y) / 2.0)
  }

  pen.line_to(stroke.end().x, stroke.end().y)
  pen.stroke()
}
