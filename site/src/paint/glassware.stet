// Paints the solid parts: the glass, the electrode and the stand.
import browser
import math { pi, tau }
import ../space { electrode_radius }
import ./brush { Color, Pen, fill_disc, flat_glow, glow, rgb, white }

const ember = rgb(255.0, 52.0, 72.0)
const violet = rgb(132.0, 92.0, 255.0)
const moonlight = rgb(176.0, 196.0, 255.0)

// Rings are seen from a little above, which flattens them by this much.
const foreshortening = 0.13

// Paints all that lies behind the light.
pub fn paint_back(pen: Pen) {
  flat_glow(pen, 0.0, -1.33, 1.12, 0.15, ember, 0.3)
  flat_glow(pen, 0.0, -1.36, 0.9, 0.15, rgb(0.0, 0.0, 0.0), 1.0)
  paint_drum(pen, -1.36, 0.6, -1.3, 0.6, rgb(40.0, 32.0, 44.0))
  paint_drum(pen, -1.3, 0.57, -1.02, 0.4, rgb(44.0, 34.0, 48.0))
  paint_drum(pen, -1.02, 0.41, -0.92, 0.41, rgb(172.0, 112.0, 82.0))
  paint_inside(pen)
  paint_stem(pen)
}

// A slice of the stand, between two rings, with a gleam down its left side.
fn paint_drum(pen: Pen, bottom: F64, bottom_radius: F64, top: F64, top_radius: F64, color: Color) {
  sheen = pen.create_linear_gradient(-bottom_radius, 0, bottom_radius, 0)
  for (offset, light) in [
    (0.0, 0.25), (0.2, 0.6), (0.33, 1.25), (0.48, 0.5), (0.8, 0.22), (1.0, 0.45),
  ] {
    sheen.add_color_stop(offset, (color * light).css(1.0))
  }

  pen.fill_style = sheen
  pen.begin_path()
  pen.ellipse(0, bottom, bottom_radius, bottom_radius * foreshortening, 0, pi, tau)
  pen.ellipse(0, top, top_radius, top_radius * foreshortening, 0, 0, pi)
  pen.fill()

  pen.stroke_style = ember.toward(white, 0.35).css(0.22)
  pen.line_width = 0.004
  pen.begin_path()
  pen.ellipse(0, top, top_radius, top_radius * foreshortening, 0, pi, tau)
  pen.stroke()
}

fn paint_inside(pen: Pen) {
  depth = pen.create_radial_gradient(0, 0, 0, 0, 0, 1)
  depth.add_color_stop(0, "rgb(20 8 38)")
  depth.add_color_stop(0.6, "rgb(9 4 16)")
  depth.add_color_stop(0.93, "rgb(20 5 16)")
  depth.add_color_stop(1, "rgb(58 12 28)")
  pen.fill_style = depth
  fill_disc(pen, 0.0, 0.0, 1.0)
}

fn paint_stem(pen: Pen) {
  sheen = pen.create_linear_gradient(-0.04, 0, 0.04, 0)
  sheen.add_color_stop(0, violet.css(0.16))
  sheen.add_color_stop(0.35, "rgb(6 3 12 / 70%)")
  sheen.add_color_stop(0.7, "rgb(6 3 12 / 70%)")
  sheen.add_color_stop(1, ember.css(0.14))
  pen.fill_style = sheen
  pen.begin_path()
  pen.move_to(-0.028, 0)
  pen.bezier_curve_to(-0.028, -0.85, -0.03, -0.95, -0.14, -0.988)
  pen.line_to(0.14, -0.988)
  pen.bezier_curve_to(0.03, -0.95, 0.028, -0.85, 0.028, 0)
  pen.fill()
}

// The electrode is smoked glass, through which the filaments can be seen to meet.
pub fn paint_electrode(pen: Pen) {
  skin = pen.create_radial_gradient(0, 0, 0, 0, 0, electrode_radius)
  skin.add_color_stop(0, "rgb(60 30 130 / 25%)")
  skin.add_color_stop(0.45, "rgb(34 14 84 / 72%)")
  skin.add_color_stop(0.85, "rgb(84 52 200 / 72%)")
  skin.add_color_stop(0.97, "rgb(190 160 255 / 80%)")
  skin.add_color_stop(1, "rgb(190 160 255 / 0%)")
  pen.fill_style = skin
  fill_disc(pen, 0.0, 0.0, electrode_radius)
  pen.save()
  pen.global_composite_operation = :lighter
  glow(pen, 0.0, 0.0, 0.32, violet, 0.3)
  pen.restore()
}

// Paints the near side of the glass, which shows only by its rim and its reflections.
pub fn paint_front(pen: Pen) {
  rim = pen.create_linear_gradient(-0.7, 0.7, 0.7, -0.7)
  rim.add_color_stop(0, moonlight.css(0.55))
  rim.add_color_stop(0.45, ember.css(0.3))
  rim.add_color_stop(1, ember.toward(white, 0.3).css(0.45))
  pen.stroke_style = rim
  pen.line_width = 0.006
  pen.begin_path()
  pen.arc(0, 0, 1, 0, tau)
  pen.stroke()

  paint_gleam(pen, 0.58 * pi, 0.92 * pi, 0.05, 0.22)
  paint_gleam(pen, 1.7 * pi, 1.88 * pi, 0.025, 0.1)
}

// A crescent of reflected window, between two angles.
fn paint_gleam(pen: Pen, from: F64, to: F64, thickness: F64, opacity: F64) {
  middle = (from + to) / 2.0
  fade = pen.create_radial_gradient(0, 0, 0.93 - thickness, 0, 0, 0.94)
  fade.add_color_stop(0, moonlight.css(0.0))
  fade.add_color_stop(1, moonlight.css(opacity))
  pen.fill_style = fade
  pen.begin_path()
  pen.arc(0, 0, 0.94, from, to)
  inner = 0.94 * (2.0 - ((to - from) / 2.0).cos()) - 2.0 * thickness
  pen.quadratic_curve_to(
    inner * middle.cos(),
    inner * middle.sin(),
    0.94 * from.cos(),
    0.94 * from.sin(),
  )
  pen.fill()
}
