// Colors, and the soft shapes that all of the pictures are made of.
import browser
import math { tau }

pub type Pen = CanvasRenderingContext2D

// Red, green and blue each go from 0 to 255.
pub data Color { red: F64, green: F64, blue: F64 }
pub Color is vector

pub const white = rgb(255.0, 255.0, 255.0)

pub fn rgb(red: F64, green: F64, blue: F64) -> Color { Color { red, green, blue } }

pub fn Color.toward(self, other: Color, share: F64) -> Color {
  self + (other - self) * share.clamp(0.0, 1.0)
}

pub fn Color.css(self, opacity: F64) -> Text {
  "rgb({level(@red)} {level(@green)} {level(@blue)} / {opacity.clamp(0.0, 1.0).round_to(3)})"
}

fn level(channel: F64) -> Int { channel.to_int_clamped(0, 255) }

// A pen for a new canvas that isn't on the page.
pub fn spare_pen(width: Int, height: Int) -> Pen? {
  canvas = document.create_element("canvas")
  canvas.width = width
  canvas.height = height
  canvas.get_context("2d")
}

pub fn fill_disc(pen: Pen, x: F64, y: F64, radius: F64) {
  pen.begin_path()
  pen.arc(x, y, radius, 0, tau)
  pen.fill()
}

// A round light that fades to nothing at its edge.
pub fn glow(pen: Pen, x: F64, y: F64, radius: F64, color: Color, opacity: F64) {
  light = pen.create_radial_gradient(x, y, 0, x, y, radius)
  light.add_color_stop(0, color.css(opacity))
  light.add_color_stop(0.4, color.css(opacity * 0.35))
  light.add_color_stop(1, color.css(0.0))
  pen.fill_style = light
  fill_disc(pen, x, y, radius)
}

// The same light, flattened to `squash` times its height.
pub fn flat_glow(pen: Pen, x: F64, y: F64, radius: F64, squash: F64, color: Color, opacity: F64) {
  pen.save()
  pen.translate(x, y)
  pen.scale(1, squash)
  glow(pen, 0.0, 0.0, radius, color, opacity)
  pen.restore()
}
