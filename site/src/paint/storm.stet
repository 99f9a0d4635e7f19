// Paints the night outside the window: a far-off thunderstorm, and the sprites that it throws up.
import browser
import random { Rng }
import ./brush { Color, Pen, fill_disc, flat_glow, rgb, white }
import ./sprites { sprite_red, tendril_blue }

pub const width = 1600
pub const height = 900

const horizon = 770.0

// The storm stands at the left, where neither the globe nor the panel hides it.
const storm_x = 200.0
const anvil_y = 628.0

const moonlit_cloud = rgb(62.0, 68.0, 108.0)
const dark_cloud = rgb(13.0, 15.0, 34.0)
const lightning = rgb(170.0, 180.0, 255.0)

pub fn paint_night(pen: Pen) {
  var rng = random.new(1989)
  sky = pen.create_linear_gradient(0, 0, 0, horizon)
  sky.add_color_stop(0, "#03040b")
  sky.add_color_stop(0.6, "#090d22")
  sky.add_color_stop(1, "#1c2146")
  pen.fill_style = sky
  pen.fill_rect(0, 0, width, height)
  paint_stars(pen, edit rng)
  paint_thunderhead(pen, 1330.0, 0.55, edit rng)
  paint_thunderhead(pen, storm_x, 1.0, edit rng)
  paint_hills(pen)
}

fn paint_stars(pen: Pen, edit rng: Rng) {
  for _ in 0..420 {
    (x, depth) = (F64(width) * rng.float(), rng.float())
    brightness = rng.float().powi(3)
    pen.fill_style = white.css((0.14 + 0.7 * brightness) * (1.0 - depth * depth))
    fill_disc(pen, x, depth * horizon, 0.5 + 0.7 * brightness)
  }
}

// A tower of puffs that spreads into an anvil at its top, with a low bank of cloud at its foot.
fn paint_thunderhead(pen: Pen, x: F64, size: F64, edit rng: Rng) {
  for puff in 0..520 {
    depth = F64(puff) / 520.0
    anvil = 190.0 * (-depth * 7.0).exp()
    bank = 420.0 * depth.powi(5)
    across = 2.0 * rng.float() - 1.0
    y = horizon - size * (horizon - anvil_y) * (1.0 - depth)
    light = (1.0 - 0.75 * depth) * (0.62 - 0.38 * across) * (0.6 + 0.4 * rng.float()) * size.sqrt()
    pen.save()
    pen.translate(x + size * (across * (62.0 + anvil + bank) + 0.3 * anvil), y)
    pen.scale(size * (1.0 + anvil / 70.0), size * (1.0 - anvil / 380.0))
    paint_puff(pen, 11.0 + 15.0 * rng.float(), dark_cloud.toward(moonlit_cloud, light))
    pen.restore()
  }
}

fn paint_puff(pen: Pen, radius: F64, color: Color) {
  shade = pen.create_radial_gradient(-0.3 * radius, -0.4 * radius, 0, 0, 0, radius)
  shade.add_color_stop(0, color.css(0.85))
  shade.add_color_stop(0.65, color.toward(dark_cloud, 0.3).css(0.6))
  shade.add_color_stop(1, color.toward(dark_cloud, 0.3).css(0.0))
  pen.fill_style = shade
  fill_disc(pen, 0.0, 0.0, radius)
}

fn paint_hills(pen: Pen) {
  pen.fill_style = "#04050c"
  pen.begin_path()
  pen.move_to(0, height)
  for x in 0..=width by 10 {
    pen.line_to(x, horizon + 7.0 * (F64(x) / 130.0).sin() + 3.0 * (F64(x) / 47.0).sin())
  }

  pen.line_to(width, height)
  pen.fill()
}

// A stroke that lights the whole cloud, so that it shows even where the globe hides the middle.
pub fn paint_lit_cloud(pen: Pen) {
  pen.global_composite_operation = :lighter
  flat_glow(pen, storm_x, anvil_y + 12.0, 330.0, 0.16, lightning, 0.7)
  flat_glow(pen, storm_x - 40.0, anvil_y + 80.0, 260.0, 0.42, lightning, 0.8)
}

// Lightning inside the cloud, and a cluster of sprites far above it.
pub fn paint_flash(pen: Pen, seed: Int) {
  var rng = random.new(seed)
  x = storm_x + 70.0 * (rng.float() - 0.5)
  pen.clear_rect(0, 0, width, height)
  pen.global_composite_operation = :lighter
  flat_glow(pen, x, anvil_y + 62.0, 130.0, 0.55, lightning, 0.3)
  flat_glow(pen, x, 385.0, 190.0, 0.42, sprite_red, 0.22)
  count = rng.between(4, 7)
  for i in 0..count {
    across = (F64(i) + 0.8 * rng.float()) / F64(count) - 0.5
    size = (1.1 - across.abs()) * (0.6 + 0.5 * rng.float())
    paint_sprite(pen, x + 210.0 * across, 415.0 + 24.0 * rng.float(), size, edit rng)
  }
}

fn paint_sprite(pen: Pen, x: F64, y: F64, size: F64, edit rng: Rng) {
  flat_glow(pen, x, y - 8.0 * size, 15.0 * size, 3.2, sprite_red, 0.75)
  for _ in 0..7 {
    paint_streamer(pen, x, y, -5.5 * size, sprite_red, edit rng)
    paint_streamer(pen, x, y, 11.0 * size, tendril_blue, edit rng)
  }
}

// A thread that wanders up or down by `stride` at each step, and fades from red to `tip`.
fn paint_streamer(pen: Pen, from_x: F64, from_y: F64, stride: F64, tip: Color, edit rng: Rng) {
  var x = from_x, y = from_y, lean = 0.9 * rng.normal()
  steps = rng.between(7, 14)
  for step in 0..steps {
    along = F64(step) / F64(steps)
    pen.stroke_style = sprite_red.toward(tip, 1.3 * along).css(0.5 * (1.0 - along))
    pen.line_width = 1.8 - 1.2 * along
    pen.begin_path()
    pen.move_to(x, y)
    lean = 0.85 * lean + 0.8 * rng.normal()
    x += lean
    y += stride
    pen.line_to(x, y)
    pen.stroke()
  }
}
