// Paints each species of sprite as it's seen in the real sky, for the window and for the field
// guide.
import browser
import math { pi }
import random { Rng }
import vectors { Vec2, vec2 }
import ../species { Species }
import ./brush { Color, Pen, flat_glow, rgb, white }

pub const sprite_red = rgb(255.0, 44.0, 58.0)
pub const tendril_blue = rgb(120.0, 80.0, 255.0)
const jet_blue = rgb(70.0, 110.0, 255.0)

// Fills a square canvas. Its pen goes from -1 to 1 each way, with y going up.
pub fn paint_portrait(pen: Pen, species: Species, seed: Int) {
  var rng = random.new(seed)
  half = F64(pen.canvas.width) / 2.0
  pen.set_transform(half, 0, 0, -half, half, half)
  pen.global_composite_operation = :lighter
  match species {
    :jellyfish => paint_jellyfish(pen, edit rng)
    :carrot => paint_carrot(pen, edit rng)
    :angel => paint_angel(pen, edit rng)
    :blue_jet => paint_blue_jet(pen, edit rng)
  }
}

// This many numbers, evenly spaced from -1 to 1.
fn spread(count: Size) -> List<F64> {
  List.filled_by(count, i => 2.0 * F64(i) / F64(count - 1) - 1.0)
}

fn paint_jellyfish(pen: Pen, edit rng: Rng) {
  flat_glow(pen, 0.0, 0.48, 1.0, 0.5, sprite_red, 0.8)
  for side in spread(31) {
    (x, y) = ((side * pi / 2.0).sin(), (side * pi / 2.0).cos())
    rib = [
      vec2(0.85 * side, 0.22),
      vec2(0.85 * side, 0.4 + 0.3 * y),
      vec2(0.6 * x, 0.55 + 0.35 * y),
    ]
    paint_wisp(pen, rib, sprite_red, sprite_red, edit rng)
  }

  for side in spread(11) {
    tip = vec2(0.62 * side, -0.8 - 0.2 * rng.float())
    paint_wisp(
      pen,
      [vec2(0.72 * side, 0.28), vec2(0.72 * side, -0.3), tip],
      sprite_red,
      tendril_blue,
      edit rng,
    )
  }
}

fn paint_carrot(pen: Pen, edit rng: Rng) {
  flat_glow(pen, 0.0, 0.15, 0.33, 2.0, sprite_red, 0.8)
  for side in spread(13) {
    tip = vec2(0.55 * side, 1.0 - 0.2 * side * side - 0.15 * rng.float())
    paint_wisp(
      pen,
      [vec2(0.1 * side, 0.2), vec2(0.2 * side, 0.6), tip],
      sprite_red,
      sprite_red,
      edit rng,
    )
  }

  for side in spread(9) {
    root = [vec2(0.19 * side, 0.22), vec2(0.17 * side, -0.3), vec2(0.0, -0.98)]
    paint_wisp(pen, root, sprite_red, tendril_blue, edit rng)
  }
}

fn paint_angel(pen: Pen, edit rng: Rng) {
  flat_glow(pen, 0.0, 0.5, 0.17, 1.3, sprite_red.toward(white, 0.2), 1.0)
  for side in spread(4) {
    body = [vec2(0.03 * side, 0.5), vec2(0.1 * side, -0.2), vec2(0.03 * side, -0.98)]
    paint_wisp(pen, body, sprite_red, tendril_blue, edit rng)
  }

  for side in [-1.0, 1.0] {
    flat_glow(pen, 0.48 * side, 0.38, 0.45, 0.9, sprite_red, 0.45)
    for feather in spread(9) {
      bend = vec2(side * (0.45 - 0.15 * feather), 0.3 + 0.32 * feather)
      tip = vec2(side * (0.9 - 0.08 * feather * feather), 0.6 + 0.33 * feather)
      paint_wisp(pen, [vec2(0.06 * side, 0.08), bend, tip], sprite_red, sprite_red, edit rng)
    }
  }
}

fn paint_blue_jet(pen: Pen, edit rng: Rng) {
  flat_glow(pen, 0.0, 0.15, 0.3, 2.8, jet_blue, 0.6)
  for side in spread(13) {
    tip = vec2(0.36 * side, 1.0 - 0.3 * rng.float())
    spray = [vec2(0.0, -0.95), vec2(0.07 * side, 0.0), tip]
    paint_wisp(pen, spray, jet_blue.toward(white, 0.15), jet_blue, edit rng)
  }
}

// A shaky thread from the first of three places to the last, which bows toward the second. It
// thins and fades as it goes.
fn paint_wisp(pen: Pen, places: [Vec2<F64>; 3], from: Color, to: Color, edit rng: Rng) {
  var at = places[0]
  for step in 1..=10 {
    along = F64(step) / 10.0
    pen.stroke_style = from.toward(to, along).css(0.85 - 0.55 * along)
    pen.line_width = 0.04 - 0.02 * along
    pen.begin_path()
    pen.move_to(at.x, at.y)
    at = places[0].mix(places[1], along).mix(places[1].mix(places[2], along), along)
    at.x += 0.012 * rng.normal()
    pen.line_to(at.x, at.y)
    pen.stroke()
  }
}
