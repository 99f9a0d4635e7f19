// Blurs light into a halo. Not every browser has a blur filter, so this shrinks the picture a few
// times, and then stretches each size over the next larger one.
import browser
import ./brush { Pen, spare_pen }

const sizes = [320, 160, 80, 40, 20]

// The square that's blurred reaches this far from the globe's center.
const extent = 1.1

pub type Bloom { layers: List<Pen> }

pub fn Bloom.new() -> Bloom? {
  var layers = List<Pen>()
  for size in sizes { layers.push(try spare_pen(size, size)) }

  Bloom { layers }
}

// Wipes the last frame's light, and gives two pens that draw in the globe's units. What the first
// draws is blurred a little, and what the second draws is blurred a lot.
pub fn Bloom.begin(self) -> (Pen, Pen) {
  for i, layer in @layers {
    half = F64(sizes[i]) / 2.0
    layer.set_transform(half / extent, 0, 0, half / extent, half, half)
    layer.clear_rect(-extent, -extent, 2.0 * extent, 2.0 * extent)
    layer.global_composite_operation = :source_over
    layer.global_alpha = 1
    layer.line_join = :round
  }

  (@layers[0], @layers[4])
}

// Adds the blurred light to a picture. The halo reaches further as `spread` goes from 0 to 1.
pub fn Bloom.shine_on(self, picture: Pen, spread: F64) {
  for i in 1..sizes.size { add_to(@layers[i], @layers[i - 1]) }
  for i in reverse 1..sizes.size - 1 {
    @layers[i].global_alpha = spread
    add_to(@layers[i], @layers[i + 1])
  }

  add_to(picture, @layers[1])
}

fn add_to(pen: Pen, layer: Pen) {
  pen.global_composite_operation = :lighter
  pen.draw_image(layer.canvas, -extent, -extent, 2.0 * extent, 2.0 * extent)
}
