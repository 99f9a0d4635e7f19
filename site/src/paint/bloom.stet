// Blurs light into a halo. Not every browser has a blur filter, so this shrinks the picture a few
// times, and then stretches each size over the next larger one.
import browser
import ./brush { Pen, spare_pen }

const sizes = [320, 160, 80, 40, 20]

// The square that's blurred reaches this far from the globe's center.
const extent = 1.1

pub type Bloom { layers: List<Pen> }

pub fn Bloom.new() -> Bloom? {
  var layers = List<Pen>()
  for size in sizes { layers.push(try spare_pen(size, size)) }

  Bloom { layers }
}

// Wipes the last frame's light, and gives a pen that draws in the globe's units.
pub fn Bloom.begin(self) -> Pen {
  pen = @layers[0]
  half = F64(sizes[0]) / 2.0
  pen.set_transform(half / extent, 0, 0, half / extent, half, half)
  pen.clear_rect(-extent, -extent, 2.0 * extent, 2.0 * extent)
  pen.global_composite_operation = :lighter
  pen
}

// Adds the blurred light to a picture. The halo reaches further as `spread` goes from 0 to 1.
pub fn Bloom.shine_on(self, picture: Pen, spread: F64) {
  for i in 1..sizes.size {
    layer = @layers[i]
    layer.global_composite_operation = :copy_value
    layer.global_alpha = 1
    layer.draw_image(@layers[i - 1].canvas, 0, 0, sizes[i], sizes[i])
  }

  for i in reverse 1..sizes.size - 1 {
    layer = @layers[i]
    layer.global_composite_operation = :lighter
    layer.global_alpha = spread
    layer.draw_image(@layers[i + 1].canvas, 0, 0, sizes[i], sizes[i])
  }

  picture.draw_image(@layers[1].canvas, -extent, -extent, 2.0 * extent, 2.0 * extent)
}
