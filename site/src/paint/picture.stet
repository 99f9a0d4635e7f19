// Paints one frame of the globe.
import browser
import ../frame { Spot }
import ../glass { Glass }
import ../globe { Globe }
import ./bloom { Bloom }
import ./brush { Pen }
import ./contacts { paint_contacts, paint_cursor }
import ./glassware
import ./plasma { paint_near_light, paint_plasma }

pub fn paint(pen: Pen, bloom: Bloom, globe: Globe, thinness: F64, glass: Glass, cursor: Spot?) {
  scale = F64(pen.canvas.width) / frame.width
  pen.set_transform(scale, 0, 0, -scale, -frame.left * scale, frame.top * scale)
  pen.clear_rect(frame.left, frame.top, frame.width, -frame.height)
  glassware.paint_back(pen)
  lit_branches = paint_plasma(pen, bloom, globe, thinness)
  glassware.paint_electrode(pen)
  paint_near_light(pen, lit_branches, thinness)
  glassware.paint_front(pen)
  paint_contacts(pen, glass)
  if cursor is some(spot) { paint_cursor(pen, spot.on_glass()) }
}
