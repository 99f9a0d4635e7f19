// The canvas that shows the globe.
import browser
import ./desk
import ./frame { Spot, spot_at }
import ./gas { thinness_at }
import ./keyboard
import ./pacing
import ./paint/bloom { Bloom }
import ./paint/brush { Pen, spare_pen }
import ./paint/picture
import ./pointers
import ./sound

// A canvas any wider would cost frames, and soft light doesn't look any better for it.
const most_pixels_across = 1500

fn animate(canvas: HTMLCanvasElement) {
  pen = canvas.get_context("2d") else return
  bloom = Bloom() else return
  var last_frame = await Window.next_frame()
  loop {
    now = await Window.next_frame()

    // A hidden tab gets no frames, so a long gap counts as a short one.
    seconds = (now - last_frame).clamp(0.0, 50.0) / 1000.0
    last_frame = now
    keyboard.steer(seconds)
    desk.pass_time(seconds * pacing.pace.rate)
    sound.play_frame(desk.globe)
    fit_to_screen(canvas)
    paint(pen, bloom, keyboard.visible_cursor)
  }
}

fn paint(pen: Pen, bloom: Bloom, cursor: Spot?) {
  picture.paint(pen, bloom, desk.globe, thinness_at(desk.altitude), desk.hands.glass, cursor)
}

// The globe as it is now, at the size that it's shown. It's painted afresh, since the gas or the
// glass may have changed since the last frame.
pub fn snapshot() -> HTMLCanvasElement? {
  shown = document.element("canvas.globe")
  pen = try spare_pen(shown.width, shown.height)
  paint(pen, try Bloom(), none)
  pen.canvas
}

fn fit_to_screen(canvas: HTMLCanvasElement) {
  wanted = F64(canvas.client_width) * window.device_pixel_ratio
  width = wanted.to_int_clamped(1, most_pixels_across)
  height = (F64(width) * frame.height / frame.width).ceil().to_int_clamped()
  if canvas.width == width and canvas.height == height { return }
  canvas.width = width
  canvas.height = height
}

fn spot_of(event: PointerEvent) -> Spot { spot_at(event.x, event.y, event.width) }

fn has_visible_focus() -> Bool {
  document.active_element?.matches(":focus-visible") else false
}

pub view Stage() {
  <canvas
    class="globe"
    role="application"
    aria-label="The globe. Hold Space to touch it, and move with the arrow keys."
    tabindex="0"
    on.keydown={keyboard.key_down(event)}
    on.keyup={keyboard.key_up(event)}
    on.focus={keyboard.take_focus(has_visible_focus())}
    on.blur={keyboard.let_go()}
    on.pointerdown={if event.button == 0 { pointers.press(event.id, spot_of(event)) }}
    on.pointermove={pointers.slide(event.id, spot_of(event))}
    on.pointerup={pointers.release(event.id, spot_of(event))}
    on.pointercancel={pointers.cancel(event.id)}
    on.lostpointercapture={pointers.cancel(event.id)}
    on.contextmenu={event.prevent_default()}
    on.mount={await animate(element)}
  ></canvas>
  <p class="sprite-name" role="status">{desk.sprite?.species.title else ""}</p>
  if not pointers.has_touched_globe and desk.sprite is none {
    <p class="invitation">
      if pointers.tool == :finger {
        "Press and hold the glass"
      } else {
        "Tap the glass to lay foil"
      }
    </p>
  }
}
