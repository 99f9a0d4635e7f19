// The room behind the globe: a desk, and a window on a distant storm.
import browser
import ./desk
import ./paint/storm

const time_between_flashes = 8s

// This counts the flashes, and seeds each one's shape.
var flash = 0

task keep_flashing {
  run while desk.pace == :full

  loop {
    await sleep(time_between_flashes)
    @flash += 1
  }
}

pub view Scenery() {
  <div class="scenery" aria-hidden="true">
    <canvas
      width={storm.width}
      height={storm.height}
      on.mount={if element.get_context("2d") is some(pen) { storm.paint_night(pen) }}
    ></canvas>
    <canvas
      class="flash"
      class.fading={desk.pace == :full}
      key={@flash}
      width={storm.width}
      height={storm.height}
      on.mount={if element.get_context("2d") is some(pen) { storm.paint_flash(pen, @flash) }}
    ></canvas>
    <div class="desk"></div>
  </div>
}
