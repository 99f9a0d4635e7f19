// The room behind the globe: a desk, and a window on a distant storm.
import browser
import ./desk
import ./pacing
import ./paint/sprites { paint_portrait }
import ./paint/storm
import ./watch { Sprite, sprite_life }

const time_between_flashes = 8s

// Each change of the sky may be seen as a flash, however it was caused. This allows under three in
// a second, and is short enough to keep up with called strokes.
const time_between_changes = 350ms

// What lights the sky: one of the flashes that are only scenery, a stroke that's watched, or
// nothing.
type Sky = distant(flash: Int, is_fading: Bool) | stroke(Sprite) | dark

// This counts the flashes, and seeds each one's shape.
var flash = 0

// If the last flash came back when the watch was turned off, it would pass for the watch's sprite.
var is_flash_spent = false

live wanted_sky: Sky = match desk.sprite {
  some(sprite) => :stroke(sprite)
  none if desk.watch.is_on or @is_flash_spent => :dark
  none => :distant(@flash, pacing.pace == :live)
}

var sky = @wanted_sky

task keep_flashing {
  run while pacing.pace == :live and not desk.watch.is_on

  loop {
    await sleep(time_between_flashes)
    @flash += 1
    @is_flash_spent = false
  }
}

task spend_flash {
  run while desk.watch.is_on and pacing.pace != :still

  @is_flash_spent = true
}

// Someone who rattles the watch's switch or the paces mustn't get a strobe. Once a stroke is
// called, the sky saves its next change for that.
task change_sky {
  loop {
    await until @sky != @wanted_sky and (not desk.watch.is_called or pacing.pace == :still)
    @sky = @wanted_sky

    // A browser that's busy with frames and keys can hold up a timer for seconds.
    changed_at = Clock.monotonic()
    while Clock.monotonic() - changed_at < time_between_changes { _ = await Window.next_frame() }
  }
}

pub view Scenery() {
  <div class="scenery" aria-hidden="true">
    <canvas
      width={storm.width}
      height={storm.height}
      on.mount={if element.get_context("2d") is some(pen) { storm.paint_night(pen) }}
    ></canvas>
    match @sky {
      :distant(seed, is_fading) => <canvas
        class="flash"
        class.fading={is_fading}
        key={seed}
        width={storm.width}
        height={storm.height}
        on.mount={if element.get_context("2d") is some(pen) { storm.paint_flash(pen, seed) }}
      ></canvas>
      :stroke(sprite) => <Stroke sprite={sprite} key={sprite.stroke}/>
      :dark => {}
    }
    <div class="desk"></div>
  </div>
}

// The lit cloud and the sprite above it, which only ever fade, and do so in the globe's time.
view Stroke(sprite: Sprite) {
  // The sky may not be ready for a newer stroke, which mustn't light this one again meanwhile.
  live is_latest = sprite.stroke == desk.watch.strokes
  live age = if @is_latest { F64(desk.watch.since_stroke) / F64(sprite_life) } else { 1.0 }

  <canvas
    class="lightning"
    style.opacity={(1.0 - @age).powi(2).round_to(2)}
    width={storm.width}
    height={storm.height}
    on.mount={if element.get_context("2d") is some(pen) { storm.paint_lit_cloud(pen) }}
  ></canvas>
  <canvas
    class="sprite sprite-{sprite.species.name}"
    style.opacity={(1.0 - @age.powi(6)).round_to(2)}
    width="360"
    height="360"
    on.mount={
      if element.get_context("2d") is some(pen) {
        paint_portrait(pen, sprite.species, sprite.stroke)
      }
    }
  ></canvas>
}
