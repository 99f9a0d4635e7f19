// The storm watch: when lightning strikes, and the sprite that each stroke raises. Its times are
// the globe's own, in microseconds, except for those that are read from the clock.
import random { Rng }
import ./gas { Altitude }
import ./species { Species }

pub const second = 1_000_000
pub const sprite_life = 3 * second

const first_wait = 3 * second
const shortest_wait = 8 * second

// A stroke has to wait for a frame, so this leaves room for one before 12 s.
const longest_wait = 11_900_000

// A called stroke waits until the last is this old by the clock. That allows under three in a
// second, and leaves room for a frame within half a second of the call.
const rest = 400ms

// `stroke` is the number of the stroke that raised it, which tells it from the visit's others.
pub data Sprite { stroke: Int, species: Species }

// `since_stroke` only counts the time for which the watch has been on. `is_called` says that
// a stroke has been called, and hasn't come yet.
pub type Watch {
  pub readonly is_on: Bool = false,
  pub readonly is_called: Bool = false,
  pub readonly strokes: Int = 0,
  pub readonly since_stroke: Int = 0,
  until_stroke: Int = first_wait,
  struck_at: MonotonicTime? = none,
  raised: Sprite? = none,
  rng: Rng,
}
  claim @since_stroke >= 0 and 0 < @until_stroke <= 12 * second
  // However it's switched, a stroke that isn't called is at least 3 s after the last.
  claim @since_stroke + @until_stroke >= 3 * second
  claim if @raised is some(sprite) { sprite.stroke == @strokes and @since_stroke < 3 * second }

pub fn Watch.new(seed: Int) -> Watch {
  claim not result.is_on and result.raised is none and result.until_stroke == 3 * second
  claim not result.is_called

  Watch { rng: random.stream(seed, 1) }
}

pub fn Watch.sprite(self) -> Sprite? {
  claim @is_on or result is none

  if @is_on { @raised } else { none }
}

// This changes nothing else, so it undoes itself unless the watch is reset in between.
pub fn Watch.toggle(edit self) {
  claim identical(self, Watch { ..old self, is_on: not old @is_on })

  @is_on = not @is_on
}

// Asks for the next stroke to come early. Calls that come before it share that one stroke.
pub fn Watch.call(edit self) {
  claim identical(self, Watch { ..old self, is_on: true, is_called: true })

  @is_on = true
  @is_called = true
}

// If the watch is off, its sprite and any call are gone for good, and it will start afresh.
pub fn Watch.reset_if_off(edit self) {
  claim if @is_on {
    identical(self, old self)
  } else {
    @raised is none and not @is_called and @until_stroke == 3 * second
  }

  claim @is_on == old @is_on and @strokes == old @strokes and @struck_at == old @struck_at

  if @is_on { return }
  @raised = none
  @is_called = false
  @until_stroke = first_wait
}

pub fn Watch.pass(edit self, lapse: u32, altitude: Altitude, now: MonotonicTime) {
  spec is_rested = if old @struck_at is some(last) { now - last >= 400ms }
  spec is_due = old @is_on and (lapse >= old @until_stroke or (old @is_called and is_rested))
  claim if not old @is_on { identical(self, old self) } else { @is_on }
  claim @strokes == old @strokes + (if is_due { 1 } else { 0 })

  claim @struck_at == if is_due { some(now) } else { old @struck_at }

  // A call waits for a stroke, which uses it up.
  claim @is_called == (old @is_called and @strokes == old @strokes)

  // Called or not, a stroke raises a sprite of the species for the gas, and the next is 8 to 12 s
  // away.
  claim if is_due {
    @sprite() == Sprite { stroke: @strokes, species: species_at(altitude) }
      and @since_stroke == 0
      and 8 * second <= @until_stroke <= 12 * second
  }

  // Between strokes, a sprite stays just as it is until it's 3 s old.
  claim if old @is_on and not is_due {
    @since_stroke == old @since_stroke + lapse
      and @until_stroke == old @until_stroke - lapse
      and @sprite() == if @since_stroke < 3 * second { old @sprite() } else { none }
  }

  // Lightning never flickers. If it comes early it was called, and a second has no room for a
  // fourth.
  claim if @strokes != old @strokes and old @since_stroke + lapse < 3 * second {
    old @is_called and (if old @struck_at is some(last) { (now - last) * 3 > 1s })
  }

  if not @is_on { return }
  @since_stroke += lapse
  @until_stroke -= lapse
  if @since_stroke >= sprite_life { @raised = none }
  if @until_stroke > 0 and not (@is_called and @has_rested(now)) { return }

  @is_called = false
  @struck_at = now
  @strokes += 1
  @raised = Sprite { stroke: @strokes, species: species_at(altitude) }
  @since_stroke = 0
  @until_stroke = @rng.between(shortest_wait, longest_wait)
}

fn Watch.has_rested(self, now: MonotonicTime) -> Bool {
  last = @struck_at else return true
  now - last >= rest
}

table species_at(altitude: Altitude) -> Species {
  40..=54 => :blue_jet
  55..=74 => :carrot
  75..=84 => :angel
  else    => :jellyfish
}

// The guide's gas for a species is one in which the storm raises that species.
claim every species: Species { species_at(species.altitude) == species }
