// The storm watch: when lightning strikes, and the sprite that each stroke raises. Its times are
// the globe's own, in microseconds.
import random { Rng }
import ./gas { Altitude }
import ./species { Species }

pub const second = 1_000_000
pub const sprite_life = 3 * second

const first_wait = 3 * second
const shortest_wait = 8 * second

// A stroke has to wait for a frame, so this leaves room for one before 12 s.
const longest_wait = 11_900_000

// `stroke` is the number of the stroke that raised it, which tells it from the visit's others.
pub data Sprite { stroke: Int, kind: Species }

// `since_stroke` only counts the time for which the watch has been on.
pub type Watch {
  pub readonly is_on: Bool = false,
  pub readonly strokes: Int = 0,
  pub readonly since_stroke: Int = 0,
  until_stroke: Int = first_wait,
  raised: Sprite? = none,
  rng: Rng,
}
  claim @since_stroke >= 0 and 0 < @until_stroke <= 12 * second
  // However it's switched, one stroke is at least 3 s after another.
  claim @since_stroke + @until_stroke >= 3 * second
  claim if @raised is some(sprite) { sprite.stroke == @strokes and @since_stroke < 3 * second }

pub fn Watch.new(seed: Int) -> Watch {
  claim not result.is_on and result.raised is none and result.until_stroke == 3 * second

  Watch { rng: random.stream(seed, 1) }
}

pub fn Watch.sprite(self) -> Sprite? {
  claim @is_on or result is none

  if @is_on { @raised } else { none }
}

// This changes nothing else, so it undoes itself unless the watch is settled in between.
pub fn Watch.toggle(edit self) {
  claim identical(self, Watch { ..old self, is_on: not old @is_on })

  @is_on = not @is_on
}

// If the watch is off, its sprite is gone for good, and it will start afresh.
pub fn Watch.settle(edit self) {
  claim if @is_on {
    identical(self, old self)
  } else {
    @raised is none and @until_stroke == 3 * second
  }

  claim @is_on == old @is_on and @strokes == old @strokes

  if @is_on { return }
  @raised = none
  @until_stroke = first_wait
}

pub fn Watch.pass(edit self, lapse: u32, altitude: Altitude) {
  spec is_due = old @is_on and lapse >= old @until_stroke
  claim if not old @is_on { identical(self, old self) } else { @is_on }
  claim @strokes == old @strokes + (if is_due { 1 } else { 0 })

  // A stroke raises a sprite of the kind for the gas, and the next is 8 to 12 s away.
  claim if is_due {
    @sprite() == Sprite { stroke: @strokes, kind: kind_at(altitude) }
      and @since_stroke == 0
      and 8 * second <= @until_stroke <= 12 * second
  }

  // Between strokes, a sprite stays just as it is until it's 3 s old.
  claim if old @is_on and not is_due {
    @since_stroke == old @since_stroke + lapse
      and @until_stroke == old @until_stroke - lapse
      and @sprite() == if @since_stroke < 3 * second { old @sprite() } else { none }
  }

  // Lightning never flickers.
  claim if @strokes != old @strokes { old @since_stroke + lapse >= 3 * second }

  if not @is_on { return }
  @since_stroke += lapse
  @until_stroke -= lapse
  if @since_stroke >= sprite_life { @raised = none }
  if @until_stroke > 0 { return }

  @strokes += 1
  @raised = Sprite { stroke: @strokes, kind: kind_at(altitude) }
  @since_stroke = 0
  @until_stroke = @rng.between(shortest_wait, longest_wait)
}

table kind_at(altitude: Altitude) -> Species {
  40..=54 => :blue_jet
  55..=74 => :carrot
  75..=84 => :angel
  else    => :jellyfish
}

// The guide's gas for a shape is one in which the storm raises that shape.
claim every species: Species { kind_at(species.altitude) == species }
