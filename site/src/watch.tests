import ./gas { thinness_at }
import ./glass { Glass }
import ./globe { Globe }
import ./hands { Hands }
import ./space { on_near_glass }
import ./species { species_of }
import ./tally { Outlet, Tally }

fn started(seed: Int) -> Watch {
  var watch = Watch(seed)
  watch.toggle()
  watch
}

fn clock(ms: Int) -> MonotonicTime { MonotonicTime.distant_past() + Duration.from_ms(ms) }

test species_at {
  40 => :blue_jet
  54 => :blue_jet
  55 => :carrot
  74 => :carrot
  75 => :angel
  84 => :angel
  85 => :jellyfish
  90 => :jellyfish
}

// The page counts a longer frame as 50 ms.
type FrameMs = Int where 7 <= it <= 50

test "lightning comes after 3 s, and then at uneven gaps of 8 to 12 s, with a sprite for 3 s" (
  seed: u16,
  frame_ms: FrameMs,
) {
  var watch = started(seed), times = List<Int>()
  for frame in 1..=100_000 / frame_ms {
    now = frame * frame_ms
    watch.pass(u32(frame_ms * 1000), 72, clock(now))
    if watch.strokes > times.size { times.push(now) }
    expect (watch.sprite() is not none) == (times.last() is some(last) and now - last < 3000)
  }

  gaps = List.filled_by(times.size - 1, i => times[i + 1] - times[i])
  expect 3000 <= times[0] < 3000 + frame_ms and 11_000 <= times[1] <= 15_000
  expect gaps.size >= 8 and gaps.all(gap => 8000 <= gap <= 12_000) and Set.of(gaps).size > 3
}

test "a sprite keeps its kind when the gas changes, and the next one has the new kind" {
  var watch = started(1)
  watch.pass(3_000_000, 88, clock(3000))
  watch.pass(2_000_000, 40, clock(5000))
  expect watch.sprite() == Sprite { stroke: 1, species: :jellyfish }
  watch.pass(10_000_000, 40, clock(15000))
  expect watch.sprite() == Sprite { stroke: 2, species: :blue_jet }
}

test "a watch that has been reset while off starts afresh, with a sprite that's told from the last" {
  var watch = started(1)
  watch.pass(3_000_000, 72, clock(3000))
  watch.toggle()
  watch.reset_if_off()
  watch.toggle()
  watch.pass(2_999_999, 72, clock(5999))
  expect watch.sprite() is none
  watch.pass(1, 72, clock(6000))
  expect watch.sprite() == Sprite { stroke: 2, species: :carrot }
}

test "a call turns the watch on and is its first stroke, which the next follows by 8 to 12 s" (
  seed: u16,
) {
  var watch = Watch(seed)
  watch.call()
  watch.pass(1, 88, clock(0))
  watch.pass(2_999_999, 40, clock(2999))
  expect watch.is_on and watch.sprite() == Sprite { stroke: 1, species: :jellyfish }
  watch.pass(5_000_000, 40, clock(7999))
  expect watch.sprite() is none and watch.strokes == 1
  watch.pass(4_000_000, 40, clock(11_999))
  expect watch.sprite() == Sprite { stroke: 2, species: :blue_jet }
}

test "a call that meets a stroke that was due anyway brings no second one" {
  var watch = started(1)
  watch.pass(2_990_000, 72, clock(2990))
  watch.call()
  watch.pass(50_000, 72, clock(3040))
  watch.pass(1_000_000, 72, clock(4040))
  expect watch.strokes == 1
}

// What the player does before a frame. `restart` turns the watch off and on.
type Move = idle | call | restart

test "however it's called, a stroke comes within half a second, and never a fourth in a second" (
  moves: List<(Move, u8)>,
  frame_ms: FrameMs,
  is_slow: Bool,
) {
  var watch = started(1), now = 0, times = List<Int>(), called_at: Int? = none
  for (move, frames) in moves {
    if move == :call {
      watch.call()
      called_at = called_at else now
    } else if move == :restart {
      watch.toggle()
      watch.reset_if_off()
      watch.toggle()
      called_at = none
    }

    for _ in 0..Int(frames) % 16 {
      now += frame_ms
      watch.pass(u32(frame_ms * (if is_slow { 125 } else { 1000 })), 72, clock(now))
      if called_at is some(then) { expect now - then <= 500 }
      if watch.strokes == times.size { continue }
      expect called_at is not none or now - (times.last() else 0) >= 3000
      times.push(now)
      called_at = none
    }
  }

  for i in 3..times.size { expect times[i] - times[i - 3] > 1000 }
}

// A globe under a watch that has just been turned on.
type Night { globe: Globe, watch: Watch, glass: Glass = Glass(), km: Altitude, ms: Int = 0 }

fn Night.new(seed: Int, km: Altitude) -> Night {
  Night { globe: Globe(seed), watch: started(seed), km }
}

fn Night.pass(edit self, ms: Int) {
  seconds = F64(ms) / 1000.0
  @ms += ms
  @watch.pass(u32(ms * 1000), @km, clock(@ms))
  @glass.hold(seconds)
  species = @watch.sprite()?.species else species_of(@glass, @km)
  @globe.advance(@glass.contacts(), thinness_at(@km), seconds, species: species)
}

fn Night.tally(self) -> Tally {
  Tally.of(@globe, @glass, storm_species: @watch.sprite()?.species)
}

test "on an untouched globe a sprite holds 240 units after a second, whatever the gas becomes" (
  seed: u16,
  km: Altitude,
  later_km: Altitude,
  frame_ms: FrameMs,
) {
  set_time_limit(120s)
  var night = Night(seed, km)
  for _ in 0..60 { night.pass(50) }

  night.km = later_km
  for frame in 1..=2999 / frame_ms {
    night.pass(frame_ms)
    if (frame + 1) * frame_ms > 1000 { expect night.tally().units_to(:storm) >= 240 }
  }
}

test "a sprite that's called over one of any kind holds 240 units after a second" {
  set_time_limit(120s)
  (first, later, seed) = (each(Species.all), each(Species.all), each(1..=3))
  var night = Night(seed, first.altitude)
  for _ in 0..70 + 10 * seed { night.pass(50) }

  night.km = later.altitude
  night.watch.call()
  for frame in 0..60 {
    night.pass(50)
    expect night.watch.sprite() == Sprite { stroke: 2, species: later }
    if frame >= 20 { expect night.tally().units_to(:storm) >= 240 }
  }
}

test "a sprite lets its filaments go when it ends" {
  (km, seed) = (each(40, 72, 78, 88), each(1..=2))
  var night = Night(seed, km)
  for _ in 0..150 { night.pass(50) }

  expect night.tally().units_to(:glass) == 360
  expect Tally.of(night.globe, Glass(), storm_species: species_at(km)).units_to(:storm) < 120
}

test "a held finger keeps all 360 units through a sprite" {
  var night = Night(each(1..=2), each(40, 72, 78, 88))
  night.glass.press(1, on_near_glass(0.6, -0.4))
  for _ in 0..70 { night.pass(50) }

  for _ in 0..49 {
    night.pass(50)
    expect night.watch.sprite() is not none and night.tally().units_to(:finger) == 360
  }
}

test "a filament in a sprite counts for a finger at its end, else for the storm, else for foil" {
  var night = Night(1, 72)
  for _ in 0..90 { night.pass(50) }

  // Six of the fourteen make the root.
  tip = on_near_glass(0.0, -0.92)
  root = night.globe.units[8..].sum()
  expect night.tally().units_to(:storm) == 360
  _ = night.glass.lay_foil(tip)
  expect (night.tally().units_to(:foil), night.tally().units_to(:storm)) == (0, 360)
  expect Tally.of(night.globe, night.glass).units_to(:foil) == root
  night.glass.press(1, tip)
  expect Outlet.all.map(outlet => night.tally().units_to(outlet)) == [root, 0, 360 - root, 0]
}

test "a sprite holds 240 units on the guide's foil for its kind, which then has them back" (
  seed: u16,
  species: Species,
) {
  set_time_limit(120s)
  var night = Night(seed, species.altitude), hands = Hands()
  hands.replace_foil(species.foil())
  night.glass = hands.glass
  for frame in 1..=140 {
    night.pass(50)
    if 80 <= frame < 120 { expect night.tally().units_to(:storm) >= 240 }
  }

  expect night.tally().units_to(:storm) == 0 and night.tally().units_to(:foil) >= 240
}
