// The page's state: the globe, and what has been done to it.
import ./frame { Spot }
import ./gas { Altitude, thinness_at }
import ./glass { Glass }
import ./globe { Globe }
import ./tally { Tally }

// A hidden tab gets no frames, so a long gap counts as a short one.
const longest_frame = 0.05

pub var globe = Globe(Random.below(1_000_000))
pub var glass = Glass()
pub var altitude: Altitude = 72

pub var tally = Tally.of(@globe)

// The figures would be a blur if they changed at every frame.
task read_meter {
  loop {
    await sleep(200ms)
    @tally = Tally.of(@globe)
  }
}

pub fn set_altitude(km: Altitude) { @altitude = km }

pub fn press(pointer: Int, at: Spot) {
  if at.is_on_globe() { @glass.press(pointer, at.on_glass()) }
}

pub fn slide(pointer: Int, to: Spot) { @glass.slide_finger(pointer, to.on_glass()) }

pub fn release(pointer: Int) { @glass.lift(pointer) }

pub fn pass_time(elapsed: F64) {
  seconds = min(elapsed, longest_frame)
  @glass.hold(seconds)
  @globe.advance(@glass.contacts(), thinness_at(@altitude), seconds)
}
