// The page's state: the globe, and what has been done to it.
import ./gas { Altitude, thinness_at }
import ./glass { Glass }
import ./globe { Globe }

// A hidden tab gets no frames, so a long gap counts as a short one.
const longest_frame = 0.05

pub var globe = Globe(Random.below(1_000_000))
pub var glass = Glass()
pub var altitude: Altitude = 72

pub fn pass_time(elapsed: F64) {
  seconds = min(elapsed, longest_frame)
  @glass.hold(seconds)
  @globe.advance(@glass.contacts(), thinness_at(@altitude), seconds)
}
