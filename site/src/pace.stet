// How fast time passes in the globe.

pub table Pace | label: Str | rate: F64 {
  full         | "Live"     | 1.0
  slow         | "Slow"     | 0.125
  still        | "Still"    | 0.0
}

// A hidden tab gets no frames, so a long gap counts as a short one.
const longest_frame = 0.05

// The globe's seconds that pass in a frame that really took `elapsed` seconds.
pub fn Pace.seconds_in(self, elapsed: F64) -> F64 { elapsed.clamp(0.0, longest_frame) * @rate }

expect Pace.all.map(pace => pace.seconds_in(0.016)) == [0.016, 0.002, 0.0]
expect Pace.full.seconds_in(3600.0) == 0.05
