// How fast time passes in the globe.

pub table Pace | label: Str | rate: F64 {
  live         | "Live"     | 1.0
  slow         | "Slow"     | 0.125
  still        | "Still"    | 0.0
}
