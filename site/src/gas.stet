// The gas in the globe. It's measured by the height at which the real sky is as thin.
import math { pi }
import ./space { Point, height_of, mix, point, up }

pub const lowest_km = 40
pub const highest_km = 90

pub type Altitude = Int where lowest_km <= it <= highest_km

// The pressure of the U.S. Standard Atmosphere at 40 km, and at every 10 km above that.
const standard_pascals = [287.0, 79.8, 22.0, 5.22, 1.05, 0.184]

fn pascals_at(altitude: Altitude) -> F64 {
  below = min((altitude - lowest_km) / 10, standard_pascals.size - 2)
  share = F64(altitude - lowest_km - below * 10) / 10.0
  mix(standard_pascals[below].ln(), standard_pascals[below + 1].ln(), share).exp()
}

pub fn pressure_text(altitude: Altitude) -> Text {
  pascals = pascals_at(altitude)
  places = if pascals >= 10.0 { 0 } else if pascals >= 1.0 { 1 } else { 2 }
  "{pascals.to_fixed(places)} Pa"
}

// This goes from 0 for the thickest gas to 1 for the thinnest.
pub fn thinness_at(altitude: Altitude) -> F64 {
  F64(altitude - lowest_km) / F64(highest_km - lowest_km)
}

// The velocity of the warm gas at a point. It rises fastest midway to the glass, since it clings to
// the walls, and so a filament bows upward. Thin gas has less lift and larger eddies.
pub fn flow(at: Point, shell: Int, thinness: F64, time: F64) -> Point {
  height = height_of(shell)
  freedom = 0.08 + 0.5 * height + 0.5 * (pi * height).sin()
  lift = up * mix(0.3, 0.17, thinness)
  (lift + eddies(at * mix(11.0, 6.5, thinness), time) * mix(0.2, 0.13, thinness)) * freedom
}

// Waves that cross at odd angles and speeds, so that the pattern never seems to repeat.
fn eddies(at: Point, time: F64) -> Point {
  point(
    (at.y + 0.6 * at.z - 2.3 * time).sin(),
    (0.9 * at.x - 0.7 * at.z + 1.9 * time).sin(),
    (0.8 * at.y - 0.8 * at.x + 1.3 * time).sin(),
  )
}
