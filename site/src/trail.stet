// The warm gas that a filament leaves behind it, which conducts better than cold gas does.
import ./field { Field }
import ./gas
import ./path { Branch }
import ./space { Point, closed_in, glass_shell, height_of }

// `warmth` is 1 while the filament runs along the trail, and fades after it has left.
pub type Trail { pub readonly path: Branch, pub readonly warmth: F64 = 1.0 }
  claim @path.first_shell == 0

const cooling_rate = 2.6
const coldest = 0.08

// The warmth falls to a half at this distance from a trail.
const half_width = 0.015

// Parallel currents attract, so the gas round a contact is drawn in at this rate.
const pinching_rate = 26.0

// A rope is longer than a straight path. If one long frame bent a trail too far toward it, the
// filament would do better to stay where it was, and would be left behind.
const hardest_pinch = 0.4

// The gas in a sprite's channel moves at this share of its usual speed.
const channel_flow = 0.3

pub fn Trail.new(take path: Branch) -> Trail {
  proved require path.first_shell == 0

  Trail { path }
}

// Lets the trail of filament number `strand` rise with the gas, and cool.
pub fn Trail.drift(edit self, field: Field, strand: Int, seconds: F64) {
  @warmth *= 1.0 - closed_in(seconds, cooling_rate)
  is_channeled = field.channel(strand)?.holds(@path) else false
  lapse = if is_channeled { seconds * channel_flow } else { seconds }
  @path.bend((at, shell) => at + gas.flow(at, shell, field.thinness, field.time) * lapse)
  landing = @path.landing()
  contact = field.attractor_of(landing) else return

  // A channel keeps its gas from foil, but not from a finger.
  if is_channeled and contact.material == :foil { return }
  share = closed_in(seconds, pinching_rate)

  // Foil only tethers the outer end, so the rest still bows upward until it snaps.
  @path.bend((at, shell) => at + (contact.at - landing) * share * height_of(shell).powi(3))
  if contact.material == :finger {
    @path.bend((at, shell) => field.pinch(contact, strand, at, shell, min(share, hardest_pinch)))
  }
}

pub fn Trail.is_cold(self) -> Bool { @warmth < coldest }

// How warm the gas is at a point of a shell, from 0 to 1.
pub fn warmth_at(trails: [Trail], at: Point, shell: Int) -> F64 {
  proved require 0 <= shell <= glass_shell

  var warmest = 0.0
  for trail in reverse trails {
    // Measuring is slow, and a trail can't give more warmth than it has.
    if trail.warmth <= warmest { continue }
    warmest = max(warmest, trail.warmth / (1.0 + trail.path.distance_to(at, shell) / half_width))
  }

  warmest
}
