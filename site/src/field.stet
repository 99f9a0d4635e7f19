// The electric field. It points straight out from the electrode, except where a contact or a
// sprite's shape bends it.
import math { pi, tau }
import vectors { Vec2, vec2 }
import ./channel { Channel, channel_of }
import ./glass { Contact, foil_radius }
import ./space { Point, across, distance, glass_shell, height_of, mix, on_shell, pinch_toward }
import ./species { Species }

// All that the filaments feel at one moment. `charges` has the place where each of them lands.
pub data Field {
  contacts: List<Contact> = [],
  species: Species? = none,
  charges: List<Point> = [],
  thinness: F64 = 0.5,
  time: F64 = 0.0,
}

// A filament that lands within this distance of a contact is held by it.
pub const holding_distance = 0.24

// A contact drains nothing from glass that's further from it than this.
const out_of_reach = 0.9

pub fn holder_of(contacts: [Contact], landing: Point) -> Contact? {
  near = contacts.filter(contact => distance(contact.at, landing) < holding_distance)
  strongest(near, landing)
}

// The contact that draws a filament's gas in. A firm finger does that from further off than it
// holds, so its rope keeps up when it slides.
pub fn Field.attractor_of(self, landing: Point) -> Contact? {
  near =
    @contacts.filter(contact => distance(contact.at, landing) < holding_distance + contact.grip)
  strongest(near, landing)
}

// A finger drains the glass far better than foil does, so it wins even where the foil is nearer.
fn strongest(near: [Contact], landing: Point) -> Contact? {
  near.min_by(contact => (contact.material != :finger, distance(contact.at, landing)))
}

// The channel that the field's species has for filament number `strand`. A finger smooths the shape
// away as its grip grows.
pub fn Field.channel(self, strand: Int) -> read Channel? {
  species = try @species
  if @grip() < 1.0 { channel_of(species, strand) } else { none }
}

// How much of the shape is left, from 0 to 1.
pub fn Field.pull(self) -> F64 { 1.0 - @grip() }

// Moves a point of filament number `strand` toward its line of force to a contact, by `share` of
// the way. Each point is left some slack, so that forks can spread.
pub fn Field.pinch(
  self,
  contact: Contact,
  strand: Int,
  at: Point,
  shell: Int,
  share: F64,
) -> Point {
  slack = slack_at(contact, height_of(shell))
  pinch_toward(@line_of_force(contact, strand, shell), slack, at, share)
}

// A finger squeezes its filaments into a rope that frays only at the glass. Foil lets them spread.
fn slack_at(contact: Contact, height: F64) -> F64 {
  match contact.material {
    :finger => 0.003 + 0.095 * height.powi(8)
    :foil => foil_radius * (1.5 + 1.0 * (pi * height).sin())
  }
}

// The lines to a finger are laid up like a rope, round a core that writhes between its two ends.
fn Field.line_of_force(self, contact: Contact, strand: Int, shell: Int) -> Point {
  direct = on_shell(contact.at, shell)
  if contact.material == :foil { return direct }

  height = height_of(shell)
  belly = (pi * height).sin()

  // Ropes to different places writhe out of step.
  phase = 3.0 * contact.at.x + 2.0 * contact.at.y
  core = circling(7.0 * height - 4.6 * @time + phase) * 0.066
    + circling(-11.0 * height + 6.7 * @time - phase) * 0.035

  // A rope that came straight at the viewer would be seen as a dot, so it swings out in a loop.
  swing = circling(3.6 * height - 1.5 * @time) * (0.5 * contact.at.z.powi(8))
  ply = circling(17.0 * height - 5.0 * @time + tau * F64(strand % 3) / 3.0)
  yarn = circling(-9.0 * height + 3.0 * @time + 2.4 * F64(strand))
  girth = 0.012 + mix(0.014, 0.026, @thinness) * belly
  offset = (core + swing) * belly + (ply + yarn * 0.42) * girth
  (side, other_side) = across(contact.at)
  on_shell(direct + side * offset.x + other_side * offset.y, shell)
}

fn circling(angle: F64) -> Vec2<F64> { vec2(angle.cos(), angle.sin()) }

// The resistance that filament number `strand` meets where a foot touches the glass. The others'
// charge builds up there and repels it, which spreads the filaments out. Foil drains some of that
// charge away, and a finger nearly all of it.
pub fn Field.landing_resistance(self, strand: Int, foot: Point) -> F64 {
  crowd = @crowd_at(strand, foot, 0.5)
  starving = @starving()
  bare = 1.3 + 0.9 * crowd + starving
  var least = bare
  for contact in @contacts {
    if distance(foot, contact.at) > out_of_reach { continue }
    (drained, range) = match contact.material {
      :finger => (0.02 + 0.11 * crowd, 0.28 + 0.17 * contact.grip)
      // A piece of foil has room for three filaments, and a fourth spoils it.
      :foil => (0.25 + 0.015 * @crowd_at(strand, contact.at, 0.2).powi(5) + starving, 0.24)
    }

    least = min(least, mix(bare, drained, nearness(foot, contact.at, range)))
  }

  // A sprite drains the end of each channel, however many of them are near.
  channel = @channel(strand) else return least
  min(least, mix(bare, 0.3 + starving, channel.ease_at(foot, glass_shell) * @pull()))
}

// A firm finger takes the field away from the rest of the glass, which adds this resistance there.
fn Field.starving(self) -> F64 { 6.0 * @grip() * @grip() }

// The grip of the firmest finger.
fn Field.grip(self) -> F64 {
  var grip = 0.0
  for contact in @contacts { grip = max(grip, contact.grip) }

  grip
}

// Roughly how many other filaments land near a point.
fn Field.crowd_at(self, strand: Int, at: Point, range: F64) -> F64 {
  var crowd = 0.0
  for other, charge in @charges {
    if other != strand { crowd += nearness(at, charge, range) }
  }

  crowd
}

// This is 1 where two points meet, a half when they're `range` apart, and soon 0 beyond that.
fn nearness(a: Point, b: Point, range: F64) -> F64 {
  apart = (a - b).length_squared() / (range * range)
  1.0 / (1.0 + apart * apart)
}
