// One filament, and the rule that it only ever moves to a path that conducts better.
//
// It has no motion of its own. It seems to drift because the gas that it has warmed rises, and the
// path through that gas beats the one that it's on. It seems to snap when it has been stretched so
// far that even a cold, new path is better.
import random { Rng }
import ./conductance { Surroundings }
import ./current { Conductance }
import ./field { Field }
import ./growth { Grower, scatter }
import ./path { Branch }
import ./space { distance, glass_shell }
import ./trail { Trail }

pub type Move = stayed | drifted | snapped

// A new path lights up from the inside out, and `front` is the shell that the light has got to.
pub type Filament {
  pub readonly path: Branch,
  pub readonly trails: List<Trail> = [],
  pub readonly last_move: Move = :snapped,
  pub readonly front: F64 = 0.0,
}
  // The path starts on the electrode. Being a Branch, it goes on from there to the glass.
  claim @path.first_shell == 0
  claim every trail in @trails { not trail.is_cold() }

const most_trails = 3
const shells_lit_a_second = 200.0

// How many new paths a filament tries in a second. It tries more while it's in reach of a contact
// or a channel.
const tries_a_second = 7.0
const tries_a_second_in_reach = 12.0

pub fn Filament.new(take path: Branch) -> Filament {
  proved require path.first_shell == 0

  Filament { path }
}

// The outermost shell that's lit.
pub fn Filament.lit_shell(self) -> Int { @front.to_int_clamped(0, glass_shell) }

// How well a path would conduct for this filament, whose number is `strand`.
pub fn Filament.conductance_of(self, path: Branch, field: Field, strand: Int) -> Conductance {
  proved require path.first_shell == 0

  Surroundings { field, strand, trails: @trails }.conductance(path)
}

// Warms the gas along the path, and lets all of the warm gas rise.
pub fn Filament.warm_the_gas(edit self, field: Field, strand: Int, seconds: F64) {
  claim identical(@path, old @path)

  if @last_move == :drifted { _ = @trails.pop() }
  if @last_move != :stayed or @trails.is_empty() { @trails.push(Trail(@path)) }
  if @trails.size > most_trails { _ = @trails.remove(0) }
  for edit trail in @trails { trail.drift(field, strand, seconds) }

  @trails.retain(trail => not trail.is_cold())
  @front = min(@front + shells_lit_a_second * seconds, F64(glass_shell))
}

// Tries the path through the newest trail, and now and then a new path too.
pub fn Filament.seek(edit self, field: Field, strand: Int, seconds: F64, edit rng: Rng) {
  claim identical(@trails, old @trails)
  claim identical(@path, old @path)
    or @conductance_of(@path, field, strand) > @conductance_of(old @path, field, strand)

  @follow_trail(field, strand)
  (path, shared_shells) = @propose(field, strand, seconds, edit rng) else return
  if @move_to(path, field, strand) {
    @last_move = :snapped
    @front = min(@front, F64(shared_shells))
  }
}

fn Filament.follow_trail(edit self, field: Field, strand: Int) {
  newest = @trails.last()?.path else return
  @last_move = if @move_to(newest, field, strand) { :drifted } else { :stayed }
}

// This is the only code that changes a filament's path.
fn Filament.move_to(edit self, path: Branch, field: Field, strand: Int) -> Bool {
  proved require path.first_shell == 0
  claim result
    == (old @conductance_of(path, field, strand) > old @conductance_of(@path, field, strand))
  claim identical(self, Filament { ..old self, path: if result { path } else { old @path } })

  is_better = @conductance_of(path, field, strand) > @conductance_of(@path, field, strand)
  if is_better { @path = path }
  is_better
}

// May grow a new path, which it returns with the number of shells for which it reuses a trail.
fn Filament.propose(
  self,
  field: Field,
  strand: Int,
  seconds: F64,
  edit rng: Rng,
) -> (Branch, Int)? {
  claim if result is some((path, _)) { path.first_shell == 0 }
  claim if result is some((path, shared_shells)) and shared_shells > 0 {
    any trail in @trails {
      every shell in 0..=shared_shells { trail.path.passes_through(path.points[shell], shell) }
    }
  }

  landing = @path.landing()
  attractor = field.attractor_of(landing)

  // A strand that has a finger would only fray the rope with another path to it, or to foil.
  has_finger = attractor?.material == :finger
  if not has_finger and field.channel(strand) is some(channel) {
    if rng.chance(tries_a_second_in_reach * seconds) {
      return (Grower { field, strand, goal: none, channel }.new_path(channel.mouth(), edit rng), 0)
    }
  }

  // Foil can't beat a sprite's shape, so a try at it would be one less at a finger.
  in_reach = field.contacts.filter(contact => {
    would_fray = has_finger and (contact == attractor or contact.material == :foil)
    is_outshone = field.species is not none and contact.material == :foil
    distance(contact.at, landing) < contact.reach() and not would_fray and not is_outshone
  })

  if rng.chance(tries_a_second_in_reach * seconds) and rng.choice(in_reach) is some(goal) {
    direction = goal.at + scatter(edit rng) * 0.15
    return (Grower { field, strand, goal }.new_path(direction, edit rng), 0)
  }

  if not rng.chance(tries_a_second * seconds) { return none }
  grower = Grower { field, strand, goal: attractor }
  if rng.chance(0.6) and not @trails.is_empty() {
    last_shell = rng.between(2, glass_shell - 8)
    trail = @trails[rng.below(@trails.size)]
    return (grower.new_path_along(trail.path, last_shell, edit rng), last_shell)
  }

  (Grower { ..grower, goal: none }.new_path(scatter(edit rng), edit rng), 0)
}
