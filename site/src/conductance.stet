// Measures how well a path conducts. Every choice that a filament makes comes down to this.
import ./current { Conductance, Units, best_conductance, share }
import ./field { Field }
import ./path { Branch }
import ./space { Point, glass_shell, mix, shell_gap }
import ./trail { Trail, warmth_at }

// What one filament feels: the field that they all share, and its own trails. `strand` is its
// number.
pub data Surroundings { field: read Field, strand: Int, trails: [Trail] }

// The warmest gas has this much of the resistance of cold gas.
const warm_resistance = 0.5

// The gas in a sprite's channel has this much of the resistance of the rest.
const channel_resistance = 0.4

// The rules compare conductances as whole numbers, in millionths.
const resolution = 1_000_000.0

// The conductance from the electrode to the glass, by way of a trunk and all of its forks.
pub fn Surroundings.conductance(self, trunk: Branch) -> Conductance {
  // Part of a path would beat the whole of it.
  proved require trunk.first_shell == 0

  @conductance_from(trunk.points[0], trunk)
}

// The same for a branch, from the point where it leaves its parent.
fn Surroundings.conductance_from(self, start: Point, branch: Branch) -> Conductance {
  // More current heats a channel and draws still more, so a path's advantage counts twice.
  (resolution / @resistance(start, branch).powi(2)).to_int_clamped(1, best_conductance)
}

// Shares a branch's current among its forks.
pub fn Surroundings.divide(self, units: Units, branch: Branch) -> List<Int> {
  proved require not branch.forks.is_empty()
  spec conductances = branch.forks.map(fork => @conductance_from(branch.end(), fork))
  claim result == share(units, conductances)

  // No fork has more current than one beside it that conducts better.
  claim every a, better in conductances {
    every b, worse in conductances {
      if better > worse { result[a] >= result[b] }
    }
  }

  share(units, branch.forks.map(fork => @conductance_from(branch.end(), fork)))
}

fn Surroundings.resistance(self, start: Point, branch: Branch) -> F64 {
  var total = 0.0, previous = start
  for i, at in branch.points {
    total += @step_resistance(previous, at, branch.first_shell + i)
    previous = at
  }

  if branch.forks.is_empty() { return total + @field.landing_resistance(@strand, previous) }

  // Forks conduct side by side, but each has only part of its parent's width.
  var side_by_side = 0.0
  for fork in branch.forks { side_by_side += 1.0 / @resistance(previous, fork) }

  total + F64(branch.forks.size).pow(0.8) / side_by_side
}

// A slanting step is longer, and feels less of the field too, so its length counts twice. A cold,
// straight path to the glass adds up to 1.
fn Surroundings.step_resistance(self, from: Point, to: Point, shell: Int) -> F64 {
  proved require 0 <= shell <= glass_shell

  var stretch = (to - from).length_squared() / (shell_gap * shell_gap)

  // The field runs along a channel, so a step there is judged by the channel's own.
  if shell > 0 and @field.channel(@strand) is some(channel) {
    guided =
      channel_resistance * (to - from).length_squared() / channel.stride(shell).length_squared()
    stretch = mix(stretch, guided, channel.ease_at(to, shell) * @field.pull())
  }

  stretch / F64(glass_shell) * mix(1.0, warm_resistance, warmth_at(@trails, to, shell))
}
