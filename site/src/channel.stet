// The shapes into which a sprite bends the field. Each has a channel of easy gas for every
// filament, from the electrode to the glass.
import math { pi }
import vectors { Vec2, vec2 }
import ./path { Branch }
import ./space { Point, distance, glass_shell, height_of, mix, pinch_toward, point, radius_of }
import ./species { Species }

// A channel as the viewer sees it, which is a Bézier curve from the center by way of `bends`. Its
// forks may spread by `belly` halfway along, and by `tip` at the end.
data Sketch { bends: List<(F64, F64)>, belly: F64, tip: F64 }

// The right half of each shape. The left is its mirror image.
fn sketches(species: Species) -> List<Sketch> {
  match species {
    :jellyfish => bell.map(bends => Sketch { bends, belly: 0.035, tip: 0.04 })
      + tendrils.map(bends => Sketch { bends, belly: 0.015, tip: 0.05 })
    :carrot => leaves.map(bends => Sketch { bends, belly: 0.04, tip: 0.16 })
      + root.map(bends => Sketch { bends, belly: 0.025, tip: 0.005 })
    :angel => wing.map(bends => Sketch { bends, belly: 0.035, tip: 0.05 })
      + head_and_body.map(bends => Sketch { bends, belly: 0.01, tip: 0.02 })
    :blue_jet => spray.map(bends => Sketch { bends, belly: 0.015, tip: 0.07 })
  }
}

type Curves = List<List<(F64, F64)>>

const bell: Curves = [
  [(0.85, -0.02), (0.9, -0.1), (0.75, 0.65), (0.3, 0.72), (0.03, 0.72)],
  [(0.6, 0.0), (0.65, -0.08), (0.55, 0.5), (0.3, 0.68), (0.02, 0.72)],
  [(0.25, 0.0), (0.3, 0.05), (0.27, 0.5), (0.15, 0.65), (0.01, 0.72)],
]

const tendrils: Curves = [
  [(0.7, -0.02), (0.65, 0.05), (0.5, -0.15), (0.55, -0.4), (0.55, -0.72)],
  [(0.5, -0.02), (0.5, 0.0), (0.3, -0.25), (0.42, -0.55), (0.39, -0.82)],
  [(0.3, -0.02), (0.3, -0.05), (0.15, -0.35), (0.28, -0.6), (0.23, -0.87)],
  [(0.1, -0.1), (0.12, -0.3), (0.02, -0.5), (0.1, -0.7), (0.07, -0.9)],
]

const leaves: Curves = [
  [(0.03, 0.5), (0.07, 0.9)],
  [(0.12, 0.5), (0.24, 0.87)],
  [(0.18, 0.45), (0.4, 0.8)],
  [(0.25, 0.4), (0.53, 0.7)],
]

const root: Curves = [
  [(0.36, 0.1), (0.16, -0.35), (0.0, -0.92)],
  [(0.22, -0.1), (0.1, -0.45), (0.0, -0.92)],
  [(0.07, -0.2), (0.03, -0.5), (0.0, -0.92)],
]

const wing: Curves = [
  [(0.2, 0.15), (0.25, 0.62), (0.68, 0.62)],
  [(0.25, 0.15), (0.4, 0.48), (0.7, 0.6)],
  [(0.3, 0.1), (0.6, 0.28), (0.73, 0.55)],
  [(0.35, 0.02), (0.75, 0.1), (0.8, 0.45)],
  [(0.35, -0.15), (0.85, -0.2), (0.84, 0.38)],
]

const head_and_body: Curves = [
  [(0.0, 0.2), (-0.05, 0.25), (0.25, 0.42), (0.0, 0.48)],
  [(0.09, -0.4), (0.0, -0.92)],
]

const spray: Curves = List.filled_by(7, i => {
  lean = 0.02 + 0.04 * F64(i)
  [(0.35 * lean, 0.45), (lean, 0.88)]
})

// Where a channel crosses a shell. A path may stray from there by `slack`.
data Station { at: Point, slack: F64 }

pub type Channel { stations: List<Station> } where stations.size == glass_shell + 1

const channels_by_species: List<List<Channel>> = Species.all.map(species => {
  sketches(species).flat_map(sketch => [sketch.dig(1.0), sketch.dig(-1.0)])
})

// The channel that a species has for filament number `strand`.
pub fn channel_of(species: Species, strand: Int) -> read Channel? {
  (try channels_by_species.get(Int(species))).get(strand)
}

// Spaces the shells evenly along the curve, except that it can't run ahead of them. Where it turns
// aside or back, it still crosses each shell in turn by coming toward the viewer.
fn Sketch.dig(self, side: F64) -> Channel {
  var along = 0.0, stations = List<Station>()
  for shell in 0..=glass_shell {
    (radius, height) = (radius_of(shell), height_of(shell))
    furthest = mix(along, 1.0, 1.0 / F64(glass_shell - shell + 1))
    while (shell == 0 or along < furthest) and @place(along).length() < 0.95 * radius {
      along += 0.001
    }

    Vec2 { x, y } = @place(along)
    depth = (radius * radius - x * x - y * y).sqrt()
    slack = @belly * (pi * height).sin() + @tip * height * height

    // These are worked out when the page is built, so every digit has to be downloaded.
    at = point(side * x, y, depth).map(part => part.round_to(3))
    stations.push(Station { at, slack: slack.round_to(3) })
  }

  Channel { stations }
}

// The place that's this share of the way along the curve.
fn Sketch.place(self, along: F64) -> Vec2<F64> {
  var corners = [vec2(0.0, 0.0)] + @bends.map(((x, y)) => vec2(x, y))
  for last in reverse 1..corners.size {
    for i in 0..last { corners[i] = corners[i].mix(corners[i + 1], along) }
  }

  corners[0]
}

fn Channel.station(self, shell: Int) -> read Station { @stations[shell.clamp(0, glass_shell)] }

pub fn Channel.mouth(self) -> Point { @station(0).at }

// The step that the channel takes to reach a shell.
pub fn Channel.stride(self, shell: Int) -> Point { @station(shell).at - @station(shell - 1).at }

// Moves a point that has strayed from the channel back toward it, by `share` of the way.
pub fn Channel.pinch(self, at: Point, shell: Int, share: F64) -> Point {
  Station { at: middle, slack } = @station(shell)
  pinch_toward(middle, slack, at, share)
}

// A channel's wall is this thick. Its gas is still easy halfway through.
const wall = 0.08

// This is 1 for a point in the channel, and 0 for one that's beyond its wall.
pub fn Channel.ease_at(self, at: Point, shell: Int) -> F64 {
  Station { at: middle, slack } = @station(shell)
  (2.0 * (slack + wall - distance(at, middle)) / wall).clamp(0.0, 1.0)
}

// Whether a path runs in the channel from end to end, or has only just drifted out of it.
pub fn Channel.holds(self, path: Branch) -> Bool {
  [6, 12, 18, glass_shell].all(shell => {
    Station { at, slack } = @station(shell)
    path.distance_to(at, shell) < slack + 1.5 * wall
  })
}
