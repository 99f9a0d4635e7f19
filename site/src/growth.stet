// Grows new paths, a shell at a time. These are only proposals, which a filament may turn down.
import random { Rng }
import ./channel { Channel }
import ./field { Field }
import ./glass { Contact }
import ./path { Branch, are_on_shells, go_on_from }
import ./space { Point, glass_shell, height_of, is_on_shell, mix, on_shell, point, shell_gap }

// Grows paths for filament number `strand`, toward `goal` or along `channel` if it has either.
pub data Grower { field: read Field, strand: Int, goal: Contact?, channel: read Channel? = none }

// The tip of a growing branch. `slant` is how far it goes sideways for each step outward.
data Tip { at: Point, shell: Int, slant: Point, forks_left: Size }

// No fork is nearer to the electrode than this shell, or nearer to its parent than this gap.
const first_fork_shell = 8
const shortest_branch = 3

// A whole new path, which leaves the electrode in this direction.
pub fn Grower.new_path(self, direction: Point, edit rng: Rng) -> Branch {
  claim result.first_shell == 0

  @extend([on_shell(direction, 0)], edit rng)
}

// A path that follows `trail` as far as `last_shell`, taking any one of its forks, and then finds
// its own way.
pub fn Grower.new_path_along(self, trail: Branch, last_shell: Int, edit rng: Rng) -> Branch {
  proved require trail.first_shell == 0 and 0 <= last_shell <= glass_shell
  claim result.first_shell == 0
  claim every shell in 0..=last_shell { trail.passes_through(result.points[shell], shell) }

  @extend(route_along(trail, last_shell, edit rng), edit rng)
}

fn route_along(branch: Branch, last_shell: Int, edit rng: Rng) -> List<Point> {
  proved require branch.first_shell <= last_shell <= glass_shell
  claim result.size == last_shell - branch.first_shell + 1
  claim are_on_shells(result, branch.first_shell)
  claim every i, at in result { branch.passes_through(at, branch.first_shell + i) }

  wanted = last_shell - branch.first_shell + 1
  if wanted <= branch.points.size or branch.forks.is_empty() {
    return branch.points.first_items(wanted).list()
  }

  branch.points + route_along(branch.forks[rng.below(branch.forks.size)], last_shell, edit rng)
}

fn Grower.extend(self, take stem: List<Point>, edit rng: Rng) -> Branch {
  proved require not stem.is_empty() and are_on_shells(stem, 0)
  claim result.first_shell == 0 and result.points.size >= stem.size
  claim every i, at in stem { identical(result.points[i], at) }

  shell = stem.size - 1

  // A channel has no room to show the finest twigs, which would only cost frames.
  forks_left = if @channel is not none or rng.chance(@field.thinness) { 3 } else { 4 }
  tip = Tip { at: stem[shell], shell, slant: scatter(edit rng) * 0.15, forks_left }
  @grow(tip, 0, stem, edit rng)
}

// Adds to a branch until it forks or reaches the glass.
fn Grower.grow(
  self,
  from: Tip,
  first_shell: Int,
  take points: List<Point>,
  edit rng: Rng,
) -> Branch {
  proved require first_shell <= glass_shell and are_on_shells(points, first_shell)
  proved require from.shell == first_shell + points.size - 1
  decreases (from.forks_left, 1)
  claim result.first_shell == first_shell and result.points.size >= points.size
  claim every i, at in points { identical(result.points[i], at) }

  var tip = from
  while tip.shell < glass_shell {
    if points.size >= shortest_branch and rng.chance(@chance_of_forking(tip)) {
      return Branch(first_shell, points, @fork(tip, edit rng))
    }

    @step(edit tip, edit rng)
    points.push(tip.at)
  }

  Branch(first_shell, points, [])
}

// Forks come thicker toward the glass, and thicker in dense gas, as a sprite's lower tendrils do.
fn Grower.chance_of_forking(self, tip: Tip) -> F64 {
  if tip.forks_left == 0 or not (first_fork_shell <= tip.shell < glass_shell - 1) { return 0.0 }
  height_of(tip.shell) * mix(0.62, 0.36, @field.thinness)
}

// One fork carries on much as before, and the other turns further aside.
fn Grower.fork(self, tip: Tip, edit rng: Rng) -> List<Branch> {
  proved require 0 <= tip.shell < glass_shell and tip.forks_left > 0
  decreases (tip.forks_left, 0)
  claim go_on_from(result, tip.shell)

  aside = tip.at.cross(scatter(edit rng)).normalize_or_zero()
  var forks = List<Branch>()
  for turn in [-0.3, 0.7] {
    sprout = Tip { ..tip, slant: tip.slant * 0.6 + aside * turn, forks_left: tip.forks_left - 1 }
    forks.push(@grow(sprout, tip.shell + 1, [], edit rng))
  }

  forks
}

// The field straightens a tip, while chance knocks it aside. Dense gas knocks it harder.
fn Grower.step(self, edit tip: Tip, edit rng: Rng) {
  proved require tip.shell < glass_shell
  claim tip.shell == old tip.shell + 1 and is_on_shell(tip.at, tip.shell)

  tip.shell += 1
  tip.slant = tip.slant * 0.82 + scatter(edit rng) * mix(0.2, 0.09, @field.thinness)
  kink = scatter(edit rng) * mix(0.3, 0.1, @field.thinness)
  swerve = (tip.slant + kink) * shell_gap
  if @channel is some(channel) {
    ahead = tip.at + channel.stride(tip.shell) + swerve
    tip.at = on_shell(channel.pinch(ahead, tip.shell, 0.8), tip.shell)
    return
  }

  tip.at = on_shell(on_shell(tip.at, tip.shell) + swerve, tip.shell)
  if @goal is some(goal) {
    tip.at = on_shell(@field.pinch(goal, @strand, tip.at, tip.shell, 0.6), tip.shell)
  }
}

// A random vector, which is as likely to point one way as another.
pub fn scatter(edit rng: Rng) -> Point { point(rng.normal(), rng.normal(), rng.normal()) }
