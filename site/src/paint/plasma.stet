// Paints the light of the filaments, and the faint glow of the gas that they've left.
import browser
import math { tau }
import ../current { supply }
import ../globe { Globe }
import ../light { lit_branches_of }
import ../lit_branch { LitBranch }
import ../path { Branch }
import ../space { Point, center, electrode_radius, glass_shell, height_of, mix }
import ../trail { Trail }
import ./bloom { Bloom }
import ./brush { Color, Pen, fill_disc, glow, rgb, white }

// Nitrogen glows red where the gas is thin, and blue where it's dense and the field is strong.
const nitrogen_red = rgb(255.0, 20.0, 30.0)
const nitrogen_blue = rgb(70.0, 48.0, 255.0)
const white_heat = rgb(255.0, 236.0, 226.0)

// A trail that's warmer than this still has its filament in it, or has only just lost it.
const warmest_afterglow = 0.85

// Returns the lit branches that it painted.
pub fn paint_plasma(pen: Pen, bloom: Bloom, globe: Globe, thinness: F64) -> List<LitBranch> {
  // Every lit branch gets its core and its halo, and nothing else does.
  spec due = lit_branches_of(globe)
  claim identical(result, due)
  claim paint_core.calls.size == due.size and paint_halo.calls.size == due.size
  claim before paint_core(_, lit, _) { identical(due.get(paint_core.calls.size), some(lit)) }
  claim before paint_halo(_, lit, _) { identical(due.get(paint_halo.calls.size), some(lit)) }

  // The afterglow is faded on the halo's layer, so it has to come first.
  claim before paint_afterglow(_, _, _) { paint_halo never called }

  // All of the light has the color and the softness of the gas that's set. The globe's own field
  // has the gas that it last moved in, which is out of date while time is stopped.
  claim before color_at(_, gas) { identical(gas, thinness) }
  claim before paint_core(_, _, gas) { identical(gas, thinness) }
  claim before paint_halo(_, _, gas) { identical(gas, thinness) }
  claim before paint_aura(_, _, gas) { identical(gas, thinness) }
  claim before paint_trail(_, _, gas) { identical(gas, thinness) }

  lit_branches = lit_branches_of(globe)
  (halo, aura) = bloom.begin()
  paint_afterglow(halo, globe, thinness)
  for lit in lit_branches {
    paint_halo(halo, lit, thinness)
    paint_aura(aura, lit, thinness)
  }

  pen.save()
  pen.begin_path()
  pen.arc(0, 0, 1, 0, tau)
  pen.clip()
  paint_flush(pen, globe, thinness)
  bloom.shine_on(pen, mix(0.65, 0.9, thinness))

  // Added light would burn a rope out to plain white, and hide its strands.
  pen.global_composite_operation = :screen
  pen.line_cap = :round
  pen.line_join = :round
  for lit in lit_branches { paint_core(pen, lit, thinness) }

  pen.restore()
  lit_branches
}

// The electrode has dimmed all of the light, so this paints again what passes in front of it.
pub fn paint_near_light(pen: Pen, lit_branches: [LitBranch], thinness: F64) {
  claim before paint_core(_, _, gas) { identical(gas, thinness) }
  claim before paint_halo(_, _, gas) { identical(gas, thinness) }

  near = lit_branches.filter_map(lit => part_before_electrode(lit))
  pen.save()
  pen.begin_path()
  pen.arc(0, 0, electrode_radius, 0, tau)
  pen.clip()
  pen.global_composite_operation = :screen
  pen.line_cap = :round
  pen.line_join = :round
  for lit in near { paint_halo(pen, lit, thinness) }
  for lit in near { paint_core(pen, lit, thinness) }

  pen.restore()
}

// The stretch of a lit branch that's between the electrode and the viewer, if any is.
fn part_before_electrode(lit: LitBranch) -> LitBranch? {
  first = try lit.points.find_where(is_before_electrode)
  points = lit.points[first..].list()
  start = if first == 0 { lit.start } else { lit.points[first - 1] }
  LitBranch { ..lit, start, points, first_shell: lit.first_shell + first }
}

// The margin takes in a point whose halo laps the electrode's edge.
fn is_before_electrode(at: Point) -> Bool {
  at.z > 2.0 * electrode_radius and at.x.hypot(at.y) < electrode_radius + 0.06
}

// As in a sprite, the blue is lowest down, and it gives way to red sooner in thin gas.
fn color_at(shell: Int, thinness: F64) -> Color {
  turning_height = mix(0.85, -0.2, thinness)
  nitrogen_blue.toward(nitrogen_red, 0.5 + (height_of(shell) - turning_height) * 1.9)
}

// Light goes with current, so a lit branch's width and its opacity each take the square root. Those
// at the back of the globe are fainter.
fn strength_of(lit: LitBranch) -> F64 {
  (F64(lit.units) / 26.0).sqrt() * (0.92 + 0.3 * lit.end().z)
}

// The thread in the middle of a lit branch, which is sharp in dense gas and soft in thin.
fn paint_core(pen: Pen, lit: LitBranch, thinness: F64) {
  claim any draw(_, drawn) returned _ { identical(drawn, lit) }

  strength = strength_of(lit)
  opacity = (0.3 + 0.55 * strength) * mix(1.1, 0.75, thinness)
  pen.line_width = 0.001 + mix(0.004, 0.0056, thinness) * strength
  pen.stroke_style = shading(pen, lit, thinness, 0.22 + 0.26 * strength, opacity)
  draw(pen, lit)

  // A sprite is strung with beads where its streamers divide.
  if lit.last_shell() > 0 {
    pen.fill_style = color_at(lit.last_shell(), thinness).toward(white_heat, 0.5).css(opacity)
    fill_disc(pen, lit.end().x, lit.end().y, 0.002 + mix(0.002, 0.006, thinness) * strength)
  }
}

fn paint_halo(pen: Pen, lit: LitBranch, thinness: F64) {
  claim any draw(_, drawn) returned _ { identical(drawn, lit) }

  strength = strength_of(lit)
  pen.line_width = mix(0.011, 0.042, thinness) * (0.35 + 0.65 * strength)
  pen.stroke_style =
    shading(pen, lit, thinness, 0.0, (0.05 + 0.28 * strength) * mix(1.25, 0.7, thinness))
  draw(pen, lit)
  if lit.last_shell() == glass_shell {
    foot = lit.end()
    glow(pen, foot.x, foot.y, mix(0.035, 0.11, thinness), nitrogen_red, 0.4 * strength)
  }
}

// The broad, faint light that fills the globe round a bright branch.
fn paint_aura(pen: Pen, lit: LitBranch, thinness: F64) {
  pen.line_width = mix(0.24, 0.34, thinness)
  opacity = F64(lit.units) / 26.0 * mix(0.05, 0.08, thinness)
  pen.stroke_style = color_at((lit.first_shell + lit.last_shell()) / 2, thinness).css(opacity)
  draw(pen, lit)
}

// The more of the current goes one way, the more it lights up that side of the globe.
fn paint_flush(pen: Pen, globe: Globe, thinness: F64) {
  var focus = center
  for strand, filament in globe.filaments {
    focus += filament.path.landing() * (F64(globe.units[strand]) / F64(supply))
  }

  color = color_at(glass_shell * 2 / 3, thinness)
  glow(pen, 0.7 * focus.x, 0.7 * focus.y, 1.1, color, 0.3 * focus.length())
}

// The trails that the filaments have left carry no current, so they're only a blur. A rope leaves
// many in one place, so they're all painted first, on a blank layer, and then faded together.
fn paint_afterglow(pen: Pen, globe: Globe, thinness: F64) {
  claim after paint_trail(_, _, _) returned _ { fade(_, _) returned _ }

  // The faintest lit branch is more than twice as opaque as this.
  claim before fade(_, opacity) { opacity <= 0.12 }

  for filament in globe.filaments {
    for trail in filament.trails { paint_trail(pen, trail, thinness) }
  }

  fade(pen, 0.115)
}

fn paint_trail(pen: Pen, trail: Trail, thinness: F64) {
  if trail.warmth > warmest_afterglow { return }
  opacity = (trail.warmth / warmest_afterglow).powi(2)
  pen.line_width = mix(0.016, 0.03, thinness)
  pen.stroke_style = color_at(glass_shell / 2, thinness).css(opacity)
  pen.begin_path()
  trace_tree(pen, trail.path.points[0], trail.path)
  pen.stroke()
}

// Leaves all that has been painted inside the globe with this share of its opacity.
fn fade(pen: Pen, opacity: F64) {
  pen.save()
  pen.global_composite_operation = :destination_in
  pen.fill_style = white.css(opacity)
  fill_disc(pen, 0.0, 0.0, 1.0)
  pen.restore()
}

fn trace_tree(pen: Pen, start: Point, branch: Branch) {
  trace(pen, start, branch.points)
  for fork in branch.forks { trace_tree(pen, branch.end(), fork) }
}

fn shading(pen: Pen, lit: LitBranch, thinness: F64, paleness: F64, opacity: F64) -> CanvasGradient {
  (from, to) = (lit.start, lit.end())

  // A gradient of no length paints nothing, so its far end is nudged.
  gradient = pen.create_linear_gradient(from.x, from.y, to.x + 0.0001, to.y)
  for (offset, shell) in [(0, lit.first_shell - 1), (1, lit.last_shell())] {
    color = color_at(shell, thinness).toward(white_heat, paleness)
    gradient.add_color_stop(offset, color.css(opacity))
  }

  gradient
}

fn draw(pen: Pen, lit: LitBranch) {
  claim any trace(_, start, points) returned _ {
    identical(start, lit.start) and identical(points, lit.points[..])
  }

  pen.begin_path()
  trace(pen, lit.start, lit.points)
  pen.stroke()
}

// Adds a smooth curve to the pen's path, from `start` to exactly the last point.
fn trace(pen: Pen, start: Point, points: [Point]) {
  last = points.last() else return
  pen.move_to(start.x, start.y)
  for i in 1..points.size {
    (corner, next) = (points[i - 1], points[i])
    pen.quadratic_curve_to(corner.x, corner.y, (corner.x + next.x) / 2.0, (corner.y + next.y) / 2.0)
  }

  pen.line_to(last.x, last.y)
}
