// What the painter is given, and the words in which light.stet says what's true of it.
import ./conductance { Surroundings }
import ./current { Units }
import ./globe { Globe }
import ./path { Branch }
import ./space { Point, center }

// A lit branch of filament number `strand`, which runs from `start` through each of its points.
// `source` is the position of the stroke that feeds it, or none if the center does. `branch` is the
// part of the filament that it shows.
pub data Stroke {
  strand: Int,
  source: Int?,
  start: Point,
  points: List<Point>,
  first_shell: Size,
  units: Units,
  branch: ProofOnly<Branch>,
} where not points.is_empty()

pub fn Stroke.end(self) -> Point { @points[@points.size - 1] }

pub fn Stroke.last_shell(self) -> Int { @first_shell + @points.size - 1 }

// Each stroke begins at the center, or at the very end of an earlier one that's at least as bright.
// So from any of them, a chain of lit strokes leads back to the center.
pub spec fn are_connected(strokes: [Stroke]) -> Bool {
  every i, stroke in strokes {
    stroke.units > 0 and is_fed(stroke.source, stroke.start, stroke.units, strokes[..i])
  }
}

spec fn is_fed(source: Int?, start: Point, units: Int, earlier: [Stroke]) -> Bool {
  match source {
    none => identical(start, center)
    some(i) =>
      0 <= i < earlier.size and identical(start, earlier[i].end()) and units <= earlier[i].units
  }
}

// Each stroke shows a branch of its own filament, and has the current that's due to that branch.
pub spec fn are_faithful(strokes: [Stroke], globe: Globe) -> Bool {
  every i, stroke in strokes {
    0 <= stroke.strand < globe.filaments.size
      and runs_along_its_branch(stroke, globe.filaments[stroke.strand].lit_shell())
      and is_due(stroke.branch, stroke.units, stroke.source, stroke.strand, strokes[..i], globe)
  }
}

// A stroke has all of its branch's points that are within the shell `front`, and no others.
spec fn runs_along_its_branch(stroke: Stroke, front: Int) -> Bool {
  stroke.first_shell == stroke.branch.first_shell
    and stroke.points.size == min(stroke.branch.points.size, front - stroke.first_shell + 1)
    and every i, at in stroke.points { identical(at, stroke.branch.points[i]) }
}

// The center feeds a filament's trunk with all of that filament's current. A stroke feeds only the
// forks of its own branch, each by how well it conducts.
pub spec fn is_due(
  branch: Branch,
  units: Int,
  source: Int?,
  strand: Int,
  earlier: [Stroke],
  globe: Globe,
) -> Bool {
  require 0 <= strand < globe.filaments.size

  filament = globe.filaments[strand]
  i = source else return identical(branch, filament.path) and units == globe.units[strand]
  parent = earlier.get(i) else return false
  surroundings = Surroundings { field: globe.field, strand, trails: filament.trails }
  parent.strand == strand
    and not parent.branch.forks.is_empty()
    and any k, fork in parent.branch.forks {
      identical(branch, fork)
        and surroundings.divide(parent.units, parent.branch).get(k) == some(units)
    }
}

pub spec fn units_leaving_center(strokes: [Stroke]) -> Int {
  strokes.sum(stroke => if stroke.source is none { Int(stroke.units) } else { 0 })
}

pub spec fn units_fed_by(strokes: [Stroke], feeder: Int) -> Int {
  strokes.sum(stroke => if stroke.source == some(feeder) { Int(stroke.units) } else { 0 })
}

// A stroke that ends before the shell `front` passes on all of its current, and no other has forks.
pub spec fn passes_all_on(strokes: [Stroke], i: Int, front: Int) -> Bool {
  require 0 <= i < strokes.size

  units_fed_by(strokes, i)
    == if strokes[i].last_shell() < front { Int(strokes[i].units) } else { 0 }
}

pub spec fn units_crossing(strokes: [Stroke], strand: Int, shell: Int) -> Int {
  strokes.sum(stroke => {
    crosses = stroke.strand == strand and 0 <= shell - stroke.first_shell < stroke.points.size
    if crosses { Int(stroke.units) } else { 0 }
  })
}
