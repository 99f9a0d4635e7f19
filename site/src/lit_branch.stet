// What the painter is given, and the words in which light.stet says what's true of it.
import ./conductance { Surroundings }
import ./current { Units }
import ./globe { Globe }
import ./path { Branch }
import ./space { Point, center }

// A lit branch of filament number `strand`, which runs from `start` through each of its points.
// `source` is the position of the lit branch that feeds it, or none if the center does. `branch` is
// the part of the filament that it shows.
pub data LitBranch {
  strand: Int,
  source: Int?,
  start: Point,
  points: List<Point>,
  first_shell: Size,
  units: Units,
  branch: ProofOnly<Branch>,
} where not points.is_empty()

pub fn LitBranch.end(self) -> Point { @points[@points.size - 1] }

pub fn LitBranch.last_shell(self) -> Int { @first_shell + @points.size - 1 }

// Each lit branch begins at the center, or at the very end of an earlier one that's at least as
// bright. So from any of them, a chain of lit branches leads back to the center.
pub spec fn are_connected(lit_branches: [LitBranch]) -> Bool {
  every i, lit in lit_branches {
    lit.units > 0 and is_fed(lit.source, lit.start, lit.units, lit_branches[..i])
  }
}

spec fn is_fed(source: Int?, start: Point, units: Int, earlier: [LitBranch]) -> Bool {
  match source {
    none => identical(start, center)
    some(i) =>
      0 <= i < earlier.size and identical(start, earlier[i].end()) and units <= earlier[i].units
  }
}

// Each lit branch shows a branch of its own filament, and has the current that's due to that
// branch.
pub spec fn are_faithful(lit_branches: [LitBranch], globe: Globe) -> Bool {
  every i, lit in lit_branches {
    0 <= lit.strand < globe.filaments.size
      and runs_along_its_branch(lit, globe.filaments[lit.strand].lit_shell())
      and is_due(lit.branch, lit.units, lit.source, lit.strand, lit_branches[..i], globe)
  }
}

// A lit branch has all of its branch's points that are within the shell `front`, and no others.
spec fn runs_along_its_branch(lit: LitBranch, front: Int) -> Bool {
  lit.first_shell == lit.branch.first_shell
    and lit.points.size == min(lit.branch.points.size, front - lit.first_shell + 1)
    and every i, at in lit.points { identical(at, lit.branch.points[i]) }
}

// The center feeds a filament's trunk with all of that filament's current. A lit branch feeds only
// the forks of its own branch, each by how well it conducts.
pub spec fn is_due(
  branch: Branch,
  units: Int,
  source: Int?,
  strand: Int,
  earlier: [LitBranch],
  globe: Globe,
) -> Bool {
  require 0 <= strand < globe.filaments.size

  filament = globe.filaments[strand]
  i = source else return identical(branch, filament.path) and units == globe.units[strand]
  parent = earlier.get(i) else return false
  surroundings = Surroundings { field: globe.field, strand, trails: filament.trails }
  parent.strand == strand
    and not parent.branch.forks.is_empty()
    and any k, fork in parent.branch.forks {
      identical(branch, fork)
        and surroundings.divide(parent.units, parent.branch).get(k) == some(units)
    }
}

pub spec fn units_leaving_center(lit_branches: [LitBranch]) -> Int {
  lit_branches.sum(lit => if lit.source is none { Int(lit.units) } else { 0 })
}

pub spec fn units_fed_by(lit_branches: [LitBranch], feeder: Int) -> Int {
  lit_branches.sum(lit => if lit.source == some(feeder) { Int(lit.units) } else { 0 })
}

// A lit branch that ends before the shell `front` passes on all of its current, and no other has
// forks.
pub spec fn passes_all_on(lit_branches: [LitBranch], i: Int, front: Int) -> Bool {
  require 0 <= i < lit_branches.size

  units_fed_by(lit_branches, i)
    == if lit_branches[i].last_shell() < front { Int(lit_branches[i].units) } else { 0 }
}

pub spec fn units_crossing(lit_branches: [LitBranch], strand: Int, shell: Int) -> Int {
  lit_branches.sum(lit => {
    crosses = lit.strand == strand and 0 <= shell - lit.first_shell < lit.points.size
    if crosses { Int(lit.units) } else { 0 }
  })
}
