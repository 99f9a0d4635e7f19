// Works out which branches are lit, and how brightly. The page draws these and no others.
import ./conductance { Surroundings }
import ./current { Units, supply }
import ./globe { Globe, filament_count }
import ./lit_branch {
  LitBranch, are_connected, are_faithful, is_due, passes_all_on, units_crossing, units_fed_by,
  units_leaving_center,
}
import ./path { Branch }
import ./space { center, glass_shell }

pub fn lit_branches_of(globe: Globe) -> List<LitBranch> {
  claim never panics except ["deep recursion"]
  claim terminates
  claim are_connected(result)
  claim are_faithful(result, globe)
  claim units_leaving_center(result) == supply

  // No fork loses a unit.
  claim every i, lit in result {
    passes_all_on(result, i, globe.filaments[lit.strand].lit_shell())
  }

  // Each filament shows exactly its own current on every shell that its light has reached.
  claim every strand, filament in globe.filaments {
    every shell in 0..=glass_shell {
      units_crossing(result, strand, shell)
        == if shell <= filament.lit_shell() { globe.units[strand] } else { 0 }
    }
  }

  var lit_branches = List<LitBranch>()
  for strand, filament in globe.filaments {
    invariant units_leaving_center(lit_branches) == globe.units[..strand].sum()
    invariant every other, its_filament in globe.filaments {
      every shell in 0..=glass_shell {
        units_crossing(lit_branches, other, shell)
          == if other < strand and shell <= its_filament.lit_shell() {
            globe.units[other]
          } else {
            0
          }
      }
    }

    lamp = Lamp { globe, strand, front: filament.lit_shell() }
    lamp.light(filament.path, none, globe.units[strand], edit lit_branches)
  }

  lit_branches
}

// Lights one filament, as far out as the shell `front`.
data Lamp { globe: read Globe, strand: Int, front: Int }

// Lights a branch if it carries any current, and then shares that among its forks.
fn Lamp.light(
  self,
  branch: Branch,
  source: Int?,
  units: Units,
  edit lit_branches: List<LitBranch>,
) {
  proved require 0 <= @strand < filament_count and @front == @globe.filaments[@strand].lit_shell()
  proved require branch.first_shell <= @front
    and is_due(branch, units, source, @strand, lit_branches, @globe)
  proved require are_connected(lit_branches) and are_faithful(lit_branches, @globe)
  proved require if source is some(i) {
    0 <= i < lit_branches.size and units <= lit_branches[i].units
  }

  // These are the claims of `lit_branches_of`, for one branch and all that forks from it.
  claim are_connected(lit_branches) and are_faithful(lit_branches, @globe)
  claim lit_branches.size >= old lit_branches.size
    and identical(lit_branches[..old lit_branches.size], old lit_branches[..])
  claim units_leaving_center(lit_branches)
    == units_leaving_center(old lit_branches) + (if source is none { Int(units) } else { 0 })
  claim every i in 0..old lit_branches.size {
    units_fed_by(lit_branches, i)
      == units_fed_by(old lit_branches, i) + (if source == some(i) { Int(units) } else { 0 })
  }

  claim every i in old lit_branches.size..lit_branches.size {
    lit_branches[i].strand == @strand and passes_all_on(lit_branches, i, @front)
  }

  claim every strand in 0..filament_count {
    every shell in 0..=glass_shell {
      is_lit = strand == @strand and branch.first_shell <= shell <= @front
      units_crossing(lit_branches, strand, shell)
        == units_crossing(old lit_branches, strand, shell) + (if is_lit { Int(units) } else { 0 })
    }
  }

  if units == 0 { return }
  start = if source is some(i) { lit_branches[i].end() } else { center }
  points = branch.points.first_items(@front - branch.first_shell + 1).list()
  strand = @strand
  lit_branches.push(LitBranch {
    strand,
    source,
    start,
    points,
    first_shell: branch.first_shell,
    units,
    branch: proof_only(branch),
  })

  if branch.first_shell + branch.points.size > @front { return }

  parent = lit_branches.size - 1
  trails = @globe.filaments[strand].trails
  shares = Surroundings { field: @globe.field, strand, trails }.divide(units, branch)
  spec with_parent = lit_branches
  for k, fork_units in shares {
    invariant lit_branches.size > parent and identical(lit_branches[..parent + 1], with_parent[..])
    invariant every i in 0..=parent {
      units_fed_by(lit_branches, i)
        == units_fed_by(with_parent, i) + (if i == parent { shares[..k].sum() } else { 0 })
    }

    invariant every i in parent + 1..lit_branches.size {
      lit_branches[i].strand == strand and passes_all_on(lit_branches, i, @front)
    }

    invariant every other in 0..filament_count {
      every shell in 0..=glass_shell {
        is_lit = other == strand and branch.first_shell + branch.points.size <= shell <= @front
        units_crossing(lit_branches, other, shell)
          == units_crossing(with_parent, other, shell)
            + (if is_lit { shares[..k].sum() } else { 0 })
      }
    }

    @light(branch.forks[k], parent, fork_units, edit lit_branches)
  }
}
