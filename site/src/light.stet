// Works out which branches are lit, and how brightly. The page draws these and no others.
import ./conductance { Surroundings }
import ./current { Units, supply }
import ./globe { Globe, filament_count }
import ./path { Branch }
import ./space { center, glass_shell }
import ./stroke {
  Stroke, are_connected, are_faithful, is_due, passes_all_on, units_crossing, units_fed_by,
  units_leaving_center,
}

pub fn lit_strokes(globe: Globe) -> List<Stroke> {
  claim never panics except ["deep recursion"]
  claim terminates
  claim are_connected(result)
  claim are_faithful(result, globe)
  claim units_leaving_center(result) == supply

  // No fork loses a unit.
  claim every i, stroke in result {
    passes_all_on(result, i, globe.filaments[stroke.strand].lit_shell())
  }

  // Each filament shows exactly its own current on every shell that its light has reached.
  claim every strand, filament in globe.filaments {
    every shell in 0..=glass_shell {
      units_crossing(result, strand, shell)
        == if shell <= filament.lit_shell() { globe.units[strand] } else { 0 }
    }
  }

  var strokes = List<Stroke>()
  for strand, filament in globe.filaments {
    invariant units_leaving_center(strokes) == globe.units[..strand].sum()
    invariant every other, lit in globe.filaments {
      every shell in 0..=glass_shell {
        units_crossing(strokes, other, shell)
          == if other < strand and shell <= lit.lit_shell() { globe.units[other] } else { 0 }
      }
    }

    lamp = Lamp { globe, strand, front: filament.lit_shell() }
    lamp.light(filament.path, none, globe.units[strand], edit strokes)
  }

  strokes
}

// Lights one filament, as far out as the shell `front`.
data Lamp { globe: read Globe, strand: Int, front: Int }

// Adds a stroke for a branch that carries any current, and then shares that among its forks.
fn Lamp.light(self, branch: Branch, source: Int?, units: Units, edit strokes: List<Stroke>) {
  proved require 0 <= @strand < filament_count and @front == @globe.filaments[@strand].lit_shell()
  proved require branch.first_shell <= @front
    and is_due(branch, units, source, @strand, strokes, @globe)
  proved require are_connected(strokes) and are_faithful(strokes, @globe)
  proved require if source is some(i) { 0 <= i < strokes.size and units <= strokes[i].units }

  // These are lit_strokes's claims, for one branch and all that forks from it.
  claim are_connected(strokes) and are_faithful(strokes, @globe)
  claim strokes.size >= old strokes.size and identical(strokes[..old strokes.size], old strokes[..])
  claim units_leaving_center(strokes)
    == units_leaving_center(old strokes) + (if source is none { Int(units) } else { 0 })
  claim every i in 0..old strokes.size {
    units_fed_by(strokes, i)
      == units_fed_by(old strokes, i) + (if source == some(i) { Int(units) } else { 0 })
  }

  claim every i in old strokes.size..strokes.size {
    strokes[i].strand == @strand and passes_all_on(strokes, i, @front)
  }

  claim every strand in 0..filament_count {
    every shell in 0..=glass_shell {
      is_lit = strand == @strand and branch.first_shell <= shell <= @front
      units_crossing(strokes, strand, shell)
        == units_crossing(old strokes, strand, shell) + (if is_lit { Int(units) } else { 0 })
    }
  }

  if units == 0 { return }
  start = if source is some(i) { strokes[i].end() } else { center }
  points = branch.points.first_items(@front - branch.first_shell + 1).list()
  strand = @strand
  strokes.push(Stroke {
    strand,
    source,
    start,
    points,
    first_shell: branch.first_shell,
    units,
    branch: proof_only(branch),
  })

  if branch.first_shell + branch.points.size > @front { return }

  parent = strokes.size - 1
  trails = @globe.filaments[strand].trails
  shares = Surroundings { field: @globe.field, strand, trails }.divide(units, branch)
  spec with_parent = strokes
  for k, fork_units in shares {
    invariant strokes.size > parent and identical(strokes[..parent + 1], with_parent[..])
    invariant every i in 0..=parent {
      units_fed_by(strokes, i)
        == units_fed_by(with_parent, i) + (if i == parent { shares[..k].sum() } else { 0 })
    }

    invariant every i in parent + 1..strokes.size {
      strokes[i].strand == strand and passes_all_on(strokes, i, @front)
    }

    invariant every other in 0..filament_count {
      every shell in 0..=glass_shell {
        is_lit = other == strand and branch.first_shell + branch.points.size <= shell <= @front
        units_crossing(strokes, other, shell)
          == units_crossing(with_parent, other, shell)
            + (if is_lit { shares[..k].sum() } else { 0 })
      }
    }

    @light(branch.forks[k], parent, fork_units, edit strokes)
  }
}
