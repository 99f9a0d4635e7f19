// Works out which branches are lit, and how brightly. The page draws these and no others.
import ./conductance { Surroundings }
import ./current { Units, share, supply }
import ./globe { Globe, filament_count }
import ./path { Branch }
import ./space { Point, center, glass_shell }

// A lit branch of filament number `strand`, which runs from `start` through each of its points.
// `source` is the position of the stroke that feeds it, or none if the center does.
pub data Stroke {
  strand: Int,
  source: Int?,
  start: Point,
  points: List<Point>,
  first_shell: Int,
  units: Units,
} where not points.is_empty()

pub fn Stroke.end(self) -> Point { @points[@points.size - 1] }

pub fn Stroke.last_shell(self) -> Int { @first_shell + @points.size - 1 }

// Each stroke begins at the center, or at the very end of an earlier one that's at least as bright.
// So from any of them, a chain of lit strokes leads back to the center.
spec fn are_connected(strokes: [Stroke]) -> Bool {
  every i, stroke in strokes {
    stroke.units > 0 and is_fed(stroke.source, stroke.start, stroke.units, strokes[..i])
  }
}

spec fn is_fed(source: Int?, start: Point, units: Int, earlier: [Stroke]) -> Bool {
  match source {
    none => identical(start, center)
    some(i) =>
      0 <= i < earlier.size and identical(start, earlier[i].end()) and units <= earlier[i].units
  }
}

spec fn units_leaving_center(strokes: [Stroke]) -> Int {
  strokes.sum(stroke => if stroke.source is none { Int(stroke.units) } else { 0 })
}

spec fn units_fed_by(strokes: [Stroke], feeder: Int) -> Int {
  strokes.sum(stroke => if stroke.source == some(feeder) { Int(stroke.units) } else { 0 })
}

// A stroke that ends before the shell `front` passes on all of its current, and no other has forks.
spec fn passes_all_on(strokes: [Stroke], i: Int, front: Int) -> Bool {
  require 0 <= i < strokes.size

  units_fed_by(strokes, i)
    == if strokes[i].last_shell() < front { Int(strokes[i].units) } else { 0 }
}

spec fn units_crossing(strokes: [Stroke], strand: Int, shell: Int) -> Int {
  strokes.sum(stroke => {
    crosses = stroke.strand == strand and 0 <= shell - stroke.first_shell < stroke.points.size
    if crosses { Int(stroke.units) } else { 0 }
  })
}

pub fn lit_strokes(globe: Globe) -> List<Stroke> {
  claim are_connected(result)
  claim units_leaving_center(result) == supply

  // No fork loses a unit.
  claim every i, stroke in result {
    0 <= stroke.strand < globe.filaments.size
      and passes_all_on(result, i, globe.filaments[stroke.strand].lit_shell())
  }

  // Each filament shows exactly its own current on every shell that its light has reached.
  claim every strand, filament in globe.filaments {
    every shell in 0..=glass_shell {
      units_crossing(result, strand, shell)
        == if shell <= filament.lit_shell() { globe.units[strand] } else { 0 }
    }
  }

  var strokes = List<Stroke>()
  for strand, filament in globe.filaments {
    invariant units_leaving_center(strokes) == globe.units[..strand].sum()
    invariant every i, stroke in strokes {
      0 <= stroke.strand < strand
        and passes_all_on(strokes, i, globe.filaments[stroke.strand].lit_shell())
    }

    invariant every other, lit in globe.filaments {
      every shell in 0..=glass_shell {
        units_crossing(strokes, other, shell)
          == if other < strand and shell <= lit.lit_shell() { globe.units[other] } else { 0 }
      }
    }

    lamp = Lamp {
      surroundings: Surroundings { field: globe.field, strand, trails: filament.trails },
      front: filament.lit_shell(),
    }

    lamp.light(filament.path, none, globe.units[strand], edit strokes)
  }

  strokes
}

// Lights one filament, as far out as the shell `front`.
data Lamp { surroundings: Surroundings, front: Int }

// Adds a stroke for a branch that carries any current, and then shares that among its forks.
fn Lamp.light(self, branch: Branch, source: Int?, units: Units, edit strokes: List<Stroke>) {
  proved require branch.first_shell <= @front <= glass_shell
  proved require are_connected(strokes)
  proved require if source is some(i) { 0 <= i < strokes.size and units <= strokes[i].units }
  claim are_connected(strokes)
  claim strokes.size >= old strokes.size and identical(strokes[..old strokes.size], old strokes[..])
  claim units_leaving_center(strokes)
    == units_leaving_center(old strokes) + (if source is none { Int(units) } else { 0 })
  claim every i in 0..old strokes.size {
    units_fed_by(strokes, i)
      == units_fed_by(old strokes, i) + (if source == some(i) { Int(units) } else { 0 })
  }

  claim every i in old strokes.size..strokes.size {
    strokes[i].strand == @surroundings.strand and passes_all_on(strokes, i, @front)
  }

  claim every strand in 0..filament_count {
    every shell in 0..=glass_shell {
      is_lit = strand == @surroundings.strand and branch.first_shell <= shell <= @front
      units_crossing(strokes, strand, shell)
        == units_crossing(old strokes, strand, shell) + (if is_lit { Int(units) } else { 0 })
    }
  }

  if units == 0 { return }
  start = if source is some(i) { strokes[i].end() } else { center }
  points = branch.points.first_items(@front - branch.first_shell + 1).list()
  strand = @surroundings.strand
  strokes.push(Stroke { strand, source, start, points, first_shell: branch.first_shell, units })
  if branch.first_shell + branch.points.size > @front { return }

  parent = strokes.size - 1
  conductances = branch.forks.map(fork => @surroundings.conductance_from(branch.end(), fork))
  shares = share(units, conductances)
  spec with_parent = strokes
  for k, fork_units in shares {
    invariant strokes.size > parent and identical(strokes[..parent + 1], with_parent[..])
    invariant every i in 0..=parent {
      units_fed_by(strokes, i)
        == units_fed_by(with_parent, i) + (if i == parent { shares[..k].sum() } else { 0 })
    }

    invariant every i in parent + 1..strokes.size {
      strokes[i].strand == strand and passes_all_on(strokes, i, @front)
    }

    invariant every other in 0..filament_count {
      every shell in 0..=glass_shell {
        is_lit = other == strand and branch.first_shell + branch.points.size <= shell <= @front
        units_crossing(strokes, other, shell)
          == units_crossing(with_parent, other, shell)
            + (if is_lit { shares[..k].sum() } else { 0 })
      }
    }

    @light(branch.forks[k], parent, fork_units, edit strokes)
  }
}
