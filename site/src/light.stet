// Works out which branches are lit, and how brightly. The page draws these and no others.
import ./conductance { Surroundings }
import ./current { Units, share, supply }
import ./globe { Globe }
import ./path { Branch }
import ./space { Point, center }

// A lit branch, which runs from `start` through each of its points. `source` is the position of the
// stroke that feeds it, or none if the center does.
pub data Stroke { source: Int?, start: Point, points: List<Point>, first_shell: Int, units: Units }
  where not points.is_empty()

pub fn Stroke.end(self) -> Point { @points[@points.size - 1] }

pub fn Stroke.last_shell(self) -> Int { @first_shell + @points.size - 1 }

// Each stroke begins at the center, or at the very end of an earlier one that's at least as bright.
// So from any of them, a chain of lit strokes leads back to the center.
spec fn are_connected(strokes: [Stroke]) -> Bool {
  every i, stroke in strokes {
    stroke.units > 0 and is_fed(stroke.source, stroke.start, stroke.units, strokes[..i])
  }
}

spec fn is_fed(source: Int?, start: Point, units: Int, earlier: [Stroke]) -> Bool {
  match source {
    none => identical(start, center)
    some(i) =>
      0 <= i < earlier.size and identical(start, earlier[i].end()) and units <= earlier[i].units
  }
}

spec fn units_leaving_center(strokes: [Stroke]) -> Int {
  strokes.sum(stroke => if stroke.source is none { Int(stroke.units) } else { 0 })
}

pub fn lit_strokes(globe: Globe) -> List<Stroke> {
  claim are_connected(result)
  claim units_leaving_center(result) == supply

  var strokes = List<Stroke>()
  for strand, filament in globe.filaments {
    invariant units_leaving_center(strokes) == globe.units[..strand].sum()

    lamp = Lamp {
      surroundings: Surroundings { field: globe.field, strand, trails: filament.trails },
      front: filament.front.to_int_clamped(0, 1000),
    }

    lamp.light(filament.path, none, globe.units[strand], edit strokes)
  }

  strokes
}

// Lights one filament, as far out as the shell `front`.
data Lamp { surroundings: Surroundings, front: Int }

// Adds a stroke for a branch that carries any current, and then shares that among its forks.
fn Lamp.light(self, branch: Branch, source: Int?, units: Units, edit strokes: List<Stroke>) {
  proved require are_connected(strokes)
  proved require if source is some(i) { 0 <= i < strokes.size and units <= strokes[i].units }
  claim are_connected(strokes)
  claim strokes.size >= old strokes.size and identical(strokes[..old strokes.size], old strokes[..])
  claim units_leaving_center(strokes)
    == units_leaving_center(old strokes) + (if source is none { Int(units) } else { 0 })

  if units == 0 { return }
  start = if source is some(i) { strokes[i].end() } else { center }
  points = branch.points.first_items(max(@front - branch.first_shell + 1, 1)).list()
  strokes.push(Stroke { source, start, points, first_shell: branch.first_shell, units })
  if branch.forks.is_empty() or branch.first_shell + branch.points.size > @front { return }

  parent = strokes.size - 1
  conductances = branch.forks.map(fork => @surroundings.conductance_from(branch.end(), fork))
  for i, fork_units in share(units, conductances) {
    @light(branch.forks[i], parent, fork_units, edit strokes)
  }
}
