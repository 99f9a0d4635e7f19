// still.tests and storm.tests try these rules on the page.
import ./frame { Spot }

const left = Spot { x: -0.5, y: 0.0 }
const right = Spot { x: 0.5, y: 0.0 }
const middle = Spot { x: 0.0, y: 0.0 }

fn hands_on(glass: Glass) -> Hands {
  var hands = Hands()
  hands.rearrange(glass.fingers, glass.foils)
  hands
}

// A glass with three pieces of foil, and two fingers that have been held for 1 s and 0.5 s.
fn busy_glass() -> Glass {
  var glass = Glass()
  for spot in [left, right, middle] { _ = glass.lay_foil(spot.on_glass()) }

  for pointer, spot in [left, right] {
    glass.press(pointer, spot.on_glass())
    glass.hold(0.5)
  }

  glass
}

type Pointer = Int where 0 <= it <= 1
type Place = Int where 0 <= it <= 2
type Move = slide_finger(Pointer, Place) | slide_foil(Place, Place)

fn make(edit glass: Glass, moves: [Move]) {
  places = [left, right, middle].map(spot => spot.on_glass())
  for move in moves {
    match move {
      :slide_finger(pointer, to) => glass.slide_finger(pointer, places[to])
      :slide_foil(piece, to) => glass.slide_foil(piece + 1, places[to])
    }
  }
}

test "there's no trace to erase if nothing came off, however things were slid about" (
  before: List<Move>,
  after: List<Move>,
) {
  var stopped = busy_glass()
  make(edit stopped, before)
  var glass = copy stopped
  make(edit glass, after)
  var hands = hands_on(glass)
  erase_traces(edit hands, stopped)
  expect hands.glass.contacts() == glass.contacts()
}

test "a finger gets its grip back where it was or where it came off, and is new anywhere else" {
  (spot, seconds_held) = each((left, 1.0), (middle, 1.0), (Spot { x: -0.49, y: 0.0 }, 0.0))
  var hands = hands_on(busy_glass())
  hands.slide(0, middle)
  if each(false, true) { hands.cancel(0) } else { hands.cancel_all() }
  hands.press(:finger, 0, spot)
  erase_traces(edit hands, busy_glass())
  expect hands.glass.fingers[0] == Finger { pointer: 0, at: spot.on_glass(), seconds_held }
}

test "a finger that has been off the glass for any time is new" {
  var hands = hands_on(busy_glass())
  hands.cancel(0)
  hands.hold(0.01)
  stopped = hands.glass
  hands.press(:finger, 0, left)
  erase_traces(edit hands, stopped)
  expect hands.glass.fingers[1] == Finger { pointer: 0, at: left.on_glass() }
}
