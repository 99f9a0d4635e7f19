const left = on_near_glass(-0.5, 0.0)
const right = on_near_glass(0.5, 0.0)
const middle = on_near_glass(0.0, 0.0)

test "fingers come, move and go by their pointers" {
  var glass = Glass()
  glass.press(1, left)
  glass.press(2, left)
  glass.slide_finger(2, right)
  glass.slide_finger(3, right)
  expect glass.fingers.map(finger => finger.at) == [left, right]
  glass.lift(1)
  expect glass.fingers.map(finger => finger.pointer) == [2]
}

test "a pointer that's pressed twice is still one finger" {
  var glass = Glass()
  glass.press(1, left)
  glass.press(1, right)
  expect glass.fingers == [Finger { pointer: 1, at: right }]
}

test "only a held finger reaches the far side of the globe" {
  var glass = Glass()
  glass.press(1, left)
  expect glass.contacts()[0].reach() < 1.0
  glass.hold(seconds_to_gather)
  expect glass.contacts()[0].reach() > distance(left, -left)
}

test "the foil runs out, and a piece that's peeled off can be laid again" {
  var glass = Glass()
  for id in 1..=8 { expect glass.lay_foil(left) == id }
  expect glass.lay_foil(right) is none
  glass.peel(3)
  expect glass.lay_foil(right) == 9
  expect glass.foils.map(foil => foil.id) == [1, 2, 4, 5, 6, 7, 8, 9]
}

test "the nearest piece is picked up, and only from close by" {
  var glass = Glass()
  _ = glass.lay_foil(left)
  _ = glass.lay_foil(on_near_glass(-0.4, 0.0))
  expect glass.foil_near(on_near_glass(-0.46, 0.0)) == 1
  expect glass.foil_near(on_near_glass(-0.44, 0.0)) == 2
  expect glass.foil_near(right) is none
}

// A glass with three pieces of foil, and two fingers that have been held for 1 s and 0.5 s.
fn busy_glass() -> Glass {
  var glass = Glass()
  for at in [left, right, middle] { _ = glass.lay_foil(at) }

  for pointer, at in [left, right] {
    glass.press(pointer, at)
    glass.hold(0.5)
  }

  glass
}

type Pointer = Int where 0 <= it <= 1
type Place = Int where 0 <= it <= 2
type Move = slide_finger(Pointer, Place) | slide_foil(Place, Place)

fn Glass.make(edit self, moves: [Move]) {
  places = [left, right, middle]
  for move in moves {
    match move {
      :slide_finger(pointer, to) => @slide_finger(pointer, places[to])
      :slide_foil(piece, to) => @slide_foil(piece + 1, places[to])
    }
  }
}

test "restoring changes nothing if nothing came off, however things were slid about" (
  before: List<Move>,
  after: List<Move>,
) {
  var stopped = busy_glass()
  stopped.make(before)
  var glass = copy stopped
  glass.make(after)
  expected = glass.contacts()
  glass.restore(stopped)
  expect glass.contacts() == expected
}

test "a finger gets its grip back where it was or where it came off, and is new anywhere else" {
  (at, seconds_held) = each((left, 1.0), (middle, 1.0), (on_near_glass(-0.49, 0.0), 0.0))
  var glass = busy_glass()
  glass.slide_finger(0, middle)
  if each(false, true) { glass.lift(0) } else { glass.lift_all() }
  glass.press(0, at)
  glass.restore(busy_glass())
  expect glass.fingers[0] == Finger { pointer: 0, at, seconds_held }
}

test "a finger that has been off the glass for any time is new" {
  var glass = busy_glass()
  glass.lift(0)
  glass.hold(0.01)
  stopped = glass
  glass.press(0, left)
  glass.restore(stopped)
  expect glass.fingers[1] == Finger { pointer: 0, at: left }
}
