import ./space { distance, on_near_glass }

const left = on_near_glass(-0.5, 0.0)
const right = on_near_glass(0.5, 0.0)

test "fingers come, move and go by their pointers" {
  var glass = Glass()
  glass.press(1, left)
  glass.press(2, left)
  glass.slide_finger(2, right)
  glass.slide_finger(3, right)
  expect glass.fingers.map(finger => finger.at) == [left, right]
  glass.lift(1)
  expect glass.fingers.map(finger => finger.pointer) == [2]
}

test "a pointer that's pressed twice is still one finger" {
  var glass = Glass()
  glass.press(1, left)
  glass.press(1, right)
  expect glass.fingers == [Finger { pointer: 1, at: right }]
}

test "only a held finger reaches the far side of the globe" {
  var glass = Glass()
  glass.press(1, left)
  expect glass.contacts()[0].reach() < 1.0
  glass.hold(seconds_to_gather)
  expect glass.contacts()[0].reach() > distance(left, -left)
}

test "the foil runs out, and a piece that's peeled off can be laid again" {
  var glass = Glass()
  for id in 1..=8 { expect glass.lay_foil(left) == id }
  expect glass.lay_foil(right) is none
  glass.peel(3)
  expect glass.lay_foil(right) == 9
  expect glass.foils.map(foil => foil.id) == [1, 2, 4, 5, 6, 7, 8, 9]
}

test "the nearest piece is picked up, and only from close by" {
  var glass = Glass()
  _ = glass.lay_foil(left)
  _ = glass.lay_foil(on_near_glass(-0.4, 0.0))
  expect glass.foil_near(on_near_glass(-0.46, 0.0)) == 1
  expect glass.foil_near(on_near_glass(-0.44, 0.0)) == 2
  expect glass.foil_near(right) is none
}
