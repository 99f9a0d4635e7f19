const left = Spot { x: -0.5, y: 0.0 }
const right = Spot { x: 0.5, y: 0.0 }
const beyond = Spot { x: 1.5, y: 0.0 }

fn tap_foil(edit hands: Hands, at: Spot) {
  hands.press(:foil, 1, at)
  hands.release(1, at)
}

// How far across each piece is, in tenths of the globe's radius.
fn foil_places(hands: Hands) -> List<Int> {
  hands.glass.foils.map(foil => (foil.at.x * 10.0).round().to_int_clamped())
}

test "a tap lays foil, and a second one peels it off, even with a wobble" {
  var hands = Hands()
  tap_foil(edit hands, left)
  tap_foil(edit hands, right)
  expect foil_places(hands) == [-5, 5]
  hands.press(:foil, 1, left)
  hands.slide(1, Spot { x: -0.48, y: 0.01 })
  hands.release(1, left)
  expect foil_places(hands) == [5]
}

test "foil that's dragged away and back stays on, and foil that's dragged off the globe goes" {
  var hands = Hands()
  tap_foil(edit hands, left)
  hands.press(:foil, 1, left)
  hands.slide(1, right)
  expect foil_places(hands) == [5]
  hands.slide(1, left)
  hands.release(1, left)
  expect foil_places(hands) == [-5]
  hands.press(:foil, 1, left)
  hands.slide(1, beyond)
  hands.release(1, beyond)
  expect foil_places(hands) == []
}

test "an interrupted tap peels nothing, and its pointer no longer drags the piece" {
  var hands = Hands()
  tap_foil(edit hands, left)
  hands.press(:foil, 1, left)
  hands.cancel(1)
  hands.slide(1, right)
  hands.release(1, right)
  expect foil_places(hands) == [-5]
}

test "a second pointer can't snatch a piece from the first" {
  var hands = Hands()
  hands.press(:foil, 1, left)
  hands.press(:foil, 2, left)
  hands.release(2, left)
  hands.slide(1, right)
  expect foil_places(hands) == [5]
}

test "a finger passes over foil without moving it" {
  var hands = Hands()
  tap_foil(edit hands, left)
  hands.press(:finger, 1, left)
  hands.slide(1, right)
  hands.release(1, right)
  expect foil_places(hands) == [-5] and hands.glass.fingers.is_empty()
}

type Pointer = Int where 1 <= it <= 3
type Place = Int where -3 <= it <= 3
type Gesture = press(Material, Place) | slide(Place) | release(Place) | cancel | peel_all

fn spot(place: Place) -> Spot { Spot { x: F64(place) * 0.4, y: 0.0 } }

test "however three pointers overlap, nothing is left held once they've all gone" (
  gestures: List<(Pointer, Gesture)>,
) {
  var hands = Hands()
  for (pointer, gesture) in gestures {
    match gesture {
      :press(tool, place) => hands.press(tool, pointer, spot(place)) catch OutOfFoil(_) {}
      :slide(place) => hands.slide(pointer, spot(place))
      :release(place) => hands.release(pointer, spot(place))
      :cancel => hands.cancel(pointer)
      :peel_all => hands.replace_foil([])
    }

    expect hands.glass.fingers.size + hands.carries.size <= 3
  }

  for pointer in 1..=3 { hands.release(pointer, left) }
  expect hands.glass.fingers.is_empty() and hands.carries.is_empty()
}
