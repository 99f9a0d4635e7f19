// Turns presses, slides and releases into fingers and foil on the glass. Each pointer finishes the
// gesture that it began, even if the tool is changed meanwhile.
import ./frame { Spot }
import ./glass { Finger, Foils, Glass, Material }

// A piece of foil that a pointer has hold of. It's a tap until the pointer has moved, and a tap
// peels a piece off.
data Carry { pointer: Int, foil: Int, from: Spot, is_tap: Bool }

// `lifted` has the fingers that have come off since time last passed, which undo.stet goes by.
pub type Hands {
  pub readonly glass: Glass = Glass(),
  pub readonly lifted: List<Finger> = [],
  carries: List<Carry> = [],
}

pub type OutOfFoil {}

// A pointer may wobble this far and still be a tap.
const wobble = 0.04

pub fn Hands.new() -> Hands { Hands {} }

pub fn Hands.press(edit self, tool: Material, pointer: Int, at: Spot) fails OutOfFoil {
  @cancel(pointer)
  if not at.is_on_globe() { return }
  match tool {
    :finger => @glass.press(pointer, at.on_glass())
    :foil => @take_up_foil(pointer, at)
  }
}

// Takes hold of the piece that's at a spot, or else of a new one.
fn Hands.take_up_foil(edit self, pointer: Int, at: Spot) {
  if @glass.foil_near(at.on_glass()) is some(foil) {
    if @carries.any(carry => carry.foil == foil) { return }
    @carries.push(Carry { pointer, foil, from: at, is_tap: true })
  } else {
    foil = @glass.lay_foil(at.on_glass()) else fail OutOfFoil {}
    @carries.push(Carry { pointer, foil, from: at, is_tap: false })
  }
}

pub fn Hands.slide(edit self, pointer: Int, to: Spot) {
  @glass.slide_finger(pointer, to.on_glass())
  if edit @carries.first_where(carry => carry.pointer == pointer) is some(carry) {
    if (to.x - carry.from.x).hypot(to.y - carry.from.y) > wobble { carry.is_tap = false }
    if not carry.is_tap { @glass.slide_foil(carry.foil, to.on_glass()) }
  }
}

// Foil comes off if it was tapped, or if it's let go beyond the globe.
pub fn Hands.release(edit self, pointer: Int, at: Spot) {
  if @carries.first_where(carry => carry.pointer == pointer) is some(carry) {
    if carry.is_tap or not at.is_on_globe() { @glass.peel(carry.foil) }
  }

  @cancel(pointer)
}

// Ends a gesture that was interrupted. A finger lifts, and foil stays where it is.
pub fn Hands.cancel(edit self, pointer: Int) {
  claim every finger in @glass.fingers { finger.pointer != pointer }
  claim identical(@glass.foils, old @glass.foils)

  @lifted += @glass.fingers.filter(finger => finger.pointer == pointer)
  @glass.lift(pointer)
  @carries.retain(carry => carry.pointer != pointer)
}

// The same for every pointer.
pub fn Hands.cancel_all(edit self) {
  claim @glass.fingers.is_empty() and @carries.is_empty()
  claim identical(@glass.foils, old @glass.foils)

  @lifted += @glass.fingers
  @glass.set_fingers([])
  @carries.clear()
}

pub fn Hands.hold(edit self, seconds: F64) {
  @lifted.clear()
  @glass.hold(seconds)
}

// Swaps in other versions of what's on the glass, and leaves each pointer's gesture as it is.
pub fn Hands.rearrange(edit self, take fingers: List<Finger>, foils: Foils) {
  @glass.set_fingers(fingers)
  @glass.set_foils(foils)
}

// Takes off all the foil that's there, and lays a piece at each of these spots.
pub fn Hands.replace_foil(edit self, spots: [Spot]) {
  @glass.peel_all()
  for spot in spots { _ = @glass.lay_foil(spot.on_glass()) }
}

// Takes off all the foil that's there, and lays the very pieces that the glass had earlier.
pub fn Hands.bring_back_foil(edit self, earlier: Foils) { @glass.set_foils(earlier) }
