// What lies on the outside of the glass: fingers, and bits of foil.
import ./space { Point }

pub const most_foils = 8
pub const foil_radius = 0.1

// A finger that's been held for this long draws every filament in the globe.
pub const seconds_to_gather = 1.5

pub type Material = finger | foil

// Something on the glass, as a filament feels it. Only a finger has any `grip`.
pub data Contact { material: Material, at: Point, grip: F64 = 0.0 }

pub data Finger { pointer: Int, at: Point, seconds_held: F64 = 0.0 }
pub data Foil { id: Int, at: Point }

pub type Foils = List<Foil> where it.size <= most_foils

pub type Glass {
  pub readonly fingers: List<Finger> = [],
  pub readonly foils: List<Foil> = [],
  foils_laid: Int = 0,
}
  claim @foils.size <= most_foils

pub fn Glass.new() -> Glass { Glass {} }

// A pointer is one finger, so pressing it again only moves that finger.
pub fn Glass.press(edit self, pointer: Int, at: Point) {
  @lift(pointer)
  @fingers.push(Finger { pointer, at })
}

pub fn Glass.slide_finger(edit self, pointer: Int, to: Point) {
  if edit @fingers.first_where(finger => finger.pointer == pointer) is some(finger) {
    finger.at = to
  }
}

pub fn Glass.lift(edit self, pointer: Int) { @fingers.retain(finger => finger.pointer != pointer) }

pub fn Glass.set_fingers(edit self, take fingers: List<Finger>) { @fingers = fingers }

pub fn Glass.hold(edit self, seconds: F64) {
  for edit finger in @fingers { finger.seconds_held += seconds }
}

// Returns the new piece's id, or none if the foil has run out.
pub fn Glass.lay_foil(edit self, at: Point) -> Int? {
  claim (result is none) == (old @foils.size == most_foils)

  if @foils.size == most_foils { return none }
  @foils_laid += 1
  @foils.push(Foil { id: @foils_laid, at })
  @foils_laid
}

pub fn Glass.slide_foil(edit self, id: Int, to: Point) {
  if edit @foils.first_where(foil => foil.id == id) is some(foil) { foil.at = to }
}

pub fn Glass.peel(edit self, id: Int) { @foils.retain(foil => foil.id != id) }

pub fn Glass.peel_all(edit self) { @foils.clear() }

// These have to be pieces that this glass has had, so that no id is used twice.
pub fn Glass.set_foils(edit self, foils: Foils) {
  claim identical(self, Glass { ..old self, foils })

  @foils = foils
}

// The piece that the viewer sees nearest to a point, if one is close enough to pick up.
pub fn Glass.foil_near(self, at: Point) -> Int? {
  nearest = try @foils.min_by(foil => gap_on_screen(foil.at, at))
  if gap_on_screen(nearest.at, at) <= foil_radius * 1.2 { nearest.id } else { none }
}

fn gap_on_screen(a: Point, b: Point) -> F64 { (a.x - b.x).hypot(a.y - b.y) }

pub fn Glass.contacts(self) -> List<Contact> {
  @fingers.map(finger => Contact { material: :finger, at: finger.at, grip: finger.grip() })
    + @foils.map(foil => Contact { material: :foil, at: foil.at })
}

// How firmly a finger is down, from 0 when it arrives to 1 once it's been held.
pub fn Finger.grip(self) -> F64 { min(@seconds_held / seconds_to_gather, 1.0) }

// A contact draws the filaments that land within this distance. No two points of the glass are
// more than 2 apart, so a full grip reaches all of it.
pub fn Contact.reach(self) -> F64 { 0.9 + 1.2 * @grip }
