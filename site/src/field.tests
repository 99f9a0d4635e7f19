import ./space { on_near_glass, up }

const east = on_near_glass(1.0, 0.0)
const finger = Contact { material: :finger, at: east, grip: 1.0 }
const foil = Contact { material: :foil, at: east }

test "a finger is the easiest place to land, then foil, then bare glass" {
  charges = List.filled(3, east)
  on_finger = Field { contacts: [finger], charges }.landing_resistance(0, east)
  on_foil = Field { contacts: [foil], charges }.landing_resistance(0, east)
  expect on_finger < on_foil < Field { charges }.landing_resistance(0, east)
}

test "a filament is repelled by the others' charge, and not by its own" {
  field = Field { charges: [east, up] }
  expect field.landing_resistance(0, east) + 0.5 < field.landing_resistance(1, east)
}

test "a crowd spoils foil, but a finger is still better than empty glass" {
  charges = List.filled(14, east)
  with_foil = Field { contacts: [foil], charges }
  expect with_foil.landing_resistance(0, east) > with_foil.landing_resistance(0, -east)
  with_finger = Field { contacts: [finger], charges }
  expect with_finger.landing_resistance(0, east) < with_finger.landing_resistance(0, -east)
}

test "a contact holds only the filaments that land beside it" {
  field = Field { contacts: [Contact { ..foil, at: up }, finger] }
  expect holder_of(field.contacts, on_near_glass(0.99, 0.1)) == finger
  expect holder_of(field.contacts, on_near_glass(0.7, 0.7)) is none
}

test "a full pinch brings any strand into the rope" (strand: u8, time: u16) {
  field = Field { time: F64(time) }
  for shell in 0..=glass_shell {
    pinched = field.pinch(finger, strand, on_shell(up, shell), shell, 1.0)
    expect distance(pinched, on_shell(east, shell)) < 0.15
  }
}
