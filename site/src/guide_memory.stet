// What a press of the guide does, and its memory of the player's own layout.
import ./desk
import ./gas { Altitude }
import ./glass { Foils }
import ./species { Species, has_guide_foil, species_of }

data Layout { foils: Foils, altitude: Altitude }

// The player's own foil, and the gas that it had, when the guide last replaced them.
var own_layout = Layout { foils: [], altitude: desk.altitude }

// Choosing the species that's already chosen takes the guide's foil and gas away again.
pub fn coax(wanted: Species) {
  // The player's foil is kept, with the gas that it had, and the guide's never takes its place.
  claim if has_guide_foil(old desk.hands.glass) {
    identical(@own_layout, old @own_layout)
  } else {
    identical(@own_layout.foils, old desk.hands.glass.foils)
      and @own_layout.altitude == old desk.altitude
  }

  claim if species_of(old desk.hands.glass, old desk.altitude) == wanted {
    identical(desk.hands.glass.foils, @own_layout.foils) and desk.altitude == @own_layout.altitude
  }

  if desk.chosen_species == wanted {
    desk.change_hands(hands => hands.bring_back_foil(@own_layout.foils))
    desk.set_altitude(@own_layout.altitude)
    return
  }

  if not has_guide_foil(desk.hands.glass) {
    @own_layout = Layout { foils: desk.hands.glass.foils, altitude: desk.altitude }
  }

  desk.change_hands(hands => hands.replace_foil(wanted.foil()))
  desk.set_altitude(wanted.altitude)
}
