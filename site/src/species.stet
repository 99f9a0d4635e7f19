// Shapes that are seen above real storms, and the foil and gas that coax the globe into each.
import ./frame { Spot }
import ./gas { Altitude }
import ./glass { Glass }

pub table Species | title: Str  | altitude: Altitude | fact: Str {
  jellyfish       | "Jellyfish" | 88                 | "The largest sprites have a bell up to 50 km wide, with tendrils hanging below."
  carrot          | "Carrot"    | 70                 | "A carrot sprite has a leafy red top, and tapers to a long root."
  angel           | "Angel"     | 78                 | "An angel sprite spreads two bright wings above a slender body."
  blue_jet        | "Blue jet"  | 40                 | "A blue jet is a sprite's cousin. It sprays up from the cloud top, through thicker air."
}

pub fn Species.foil(self) -> List<Spot> {
  bearings: List<F64> = match self {
    :jellyfish => [18.0, 54.0, 90.0, 126.0, 162.0, 252.0, 288.0]
    :carrot => [64.0, 90.0, 116.0, 270.0]
    :angel => [20.0, 46.0, 134.0, 160.0, 270.0]
    :blue_jet => [54.0, 78.0, 102.0, 126.0]
  }

  bearings.map(degrees => near_rim(degrees))
}

// The species that this foil and gas are set up for, if any.
pub fn species_of(glass: Glass, altitude: Altitude) -> Species? {
  places = glass.foils.map(foil => foil.at)
  Species.all.first_where(species => {
    species.altitude == altitude and species.foil().map(spot => spot.on_glass()) == places
  })
}

fn near_rim(degrees: F64) -> Spot {
  Spot { x: 0.92 * degrees.to_radians().cos(), y: 0.92 * degrees.to_radians().sin() }
}
