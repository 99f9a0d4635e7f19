// The species of sprite that are seen above real storms, and the foil and gas that coax the globe
// into the shape of each. The page's words for a species are "kind" and "shape".
import ./frame { Spot }
import ./gas { Altitude }
import ./glass { Glass }

pub table Species | title: Str  | altitude: Altitude | fact: Str {
  jellyfish       | "Jellyfish" | 88                 | "The largest sprites have a bell up to 50 km wide, with tendrils hanging below."
  carrot          | "Carrot"    | 70                 | "A carrot sprite has a leafy red top, and tapers to a long root."
  angel           | "Angel"     | 78                 | "An angel sprite spreads two bright wings above a slender body."
  blue_jet        | "Blue jet"  | 40                 | "A blue jet is a sprite's cousin. It sprays up from the cloud top, through thicker air."
}

// The pieces lie where its channels end.
pub fn Species.foil(self) -> List<Spot> {
  match self {
    :jellyfish => [Spot { x: 0.0, y: 0.78 }] + near_rim([232.0, 247.0, 262.0, 278.0, 293.0, 308.0])
    :carrot => near_rim([62.0, 90.0, 118.0, 270.0])
    :angel => near_rim([26.0, 42.0, 138.0, 154.0, 270.0])
    :blue_jet => near_rim([69.0, 83.0, 97.0, 111.0])
  }
}

// The species that this foil and gas are set up for, if any.
pub fn species_of(glass: Glass, altitude: Altitude) -> Species? {
  Species.all.first_where(species => species.altitude == altitude and species.is_laid_on(glass))
}

// Whether the foil is just as the guide lays it for some species, whatever the gas.
pub fn has_guide_foil(glass: Glass) -> Bool {
  Species.all.any(species => species.is_laid_on(glass))
}

// Whether the glass has the pieces of this species and no others. They may be in any order, since
// Still can change that.
pub fn Species.is_laid_on(self, glass: Glass) -> Bool {
  places = @foil().map(spot => spot.on_glass())
  glass.foils.size == places.size and places.all(at => glass.foils.any(foil => foil.at == at))
}

fn near_rim(bearings: [F64]) -> List<Spot> {
  bearings.map(degrees => {
    Spot { x: 0.92 * degrees.to_radians().cos(), y: 0.92 * degrees.to_radians().sin() }
  })
}
