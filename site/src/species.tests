import ./hands { Hands }

test "each species fits in the foil that there is, and is told apart from the rest" {
  species = each(Species.all)
  var hands = Hands()
  hands.replace_foil(species.foil())
  expect hands.glass.foils.size == species.foil().size
  expect species_of(hands.glass, species.altitude) == species
  expect species_of(Glass(), species.altitude) is none
}
