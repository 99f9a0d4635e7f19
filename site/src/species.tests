import random
import ./hands { Hands }
import ./undo { erase_traces }

test "each species fits in the foil that there is, and is told apart from the rest" {
  species = each(Species.all)
  var hands = Hands()
  hands.replace_foil(species.foil())
  expect hands.glass.foils.size == species.foil().size
  expect species_of(hands.glass, species.altitude) == species
  expect species_of(Glass(), species.altitude) is none
}

test "a shape is chosen by where its pieces lie, however they came to be there" (
  species: Species,
  earlier: Species,
  seed: Int,
) {
  var rng = random.new(seed), spots = species.foil(), hands = Hands()
  hands.replace_foil(earlier.foil())
  stopped = hands.glass
  rng.shuffle(edit spots)
  hands.replace_foil(spots)
  expect species_of(hands.glass, species.altitude) == species
  erase_traces(edit hands, stopped)
  expect species_of(hands.glass, species.altitude) == species and has_guide_foil(hands.glass)

  // Here a piece is peeled off, moved onto another, moved aside, or added.
  aside = Spot { x: spots[0].x + 0.001, y: spots[0].y }
  for changed in [
    spots[1..].list(),
    [spots[1]] + spots[1..],
    [aside] + spots[1..],
    [spots[0]] + spots,
  ] {
    hands.replace_foil(changed)
    expect species_of(hands.glass, species.altitude) is none and not has_guide_foil(hands.glass)
  }
}
