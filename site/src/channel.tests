import ./gas { thinness_at }
import ./glass { Glass }
import ./globe { Globe, filament_count }
import ./hands { Hands }
import ./path_helpers { points_of }
import ./space { on_near_glass }
import ./tally { Tally }

const frame = 0.05

fn run(edit globe: Globe, edit glass: Glass, species: Species, frames: Int) {
  for _ in 0..frames {
    glass.hold(frame)
    globe.advance(glass.contacts(), thinness_at(species.altitude), frame, species: species)
  }
}

fn guide_glass(species: Species) -> Glass {
  var hands = Hands()
  hands.replace_foil(species.foil())
  hands.glass
}

test "each shape has a channel for every filament, which goes outward with no leaps" {
  (species, strand) = (each(Species.all), each(0..filament_count))
  channel = channel_of(species, strand) else panic("it has no channel")
  for shell in 1..=glass_shell {
    expect channel.station(shell).at.length().is_near(radius_of(shell), 0.001)
    expect channel.stride(shell).length() < 0.25
  }
}

// The owner's words for each shape, as places that have to be lit or dark.
fn looks_like(species: Species, lit: [Point]) -> Bool {
  sides = [-1.0, 1.0]
  match species {
    // A wide bell with hanging tendrils.
    :jellyfish => sides.all(side => lit.any(at => side * at.x > 0.6 and 0.1 < at.y < 0.4))
      and lit.all(at => at.y < 0.88 and (at.y > -0.3 or at.x.abs() < 0.68))
      and [-0.5, -0.25, 0.0, 0.25, 0.5].all(x => {
        lit.any(at => (at.x - x).abs() < 0.15 and at.y < -0.55)
      })
    // A leafy top on one root.
    :carrot => [-0.45, -0.15, 0.15, 0.45].all(
      x => lit.any(at => (at.x - x).abs() < 0.15 and at.y > 0.6)
    )
      and lit.any(at => at.y < -0.8)
      and lit.all(at => at.y > 0.2 or at.x.abs() < 0.42 + 0.3 * at.y)
    // Two wings on a slender body.
    :angel => sides.all(side => lit.any(at => side * at.x > 0.7 and at.y > 0.2))
      and lit.any(at => at.y < -0.8)
      and lit.all(at => at.x.abs() < 0.18 or at.y > -0.25)
      and lit.all(at => at.x.abs() > 0.25 or at.y < 0.65)
    // A narrow upward spray.
    :blue_jet => lit.any(at => at.y > 0.8) and lit.all(at => at.x.abs() < 0.08 + 0.4 * at.y)
  }
}

// A path that has just snapped takes an instant to light up, so this goes by the whole of it.
fn likenesses(globe: Globe) -> List<Species> {
  lit = globe.filaments.flat_map(filament => points_of(filament.path))
  Species.all.filter(species => looks_like(species, lit))
}

test "within a second a shape looks like its kind and no other, and it stays so" {
  set_time_limit(120s)
  (species, has_foil, seed) = (each(Species.all), each(false, true), each(1..=2))
  var globe = Globe(seed), glass = if has_foil { guide_glass(species) } else { Glass() }
  expect likenesses(globe) == []
  run(edit globe, edit glass, species, 20)
  for _ in 0..40 {
    expect likenesses(globe) == [species]
    run(edit globe, edit glass, species, 10)
  }
}

test "the filaments in a shape go on drifting and snapping" {
  species = each(Species.all)
  var globe = Globe(1), glass = guide_glass(species), drifts = 0, snaps = 0
  run(edit globe, edit glass, species, 100)
  for _ in 0..100 {
    run(edit globe, edit glass, species, 1)
    drifts += globe.filaments.count(filament => filament.last_move == :drifted)
    snaps += globe.filaments.count(filament => filament.last_move == :snapped)
  }

  expect drifts > 700 and snaps >= 5
}

test "a held finger gathers all of a shape, which forms again when it lifts" {
  set_time_limit(120s)
  species = each(Species.all)
  at = each(on_near_glass(0.6, -0.4), on_near_glass(0.0, 0.0), on_near_glass(0.0, 0.9))
  var globe = Globe(1), glass = guide_glass(species)
  run(edit globe, edit glass, species, 20)
  glass.press(1, at)
  run(edit globe, edit glass, species, 60)
  expect Tally.of(globe, glass).units_to(:finger) == 360
  glass.lift(1)
  run(edit globe, edit glass, species, 30)
  expect likenesses(globe) == [species]
}
