// The whole discharge: the filaments, and the current that they share.
import random { Rng }
import ./current { Conductance, share, supply }
import ./field { Field }
import ./filament { Filament }
import ./glass { Contact }
import ./growth { Grower, scatter }
import ./species { Species }

pub const filament_count = 14

// `units` has each filament's current, and `field` is what they felt when they last moved.
pub type Globe {
  pub readonly filaments: List<Filament>,
  pub readonly units: List<Int>,
  pub readonly field: Field,
  rng: Rng,
}
  claim @filaments.size == filament_count and @units.size == filament_count
  // The filaments always have the whole supply between them, and never more.
  claim @units.sum() == supply
  claim every units in @units { 0 <= units <= supply }

pub fn Globe.new(seed: Int) -> Globe {
  claim never panics except ["deep recursion"]
  claim terminates
  claim result.units == share(supply, conductances(result.filaments, result.field))

  var rng = random.new(seed), filaments = List<Filament>()
  field = Field {}
  for strand in 0..filament_count {
    path = Grower { field, strand, goal: none }.new_path(scatter(edit rng), edit rng)
    filaments.push(Filament(path))
  }

  Globe { units: share(supply, conductances(filaments, field)), filaments, field, rng }
}

// Lets a moment pass. This is the only code that changes a globe. `species` is the one whose
// shape the field is bent into, if any.
pub fn Globe.advance(
  edit self,
  contacts: [Contact],
  thinness: F64,
  seconds: F64,
  species: Species? = none,
) {
  // A panic here would stop the animation for good.
  claim never panics except ["deep recursion"]
  claim terminates

  // The claims below go by this field, so it has to be the one that the player has set up.
  claim identical(@field.contacts[..], contacts) and identical(@field.thinness, thinness)
  claim @field.species == species

  // A filament that has moved conducts better than it would if it had stayed.
  claim every strand, now in @filaments {
    before = (old @filaments)[strand].path
    identical(now.path, before)
      or now.conductance_of(now.path, @field, strand) > now.conductance_of(before, @field, strand)
  }

  // The current is shared by how well each one conducts now.
  claim @units == share(supply, conductances(@filaments, @field))

  // No filament is ever brighter than one that conducts better.
  claim every a, better in @filaments {
    every b, worse in @filaments {
      if better.conductance_of(better.path, @field, a)
          > worse.conductance_of(worse.path, @field, b) {
        @units[a] >= @units[b]
      }
    }
  }

  charges = @filaments.map(filament => filament.path.landing())
  @field = Field {
    contacts: contacts.list(),
    species,
    charges,
    thinness,
    time: @field.time + seconds,
  }

  for strand in 0..filament_count {
    @filaments[strand].warm_the_gas(@field, strand, seconds)
    @filaments[strand].seek(@field, strand, seconds, edit @rng)
  }

  @units = share(supply, conductances(@filaments, @field))
}

fn conductances(filaments: [Filament], field: Field) -> List<Conductance> {
  List.filled_by(filaments.size, strand => {
    filaments[strand].conductance_of(filaments[strand].path, field, strand)
  })
}
