// Counts where the current goes, for the meter.
import ./channel { channel_of }
import ./current { Units, supply }
import ./field { holder_of, holding_distance }
import ./glass { Contact, Glass }
import ./globe { Globe }
import ./path { Branch }
import ./space { distance }
import ./species { Species }

pub table Outlet | label: Str {
  finger         | "Fingers"
  foil           | "Foil"
  storm          | "Storm"
  glass          | "Bare glass"
}

// One filament's current, and where it leaves the globe.
pub data Reading { units: Units, outlet: Outlet }

pub data Tally { readings: List<Reading> }

// This goes by the glass and the storm's sprite, and not by the globe's field, which is out of date
// while time is stopped.
pub fn Tally.of(globe: Globe, glass: Glass, storm_species: Species? = none) -> Tally {
  claim result.readings.map(reading => Int(reading.units)) == globe.units
  claim every strand, reading in result.readings {
    end = globe.filaments[strand].path.landing()
    has_finger = any finger in glass.fingers { distance(finger.at, end) < holding_distance }
    has_foil = any foil in glass.foils { distance(foil.at, end) < holding_distance }
    is_held = is_held_by(storm_species, strand, globe.filaments[strand].path)
    reading.outlet
      == if has_finger {
        :finger
      } else if is_held {
        :storm
      } else if has_foil {
        :foil
      } else {
        :glass
      }
  }

  // No current goes to something that isn't there.
  claim if glass.fingers.is_empty() { result.units_to(:finger) == 0 }
  claim if glass.foils.is_empty() { result.units_to(:foil) == 0 }
  claim if storm_species is none { result.units_to(:storm) == 0 }

  contacts = glass.contacts()
  readings = List.filled_by(globe.units.size, strand => {
    outlet = outlet_of(globe.filaments[strand].path, strand, contacts, storm_species)
    Reading { units: globe.units[strand], outlet }
  })

  Tally { readings }
}

fn outlet_of(path: Branch, strand: Int, contacts: [Contact], storm_species: Species?) -> Outlet {
  match holder_of(contacts, path.landing())?.material {
    some(:finger) => :finger
    _ if is_held_by(storm_species, strand, path) => :storm
    some(:foil) => :foil
    none => :glass
  }
}

fn is_held_by(storm_species: Species?, strand: Int, path: Branch) -> Bool {
  species = storm_species else return false
  channel_of(species, strand)?.holds(path) else false
}

pub fn Tally.units_to(self, outlet: Outlet) -> Int { units_to(@readings, outlet) }

fn units_to(readings: [Reading], outlet: Outlet) -> Int {
  readings.sum(reading => if reading.outlet == outlet { Int(reading.units) } else { 0 })
}

// The meter's four figures account for the whole supply.
pub proof fn figures_add_up(globe: Globe, glass: Glass, storm_species: Species?) {
  spec tally = Tally.of(globe, glass, storm_species: storm_species)
  claim tally.units_to(:finger)
      + tally.units_to(:foil)
      + tally.units_to(:storm)
      + tally.units_to(:glass)
    == supply

  outlets_cover(tally.readings)
}

proof fn outlets_cover(readings: [Reading]) {
  claim units_to(readings, :finger)
      + units_to(readings, :foil)
      + units_to(readings, :storm)
      + units_to(readings, :glass)
    == readings.map(reading => Int(reading.units)).sum()

  if readings.size > 0 { outlets_cover(readings[1..]) }
}
