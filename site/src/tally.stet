// Counts where the current goes, for the meter.
import ./current { Units, supply }
import ./field { holder_of, holding_distance }
import ./glass { Contact, Glass }
import ./globe { Globe }
import ./space { Point, distance }

pub table Outlet | label: Str {
  finger         | "Fingers"
  foil           | "Foil"
  glass          | "Bare glass"
}

// One filament's current, and where it leaves the globe.
pub data Reading { units: Units, outlet: Outlet }

pub data Tally { readings: List<Reading> }

// This goes by the glass, and not by the globe's field, which is out of date while time is stopped.
pub fn Tally.of(globe: Globe, glass: Glass) -> Tally {
  claim result.readings.map(reading => Int(reading.units)) == globe.units
  claim every strand, reading in result.readings {
    end = globe.filaments[strand].path.landing()
    has_finger = any finger in glass.fingers { distance(finger.at, end) < holding_distance }
    has_foil = any foil in glass.foils { distance(foil.at, end) < holding_distance }
    reading.outlet == if has_finger { :finger } else if has_foil { :foil } else { :glass }
  }

  // No current goes to something that isn't there.
  claim if glass.fingers.is_empty() { result.units_to(:finger) == 0 }
  claim if glass.foils.is_empty() { result.units_to(:foil) == 0 }

  contacts = glass.contacts()
  readings = List.filled_by(globe.units.size, strand => {
    outlet = outlet_at(globe.filaments[strand].path.landing(), contacts)
    Reading { units: globe.units[strand], outlet }
  })

  Tally { readings }
}

fn outlet_at(landing: Point, contacts: [Contact]) -> Outlet {
  holder = holder_of(contacts, landing) else return :glass
  match holder.material {
    :finger => :finger
    :foil => :foil
  }
}

pub fn Tally.units_to(self, outlet: Outlet) -> Int { units_to(@readings, outlet) }

fn units_to(readings: [Reading], outlet: Outlet) -> Int {
  readings.sum(reading => if reading.outlet == outlet { Int(reading.units) } else { 0 })
}

// The meter's three figures account for the whole supply.
pub proof fn figures_add_up(globe: Globe, glass: Glass) {
  spec tally = Tally.of(globe, glass)
  claim tally.units_to(:finger) + tally.units_to(:foil) + tally.units_to(:glass) == supply

  outlets_cover(tally.readings)
}

proof fn outlets_cover(readings: [Reading]) {
  claim units_to(readings, :finger) + units_to(readings, :foil) + units_to(readings, :glass)
    == readings.map(reading => Int(reading.units)).sum()

  if readings.size > 0 { outlets_cover(readings[1..]) }
}
