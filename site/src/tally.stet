// Counts where the current goes, for the meter.
import ./current { Units, supply }
import ./globe { Globe }

pub table Outlet | label: Str {
  finger         | "Fingers"
  foil           | "Foil"
  glass          | "Bare glass"
}

// One filament's current, and where it leaves the globe.
pub data Reading { units: Units, outlet: Outlet }

pub data Tally { readings: List<Reading> }

pub fn Tally.of(globe: Globe) -> Tally {
  claim result.readings.map(reading => Int(reading.units)) == globe.units

  readings = List.filled_by(globe.units.size, strand => {
    Reading { units: globe.units[strand], outlet: outlet_of(globe, strand) }
  })

  Tally { readings }
}

fn outlet_of(globe: Globe, strand: Int) -> Outlet {
  holder = globe.field.holder_of(globe.filaments[strand].path.landing()) else return :glass
  match holder.material {
    :finger => :finger
    :foil => :foil
  }
}

pub fn Tally.units_to(self, outlet: Outlet) -> Int { units_to(@readings, outlet) }

fn units_to(readings: [Reading], outlet: Outlet) -> Int {
  readings.sum(reading => if reading.outlet == outlet { Int(reading.units) } else { 0 })
}

// The meter's three figures account for the whole supply.
pub proof fn figures_add_up(globe: Globe) {
  spec tally = Tally.of(globe)
  claim tally.units_to(:finger) + tally.units_to(:foil) + tally.units_to(:glass) == supply

  outlets_cover(tally.readings)
}

proof fn outlets_cover(readings: [Reading]) {
  claim units_to(readings, :finger) + units_to(readings, :foil) + units_to(readings, :glass)
    == readings.map(reading => Int(reading.units)).sum()

  if readings.size > 0 { outlets_cover(readings[1..]) }
}
