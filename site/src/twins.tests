// Runs a twin of the page's globe beside it, so that a test knows where every filament is. The
// page's Chance has to be FixedChance.
import test_tabs { BrowserTab, wait }
import ./gas { Altitude }
import ./glass { Glass }
import ./globe { Globe }
import ./helpers { fixed_seed, open_at_ten_frames, stripes }
import ./species { Species }

// A test that changes something on the page changes the same thing here. `rate` is how many of the
// globe's seconds pass in one of the clock's.
pub data Twins {
  tab: BrowserTab,
  globe: Globe = Globe(fixed_seed),
  glass: Glass = Glass(),
  km: Altitude = 72,
  species: Species? = none,
  rate: F64 = 1.0,
}

pub fn Twins.new(pixel_ratio: F64 = 1.0) -> Twins {
  Twins { tab: open_at_ten_frames(pixel_ratio: pixel_ratio) }
}

pub fn Twins.set_gas(edit self, km: Altitude) {
  @tab.type("Thin the gas", "{km}")
  @km = km
}

// Presses the guide's button for a species, whose gas should be `km`.
pub fn Twins.choose(edit self, species: Species, km: Altitude) {
  @tab.click(species.title)
  @glass.peel_all()
  for spot in species.foil() { _ = @glass.lay_foil(spot.on_glass()) }

  (@species, @km) = (species, km)
}

// Gives both globes this many frames, of which there are ten in a second.
pub fn Twins.run(edit self, frames: Int) {
  wait(100ms * frames)
  for _ in 0..frames { @step_twin() }
}

// The page counts a long frame as 50 ms.
pub fn Twins.step_twin(edit self) {
  seconds = 0.05 * @rate
  @glass.hold(seconds)
  @globe.advance(@glass.contacts(), F64(@km - 40) / 50.0, seconds, species: @species)
}

// Stops time, and checks after a while that each filament has the same current in both.
pub fn Twins.stop_and_compare(self, a_while: Duration) {
  @tab.click("Still")
  wait(a_while)
  expect stripes(@tab) == @globe.units
}
