// The globe, and all that its filaments feel: the glass, the gas and the storm.
import ./chance { Chance }
import ./gas { Altitude, thinness_at }
import ./globe { Globe }
import ./hands { Hands }
import ./pace { Pace }
import ./species { species_of }
import ./undo { Undo }
import ./watch { Watch, second }

pub var globe = Globe(Chance.seed())
pub var watch = Watch(Chance.seed())
pub var hands = Hands()
pub var altitude: Altitude = 72
pub var undo = Undo()

// The one that the guide shows as chosen.
pub live chosen_species = species_of(@hands.glass, @altitude)
pub live sprite = @watch.sprite()

pub fn set_altitude(km: Altitude) { @altitude = km }

// Only this file can write its vars, so the pointers and the guide change the glass through here.
pub fn change_hands(change: fn(edit Hands)) { change(edit @hands) }

pub fn peel_all() { @hands.replace_foil([]) }

pub fn toggle_watch() {
  @watch.toggle()
  @undo.after_switch(edit @watch)
}

pub fn call_stroke() { @watch.call() }

pub fn follow_pace(pace: Pace) {
  claim species_of(@hands.glass, @altitude) == species_of(old @hands.glass, old @altitude)

  @undo.after_pace(pace, edit @hands, edit @watch)
}

// These are the globe's own seconds, of which a frame in Still has none.
pub fn pass_time(seconds: F64) {
  if seconds == 0.0 { return }
  @hands.hold(seconds)
  @watch.pass(
    u32((seconds * F64(second)).round().to_int() else panic("a frame has no length")),
    @altitude,
    Clock.monotonic(),
  )

  // The storm's sprite takes over from the guide's species while it lasts.
  species = @sprite?.species else @chosen_species
  @globe.advance(@hands.glass.contacts(), thinness_at(@altitude), seconds, species: species)
}
