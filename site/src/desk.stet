// The page's state: the globe, and what has been done to it.
import widgets/toasts
import ./chance { Chance }
import ./frame { Spot }
import ./gas { Altitude, thinness_at }
import ./glass { Glass, Material, most_foils }
import ./globe { Globe }
import ./hands { Hands, OutOfFoil }
import ./pace { Pace }
import ./shelf { Shelf }
import ./species { Species, has_guide_foil, species_of }
import ./tally { Tally }
import ./undo { Undo }
import ./watch { Watch, second }

pub var globe = Globe(Chance.seed())
pub var watch = Watch(Chance.seed())
pub var hands = Hands()
pub var has_been_touched = false
pub var tool = Material.finger
pub var altitude: Altitude = 72

// The filaments flicker, so they start slowly for anyone who has asked for less motion.
pub var pace: Pace = if Window.matches_media("(prefers-reduced-motion: reduce)") {
  :slow
} else {
  :full
}

// The pace that time goes on at, if it has been stopped.
pub var moving_pace = @pace

var undo = Undo()

// The player's own foil, and the gas that it had, when the guide last replaced them.
var own_glass = Glass()
var own_altitude: Altitude = @altitude

pub var tally = Tally.of(@globe, @hands.glass)

pub live species = species_of(@hands.glass, @altitude)
pub live sprite = @watch.sprite()

// The figures would be a blur if they changed at every frame.
task read_meter {
  loop {
    await sleep(200ms)
    @tally = tally_now()
  }
}

pub fn tally_now() -> Tally { Tally.of(@globe, @hands.glass, sprite: @sprite?.kind) }

// A button that's let go in another tab or window is never reported.
task let_go_on_leaving {
  loop {
    await Window.wait_for(["blur"])
    @hands.cancel_all()
  }
}

pub fn set_altitude(km: Altitude) { @altitude = km }

pub fn set_pace(chosen: Pace) {
  claim species_of(@hands.glass, @altitude) == species_of(old @hands.glass, old @altitude)

  @pace = chosen
  if chosen != :still { @moving_pace = chosen }
  @undo.after_pace(chosen, edit @hands, edit @watch)
}

pub fn toggle_watch() {
  @watch.toggle()
  @undo.after_switch(edit @watch)

  // The meter has just gained or lost a figure, and those that it shows have to add up.
  @tally = tally_now()
}

pub fn strike() {
  claim identical(@hands, old @hands) and @altitude == old @altitude and @pace == old @pace
  claim never uses Shelf
  claim if @pace == :still { identical(@watch, old @watch) } else { @watch.is_called }

  if @pace != :still { @watch.call() }
}

pub fn choose_tool(material: Material) { @tool = material }

pub fn press(pointer: Int, at: Spot) {
  claim if old @tool == :finger {
    species_of(@hands.glass, @altitude) == species_of(old @hands.glass, old @altitude)
  }

  if at.is_on_globe() { @has_been_touched = true }
  @hands.press(@tool, pointer, at) catch OutOfFoil(_) { say_out_of_foil() }
  @undo.after_press(edit @hands)
}

// One notice is enough, however often someone taps.
action say_out_of_foil() {
  skip if running

  toasts.show("That's all {most_foils} pieces of foil. Tap one to peel it off.", duration: 4s)
  await sleep(4s)
}

pub fn slide(pointer: Int, to: Spot) { @hands.slide(pointer, to) }

pub fn release(pointer: Int, at: Spot) { @hands.release(pointer, at) }

pub fn cancel(pointer: Int) { @hands.cancel(pointer) }

pub fn peel_all() { @hands.replace_foil([]) }

// Choosing the shape that's already chosen takes the guide's foil and gas away again.
pub fn coax(wanted: Species) {
  // The player's foil is kept, with the gas that it had, and the guide's never takes its place.
  claim if has_guide_foil(old @hands.glass) {
    identical(@own_glass, old @own_glass) and @own_altitude == old @own_altitude
  } else {
    identical(@own_glass, old @hands.glass) and @own_altitude == old @altitude
  }

  claim if species_of(old @hands.glass, old @altitude) == wanted {
    identical(@hands.glass.foils, @own_glass.foils) and @altitude == @own_altitude
  }

  if @species == wanted {
    @hands.bring_back_foil(@own_glass.foils)
    @altitude = @own_altitude
    return
  }

  if not has_guide_foil(@hands.glass) { (@own_glass, @own_altitude) = (@hands.glass, @altitude) }
  @hands.replace_foil(wanted.foil())
  @altitude = wanted.altitude
}

pub fn pass_time(elapsed: F64) {
  seconds = elapsed * @pace.rate
  if seconds == 0.0 { return }
  @hands.hold(seconds)
  @watch.pass(
    u32((seconds * F64(second)).round().to_int() else panic("a frame has no length")),
    @altitude,
    Clock.monotonic(),
  )

  // The storm's sprite takes over from the guide's shape while it lasts.
  shape = @sprite?.kind else @species
  @globe.advance(@hands.glass.contacts(), thinness_at(@altitude), seconds, shape: shape)
}
