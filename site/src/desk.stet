// The page's state: the globe, and what has been done to it.
import ./chance { Chance }
import ./foil_notice
import ./frame { Spot }
import ./gas { Altitude, thinness_at }
import ./glass { Material }
import ./globe { Globe }
import ./hands { Hands, OutOfFoil }
import ./pace { Pace }
import ./species { species_of }
import ./undo { Undo }
import ./watch { Watch, second }

pub var globe = Globe(Chance.seed())
pub var watch = Watch(Chance.seed())
pub var hands = Hands()
pub var has_been_touched = false
pub var tool = Material.finger
pub var altitude: Altitude = 72

// The filaments flicker, so they start slowly for anyone who has asked for less motion.
pub var pace: Pace = if Window.matches_media("(prefers-reduced-motion: reduce)") {
  :slow
} else {
  :full
}

// The pace that time goes on at, if it has been stopped.
pub var moving_pace = @pace

var undo = Undo()

pub live species = species_of(@hands.glass, @altitude)
pub live sprite = @watch.sprite()

// A button that's let go in another tab or window is never reported.
task let_go_on_leaving {
  loop {
    await Window.wait_for(["blur"])
    @hands.cancel_all()
  }
}

pub fn set_altitude(km: Altitude) { @altitude = km }

pub fn change_hands(change: fn(edit Hands)) { change(edit @hands) }

pub fn set_pace(chosen: Pace) {
  claim species_of(@hands.glass, @altitude) == species_of(old @hands.glass, old @altitude)

  @pace = chosen
  if chosen != :still { @moving_pace = chosen }
  @undo.after_pace(chosen, edit @hands, edit @watch)
}

pub fn toggle_watch() {
  @watch.toggle()
  @undo.after_switch(edit @watch)
}

pub fn call_stroke() { @watch.call() }

pub fn choose_tool(material: Material) { @tool = material }

pub fn press(pointer: Int, at: Spot) {
  claim if old @tool == :finger {
    species_of(@hands.glass, @altitude) == species_of(old @hands.glass, old @altitude)
  }

  if at.is_on_globe() { @has_been_touched = true }
  @hands.press(@tool, pointer, at) catch OutOfFoil(_) { foil_notice.show() }
  @undo.after_press(edit @hands)
}

pub fn slide(pointer: Int, to: Spot) { @hands.slide(pointer, to) }

pub fn release(pointer: Int, at: Spot) { @hands.release(pointer, at) }

pub fn cancel(pointer: Int) { @hands.cancel(pointer) }

pub fn peel_all() { @hands.replace_foil([]) }

pub fn pass_time(elapsed: F64) {
  seconds = elapsed * @pace.rate
  if seconds == 0.0 { return }
  @hands.hold(seconds)
  @watch.pass(
    u32((seconds * F64(second)).round().to_int() else panic("a frame has no length")),
    @altitude,
    Clock.monotonic(),
  )

  // The storm's sprite takes over from the guide's shape while it lasts.
  shape = @sprite?.kind else @species
  @globe.advance(@hands.glass.contacts(), thinness_at(@altitude), seconds, shape: shape)
}
