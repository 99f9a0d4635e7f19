// Which pace is chosen, and which one time goes on at after Still.
import ./desk
import ./pace { Pace }
import ./species { species_of }

// The filaments flicker, so they start slowly for anyone who has asked for less motion.
pub var pace: Pace = if Window.matches_media("(prefers-reduced-motion: reduce)") {
  :slow
} else {
  :live
}

// The pace that time goes on at, if it has been stopped.
var moving_pace = @pace

pub fn set_pace(chosen: Pace) {
  claim species_of(desk.hands.glass, desk.altitude)
    == species_of(old desk.hands.glass, old desk.altitude)

  @pace = chosen
  if chosen != :still { @moving_pace = chosen }
  desk.follow_pace(chosen)
}

pub fn toggle_slow() {
  set_pace(if @pace == :slow { :live } else { :slow })
}

pub fn toggle_still() {
  set_pace(if @pace == :still { @moving_pace } else { :still })
}
