// Still's undo: a change that's undone before time goes on makes no difference to what the
// filaments do next.
//
// Most changes need no help, since the filaments feel only how things stand when time next passes.
// Three would leave a trace, and this file deals with each:
// - A finger that's lifted and put back would have lost its grip.
// - A finger or a piece of foil that's put back would come last in the order, which a filament's
//   random choices go by.
// - A watch that's turned off and on would have lost its sprite, any call, and its wait so far.
import ./gas { Altitude }
import ./glass { Finger, Foil, Glass }
import ./hands { Hands }
import ./pace { Pace }
import ./species { Species, species_of }
import ./watch { Watch }

// `stopped` is the glass as it was when time stopped, and is none while time runs.
pub type Undo { stopped: Glass? = none }

pub fn Undo.new() -> Undo { Undo {} }

// A finger that's put back gets its grip at once, since it may be slid elsewhere before time goes
// on.
pub fn Undo.after_press(self, edit hands: Hands) {
  if @stopped is some(stopped) { erase_traces(edit hands, stopped) }
}

// In Still, a watch that's turned off keeps all that it had, in case it's turned on again.
pub fn Undo.after_switch(self, edit watch: Watch) {
  if @stopped is none { watch.reset_if_off() }
}

pub fn Undo.after_pace(edit self, pace: Pace, edit hands: Hands, edit watch: Watch) {
  claim every km: Altitude {
    species_of(hands.glass, km) == species_of(old hands.glass, km)
  }

  // Since the last press, something may have been slid back into place, or laid there by the guide.
  if @stopped is some(stopped) { erase_traces(edit hands, stopped) }

  if pace != :still {
    // From here on it's too late to undo anything, so a watch that's off is off for good.
    @stopped = none
    watch.reset_if_off()
  } else if @stopped is none {
    @stopped = hands.glass
  }
}

// Treats what has been put back since time stopped as if it had never come off.
pub fn erase_traces(edit hands: Hands, stopped: Glass) {
  // This never changes which of the guide's species is chosen.
  claim every km: Altitude {
    species_of(hands.glass, km) == species_of(old hands.glass, km)
  }

  fingers = with_earlier_grips(hands.glass.fingers, stopped.fingers + hands.lifted)
  hands.rearrange(
    fingers_in_earlier_order(fingers, stopped.fingers),
    foils_in_earlier_order(hands.glass.foils, stopped.foils),
  )

  // The same pieces are there in another order, and a species is told by its pieces alone.
  proof permutation_has_same_items(hands.glass.foils, old hands.glass.foils)
  prove every species: Species {
    species.is_laid_on(hands.glass) == species.is_laid_on(old hands.glass)
  }
}

// A new finger that's exactly where an earlier one was, or where it came off, has that one's grip.
fn with_earlier_grips(take fingers: List<Finger>, earlier: [Finger]) -> List<Finger> {
  for edit finger in fingers {
    if finger.seconds_held > 0.0 { continue }
    here = earlier.filter(other => other.at == finger.at)
    finger.seconds_held = here.map(other => other.seconds_held).max() else continue
  }

  fingers
}

// Each takes the turn that it had, or else that of the one that was in its place. The rest go last.
fn fingers_in_earlier_order(fingers: [Finger], earlier: [Finger]) -> List<Finger> {
  fingers.sorted_by(finger => {
    earlier.find_where(other => other.pointer == finger.pointer)
      else earlier.find_where(other => other.at == finger.at)
      else earlier.size
  })
}

// The same for foil.
fn foils_in_earlier_order(foils: [Foil], earlier: [Foil]) -> List<Foil> {
  claim is_permutation(result, foils)

  foils.sorted_by(foil => {
    earlier.find_where(other => other.id == foil.id)
      else earlier.find_where(other => other.at == foil.at)
      else earlier.size
  })
}
