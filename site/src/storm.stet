// What the storm's two controls do: the watch's switch, and Strike.
import ./desk
import ./meter
import ./pacing
import ./shelf { Shelf }

pub fn toggle_watch() {
  desk.toggle_watch()

  // The meter has just gained or lost a figure, and those that it shows have to add up.
  meter.update()
}

pub fn strike() {
  claim identical(desk.hands, old desk.hands)
    and desk.altitude == old desk.altitude
    and pacing.pace == old pacing.pace
  claim never uses Shelf
  claim if pacing.pace == :still {
    identical(desk.watch, old desk.watch)
  } else {
    desk.watch.is_called
  }

  if pacing.pace != :still { desk.call_stroke() }
}
