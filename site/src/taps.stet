// Lets a finger press the page's buttons while others are on the globe. A browser sends a click
// only for a finger that had the screen to itself.
import browser

// A finger that came down on a control, and hasn't slid since.
data Tap { control: HTMLElement, x: F64, y: F64, is_beside_a_hold: Bool = false }

// A finger may wobble this many pixels and still be a tap, as a lone one may.
const wobble = 15.0

// Each is under its finger's number.
var taps = Map<Int, Tap>()

task listen {
  document.on_touchstart(event => begin(event), passive: true)
  document.on_touchmove(event => drop_slides(event), passive: true)
  document.on_touchcancel(event => forget(event))
  document.on_touchend(event => finish(event))
}

fn begin(event: TouchEvent) {
  // The last finger with this number was never heard to lift, if what it touched was removed.
  forget(event)
  for touch in event.changed_touches {
    control = closest(touch, "button, label") else continue
    @taps[touch.identifier] = Tap { control, x: touch.client_x, y: touch.client_y }
  }

  if event.touches.any(touch => closest(touch, ".globe") is not none) {
    for _, edit tap in @taps { tap.is_beside_a_hold = true }
  }
}

fn closest(touch: Touch, selector: Str) -> HTMLElement? {
  (try (try touch.target.as<Element>()).closest(selector)).as<HTMLElement>()
}

fn drop_slides(event: TouchEvent) {
  for touch in event.changed_touches {
    tap = @taps.get(touch.identifier) else continue
    if (touch.client_x - tap.x).hypot(touch.client_y - tap.y) > wobble {
      _ = @taps.swap_remove(touch.identifier)
    }
  }
}

fn forget(event: TouchEvent) {
  for touch in event.changed_touches { _ = @taps.swap_remove(touch.identifier) }
}

fn finish(event: TouchEvent) {
  drop_slides(event)
  for touch in event.changed_touches {
    tap = @taps.swap_remove(touch.identifier) else continue
    if not tap.is_beside_a_hold { continue }

    // If some browser did send a click of its own, that would be a second press.
    event.prevent_default()
    press(tap.control)
  }
}

// A control that's disabled ignores this.
action press(control: HTMLElement) {
  overlap if running

  await control.click()
}
