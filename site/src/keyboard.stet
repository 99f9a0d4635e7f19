// Lets the keyboard touch the globe. The arrow keys steer a pointer of its own, and Space presses
// it.
import ./frame { Spot }
import ./pointers

// The browser's own pointers are numbered from 0.
const pointer = -100

const radii_a_second = 1.1

// An arrow moves the cursor this far at once, since it may be let go before the next frame. That's
// more than a tap may wobble, so a nudge drags foil and doesn't peel it.
const nudge = 0.05

var cursor = Spot { x: 0.55, y: 0.45 }
var held_arrows = Set<Text>()
var is_in_use = false

// The cursor stays hidden from people who use a mouse, though a click gives the globe the focus
// too.
pub live visible_cursor = if @is_in_use { some(@cursor) } else { none }

pub fn key_down(event: KeyEvent) {
  if event.ctrl or event.alt or event.meta { return }
  match event.key {
    "ArrowLeft" | "ArrowRight" | "ArrowUp" | "ArrowDown" => {
      @held_arrows.add(event.key)
      if not event.repeat { move_cursor(Set.of([event.key]), nudge) }
    }
    " " => if not event.repeat { pointers.press(pointer, @cursor) }
    else => return
  }

  event.prevent_default()
  @is_in_use = true
}

pub fn key_up(event: KeyEvent) {
  @held_arrows.swap_remove(event.key)
  if event.key == " " { pointers.release(pointer, @cursor) }
}

// The ring is the globe's only sign of the focus, so it shows whenever the browser would show one.
pub fn take_focus(is_by_keys: Bool) { @is_in_use = is_by_keys }

// A key that's let go after the focus has left is never reported, so this lets go of them all.
pub fn let_go() {
  @held_arrows = Set<Text>()
  @is_in_use = false
  pointers.cancel(pointer)
}

pub fn steer(seconds: F64) {
  if not @held_arrows.is_empty() { move_cursor(@held_arrows, radii_a_second * seconds) }
}

fn move_cursor(arrows: Set<Text>, stride: F64) {
  x = @cursor.x + stride * axis(arrows, "ArrowLeft", "ArrowRight")
  y = @cursor.y + stride * axis(arrows, "ArrowDown", "ArrowUp")
  at = Spot { x, y }.on_glass()
  @cursor = Spot { x: at.x, y: at.y }
  pointers.slide(pointer, @cursor)
}

fn axis(arrows: Set<Text>, backward: Str, forward: Str) -> F64 {
  (if arrows.has(forward) { 1.0 } else { 0.0 }) - (if arrows.has(backward) { 1.0 } else { 0.0 })
}
