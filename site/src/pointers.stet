// What the mouse, the fingers and the keyboard's cursor do to the glass, and with which tool.
import ./desk
import ./foil_notice
import ./frame { Spot }
import ./glass { Material }
import ./hands { OutOfFoil }
import ./species { species_of }

pub var tool = Material.finger
pub var has_touched_globe = false

pub fn choose_tool(material: Material) { @tool = material }

pub fn press(pointer: Int, at: Spot) {
  claim if old @tool == :finger {
    species_of(desk.hands.glass, desk.altitude)
      == species_of(old desk.hands.glass, old desk.altitude)
  }

  if at.is_on_globe() { @has_touched_globe = true }
  desk.change_hands(hands => {
    hands.press(@tool, pointer, at) catch OutOfFoil(_) { foil_notice.show() }
    desk.undo.after_press(edit hands)
  })
}

pub fn slide(pointer: Int, to: Spot) { desk.change_hands(hands => hands.slide(pointer, to)) }

pub fn release(pointer: Int, at: Spot) { desk.change_hands(hands => hands.release(pointer, at)) }

pub fn cancel(pointer: Int) { desk.change_hands(hands => hands.cancel(pointer)) }

// A button that's let go in another tab or window is never reported.
task let_go_on_leaving {
  loop {
    await Window.wait_for(["blur"])
    desk.change_hands(hands => hands.cancel_all())
  }
}
