// The keyboard's shortcuts for the panel.
import widgets/shortcuts { Command }
import ./catcher
import ./desk
import ./gas { highest_km, lowest_km }
import ./pacing
import ./pointers
import ./sound
import ./storm

// A switch that repeated while its key was held would flutter, and might be left either way.
pub table Order | repeats: Bool {
  swap_tool     | false
  thin_gas      | true
  thicken_gas   | true
  slow          | false
  still         | false
  watch         | false
  strike        | false
  catch_sprite  | false
  sound         | false
  about         | false
}

pub const commands: List<Command<Order>> = [
  Command { id: Order.swap_tool, label: "Swap finger and foil", keys: "f" },
  Command { id: Order.thin_gas, label: "Thin the gas", keys: "]" },
  Command { id: Order.thicken_gas, label: "Let gas back in", keys: "[" },
  Command { id: Order.slow, label: "Slow motion", keys: "s" },
  Command { id: Order.still, label: "Stop time", keys: "p" },
  Command { id: Order.watch, label: "Storm watch", keys: "w" },
  Command { id: Order.strike, label: "Call down a stroke", keys: "l" },
  Command { id: Order.catch_sprite, label: "Catch the sprite", keys: "c" },
  Command { id: Order.sound, label: "Sound", keys: "m" },
  Command { id: Order.about, label: "How it works", keys: "?" },
]

const km_a_press = 5

pub var is_about_open = false
var listener = shortcuts.Listener()

pub fn hear(event: KeyEvent) {
  order = @listener.press(event, commands) else return
  if order.repeats or not event.repeat { obey(order) }
}

pub fn obey(order: Order) {
  match order {
    :swap_tool => pointers.choose_tool(if pointers.tool == :finger { :foil } else { :finger })
    :thin_gas => desk.set_altitude(min(desk.altitude + km_a_press, highest_km))
    :thicken_gas => desk.set_altitude(max(desk.altitude - km_a_press, lowest_km))
    :slow => pacing.toggle_slow()
    :still => pacing.toggle_still()
    :watch => storm.toggle_watch()
    :strike => storm.strike()
    :catch_sprite => catcher.catch_sprite()
    :sound => sound.toggle()
    :about => @is_about_open = not @is_about_open
  }
}
