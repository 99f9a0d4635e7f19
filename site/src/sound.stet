// The globe's sound: a hum that sharpens under a finger, and a crackle when a filament snaps.
import browser
import random
import ./current { supply }
import ./desk
import ./globe { Globe }
import ./pacing
import ./space { mix }
import ./tally { Tally }

// The hum is a buzz that's muffled by `tone`. The crackle is endless noise, let through in bursts.
data Speaker {
  context: AudioContext,
  buzz: OscillatorNode,
  tone: BiquadFilterNode,
  hum: GainNode,
  crackle: GainNode,
}

pub var is_on = false

// A browser allows sound only after a click or a key press, so this is made when it's first wanted.
var speaker: Speaker? = none

pub fn toggle() {
  if @speaker is none and window.supports("AudioContext") { @speaker = build_speaker() }
  @is_on = not @is_on
}

fn build_speaker() -> Speaker {
  context = AudioContext()
  buzz = OscillatorNode(context, type: :sawtooth)
  tone = BiquadFilterNode(context, type: :lowpass)
  hum = GainNode(context, gain: 0)
  buzz.connect(tone)
  tone.connect(hum)
  hum.connect(context.destination)
  buzz.start()

  noise = AudioBufferSourceNode(context, buffer: noise_buffer(context), loop_value: true)
  crackle = GainNode(context, gain: 0)
  noise.connect(crackle)
  crackle.connect(context.destination)
  noise.start()
  Speaker { context, buzz, tone, hum, crackle }
}

// Mostly silence, with sharp specks in it.
fn noise_buffer(context: AudioContext) -> AudioBuffer {
  var rng = random.new(1)
  samples = List.filled_by(20_000, _ => F32((2.0 * rng.float() - 1.0).powi(15)))
  buffer = context.create_buffer(1, samples.size, 22_050)
  buffer.copy_to_channel(Float32Array(samples), 0)
  buffer
}

// Makes the sound of one frame. It dies away unless another follows, so a globe that's still, muted
// or in a hidden tab falls silent by itself.
pub fn play_frame(globe: Globe) {
  claim Audio.play.calls.size == if old @is_on and old pacing.pace != :still { 1 } else { 0 }

  if not @is_on or pacing.pace == :still { return }
  gathered = F64(Tally.of(globe, desk.hands.glass).units_to(:finger)) / F64(supply)
  has_snapped = globe.filaments.any(filament => filament.last_move == :snapped)
  Audio.play(globe.field.thinness, gathered, has_snapped)
}

// Starts a frame's hum, and perhaps a crackle. It's a port so that a test can listen.
pub port Audio {
  play(thinness: F64, gathered: F64, is_crackling: Bool)
}

pub data BrowserAudio {}

pub BrowserAudio is Audio {
  fn play(self, thinness: F64, gathered: F64, is_crackling: Bool) {
    drive_speaker(thinness, gathered, is_crackling)
  }
}

fn drive_speaker(thinness: F64, gathered: F64, is_crackling: Bool) {
  Speaker { context, buzz, tone, hum, crackle } = @speaker else return
  now = context.current_time
  pitch = mix(74.0, 52.0, thinness) * mix(1.0, 1.5, gathered)
  buzz.frequency.set_target_at_time(pitch, now, 0.08)
  tone.frequency.set_target_at_time(mix(220.0, 1500.0, gathered), now, 0.08)
  swell(hum, mix(0.04, 0.09, gathered), now, 0.05, 0.2)
  if is_crackling { swell(crackle, 0.16, now, 0.002, 0.02) }
}

// Raises a volume to `level` over about `rise` seconds, and lets it fall after `length` seconds.
fn swell(volume: GainNode, level: F64, now: F64, rise: F64, length: F64) {
  volume.gain.cancel_scheduled_values(now)
  volume.gain.set_target_at_time(level, now, rise)
  volume.gain.set_target_at_time(0, now + length, length / 2.0)
}
