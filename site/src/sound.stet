// Small synthesized noises. They're off until the player asks for them.
import browser
import storage

pub type Noise = step | pop | gulp | fanfare

live setting = storage.slot("sound", false, shows_notice: false)
pub live has_failed = @setting.has_failed
pub live is_on = @setting.value

// A browser only allows sound after a click or a key, so this is made for the first noise.
var audio: AudioContext? = none

// Each note slides from one pitch to another, in hertz.
table notes_of(noise: Noise) -> List<(F64, F64)> {
  :step    => [(190.0, 150.0)]
  :pop     => [(320.0, 1100.0)]
  :gulp    => [(420.0, 110.0), (130.0, 260.0)]
  :fanfare => [(523.0, 523.0), (659.0, 659.0), (784.0, 784.0), (1047.0, 1047.0)]
}

const note_seconds = 0.12

pub fn toggle() {
  @setting.set(not @is_on)
  play(:pop)
}

pub fn play(noise: Noise) {
  if not @is_on { return }
  if @audio is none and window.supports("AudioContext") { @audio = AudioContext() }
  context = @audio else return
  for at, (from, to) in notes_of(noise) {
    slide(context, context.current_time + F64(at) * note_seconds, from, to)
  }
}

fn slide(context: AudioContext, start: F64, from: F64, to: F64) {
  end = start + note_seconds * 2.0
  tone = OscillatorNode(context, type: :triangle)
  tone.frequency.set_value_at_time(from, start)
  tone.frequency.exponential_ramp_to_value_at_time(to, start + note_seconds)
  volume = GainNode(context)
  volume.gain.set_value_at_time(0.25, start)
  volume.gain.exponential_ramp_to_value_at_time(0.005, end)
  tone.connect(volume)
  volume.connect(context.destination)
  tone.start(start)
  tone.stop(end)
}
