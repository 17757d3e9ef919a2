// The game's few sounds, which are all made of plain tones.
import browser
import storage
import ./rules/vehicle { Kind }

live muted = storage.slot("muted", false)
pub live is_on = not @muted.value

// A browser allows sound only after a click or a key press, so this is made for the first tone.
var audio: AudioContext? = none

pub fn toggle() { @muted.set(@is_on) }

pub fn cone() { tone(:triangle, 170.0, 0.1, volume: 0.25) }
pub fn order() { tone(:triangle, 520.0, 0.08) }

pub fn dry() {
  tone(:sine, 784.0, 0.3)
  tone(:sine, 1175.0, 0.5, delay: 0.09)
}

pub fn horn(kind: Kind) {
  match kind {
    :bicycle => for delay in [0.0, 0.14] { tone(:sine, 2300.0, 0.4, volume: 0.05, delay: delay) }
    :car => for pitch in [400.0, 500.0] { tone(:square, pitch, 0.6, volume: 0.03) }
    :bus => for pitch in [180.0, 225.0] { tone(:sawtooth, pitch, 0.9, volume: 0.05) }
  }
}

fn tone(wave: OscillatorType, frequency: F64, seconds: F64, volume: F64 = 0.1, delay: F64 = 0.0) {
  if not @is_on { return }
  if @audio is none and window.supports("AudioContext") { @audio = AudioContext() }
  context = @audio else return
  start = context.current_time + delay
  source = OscillatorNode(context, frequency: frequency, type: wave)
  fade = GainNode(context)
  fade.gain.set_value_at_time(volume, start)
  fade.gain.exponential_ramp_to_value_at_time(0.001, start + seconds)
  source.connect(fade)
  fade.connect(context.destination)
  source.start(start)
  source.stop(start + seconds)
}
