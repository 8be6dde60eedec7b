// Short tunes in the manner of the amadinda, a Ugandan xylophone with five even steps to an octave.
import browser
import storage

pub table Tune | steps: List<Int> {
  served       | [3, 5, 7]
  wasted       | [2, 0, -2]
  undone       | [-3]
  feast        | [3, 5, 7, 5, 8, 7, 5, 7, 10]
}

const base_hertz = 330.0
const seconds_a_note = 0.11
const ring_seconds = 0.35

live muted = storage.slot("muted", false)
pub live is_on = not @muted.value

// A browser allows sound only after a click or a key press, so this is made for the first tune.
var audio: AudioContext? = none

pub fn toggle() { @muted.set(@is_on) }

pub fn save_if_unsaved() {
  if @muted.has_failed { @muted.set(@muted.value) }
}

pub fn play(tune: Tune) {
  if not @is_on { return }
  if @audio is none and window.supports("AudioContext") { @audio = AudioContext() }
  context = @audio else return
  for beat, step in tune.steps {
    frequency = base_hertz * 2.0.pow(F64(step) / 5.0)
    strike(context, frequency, context.current_time + F64(beat) * seconds_a_note)
  }
}

fn strike(context: AudioContext, frequency: F64, time: F64) {
  tone = OscillatorNode(context, frequency: frequency, type: :triangle)
  volume = GainNode(context)
  volume.gain.set_value_at_time(0.15, time)
  volume.gain.exponential_ramp_to_value_at_time(0.001, time + ring_seconds)
  tone.connect(volume)
  volume.connect(context.destination)
  tone.start(time)
  tone.stop(time + ring_seconds)
}
