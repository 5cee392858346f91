import browser
import storage
import ./tune { Note }

const c_hertz = 523.25
const ring_seconds = 1.4

live muted = storage.slot("muted", false)
pub live is_muted = @muted.value

// A browser allows sound only after a click or a key press, so this is made for the first note.
var audio: AudioContext? = none

pub fn toggle() { @muted.set(not @is_muted) }

pub fn play(notes: [Note]) {
  if @is_muted or notes.is_empty() { return }
  if @audio is none and window.supports("AudioContext") { @audio = AudioContext() }
  context = @audio else return
  for note in notes { pluck(context, note) }
}

fn pluck(context: AudioContext, note: Note) {
  start = context.current_time + note.start
  tone =
    OscillatorNode(context, frequency: c_hertz * (F64(note.pitch) / 12.0).exp2(), type: :triangle)
  volume = GainNode(context)
  volume.gain.set_value_at_time(0.08, start)
  volume.gain.exponential_ramp_to_value_at_time(0.001, start + ring_seconds)
  tone.connect(volume)
  volume.connect(context.destination)
  tone.start(start)
  tone.stop(start + ring_seconds)
}
