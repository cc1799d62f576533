// A few soft notes, so that a keeper who's looking at one crayfish hears what happens to another.
import browser
import ./rules/event { Event }
import ./saves

const seconds_between_notes = 0.11
const seconds_ringing = 0.5

pub live is_on = saves.is_sound_on

// A browser allows sound only after a click or a key press, so this is made for the first note.
var audio: AudioContext? = none

pub fn toggle() { saves.set_sound(not @is_on) }

// Each note is in semitones above middle C.
table tune_for(event: Event) -> List<Int> {
  :ate(_)               => [-5]
  :molted(_, _, :roomy) => [0, 4, 7, 12]
  :molted(_, _, _)      => [9, 3, 9, 3]
  :pinched(_, _)        => [-6, -13]
  :hardened(_)          => [7, 12]
  :grew_up(_)           => [4, 7, 12, 16, 19]
  :shell_displayed(_)   => [19, 24]
  else                  => []
}

pub fn announce(event: Event) {
  tune = tune_for(event)
  if tune.is_empty() or not @is_on { return }
  if @audio is none and window.supports("AudioContext") { @audio = AudioContext() }
  context = @audio else return
  for i, note in tune {
    ring(context, note, context.current_time + seconds_between_notes * F64(i))
  }
}

fn ring(context: AudioContext, note: Int, start: F64) {
  tone = OscillatorNode(context, frequency: 261.63 * (F64(note) / 12.0).exp2(), type: :sine)
  volume = GainNode(context)
  volume.gain.set_value_at_time(0.0, start)
  volume.gain.linear_ramp_to_value_at_time(0.08, start + 0.012)
  volume.gain.exponential_ramp_to_value_at_time(0.001, start + seconds_ringing)
  tone.connect(volume)
  volume.connect(context.destination)
  tone.start(start)
  tone.stop(start + seconds_ringing)
}
