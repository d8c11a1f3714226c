// The page's sounds, which are off until they're asked for.
import browser
import storage
import ./paint/scene { walk_seconds }
import ./rules/color { Color }
import ./rules/street { Pair }

live wanted = storage.slot("sound", false)
pub live is_on = @wanted.value

// A browser allows sound only after a click or a key press, so this is made for the first note.
var audio: AudioContext? = none

// The three colors make a major chord.
table pitch(color: Color) -> F64 {
  :red    => 523.25
  :yellow => 659.26
  :blue   => 783.99
}

pub fn toggle() {
  @wanted.set(not @is_on)
  ring(pitch(:blue), 0.0, 0.12)
}

// Two footsteps, and then a note for each pair as it turns.
pub fn play_move(pairs: [Pair]) {
  for step in [0.0, walk_seconds / 2.0] { ring(140.0, step, 0.1, seconds: 0.09) }
  for index, pair in pairs {
    ring(pitch(pair.color), walk_seconds + 0.07 * F64(index), 0.1)
  }
}

pub fn play_win(color: Color) {
  for index, ratio in [1.0, 1.25, 1.5, 2.0] {
    ring(pitch(color) * ratio, 1.0 + 0.13 * F64(index), 0.09, seconds: 1.8)
  }
}

fn ring(frequency: F64, delay: F64, loudness: F64, seconds: F64 = 0.8) {
  if not @is_on { return }
  if @audio is none and window.supports("AudioContext") { @audio = AudioContext() }
  context = @audio else return
  start = context.current_time + delay
  tone = OscillatorNode(context, frequency: frequency)
  volume = GainNode(context, gain: 0.0)
  volume.gain.set_value_at_time(0.0, start)
  volume.gain.linear_ramp_to_value_at_time(loudness, start + 0.008)
  volume.gain.exponential_ramp_to_value_at_time(0.0005, start + seconds)
  tone.connect(volume)
  volume.connect(context.destination)
  tone.start(start)
  tone.stop(start + seconds)
}
