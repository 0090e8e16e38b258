// A note for each crab that lands in a new shell, so that a long chain climbs a scale.
import browser

pub var is_on = false

// A browser allows sound only after a click, so this is made when the sound is first turned on.
var audio: AudioContext? = none

pub fn toggle() {
  @is_on = not @is_on
  if @audio is none and window.supports("AudioContext") { @audio = AudioContext() }
  plink(0)
}

// The steps go up a pentatonic scale, from the A below middle C.
fn frequency(step: Int) -> F64 {
  semitones = 12 * (step / 5) + [0, 2, 4, 7, 9][step % 5]
  220.0 * (F64(semitones) / 12.0).exp2()
}

expect frequency(0) == 220.0 and frequency(5) == 440.0

pub fn plink(step: Int) {
  if not @is_on { return }
  context = @audio else return
  now = context.current_time
  tone = OscillatorNode(context, frequency: frequency(step + 3), type: :triangle)
  volume = GainNode(context)
  volume.gain.set_value_at_time(0.18, now)
  volume.gain.exponential_ramp_to_value_at_time(0.001, now + 0.7)
  tone.connect(volume)
  volume.connect(context.destination)
  tone.start(now)
  tone.stop(now + 0.7)
}
