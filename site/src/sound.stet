// The sound of first crack.
import browser

// A browser allows sound only after a click, so this is made when it's first turned on.
var audio: AudioContext? = none
pub var is_on = false

// More pops than this in one frame would only be louder.
const most_pops = 3

pub fn toggle() {
  if @audio is none and window.supports("AudioContext") { @audio = AudioContext() }
  @is_on = not @is_on
}

pub fn crackle(pops: Int) {
  if not @is_on { return }
  context = @audio else return
  for _ in 0..min(pops, most_pops) { pop(context) }
}

// A pop is a tone that drops and dies within a few hundredths of a second.
fn pop(context: AudioContext) {
  start = context.current_time + F64(Random.below(16)) / 1000.0
  tone = OscillatorNode(context, type: :triangle)
  tone.frequency.set_value_at_time(F64(1400 + Random.below(2200)), start)
  tone.frequency.exponential_ramp_to_value_at_time(300.0, start + 0.02)
  volume = GainNode(context)
  volume.gain.set_value_at_time(F64(4 + Random.below(14)) / 100.0, start)
  volume.gain.exponential_ramp_to_value_at_time(0.001, start + 0.025)
  tone.connect(volume)
  volume.connect(context.destination)
  tone.start(start)
  tone.stop(start + 0.03)
}
