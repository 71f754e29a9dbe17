// The mill's noises. A wheel sounds lighter while it's only taking up play, as a real one feels.
import browser
import ./rules/mill { Mill, Move }

table Noise     | pitch: F64 | final_pitch: F64 | seconds: F64 | loudness: F64 {
  loose_wheel   | 1900.0     | 1500.0           | 0.02         | 0.04
  driving_wheel | 380.0      | 220.0            | 0.04         | 0.10
  mallet        | 190.0      | 55.0             | 0.16         | 0.50
  probe         | 1320.0     | 1320.0           | 0.30         | 0.12
  drill         | 620.0      | 340.0            | 0.70         | 0.20
}

var audio: AudioContext? = none

// A browser allows sound only after a click, a key press or a lifted finger. Noises from before
// then would wait, and all play at once.
fn is_allowed() -> Bool {
  navigator = window.navigator
  not navigator.supports("userActivation") or navigator.user_activation.has_been_active
}

fn noise_of(move: Move, before: Mill, after: Mill) -> Noise? {
  if before.probe_press() is none and after.probe_press() is not none { return :probe }
  match move {
    _ if before == after => none
    :crank(_, _) if before.pose().spindle == after.pose().spindle => :loose_wheel
    :crank(_, _) => :driving_wheel
    :tap(_) => :mallet
    :drill => :drill
    else => none
  }
}

pub fn play(move: Move, before: Mill, after: Mill) {
  noise = noise_of(move, before, after) else return
  if not is_allowed() { return }
  if @audio is none and window.supports("AudioContext") { @audio = AudioContext() }
  context = @audio else return
  start = context.current_time
  end = start + noise.seconds
  tone = OscillatorNode(context, type: :triangle)
  tone.frequency.set_value_at_time(noise.pitch, start)
  tone.frequency.exponential_ramp_to_value_at_time(noise.final_pitch, end)
  volume = GainNode(context)
  volume.gain.set_value_at_time(noise.loudness, start)
  volume.gain.exponential_ramp_to_value_at_time(0.001, end)
  tone.connect(volume)
  volume.connect(context.destination)
  tone.start(start)
  tone.stop(end)
}
