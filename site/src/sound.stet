// The engine's rumble and a few notes. It's silent until the player turns it on.
import browser

data Speaker { context: AudioContext, rumble: GainNode, muffler: BiquadFilterNode }

pub var is_on = false

// A browser allows sound only after a click or a key press, so this is made when it's first wanted.
var speaker: Speaker? = none

pub fn toggle() {
  if @speaker is none and window.supports("AudioContext") { @speaker = new_speaker() }
  @is_on = not @is_on and @speaker is not none
}

fn new_speaker() -> Speaker {
  context = AudioContext()
  hiss = AudioBuffer(length: 44100, sample_rate: 22050)
  samples = List.filled_by(44100, _ => F32(Random.below(2001) - 1000) / 1000.0)
  hiss.copy_to_channel(Float32Array(samples), 0)

  source = AudioBufferSourceNode(context, buffer: hiss, loop_value: true)
  muffler = BiquadFilterNode(context, type: :lowpass, frequency: 300)
  rumble = GainNode(context, gain: 0)
  source.connect(muffler)
  muffler.connect(rumble)
  rumble.connect(context.destination)
  source.start()
  Speaker { context, rumble, muffler }
}

// `power` is from 0 to 1. The rumble fades unless this is called again, so a toy that's paused or
// hidden falls quiet by itself.
pub fn rumble(power: F64) {
  if not @is_on { return }
  output = @speaker else return
  now = output.context.current_time
  output.muffler.frequency.set_target_at_time(120.0 + 700.0 * power * power, now, 0.03)
  output.rumble.gain.cancel_scheduled_values(now)
  output.rumble.gain.set_target_at_time(0.7 * power, now, 0.03)
  output.rumble.gain.set_target_at_time(0, now + 0.15, 0.05)
}

pub fn tink() { note(990.0, 0.0, 0.15) }
pub fn clunk() { note(130.0, 0.0, 0.3) }

pub fn fanfare() {
  for index, pitch in [523.25, 659.25, 783.99, 1046.5] { note(pitch, 0.1 * F64(index), 0.6) }
}

fn note(pitch: F64, delay: F64, seconds: F64) {
  if not @is_on { return }
  context = @speaker?.context else return
  start = context.current_time + delay
  tone = OscillatorNode(context, frequency: pitch, type: :triangle)
  volume = GainNode(context)
  volume.gain.set_value_at_time(0.2, start)
  volume.gain.exponential_ramp_to_value_at_time(0.001, start + seconds)
  tone.connect(volume)
  volume.connect(context.destination)
  tone.start(start)
  tone.stop(start + seconds)
}
