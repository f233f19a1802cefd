// Every sound is made from sine waves and filtered noise, so there's nothing to download.
import browser
import random

pub type Synth {
  context: AudioContext,
  noise: AudioBuffer,
  wind_pitch: AudioParam,
  wind_volume: AudioParam,
}

pub fn Synth.new() -> Synth {
  context = AudioContext()
  noise = white_noise()
  source = AudioBufferSourceNode(context, buffer: noise, loop_value: true)
  filter = BiquadFilterNode(context, type: :bandpass, q: 2.5)
  volume = GainNode(context, gain: 0)
  source.connect(filter)
  filter.connect(volume)
  volume.connect(context.destination)
  source.start()
  Synth { context, noise, wind_pitch: filter.frequency, wind_volume: volume.gain }
}

fn white_noise() -> AudioBuffer {
  var rng = random.new(1)
  buffer = AudioBuffer(length: 88_200, sample_rate: 44_100)
  buffer.copy_to_channel(List.filled_by(buffer.length, _ => F32(rng.float() * 2.0 - 1.0)), 0)
  buffer
}

pub fn Synth.resume(self) {
  // If the browser refuses, the game goes on in silence.
  if @context.state != :running {
    _ = await @context.resume() catch _ {}
  }
}

pub fn Synth.blow(self, pitch: F64, volume: F64) {
  @wind_pitch.set_target_at_time(pitch, @context.current_time, 0.2)
  @wind_volume.set_target_at_time(volume, @context.current_time, 0.1)
}

// The overtone is out of tune in the way that a struck icicle's is.
pub fn Synth.chime(self, pitch: F64, delay: F64 = 0.0) {
  for (ratio, volume, seconds) in [(1.0, 0.13, 1.2), (2.76, 0.03, 0.4)] {
    tone = OscillatorNode(@context, frequency: pitch * ratio)
    @strike(tone, tone, volume, delay, seconds)
  }
}

pub fn Synth.crash(self, pitch: F64, volume: F64, seconds: F64) {
  source = AudioBufferSourceNode(@context, buffer: @noise)
  filter = BiquadFilterNode(@context, type: :bandpass, frequency: pitch)
  source.connect(filter)
  @strike(source, filter, volume, 0.0, seconds)
}

// Plays a sound that starts at once and dies away. `output` is the end of the source's chain.
fn Synth.strike(
  self,
  source: AudioScheduledSourceNode,
  output: AudioNode,
  volume: F64,
  delay: F64,
  seconds: F64,
) {
  start = @context.current_time + delay
  envelope = GainNode(@context, gain: 0)
  envelope.gain.set_value_at_time(volume, start)
  envelope.gain.exponential_ramp_to_value_at_time(0.001, start + seconds)
  output.connect(envelope)
  envelope.connect(@context.destination)
  source.start(start)
  source.stop(start + seconds)
}
