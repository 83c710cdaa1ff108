// The shop's noises. None of them depends on a wheel's speed, so they give nothing away.
import browser
import storage

// Each noise is a chord, whose notes slide by the factor `bend` as it dies away.
pub table Noise | wave: OscillatorType | notes: List<F64>             | bend: F64 | seconds: F64 | volume: F64 {
  ratchet       | :triangle            | [900.0]                      | 0.4       | 0.04         | 0.08
  stamp         | :triangle            | [180.0, 270.0]               | 0.5       | 0.14         | 0.1
  squeal        | :sine                | [1500.0, 1530.0]             | 1.25      | 0.6          | 0.03
  groan         | :sawtooth            | [98.0, 103.0]                | 0.75      | 1.0          | 0.04
  clang         | :triangle            | [131.0, 317.0, 563.0, 941.0] | 0.97      | 1.4          | 0.07
  whistle       | :sine                | [440.0, 554.0, 659.0]        | 1.02      | 1.8          | 0.06
}

live muting = storage.slot("muted", false)
pub live is_muted = @muting.value

// A browser allows sound only after a click or a key press, so this is made for the first noise.
var audio: AudioContext? = none

pub fn toggle() { @muting.set(not @is_muted) }

pub fn play(noise: Noise) {
  if @is_muted { return }
  if @audio is none and window.supports("AudioContext") { @audio = AudioContext() }
  context = @audio else return
  (start, end) = (context.current_time, context.current_time + noise.seconds)
  volume = GainNode(context)
  volume.gain.set_value_at_time(0.0, start)
  volume.gain.linear_ramp_to_value_at_time(noise.volume, start + 0.005)
  volume.gain.exponential_ramp_to_value_at_time(0.0005, end)
  volume.connect(context.destination)
  for frequency in noise.notes {
    tone = OscillatorNode(context, type: noise.wave)
    tone.frequency.set_value_at_time(frequency, start)
    tone.frequency.linear_ramp_to_value_at_time(frequency * noise.bend, end)
    tone.connect(volume)
    tone.start(start)
    tone.stop(end)
  }
}
