// The shop's sounds, which are made on the spot from tones and filtered noise.
import browser
import random
import storage
import ./draw/cue { Happening }
import ./rules/game { Status }

live muted = storage.slot("muted", false)
pub live is_on = not @muted.value

// Each of these starts a sound. Pitches are in hertz, and times in seconds.
pub port Speaker {
  hiss(pitch: F64, seconds: F64, volume: F64)
  tune(pitches: [F64], delay: F64)
}

pub fn toggle() { @muted.set(@is_on) }

pub fn accompany(happening: Happening, status: Status) {
  claim if not old @is_on { Speaker.hiss never called and Speaker.tune never called }
  claim if old @is_on and happening is :turn | :cut(_) { Speaker.hiss called }

  if not @is_on { return }
  match happening {
    :taken_back | :cone_opened | :win_brought_back => return
    :turn => Speaker.hiss(5200.0, 0.7, 0.07)
    :cut(cut) => {
      Speaker.hiss(2300.0, 0.35, 0.2)
      Speaker.tune(if cut.verdict == :accepted { bell } else { thud }, 0.4)
    }
  }

  if status == :won { Speaker.tune(fanfare, 0.8) }
  if status == :burnt { Speaker.tune(lament, 0.2) }
}

// Each tune is a list of pitches, in hertz.
const bell: [F64] = [1318.5, 1760.0]
const thud: [F64] = [110.0]
const fanfare: [F64] = [587.3, 622.3, 740.0, 784.0, 880.0, 1174.7]
const lament: [F64] = [293.7, 277.2, 233.1, 146.8]

pub data WebAudio {}

pub WebAudio is Speaker {
  fn hiss(self, pitch: F64, seconds: F64, volume: F64) {
    if audio_context() is some(context) { start_hiss(context, pitch, seconds, volume) }
  }

  fn tune(self, pitches: [F64], delay: F64) {
    if audio_context() is some(context) { start_tune(context, pitches, delay) }
  }
}

// A browser allows sound only after a click or a key press, so this is made for the first step.
var audio: AudioContext? = none

fn audio_context() -> AudioContext? {
  if @audio is none and window.supports("AudioContext") { @audio = AudioContext() }
  @audio
}

fn start_tune(context: AudioContext, pitches: [F64], delay: F64) {
  for i, pitch in pitches {
    start = context.current_time + delay + 0.11 * F64(i)
    tone = OscillatorNode(context, frequency: pitch, type: :triangle)
    tone.connect(fading_output(context, start, 0.5, 0.14))
    tone.start(start)
    tone.stop(start + 0.5)
  }
}

fn start_hiss(context: AudioContext, pitch: F64, seconds: F64, volume: F64) {
  source = AudioBufferSourceNode(context, buffer: noise(context, seconds))
  band = BiquadFilterNode(context, frequency: pitch, type: :bandpass)
  source.connect(band)
  band.connect(fading_output(context, context.current_time, seconds, volume))
  source.start()
}

fn noise(context: AudioContext, seconds: F64) -> AudioBuffer {
  length = (context.sample_rate * seconds).to_int_clamped(1, 200_000)
  var rng = random.new(1)
  samples = List.filled_by(length, _ => F32(rng.float() * 2.0 - 1.0))
  buffer = AudioBuffer(length: length, sample_rate: context.sample_rate)
  buffer.copy_to_channel(Float32Array(samples), 0)
  buffer
}

fn fading_output(context: AudioContext, start: F64, seconds: F64, volume: F64) -> GainNode {
  output = GainNode(context)
  output.gain.set_value_at_time(volume, start)
  output.gain.exponential_ramp_to_value_at_time(0.001, start + seconds)
  output.connect(context.destination)
  output
}
