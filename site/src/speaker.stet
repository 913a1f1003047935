// The browser's sound. It's behind a port, so that a test can listen.
import browser
import random

// A slide from one frequency to another.
pub data Sweep { from: F64, to: F64, seconds: F64, volume: F64, delay: F64 = 0.0 }

pub type Noise =
  | tone(Sweep)
  | hiss(Sweep)  // This is rushing air, through a filter.
  | speech(word: Text, volume: F64, pitch: F64)

pub port Speaker {
  play(noise: Noise)

  // Cuts off every noise so far, even one that hasn't begun.
  hush()
}

pub data BrowserSpeaker {}

pub BrowserSpeaker is Speaker {
  fn play(self, noise: Noise) {
    match noise {
      :tone(sweep) => tone(sweep)
      :hiss(sweep) => hiss(sweep)
      :speech(word, volume, pitch) => say(word, volume, pitch)
    }
  }

  fn hush(self) {
    unplug_mixer()
    if has_voice() { window.speech_synthesis.cancel() }
  }
}

// A browser allows sound only after a click or a key press, so this is made for the first noise.
var audio: AudioContext? = none

// Every tone and hiss goes through this, so unplugging it cuts them all off.
var mixer: GainNode? = none

fn open_audio() -> AudioContext? {
  if @audio is none and window.supports("AudioContext") { @audio = AudioContext() }
  @audio
}

fn open_mixer(context: AudioContext) -> GainNode {
  if @mixer is some(open) { return open }
  node = GainNode(context)
  node.connect(context.destination)
  @mixer = node
  node
}

fn unplug_mixer() {
  if @mixer.take() is some(node) { node.disconnect() }
}

fn tone(sweep: Sweep) {
  context = open_audio() else return
  start = context.current_time + sweep.delay
  note = OscillatorNode(context, type: :triangle)
  slide(note.frequency, sweep.from, sweep.to, start, sweep.seconds)
  note.connect(fade_out(context, sweep.volume, start, sweep.seconds))
  note.start(start)
  note.stop(start + sweep.seconds)
}

fn hiss(sweep: Sweep) {
  context = open_audio() else return
  start = context.current_time + sweep.delay
  air = AudioBufferSourceNode(context, buffer: white_noise(), loop_value: true)
  filter = BiquadFilterNode(context, type: :lowpass)
  slide(filter.frequency, sweep.from, sweep.to, start, sweep.seconds)
  air.connect(filter)
  filter.connect(fade_out(context, sweep.volume, start, sweep.seconds))
  air.start(start)
  air.stop(start + sweep.seconds)
}

fn white_noise() -> AudioBuffer {
  var rng = random.new(1)
  samples = List.filled_by(16_000, _ => F32(rng.float() * 2.0 - 1.0))
  buffer = AudioBuffer(length: samples.size, sample_rate: 22_050)
  buffer.copy_to_channel(samples, 0)
  buffer
}

fn fade_out(context: AudioContext, volume: F64, start: F64, seconds: F64) -> GainNode {
  fader = GainNode(context)
  slide(fader.gain, volume, 0.002, start, seconds)
  fader.connect(open_mixer(context))
  fader
}

fn slide(setting: AudioParam, from: F64, to: F64, start: F64, seconds: F64) {
  setting.set_value_at_time(from, start)
  setting.exponential_ramp_to_value_at_time(to, start + seconds)
}

fn has_voice() -> Bool { window.supports("SpeechSynthesisUtterance") }

// If the browser has a voice, the letter really is heard.
fn say(word: Str, volume: F64, pitch: F64) {
  if not has_voice() { return }
  speech = SpeechSynthesisUtterance(word.lower_ascii())
  speech.lang = "en"
  speech.volume = volume
  speech.pitch = pitch
  window.speech_synthesis.speak(speech)
}
