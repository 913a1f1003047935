// The game's noises, which are all made on the spot.
import browser
import random
import storage

live mute_setting = storage.slot("muted", false)
pub live is_muted = @mute_setting.value

// A browser allows sound only after a click or a key press, so this is made for the first noise.
var audio: AudioContext? = none

const major_scale = [0, 2, 4, 5, 7, 9, 11]

pub fn toggle() { @mute_setting.set(not @is_muted) }

pub fn drum(beat: Int) {
  tone(if beat % 2 == 0 { 140.0 } else { 210.0 }, 60.0, 0.12)
}

// Each breath is a note higher than the last.
pub fn breathe_in(breath: Int) {
  pitch = 262.0 * (F64(breath / 7 * 12 + major_scale[breath % 7]) / 12.0).exp2()
  hiss(500.0, 3000.0, 0.5, volume: 0.08)
  tone(pitch * 0.94, pitch, 0.7)
}

pub fn shrug() { tone(220.0, 200.0, 0.3) }

pub fn gasp() { tone(500.0, 1400.0, 0.5) }

pub fn groan() {
  for i, pitch in [233.0, 220.0, 208.0] { tone(pitch, pitch * 0.93, 0.6, delay: F64(i) * 0.28) }
}

pub fn ahem() {
  hiss(900.0, 500.0, 0.12, volume: 0.1)
  tone(190.0, 170.0, 0.12)
  tone(260.0, 200.0, 0.25, delay: 0.16)
}

pub fn mumble(word: Str) {
  hiss(1200.0, 400.0, 0.4, volume: 0.06)
  say(word, 0.3, 1.8)
}

pub fn blast(word: Str) {
  hiss(7000.0, 150.0, 2.6, volume: 0.45)
  tone(130.0, 30.0, 1.4)
  say(word, 1.0, 0.6)
  for i, pitch in [523.0, 659.0, 784.0, 1047.0] {
    tone(pitch, pitch, 0.9, delay: 1.5 + F64(i) * 0.13)
  }
}

fn speaker() -> AudioContext? {
  if @is_muted { return none }
  if @audio is none and window.supports("AudioContext") { @audio = AudioContext() }
  @audio
}

// A note that slides from one frequency to another.
fn tone(from: F64, to: F64, seconds: F64, delay: F64 = 0.0) {
  context = speaker() else return
  start = context.current_time + delay
  note = OscillatorNode(context, type: :triangle)
  slide(note.frequency, from, to, start, seconds)
  note.connect(fade_out(context, 0.22, start, seconds))
  note.start(start)
  note.stop(start + seconds)
}

// Rushing air, through a filter that slides from one frequency to another.
fn hiss(from: F64, to: F64, seconds: F64, volume: F64 = 0.1) {
  context = speaker() else return
  start = context.current_time
  air = AudioBufferSourceNode(context, buffer: white_noise(), loop_value: true)
  filter = BiquadFilterNode(context, type: :lowpass)
  slide(filter.frequency, from, to, start, seconds)
  air.connect(filter)
  filter.connect(fade_out(context, volume, start, seconds))
  air.start(start)
  air.stop(start + seconds)
}

fn white_noise() -> AudioBuffer {
  var rng = random.new(1)
  samples = List.filled_by(16_000, _ => F32(rng.float() * 2.0 - 1.0))
  buffer = AudioBuffer(length: samples.size, sample_rate: 22_050)
  buffer.copy_to_channel(samples, 0)
  buffer
}

fn fade_out(context: AudioContext, volume: F64, start: F64, seconds: F64) -> GainNode {
  fader = GainNode(context)
  slide(fader.gain, volume, 0.002, start, seconds)
  fader.connect(context.destination)
  fader
}

fn slide(setting: AudioParam, from: F64, to: F64, start: F64, seconds: F64) {
  setting.set_value_at_time(from, start)
  setting.exponential_ramp_to_value_at_time(to, start + seconds)
}

// If the browser has a voice, the letter really is heard.
fn say(word: Str, volume: F64, pitch: F64) {
  if @is_muted or not window.supports("SpeechSynthesisUtterance") { return }
  speech = SpeechSynthesisUtterance(word.lower_ascii())
  speech.lang = "en"
  speech.volume = volume
  speech.pitch = pitch
  window.speech_synthesis.speak(speech)
}
