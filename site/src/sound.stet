// The game's noises, which are all made on the spot.
import storage
import ./speaker { Noise, Speaker, Sweep }

live mute_setting = storage.slot("muted", false)
pub live is_muted = @mute_setting.value

const major_scale = [0, 2, 4, 5, 7, 9, 11]

pub fn toggle() { @mute_setting.set(not @is_muted) }

// This isn't left to toggle, since another tab can mute the page too.
task hush {
  run while @is_muted

  Speaker.hush()
}

pub fn drum(beat: Int) {
  tone(if beat % 2 == 0 { 140.0 } else { 210.0 }, 60.0, 0.12)
}

// Each breath is a note higher than the last.
pub fn breathe_in(breath: Int) {
  pitch = 262.0 * (F64(breath / 7 * 12 + major_scale[breath % 7]) / 12.0).exp2()
  hiss(500.0, 3000.0, 0.5, volume: 0.08)
  tone(pitch * 0.94, pitch, 0.7)
}

pub fn shrug() { tone(220.0, 200.0, 0.3) }

pub fn gasp() { tone(500.0, 1400.0, 0.5) }

pub fn groan() {
  for i, pitch in [233.0, 220.0, 208.0] { tone(pitch, pitch * 0.93, 0.6, delay: F64(i) * 0.28) }
}

pub fn ahem() {
  hiss(900.0, 500.0, 0.12, volume: 0.1)
  tone(190.0, 170.0, 0.12)
  tone(260.0, 200.0, 0.25, delay: 0.16)
}

pub fn mumble(word: Str) {
  hiss(1200.0, 400.0, 0.4, volume: 0.06)
  play(:speech(word, 0.3, 1.8))
}

pub fn blast(word: Str) {
  hiss(7000.0, 150.0, 2.6, volume: 0.45)
  tone(130.0, 30.0, 1.4)
  play(:speech(word, 1.0, 0.6))
  for i, pitch in [523.0, 659.0, 784.0, 1047.0] {
    tone(pitch, pitch, 0.9, delay: 1.5 + F64(i) * 0.13)
  }
}

fn tone(from: F64, to: F64, seconds: F64, delay: F64 = 0.0) {
  play(:tone(Sweep { from, to, seconds, volume: 0.22, delay }))
}

fn hiss(from: F64, to: F64, seconds: F64, volume: F64 = 0.1) {
  play(:hiss(Sweep { from, to, seconds, volume }))
}

fn play(noise: Noise) {
  if not @is_muted { Speaker.play(noise) }
}
