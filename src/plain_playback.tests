// The plain version of playback: a whole sound at once, a tone at a time, in whole numbers. It
// follows the same rules for retuning and the handover, so a change to those is made here too.
import math { pi }
import ./oscillator { Mode }
import ./plain_oscillator
import ./plain_tone { plain_amplitude }
import ./retuning { Cents, TooLong }
import ./sound { Sound }
import ./tone { Tone }
import ./wav { Length, Recording, Sample, full_scale }

const sinc_crossings = 16.0

pub fn play(sound: Sound) -> Recording {
  Recording { rate: sound.rate, samples: mix(sound, sound.length).map(level => clip(level)) }
}

// Plays the sound faster or slower, like tape, which keeps the attack and the tones in phase where
// they meet.
pub fn retune(sound: Sound, cents: Cents) -> Recording {
  if cents == 0 { return play(sound) }
  speed = (F64(cents) / 1200.0).exp2()
  length = scaled(sound.length, speed)
  untuned = mix(sound, sound.length)
  var start = scaled(handover(sound, untuned, speed), speed), levels = List.filled(length, 0)
  heard = untuned.map(level => clip(level))
  resample(heard, speed, edit levels[..start])
  if loudest_end(sound, speed) > 1.3 * F64(levels.map(level => level.abs()).max() else 0) {
    start = length
    resample(heard, speed, edit levels)
  }

  delay = F64(start) * speed - F64(sound.tones_start())
  for tone in sound.tones {
    add(edit levels[start..], wave_at(tone, speed, delay, length - start))
  }

  Recording { rate: sound.rate, samples: levels.map(level => clip(level)) }
}

fn scaled(length: Length, speed: F64) -> Length {
  (F64(length) / speed).ceil().to_int(0, wav.max_length) else fail TooLong {}
}

// Oscillators take over once the sinc is clear of the attack, of all that clips, and of each tone
// that has yet to beat twice against the highest pitch that's kept.
fn handover(sound: Sound, untuned: [Int], speed: F64) -> Length {
  var end = Int(sound.tones_start())
  for tone in sound.tones {
    two_beats = 4.0 * pi / (tone.mode().exponent.im - pi / max(speed, 1.0)).abs()
    end = max(end, sound.tones_start() + two_beats.ceil().to_int_clamped(0, tone.life()))
  }

  for n, level in untuned {
    if level != clip(level) { end = max(end, n + 1) }
  }

  (F64(end) + sinc_crossings * stretch_of(speed)).ceil().to_int_clamped(0, sound.length)
}

// The most that the tones which are kept could add up to, once the sinc reaches the sound's end.
fn loudest_end(sound: Sound, speed: F64) -> F64 {
  ringing = F64(sound.length - sound.tones_start())
  time = max(ringing - (sinc_crossings * stretch_of(speed)).ceil(), 0.0)
  sound.tones
    .filter(tone => tone.mode().exponent.im * speed < pi and time < F64(tone.life()))
    .sum(tone => plain_amplitude(tone, time))
}

// Speeding up widens the sinc, which filters out what would alias.
fn stretch_of(speed: F64) -> F64 {
  if speed > 1.0 { 1.02 * speed } else { 1.0 }
}

fn resample(source: [Sample], speed: F64, edit levels: [Int]) {
  stretch = stretch_of(speed)
  reach = sinc_crossings * stretch
  for n in 0..levels.size {
    center = F64(n) * speed
    var level = 0.0
    from = (center - reach).ceil().to_int_clamped(0, source.size)
    for k in from..(center + reach).ceil().to_int_clamped(0, source.size) {
      level += F64(source[k]) * windowed_sinc((F64(k) - center) / stretch)
    }

    levels[n] = (level / stretch).round().to_int() else panic("a sum of samples is finite")
  }
}

// The window is Blackman's.
fn windowed_sinc(x: F64) -> F64 {
  if x == 0.0 { return 1.0 }
  angle = pi * x / sinc_crossings
  (pi * x).sin() / (pi * x) * (0.42 + 0.5 * angle.cos() + 0.08 * (2.0 * angle).cos())
}

// Returns the sound's first samples, at its original tuning.
fn mix(sound: Sound, length: Size) -> List<Int> {
  require length >= sound.tones_start()

  var levels = List.filled(length, 0)
  for i in 0..sound.attack.codes.size { levels[sound.silence + i] = sound.attack.sample(i) }
  start = sound.tones_start()
  for tone in sound.tones { add(edit levels[start..], wave(tone, length - start)) }
  levels
}

fn add(edit levels: [Int], wave: [i32]) {
  require wave.size <= levels.size

  for i, sample in wave { levels[i] += sample }
}

// The recording was within full scale, so clipping can only bring a sample closer to it.
fn clip(level: Int) -> Sample { Sample(level.clamp(-full_scale, full_scale - 1)) }

pub fn wave(tone: Tone, length: Size) -> List<i32> {
  plain_oscillator.wave(tone.mode(), min(length, tone.life()))
}

fn wave_at(tone: Tone, speed: F64, delay: F64, length: Size) -> List<i32> {
  Mode { amplitude, exponent } = tone.mode()
  if exponent.im * speed >= pi { return [] }
  gain = if speed > 1.0 { min(0.6 + 8.0 * (1.0 - exponent.im * speed / pi), 1.0) } else { 1.0 }
  retuned = Mode {
    amplitude: amplitude * (exponent * delay).exp() * gain,
    exponent: exponent * speed,
  }

  life = ((F64(tone.life()) - delay) / speed).ceil().to_int_clamped(0, length)
  plain_oscillator.wave(retuned, life)
}
