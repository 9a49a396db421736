// Turns a stored sound back into samples.
import math { pi }
import ./sound { Sound }
import ./wav { Length, Recording, Sample, full_scale }

// Ten octaves is the whole range of hearing.
pub const max_cents = 12_000
pub type Cents = Int where -max_cents <= it <= max_cents

// The retuned sound wouldn't fit in a WAV file.
pub data TooLong {}

// The attack is resampled by a sinc with this many zero crossings on each side.
const sinc_crossings = 16.0

pub fn play(sound: Sound) -> Recording {
  claim result.samples.size == sound.length and result.rate == sound.rate

  Recording { rate: sound.rate, samples: mix(sound, sound.length).map(level => clip(level)) }
}

// Plays the sound faster or slower, like tape, which keeps the attack and the tones in phase where
// they meet.
pub fn retune(sound: Sound, cents: Cents) -> Recording {
  claim if cents == 0 { succeeds and result.samples.size == sound.length }

  if cents == 0 { return play(sound) }
  speed = (F64(cents) / 1200.0).exp2()
  length = scaled(sound.length, speed)
  start = scaled(sound.tones_start(), speed)
  var levels = List.filled(length, 0)
  resample_attack(sound, speed, edit levels[..start])

  delay = F64(start) * speed - F64(sound.tones_start())
  for tone in sound.tones {
    add(edit levels[start..], tone.wave_at(speed, delay, length - start))
  }

  Recording { rate: sound.rate, samples: levels.map(level => clip(level)) }
}

fn scaled(length: Length, speed: F64) -> Length {
  (F64(length) / speed).ceil().to_int(0, wav.max_length) else fail TooLong {}
}

fn resample_attack(sound: Sound, speed: F64, edit levels: [Int]) {
  // Speeding up widens the sinc, which filters out what would alias.
  stretch = max(speed, 1.0)
  reach = sinc_crossings * stretch

  // The sinc reads past the end of the attack, into the tones.
  source = mix(
    sound,
    min(sound.tones_start() + reach.ceil().to_int_clamped(0, sound.length), sound.length),
  )
  first = ((F64(sound.silence) - reach) / speed).to_int_clamped(0, levels.size)
  for n in first..levels.size {
    center = F64(n) * speed
    var level = 0.0
    from = (center - reach).ceil().to_int_clamped(0, source.size)
    for k in from..(center + reach).ceil().to_int_clamped(0, source.size) {
      level += F64(source[k]) * windowed_sinc((F64(k) - center) / stretch)
    }

    levels[n] = (level / stretch).round().to_int() else panic("a sum of samples is finite")
  }
}

// The window is Blackman's.
fn windowed_sinc(x: F64) -> F64 {
  if x == 0.0 { return 1.0 }
  angle = pi * x / sinc_crossings
  (pi * x).sin() / (pi * x) * (0.42 + 0.5 * angle.cos() + 0.08 * (2.0 * angle).cos())
}

// Returns the sound's first samples, at its original tuning.
fn mix(sound: Sound, length: Size) -> List<Int> {
  require length >= sound.tones_start()

  claim result.size == length

  var levels = List.filled(length, 0)
  for i in 0..sound.attack.codes.size { levels[sound.silence + i] = sound.attack.sample(i) }
  start = sound.tones_start()
  for tone in sound.tones { add(edit levels[start..], tone.wave(length - start)) }
  levels
}

simd fn add(edit levels: [Int], wave: [i32]) {
  require wave.size <= levels.size

  for i, sample in wave { levels[i] += sample }
}

// The recording was within full scale, so clipping can only bring a sample closer to it.
fn clip(level: Int) -> Sample { Sample(level.clamp(-full_scale, full_scale - 1)) }
