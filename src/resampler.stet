// Retunes a sound's attack, which is stored as samples.
import math { pi }
import ./sound { Sound }

// The attack is resampled by a sinc with this many zero crossings on each side.
const sinc_crossings = 16.0

// `source` is the sound from the start of its attack, which is its sample number `offset`.
pub type Resampler { source: List<F64>, offset: Size, speed: F64, stretch: F64 }

pub fn Resampler.new(sound: Sound, speed: F64) -> Resampler {
  // Speeding up widens the sinc, which filters out what would alias.
  stretch = max(speed, 1.0)

  // The sinc reads past the end of the attack, into the tones.
  overrun = (sinc_crossings * stretch).ceil().to_int_clamped(0, sound.length - sound.tones_start())
  var ringing = List.filled(overrun, 0)
  for tone in sound.tones {
    for i, level in tone.wave(overrun) { ringing[i] += level }
  }

  source = List.filled_by(sound.attack.codes.size, i => F64(sound.attack.sample(i)))
    + ringing.map(level => F64(level))
  Resampler { source, offset: sound.silence, speed, stretch }
}

// Returns sample n of the retuned sound, as a whole number.
pub fn Resampler.sample(self, n: Size) -> F64 {
  (center, reach) = (F64(n) * @speed, sinc_crossings * @stretch)
  from = (center - reach).ceil().to_int_clamped(@offset, @offset + @source.size)
  to = (center + reach).ceil().to_int_clamped(@offset, @offset + @source.size)
  var level = 0.0
  for k in from..to {
    level += @source[k - @offset] * windowed_sinc((F64(k) - center) / @stretch)
  }

  (level / @stretch).round()
}

// The window is Blackman's.
fn windowed_sinc(x: F64) -> F64 {
  if x == 0.0 { return 1.0 }
  angle = pi * x / sinc_crossings
  (pi * x).sin() / (pi * x) * (0.42 + 0.5 * angle.cos() + 0.08 * (2.0 * angle).cos())
}
