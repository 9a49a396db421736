// Plays samples faster or slower, through a windowed sinc.
import math { pi }
import ./complex { Complex, polar }
import ./wav { Length }

// The sound is resampled by a sinc with this many zero crossings on each side.
const sinc_crossings = 16.0

// A faster tape's filter cuts off a little early, so that a ring just past half the sample rate
// leaks less.
const cutoff_margin = 1.02

// Either way of summing the taps is off by less than this share of their samples' sizes.
const rounding_share = 3e-11

// A window that's `base + first * cos(angle) + second * cos(2 * angle)`.
type CosineSum { base: F64, first: F64, second: F64 }

const blackman = CosineSum { base: 0.42, first: 0.5, second: 0.08 }

fn CosineSum.at(self, angle: F64) -> F64 {
  @base + @first * angle.cos() + @second * (2.0 * angle).cos()
}

// The same from the angle's cosine alone, which is quicker but may differ in its last bits.
inline fn CosineSum.by_cosine(self, cosine: F64) -> F64 {
  @base - @second + cosine * (@first + 2.0 * @second * cosine)
}

// The angles of the sinc and of its window at some distance, as points on the unit circle.
type Angles { sinc: Complex, window: Complex }

fn Angles.new(x: F64) -> Angles {
  Angles { sinc: polar(1.0, pi * x), window: polar(1.0, pi * x / sinc_crossings) }
}

pub type Resampler {
  pub source: List<F32>,       // the samples to play, which can be added to at any time
  offset: Size,                // the silence before them
  pub readonly reach: Length,  // how many samples the sinc reads on each side
  speed: F64,
  stretch: F64,
  taps: List<Angles>,  // for each whole number of samples from the middle one
}

pub fn Resampler.new(take source: List<F32>, offset: Size, speed: F64) -> Resampler {
  // Speeding up widens the sinc, which filters out what would alias.
  stretch = if speed > 1.0 { cutoff_margin * speed } else { 1.0 }
  reach =
    (sinc_crossings * stretch).ceil().to_int(0, wav.max_length) else panic("a speed is finite")
  taps = List.filled_by(2 * reach + 3, i => Angles(F64(i - reach - 1) / stretch))
  Resampler { source, offset, reach, speed, stretch, taps }
}

// Returns sample n of the retuned sound, as a whole number. `by_formula` defines it, and the tests
// hold it to that byte for byte. `by_table` is a shortcut whose sum differs in its last bits, so it
// only answers when the two are sure to round alike.
pub fn Resampler.sample(self, n: Size) -> F64 {
  (center, reach) = (F64(n) * @speed, sinc_crossings * @stretch)
  from = (center - reach).ceil().to_int_clamped(@offset, @offset + @source.size)
  to = (center + reach).ceil().to_int_clamped(@offset, @offset + @source.size)
  if from >= to { return 0.0 }
  samples = @source[from - @offset..to - @offset]
  @by_table(samples, from, center) else @by_formula(samples, from, center)
}

fn Resampler.by_formula(self, samples: [F32], from: Int, center: F64) -> F64 {
  var level = 0.0
  for i, sample in samples {
    level += F64(sample) * windowed_sinc((F64(from + i) - center) / @stretch)
  }

  (level / @stretch).round()
}

// Adds angles in place of calling sin and cos for each tap. Returns none if the sum is so near a
// half that it might round the other way.
inline fn Resampler.by_table(self, samples: [F32], from: Int, center: F64) -> F64? {
  nearest = center.round().to_int() else panic("a position in a sound is finite")
  first = @taps.size / 2 + from - nearest
  (shift, per_tap) = (Angles((F64(nearest) - center) / @stretch), pi / @stretch)
  var sum = 0.0, sizes = 0.0
  for i, tap in @taps[first..first + samples.size] {
    (angle, cosine) = ((F64(from + i) - center) * per_tap, (tap.window * shift.window).re)
    sinc = if angle == 0.0 { 1.0 } else { (tap.sinc * shift.sinc).im / angle }
    sum += F64(samples[i]) * sinc * blackman.by_cosine(cosine)
    sizes += F64(samples[i]).abs()
  }

  (level, doubt) = (sum / @stretch, rounding_share * sizes / @stretch)
  if (level - level.round()).abs() + doubt < 0.5 { level.round() } else { none }
}

fn windowed_sinc(x: F64) -> F64 {
  if x == 0.0 { return 1.0 }
  (pi * x).sin() / (pi * x) * blackman.at(pi * x / sinc_crossings)
}
