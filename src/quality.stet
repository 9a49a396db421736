// Judges a stored sound by comparing what it plays with the recording.
import ./residual { Near, energy }
import ./sound { Sound }
import ./wav { Excerpt }

// Sums of squares: of the recording, and of what playback misses.
pub data Quality { energy: i128, error: i128 }

pub table Verdict | words: Str {
  fine            | "ok"
  short_of_bytes  | "NEEDS MORE BYTES"
  too_noisy       | "TOO NOISY"
}

// A sound is flagged if its error is more than a 20th of its energy, which is 13 dB down.
const tolerable_ratio = 20

pub spec fn energy_of(samples: [i32]) -> Int { energy(samples.map(sample => Int(sample))) }

// The sum of the squares of what playback misses.
pub spec fn error_of(sound: Sound, recording: Excerpt) -> Int {
  energy(misses_of(sound, recording))
}

spec fn misses_of(sound: Sound, recording: Excerpt) -> [Int] {
  range_list(0, recording.samples.size).map(n => Int(recording.samples[n]) - sound.sample_at(n))
}

// `misses` is how far playback is from each recorded sample.
pub fn measure(recording: Excerpt, sound: Sound, misses: [Near]) -> Quality {
  require sound.length == recording.samples.size, misses.size == sound.length
  proved require every n in 0..misses.size {
    misses[n] == recording.samples[n] - sound.sample_at(n)
  }

  claim result.energy == energy_of(recording.samples)
  claim result.error == error_of(sound, recording)

  Quality { energy: sum_of_squares(recording.samples), error: sum_of_squares(misses) }
}

// The squares' high and low halves are added apart, so that neither sum can overflow.
simd fn sum_of_squares(samples: [i32]) -> i128 {
  require samples.size <= wav.max_length

  claim result == energy_of(samples)

  var high = u64(0), low = u64(0)
  for i, sample in samples {
    // A square is at most 2^62, and there are fewer than 2^31 of them.
    invariant high <= i << 30 and low <= i << 32

    square = u64(Int(sample) * Int(sample))
    high += square >> 32
    low += square & 0xFFFF_FFFF
  }

  i128(high) * (1 << 32) + i128(low)
}

pub fn Quality.is_fine(self) -> Bool {
  // A poor match is never passed as fine, and a good one is never flagged.
  claim result == (100 * @error <= 5 * @energy)

  tolerable_ratio * @error <= @energy
}

// Returns how far the error is below the recording, or none if there's no error.
pub fn Quality.decibels(self) -> F64? {
  if @error == 0 { none } else { 10.0 * (F64(@energy) / F64(@error)).log10() }
}
