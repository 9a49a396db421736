// Judges a stored sound by comparing what it plays with the recording.
import math
import ./residual { Near }
import ./sound { Sound }
import ./wav { Recording }

// Sums of squares: of the recording, of what playback misses, and of what it would miss without
// its last tone, if it has one.
pub data Quality { energy: F64, error: F64, error_before_last: F64? }

pub table Verdict | words: Str {
  fine            | "ok"
  short_of_bytes  | "NEEDS MORE BYTES"
  too_noisy       | "TOO NOISY"
}

// A sound is flagged if its error is more than this share of its energy, which is 13 dB down.
const tolerable_error = 0.05

// In noise, each tone removes only a sliver of the error. One that removes this share was real.
const real_tone_share = 0.05

// `misses` is how far playback is from each recorded sample. It's used up.
pub fn measure(recording: Recording, sound: Sound, edit misses: [Near]) -> Quality {
  require sound.length == recording.samples.size, misses.size == sound.length

  var quality = Quality {
    energy: sum_of_squares(recording.samples),
    error: sum_of_squares(misses),
    error_before_last: none,
  }

  if sound.tones.last() is some(last) {
    residual.put_back(last, edit misses[sound.tones_start()..])
    quality.error_before_last = sum_of_squares(misses)
  }

  quality
}

// Adds in the same order as math.dot, which would need a list of floats.
simd fn sum_of_squares(samples: [i32]) -> F64 {
  var lanes = [0.0; 32], at: Size = 0
  while at + 32 <= samples.size {
    var row = [0.0; 32]
    for k in 0..32 { row[k] = F64(samples[at + k]) }
    for k in 0..32 { lanes[k] += row[k] * row[k] }
    at += 32
  }

  var terms = List<F64>()
  if at > 0 { terms.extend(lanes) }
  for sample in samples[at..] { terms.push(F64(sample) * F64(sample)) }
  math.sum(terms)
}

// `is_full` says whether the budget had no room for another tone.
pub fn Quality.verdict(self, is_full: Bool) -> Verdict {
  // A poor match is never passed as fine, and a good one is never flagged.
  claim (result == :fine) == (@error <= 0.05 * @energy)

  if @error <= tolerable_error * @energy { return :fine }
  was_finding_tones = match @error_before_last {
    some(before) => before - @error >= real_tone_share * before
    none => true
  }

  if is_full and was_finding_tones { :short_of_bytes } else { :too_noisy }
}

// Returns how far the error is below the recording, or none if there's no error.
pub fn Quality.decibels(self) -> F64? {
  if @error == 0.0 { none } else { 10.0 * (@energy / @error).log10() }
}
