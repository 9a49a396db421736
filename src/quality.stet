// Judges a stored sound by playing it and comparing that with the recording.
import math
import ./playback
import ./sound { Sound }
import ./wav { Recording }

// Sums of squares: of the recording, of what playback misses, and of what it would miss without
// its last tone, if it has one.
pub data Quality { energy: F64, error: F64, error_before_last: F64? }

pub table Verdict | words: Str {
  fine            | "ok"
  short_of_bytes  | "NEEDS MORE BYTES"
  too_noisy       | "TOO NOISY"
}

// A sound is flagged if its error is more than this share of its energy, which is 13 dB down.
const tolerable_error = 0.05

// In noise, each tone removes only a sliver of the error. One that removes this share was real.
const real_tone_share = 0.05

pub fn measure(recording: Recording, sound: Sound) -> Quality {
  require sound.length == recording.samples.size

  played = playback.play(sound).samples
  var misses = List.filled_by(played.size, i => F64(recording.samples[i]) - F64(played[i]))
  var quality = Quality {
    energy: math.sum_of(recording.samples, sample => F64(sample) * F64(sample)),
    error: math.dot(misses, misses),
    error_before_last: none,
  }

  if sound.tones.last() is some(last) {
    start = sound.tones_start()
    for i, level in last.wave(sound.length - start) { misses[start + i] += F64(level) }
    quality.error_before_last = math.dot(misses, misses)
  }

  quality
}

// `is_full` says whether the budget had no room for another tone.
pub fn Quality.verdict(self, is_full: Bool) -> Verdict {
  // A poor match is never passed as fine, and a good one is never flagged.
  claim (result == :fine) == (@error <= 0.05 * @energy)

  if @error <= tolerable_error * @energy { return :fine }
  was_finding_tones = match @error_before_last {
    some(before) => before - @error >= real_tone_share * before
    none => true
  }

  if is_full and was_finding_tones { :short_of_bytes } else { :too_noisy }
}

// Returns how far the error is below the recording, or none if there's no error.
pub fn Quality.decibels(self) -> F64? {
  if @error == 0.0 { none } else { 10.0 * (@energy / @error).log10() }
}
