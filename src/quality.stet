// Judges a stored sound by comparing what it plays with the recording.
import math
import ./oscillator { Level }
import ./sound { Sound }
import ./wav { Recording, Sample }

// Sums of squares: of the recording, of what playback misses, and of what it would miss without
// its last tone, if it has one.
pub data Quality { energy: F64, error: F64, error_before_last: F64? }

pub table Verdict | words: Str {
  fine            | "ok"
  short_of_bytes  | "NEEDS MORE BYTES"
  too_noisy       | "TOO NOISY"
}

// A sound is flagged if its error is more than this share of its energy, which is 13 dB down.
const tolerable_error = 0.05

// In noise, each tone removes only a sliver of the error. One that removes this share was real.
const real_tone_share = 0.05

// `played` is the sound's samples at its original tuning.
pub fn measure(recording: Recording, sound: Sound, take played: List<i32>) -> Quality {
  require sound.length == recording.samples.size, played.size == sound.length

  var quality = Quality {
    energy: sum_of_squares(recording.samples, played, 0.0),
    error: sum_of_squares(recording.samples, played, 1.0),
    error_before_last: none,
  }

  if sound.tones.last() is some(last) {
    var without = played
    edit ringing = without[sound.tones_start()..]
    subtract(last.wave(ringing.size), edit ringing)
    quality.error_before_last = sum_of_squares(recording.samples, without, 1.0)
  }

  quality
}

simd fn subtract(wave: [Level], edit played: [i32]) {
  require wave.size <= played.size

  for i, level in wave { played[i] -= level }
}

// Takes `share` of each played sample from the recorded one, and adds up the squares. The order is
// that of math.dot, which would need a list of floats.
simd fn sum_of_squares(recorded: [Sample], played: [i32], share: F64) -> F64 {
  require played.size == recorded.size

  var lanes = [0.0; 32], at: Size = 0
  while at + 32 <= played.size {
    var wanted = [0.0; 32], got = [0.0; 32]
    for k in 0..32 { wanted[k] = F64(recorded[at + k]) }
    for k in 0..32 { got[k] = F64(played[at + k]) }
    for k in 0..32 { lanes[k] += square(wanted[k] - share * got[k]) }
    at += 32
  }

  var terms: List<F64> = if at > 0 { lanes.list() } else { [] }
  for i in at..played.size {
    terms.push(square(F64(recorded[i]) - share * F64(played[i])))
  }

  math.sum(terms)
}

fn square(x: F64) -> F64 { x * x }

// `is_full` says whether the budget had no room for another tone.
pub fn Quality.verdict(self, is_full: Bool) -> Verdict {
  // A poor match is never passed as fine, and a good one is never flagged.
  claim (result == :fine) == (@error <= 0.05 * @energy)

  if @error <= tolerable_error * @energy { return :fine }
  was_finding_tones = match @error_before_last {
    some(before) => before - @error >= real_tone_share * before
    none => true
  }

  if is_full and was_finding_tones { :short_of_bytes } else { :too_noisy }
}

// Returns how far the error is below the recording, or none if there's no error.
pub fn Quality.decibels(self) -> F64? {
  if @error == 0.0 { none } else { 10.0 * (@energy / @error).log10() }
}
