// Judges a stored sound by comparing what it plays with the recording.
import ./mixer
import ./residual { Near, energy }
import ./sound { Sound }
import ./tone { Tone, sum_at }
import ./wav { Recording, Sample, clip, clipped, full_scale }

// Sums of squares: of the recording, of what playback misses, and of what it would miss without
// its last tone, if it has one.
pub data Quality { energy: i128, error: i128, error_before_last: i128? }

pub table Verdict | words: Str {
  fine            | "ok"
  short_of_bytes  | "NEEDS MORE BYTES"
  too_noisy       | "TOO NOISY"
}

// A sound is flagged if its error is more than a 20th of its energy, which is 13 dB down.
const tolerable_ratio = 20

// In noise, each tone removes only a sliver of the error. One that removes a 20th was real.
const real_tone_ratio = 20

pub spec fn energy_of(samples: [i32]) -> Int { energy(samples.map(sample => Int(sample))) }

// The sum of the squares of what playback misses.
pub spec fn error_of(sound: Sound, recording: Recording) -> Int {
  energy(misses_of(sound, recording))
}

spec fn misses_of(sound: Sound, recording: Recording) -> [Int] {
  range_list(0, recording.samples.size).map(n => Int(recording.samples[n]) - sound.sample_at(n))
}

spec fn without_last_tone(sound: Sound) -> Sound {
  require not sound.tones.is_empty()

  Sound { ..sound, tones: sound.tones[..sound.tones.size - 1] }
}

// `misses` is how far playback is from each recorded sample. It's used up.
pub fn measure(recording: Recording, sound: Sound, edit misses: [Near]) -> Quality {
  require sound.length == recording.samples.size, misses.size == sound.length
  proved require every n in 0..misses.size {
    misses[n] == recording.samples[n] - sound.sample_at(n)
  }

  claim result.energy == energy_of(recording.samples)
  claim result.error == error_of(sound, recording)
  claim match result.error_before_last {
    some(before) =>
      not sound.tones.is_empty() and before == error_of(without_last_tone(sound), recording)
    none => sound.tones.is_empty()
  }

  var quality = Quality {
    energy: sum_of_squares(recording.samples),
    error: sum_of_squares(misses),
    error_before_last: none,
  }

  if not sound.tones.is_empty() {
    start = sound.tones_start()
    take_out_last(sound.tones, recording.samples[start..], edit misses[start..])
    prove misses.map(miss => Int(miss)) == misses_of(without_last_tone(sound), recording)
    quality.error_before_last = sum_of_squares(misses)
  }

  quality
}

// Changes what the tones miss to what all but the last of them would.
fn take_out_last(tones: [Tone], recorded: [Sample], edit misses: [Near]) {
  require not tones.is_empty(), misses.size == recorded.size
  proved require every n in 0..misses.size { misses[n] == recorded[n] - clipped(sum_at(tones, n)) }

  claim every n in 0..misses.size {
    misses[n] == recorded[n] - clipped(sum_at(tones[..tones.size - 1], n))
  }

  // Unless playback clips, with the tone or without it, the others needn't be played again.
  (others, last) = (tones[..tones.size - 1], tones[tones.size - 1])
  if not may_clip(recorded, misses) {
    residual.put_back(last, edit misses)
    if not may_clip(recorded, misses) { return }
  }

  for n, sum in mixer.sum_of(others, misses.size) { misses[n] = recorded[n] - clip(sum) }
}

// Whether what's played reaches full scale.
simd fn may_clip(recorded: [Sample], misses: [Near]) -> Bool {
  require misses.size == recorded.size

  claim result or every n in 0..misses.size { Int(recorded[n] - misses[n]).abs() < full_scale - 1 }

  var peak = u32(0)
  for n, miss in misses { peak = max(peak, (recorded[n] - miss).abs()) }
  peak >= full_scale - 1
}

// The squares' high and low halves are added apart, so that neither sum can overflow.
simd fn sum_of_squares(samples: [i32]) -> i128 {
  require samples.size <= wav.max_length

  claim result == energy_of(samples)

  var high = u64(0), low = u64(0)
  for i, sample in samples {
    // A square is at most 2^62, and there are fewer than 2^31 of them.
    invariant high <= i << 30 and low <= i << 32

    square = u64(Int(sample) * Int(sample))
    high += square >> 32
    low += square & 0xFFFF_FFFF
  }

  i128(high) * (1 << 32) + i128(low)
}

// `is_full` says whether the budget had no room for another tone.
pub fn Quality.verdict(self, is_full: Bool) -> Verdict {
  // A poor match is never passed as fine, and a good one is never flagged.
  claim (result == :fine) == (100 * @error <= 5 * @energy)

  // More bytes are asked for only if they're all spent, and the last tone took 5% off the error.
  claim (result == :short_of_bytes)
    == (result != :fine
      and is_full
      and if @error_before_last is some(before) { 100 * @error <= 95 * before })

  if tolerable_ratio * @error <= @energy { return :fine }
  was_finding_tones = match @error_before_last {
    some(before) => real_tone_ratio * (before - @error) >= before
    none => true
  }

  if is_full and was_finding_tones { :short_of_bytes } else { :too_noisy }
}

// Returns how far the error is below the recording, or none if there's no error.
pub fn Quality.decibels(self) -> F64? {
  if @error == 0 { none } else { 10.0 * (F64(@energy) / F64(@error)).log10() }
}
