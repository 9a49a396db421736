import ./attack { Attack }
import ./hits { Ring, glass, hiss, recorded, ringing }
import ./packing
import ./plain_playback

fn plain_error(recording: Recording, sound: Sound) -> i128 {
  require sound.length == recording.samples.size

  played = plain_playback.play(sound).samples
  misses = List.filled_by(played.size, i => i128(recording.samples[i]) - i128(played[i]))
  misses.sum(miss => miss * miss)
}

fn plain_measure(recording: Recording, sound: Sound) -> Quality {
  var fewer = copy sound
  Quality {
    energy: recording.samples.sum(sample => i128(sample) * i128(sample)),
    error: plain_error(recording, sound),
    error_before_last: if fewer.tones.pop() is none { none } else { plain_error(recording, fewer) },
  }
}

fn verdict_on(levels: [F64], budget: packing.Budget) -> Verdict {
  recording = recorded(levels)
  var workspace = packing.Workspace()
  packed = workspace.pack(recording, budget, 1ms)
  quality = measure(recording, packed, edit workspace.misses)
  expect quality == plain_measure(recording, packed)
  quality.verdict(is_full: true)
}

fn glass_with_hiss(level: F64) -> List<F64> {
  (rings, noise) = (ringing(glass(), 2000), hiss(level, 0.002, 2000))
  List.filled_by(2000, n => rings[n] + noise[n])
}

test "the sums, worked by hand" {
  // This plays as 0, 10, 1024.
  blip = Tone { pitch: 1 << 23, phase: 0, level: 11 * 640, decay: 16383 }
  stored = Sound {
    rate: 8000,
    length: 3,
    silence: 1,
    attack: Attack { step: 10, codes: [1] },
    tones: [blip],
  }

  var misses: List<Near> = [2, -3, -24]
  expect measure(Recording { rate: 8000, samples: [2, 7, 1000] }, stored, edit misses)
    == Quality { energy: 1_000_053, error: 589, error_before_last: 1_000_013 }
}

test "a glass is fine, even with a little hiss, and so is silence" {
  expect verdict_on(glass_with_hiss(each(0.0, 1e5)), 100) == :fine
  expect verdict_on([0.0, 0.0], 100) == :fine
}

test "a scrape is too noisy, and so is a glass that's half drowned" {
  expect verdict_on(hiss(1e6, 0.001, 2000), 200) == :too_noisy
  expect verdict_on(glass_with_hiss(1e6), 200) == :too_noisy
}

test "a glass isn't called noisy for lack of bytes" {
  expect verdict_on(glass_with_hiss(0.0), each(26, 42)) == :short_of_bytes
}

// Four rings that add up to nearly five times full scale.
fn overloaded(lowest: F64) -> List<F64> {
  rings = List.filled_by(4, k => {
    Ring { level: 1e7, pitch: lowest + 0.37 * F64(k * k) / 3.0, fade: 0.002 }
  })

  ringing(rings, 400)
}

test "a clipped take doesn't ask for more bytes when its last tone took only 3% off the error" {
  expect verdict_on(overloaded(0.2), 74) == :too_noisy
}

test "more bytes aren't asked for while some are unspent" {
  poor = Quality { energy: 100, error: 50, error_before_last: 100 }
  expect poor.verdict(is_full: false) == :too_noisy
}

test "an error of exactly 5% is fine, and a tone that took exactly 5% off was real" {
  expect Quality { energy: 2000, error: 100, error_before_last: 101 }.verdict(true) == :fine
  expect Quality { energy: 1899, error: 95, error_before_last: 100 }.verdict(true)
    == :short_of_bytes
  expect Quality { energy: 1899, error: 95, error_before_last: 99 }.verdict(true) == :too_noisy
}

test "the match is in decibels, unless it's exact" {
  expect Quality { energy: 1000, error: 10, error_before_last: none }.decibels() == 20.0
  expect Quality { energy: 1000, error: 0, error_before_last: none }.decibels() is none
}

test "sums that are too large for a float to hold match the plain version's" {
  expect verdict_on(hiss(8e6, 0.0, 3001), 60) == :too_noisy
}

test "the sums are the plain version's, however the tones clip" (
  samples: [Sample; 6],
  tones: List<Tone>,
) {
  recording = Recording { rate: 8000, samples }
  attack = Attack { step: 2123, codes: [127] }
  stored = Sound { rate: 8000, length: 6, silence: 1, attack, tones }
  played = plain_playback.play(stored).samples
  var misses = List.filled_by(6, n => Near(samples[n] - played[n]))
  expect measure(recording, stored, edit misses) == plain_measure(recording, stored)
}
