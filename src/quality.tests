import ./attack { Attack }
import ./hits { Ring, blip, glass, hiss, recorded, ringing }
import ./packing
import ./plain_playback
import ./tone { Tone }
import ./wav { Recording, Sample }

fn plain_error(recording: Recording, sound: Sound) -> i128 {
  require sound.length == recording.samples.size

  played = plain_playback.play(sound).samples
  misses = List.filled_by(played.size, i => i128(recording.samples[i]) - i128(played[i]))
  misses.sum(miss => miss * miss)
}

fn plain_measure(recording: Recording, sound: Sound) -> Quality {
  Quality {
    energy: recording.samples.sum(sample => i128(sample) * i128(sample)),
    error: plain_error(recording, sound),
  }
}

fn is_fine_at(levels: [F64], budget: packing.Budget) -> Bool {
  recording = recorded(levels)
  var workspace = packing.Workspace()
  packed = workspace.pack(recording.whole(), budget, 1ms)
  quality = measure(recording.whole(), packed, workspace.misses)
  expect quality == plain_measure(recording, packed)
  quality.is_fine()
}

fn glass_with_hiss(level: F64) -> List<F64> {
  (rings, noise) = (ringing(glass(), 2000), hiss(level, 0.002, 2000))
  List.filled_by(2000, n => rings[n] + noise[n])
}

test "the sums, worked by hand" {
  // This plays as 0, 10, 1024.
  stored = Sound {
    rate: 8000,
    length: 3,
    silence: 1,
    attack: Attack { step: 10, codes: [1] },
    tones: [blip],
  }

  misses: List<Near> = [2, -3, -24]
  expect measure(Recording { rate: 8000, samples: [2, 7, 1000] }.whole(), stored, misses)
    == Quality { energy: 1_000_053, error: 589 }
}

test "a glass is fine, even with a little hiss, and so is silence" {
  expect is_fine_at(glass_with_hiss(each(0.0, 1e5)), 100)
  expect is_fine_at([0.0, 0.0], 100)
}

test "a scrape is flagged, and so is a glass that's half drowned" {
  expect not is_fine_at(hiss(1e6, 0.001, 2000), 200)
  expect not is_fine_at(glass_with_hiss(1e6), 200)
}

// Four rings that add up to nearly five times full scale.
fn overloaded(lowest: F64) -> List<F64> {
  rings = List.filled_by(4, k => {
    Ring { level: 1e7, pitch: lowest + 0.37 * F64(k * k) / 3.0, fade: 0.002 }
  })

  ringing(rings, 400)
}

test "a clipped take is judged by what it plays" { expect not is_fine_at(overloaded(0.2), 74) }

test "an error of exactly 5% is fine" {
  expect Quality { energy: 2000, error: 100 }.is_fine()
  expect not Quality { energy: 1999, error: 100 }.is_fine()
}

test "the match is in decibels, unless it's exact" {
  expect Quality { energy: 1000, error: 10 }.decibels() == 20.0
  expect Quality { energy: 1000, error: 0 }.decibels() is none
}

test "sums that are too large for a float to hold match the plain version's" {
  expect not is_fine_at(hiss(8e6, 0.0, 3001), 60)
}

test "the sums are the plain version's, however the tones clip" (
  samples: [Sample; 6],
  tones: List<Tone>,
) {
  recording = Recording { rate: 8000, samples }
  attack = Attack { step: 2123, codes: [127] }
  stored = Sound { rate: 8000, length: 6, silence: 1, attack, tones }
  played = plain_playback.play(stored).samples
  misses = List.filled_by(6, n => Near(samples[n] - played[n]))
  expect measure(recording.whole(), stored, misses) == plain_measure(recording, stored)
}
