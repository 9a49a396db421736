import math
import random
import sim
import ./hits { Ring, glass, hiss, recorded, ringing }
import ./plain_playback
import ./wav { Recording }

// Each test also checks that packing knows what its sound plays.
fn sound_for(recording: Recording, budget: Budget, attack_time: Duration) -> Sound {
  var workspace = Workspace()
  packed = workspace.pack(recording.whole(), budget, attack_time)
  played = plain_playback.play(packed).samples
  expect workspace.misses
    == List.filled_by(played.size, n => Near(recording.samples[n] - played[n]))
  packed
}

fn error_of(sound: Sound, recording: Recording) -> Int {
  played = plain_playback.play(sound).samples
  var error = 0
  for i, sample in recording.samples { error += (Int(sample) - Int(played[i])).pow(2) }
  error
}

fn energy_of(recording: Recording) -> Int { recording.samples.sum(sample => Int(sample).pow(2)) }

test "a glass after a pause plays back to within 40 dB, from 98 bytes" {
  recording = recorded(List.filled(300, 0.0) + ringing(glass(), 2000))
  packed = sound_for(recording, 98, 4ms)
  expect packed.silence == 296 and packed.attack.codes.size == 32 and packed.tones.size == 5
  expect error_of(packed, recording) * 10_000 < energy_of(recording)
}

test onset {
  []                     => none
  [0, 0]                 => none
  [0, -1]                => 1
  [9, 10, 100]           => 1
  [10, -11, 101]         => 1
  [838_860, -8_388_608]  => 1
  [-838_861, -8_388_608] => 0
}

test trial_budget {
  26            => 2048
  1024          => 2048
  1025          => 2050
  2_147_483_647 => 4_294_967_294
  2_147_483_649 => 4_294_967_296
  4_294_967_296 => 4_294_967_296
}

test "the attack's time is rounded to the nearest sample" {
  expect attack_length(5ms, 48_000) == 240 and attack_length(1ms, 44_100) == 44
  expect attack_length(7ms, 44_100) == 309 and attack_length(0s, 8000) == 0
  expect attack_length(1000h, 48_000) == wav.max_length
}

test "each stored tone brings what's played closer to the recording" {
  recording = recorded(each(ringing(glass(), 900), hiss(1e6, 0.005, 900), hiss(3.0, 0.0, 200)))
  stored = sound.decode(sound.encode(sound_for(recording, 200, 2ms)))
  errors = List.filled_by(stored.tones.size + 1, count => {
    error_of(Sound { ..stored, tones: stored.tones[..count] }, recording)
  })

  expect errors.size > 10 and every i in 1..errors.size { errors[i] < errors[i - 1] }
}

test "a budget is spent until no further tone would fit" {
  budget = each(26, 27, 40, 41, 42, 100, 1200)
  size = sound.encode(sound_for(recorded(hiss(1e6, 0.0, 600)), budget, 5ms)).size
  expect budget - 8 < size <= budget
}

test "the attack takes no more than half of the room" {
  packed = sound_for(recorded(ringing(glass(), 500)), 126, 1h)
  expect packed.attack.codes.size == 50 and packed.tones.size == 6
}

test "silence needs no attack and no tones" {
  expect sound.encode(sound_for(recorded(List.filled(each(0, 1, 500), 0.0)), 1000, 5ms)).size == 26
}

test "waves that don't fade are still matched by tones that do" {
  levels = each(
    List.filled(400, -8388608.0),
    List.filled_by(400, n => F64(1 - n % 2 * 2) * 8e6),
    List.filled_by(400, n => F64(1 - n / 10 % 2 * 2) * 9e6),
    List.filled_by(400, n => F64(n) * 2e4 * F64(n).sin()),
    List.filled_by(400, n => F64(n - 200) * 4e4),
  )

  recording = recorded(levels)
  expect error_of(sound_for(recording, 200, 1ms), recording) * 20 < energy_of(recording)
}

// The search isn't proved free of panics, and one would end the whole batch.
test "recordings that are nothing like a hit are still packed" (seed: u16) {
  var rng = random.new(seed)
  length = 1 + rng.below(400)
  level = sim.one_of([1.0, 3.0, 8e6, 1e9])
  (pitch, growth) = (sim.one_of([0.0, 1e-4, 1.0, 3.1415, math.pi]), sim.one_of([0.0, 0.01, 0.3]))
  levels = match rng.below(4) {
    0 => ringing([Ring { level, pitch, fade: growth }], length).reversed()
    1 => List.filled_by(length, n => level * (pitch * F64(n * n) / F64(length)).cos())
    2 => List.filled_by(length, n => if n == 0 or n == length - 1 { level } else { 0.0 })
    else => List.filled_by(length, _ => if rng.chance(0.05) { level } else { 0.0 })
  }

  expect sound_for(recorded(levels), 90, sim.one_of([0ms, 1ms])).length == length
}

type SmallBudget = Int where 26 <= it <= 90

test "any recording fits its budget and keeps its length" (
  recording: Recording,
  budget: SmallBudget,
  attack_time: Duration,
) {
  file = sound.encode(sound_for(recording, budget, attack_time))
  expect file.size <= budget
  expect plain_playback.play(sound.decode(file)).samples.size == recording.samples.size
}

test "a sound doesn't depend on what the workspace held, or on whose tables it uses" {
  var workspace = Workspace()
  tables = Windows.for_batch([600, 600])
  for length in [300, 700, 0, 90] {
    recording = recorded(hiss(1e6, 0.004, length))
    expect workspace.pack(recording.whole(), 70, 1ms, tables) == sound_for(recording, 70, 1ms)
  }
}

test "part of a recording gives the sound that a copy of it does" {
  var workspace = Workspace()
  long = recorded(hiss(1e6, 0.004, 900))
  for (start, end) in [(0, 300), (301, 900), (77, 77)] {
    alone = Recording { rate: long.rate, samples: long.samples[start..end] }
    expect workspace.pack(long.excerpt(start, end), 70, 1ms) == sound_for(alone, 70, 1ms)
  }
}
