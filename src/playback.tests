import math
import random
import sim
import ./attack { Attack }
import ./hits { Ring, blip, glass, recorded, ringing }
import ./packing
import ./plain_playback
import ./plain_tone { follows, plain_amplitude }
import ./plain_wav { wav_file }
import ./retuning { TooLong, max_cents }
import ./tape { on_tape, peak_of }
import ./tone { Tone }
import ./wav { Recording }

fn sound_of(length: wav.Length, tones: [Tone]) -> Sound {
  Sound { rate: 8000, length, silence: 2, attack: Attack { step: 10, codes: [1, 130] }, tones }
}

fn file_of(sound: Sound, cents: Cents) -> List<u8> {
  var file = List<u8>()
  Player(sound, cents).write(bytes => file.extend(bytes))
  file
}

fn as_recorded(sound: Sound) -> Recording { retune(sound, 0) }
fn retune(sound: Sound, cents: Cents) -> Recording { wav.decode(file_of(sound, cents)) }

fn levels_of(recording: Recording) -> List<Int> { recording.samples.map(sample => Int(sample)) }

test "silence comes first, then the attack, then the sum of the tones" {
  expect levels_of(as_recorded(sound_of(4, [blip]))) == [0, 0, 10, -20]
  expect levels_of(as_recorded(sound_of(7, [blip]))) == [0, 0, 10, -20, 1024, 0, -588]
  expect levels_of(as_recorded(sound_of(7, [blip, blip]))) == [0, 0, 10, -20, 2048, 0, -1176]
}

test "a sound keeps its length after its tones have died" {
  levels = levels_of(as_recorded(sound_of(1000, [blip])))
  expect levels.size == 1000 and levels[40..].all(level => level == 0)
}

test "tones that add up past full scale are clipped, and don't wrap" {
  loud = List.filled(200, Tone { ..blip, level: 16383 })
  expect levels_of(as_recorded(sound_of(7, loud)))[4..] == [8388607, 0, -8388608]
}

fn stored(rings: [Ring]) -> Sound {
  var workspace = packing.Workspace()
  workspace.pack(recorded(ringing(rings, 1000)).whole(), 200, 10ms)
}

// Compares every sample, through the join, apart from the first few, where the hit's sudden start
// is smoothed.
fn expect_like(played: Recording, rings: [Ring], speed: F64) {
  faster = rings.map(ring => Ring { ..ring, pitch: ring.pitch * speed, fade: ring.fade * speed })
  expected = ringing(faster, played.samples.size)
  first = (16.0 / min(speed, 1.0)).ceil().to_int_clamped()
  for n in first..expected.size { expect F64(played.samples[n]).is_near(expected[n], 3e4) }
}

test "a retuned sound is the same hit on a faster or slower tape" {
  (cents, length) = each((1200, 500), (-1200, 2000), (700, 668), (-33, 1020))
  rings = [Ring { level: 1e6, pitch: 0.5, fade: 0.002 }]
  played = retune(stored(rings), Cents(cents))
  expect played.samples.size == length
  expect_like(played, rings, F64(2).pow(F64(cents) / 1200.0))
}

test "oscillators play all but the start of a glass, even one that's cut off as it rings" {
  expect Player(stored(glass()[..3]), Cents(each(-1200, -1, 1, 500))).start < 400
}

test "what's pushed past half the sample rate is dropped, from the attack and the tones" {
  low = Ring { level: 5e5, pitch: 0.5, fade: 0.002 }
  expect_like(retune(stored([low, Ring { ..low, pitch: 2.4 }]), 1200), [low], 2.0)
}

// Each of these has a tone near half the sample rate that's far louder between its samples than at
// them. They were packed with the default options, from 24,000 samples at 48 kHz in 24-bit mono.
// After Python's `random.seed` of the number in the file's name, the level at t seconds was
//
//   0.2 * exp(-t / 0.1) * sin(tau * 1180 * t) + 0.1 * exp(-t / 0.01) * random.uniform(-1, 1)
//
// and each sample was `round(level * 2**23)`.
const banked: [(Str, [u8])] = embed "../test/sounds/"

test "a tap from the bank is as loud as on tape, and sounds the same" {
  set_time_limit(120s)

  (_, file) = banked[each(0..banked.size)]
  tap = Sound { ..sound.decode(file), length: 4000 }
  cents = each(-1200, -350, -1, 1, 1200)
  played = retune(tap, Cents(cents)).samples.map(sample => F64(sample))
  tape = on_tape(as_recorded(tap).samples, cents, 32)
  expect peak_of(played).is_near(peak_of(tape), 0.1 * peak_of(tape))
  misses = List.filled_by(tape.size, n => played[n] - tape[n])
  expect 100.0 * math.dot(misses, misses) < math.dot(tape, tape)
}

// Each tone is rounded on its own, so the faintest sounds get a step for each.
fn expect_no_louder_than_tape(sound: Sound, cents: Cents, crossings: Int) {
  played = retune(sound, cents).samples.map(sample => F64(sample))
  tape = on_tape(as_recorded(sound).samples, cents, crossings)
  expect peak_of(played) <= F64(10).pow(3.0 / 20.0) * peak_of(tape) + F64(sound.tones.size + 1)
}

test "a ring that's tuned up to just under half the sample rate is no louder than tape" {
  ring = Tone {
    pitch: (1 << 23) - each(20_000, 100_000, 400_000),
    phase: 0,
    level: 14_000,
    decay: 0,
  }

  expect_no_louder_than_tape(sound_of(6000, [ring]), 1200, 16)
}

test "an overloaded sound is retuned as it's heard, clipped" {
  low = Tone { pitch: 100_000, phase: 0, level: 15_000, decay: 3000 }
  high = Tone { ..low, pitch: 15_000_000, level: 16_383 }
  expect_no_louder_than_tape(sound_of(20_000, [low, high]), 1200, 16)
}

test "tones that swell to a click as the sound ends are no louder than tape" {
  // They're all in phase at the last of their 477 samples, which is the last to be played.
  tones = List.filled_by(30, k => {
    Tone { pitch: (6 * k) << 13, phase: (-6 * k * 476).floor_mod(4096), level: 11_000, decay: 0 }
  })

  expect_no_louder_than_tape(sound_of(481, tones), 3600, 16)
}

test "a ring that's pushed just past half the sample rate is no louder than on a sharp tape" {
  ring = Ring { level: 4e6, pitch: 1.03 * math.pi / 8.0, fade: 0.0005 }
  expect_no_louder_than_tape(stored([ring]), 3600, 64)
}

// Small steps and large ones are drawn about as often.
fn draw_cents(edit rng: random.Rng) -> Cents {
  size = F64(max_cents).pow(rng.float().sqrt()).to_int_clamped(1, max_cents)
  Cents(if rng.chance(0.6) { size } else { -size })
}

// Tones crowd around the pitch that's taken to half the sample rate, and some nearly cancel.
fn draw_tones(edit rng: random.Rng, speed: F64) -> List<Tone> {
  var tones = List<Tone>()
  for _ in 0..=rng.below(4) {
    offset = F64(1 << 24).pow(rng.float()) * if rng.chance(0.7) { -1.0 } else { 1.0 }
    drawn = Tone {
      pitch: ((F64(1 << 24) + offset) / max(speed, 1.0)).to_int_clamped(0, (1 << 24) - 1),
      phase: if rng.chance(0.5) { 1024 } else { rng.below(4096) },
      level: 16_383 - rng.below(if rng.chance(0.7) { 3000 } else { 16_384 }),
      decay: 16_383 - rng.below(if rng.chance(0.7) { 8000 } else { 16_384 }),
    }

    tones.push(if rng.chance(0.3) { Tone { ..drawn, pitch: rng.below(1 << 24) } } else { drawn })
    if rng.chance(0.3) {
      pitch = (drawn.pitch + rng.below(1 << rng.below(20))).clamp(0, (1 << 24) - 1)
      tones.push(Tone { ..drawn, pitch, phase: (drawn.phase + 2048) % 4096 })
    }
  }

  tones
}

test "whatever its tones, no sound is retuned to over 3 dB above tape" (seed: u32) {
  set_time_limit(120s)

  var rng = random.new(seed)
  cents = draw_cents(edit rng)
  speed = F64(2).pow(F64(cents) / 1200.0)
  length = 4 + rng.below((1000.0 * speed).to_int_clamped(1, 30_000))
  expect_no_louder_than_tape(sound_of(length, draw_tones(edit rng, speed)), cents, 16)
}

test "nor is a noisy tap, however sharp the tape's filter" (seed: u32) {
  set_time_limit(120s)

  var rng = random.new(seed), workspace = packing.Workspace()
  (level, fade) = (sim.one_of([1e4, 2e6, 3e7]), sim.one_of([0.003, 0.03]))
  rings = ringing([Ring { level, pitch: math.pi * rng.float(), fade: 0.002 }], 600)
  levels = List.filled_by(600, n => rings[n] + level * (-fade * F64(n)).exp() * rng.normal())
  tap = workspace.pack(recorded(levels).whole(), 200, sim.one_of([0ms, 2ms]))
  expect_no_louder_than_tape(tap, Cents(max(draw_cents(edit rng), -2400)), sim.one_of([16, 64]))
}

test "a retuned tone still dies away" {
  levels = levels_of(retune(sound_of(1000, [blip]), -1200))
  expect levels[8] == 1024 and levels[80..].all(level => level == 0)
}

// The attack ends at sample 4. It checks all that the voices play, and the silence after the tone's
// life. A tone that fades in time, and isn't near half the sample rate, has to be theirs within 60
// samples.
fn expect_envelope(tone: Tone, length: wav.Length, cents: Cents) {
  (sound, speed) = (sound_of(length, [tone]), F64(2).pow(F64(cents) / 1200.0))
  (start, height) = (Player(sound, cents).start, F64(tone.pitch) * max(speed, 1.0) / F64(1 << 24))
  has_faded = plain_amplitude(tone, F64(length - 4) / 2.0) < plain_amplitude(tone, 0.0) / 1000.0
  if has_faded and (height - 1.0).abs() > 0.12 { expect F64(start) <= 60.0 / min(speed, 1.0) }
  gain = if cents > 0 and height > 0.95 { 1.0 - 8.0 * (height - 0.95) } else { 1.0 }
  levels = levels_of(retune(sound, cents))
  for n in start..levels.size {
    time = F64(n) * speed - 4.0
    expect if height >= 1.0 { levels[n] == 0 } else { follows(levels[n], tone, time, gain) }
  }
}

test "what's played follows the tone's envelope, at any tuning" (tone: Tone, cents: Cents) {
  unclipped = Tone { ..tone, level: min(tone.level, 24 * 640 - 1) }
  length = 60 + (600.0 * F64(2).pow(F64(cents) / 1200.0)).to_int_clamped(0, 1 << 20)
  expect_envelope(unclipped, length, cents)
}

test "it follows it across buffers, down to silence, and doesn't come back" {
  (cents, length, decay) = each(
    (0, 20_000, 10_300),
    (-1, 20_000, 10_300),
    (-1900, 7000, 11_500),
    (2000, 60_000, 9100),
    (-12_000, 70, 16_383),
    (12_000, 20_000_000, 2600),
  )

  tone = Tone { pitch: 12_345, phase: 700, level: 24 * 640 - 1, decay }
  expect tone.life() < length - 4
  expect_envelope(tone, length, Cents(cents))
}

test "the slowest and the loudest tones pass a voice's checks, at the farthest tunings" {
  tones = List.filled_by(500, i => Tone { pitch: 33_554 * i, phase: i, level: 16383, decay: 0 })
  (cents, count) = each((-12_000, 500), (0, 500), (12_000, 1))
  sound = sound_of(9000, tones)
  expect Player(sound, Cents(cents)).voices.size == count
}

test "any short sound can be played at any tuning" (length: u8, tones: List<Tone>, cents: Cents) {
  original = Int(length) % 16 + 4
  speed = F64(2).pow(F64(cents) / 1200.0)
  size = retune(sound_of(original, tones), cents).samples.size
  expect -1e-6 < F64(size) - F64(original) / speed < 1.0
}

test "a sound can't be slowed past the size of a WAV file" {
  expect retune(sound_of(2_000_000, []), -12_000) fails TooLong {}
}

fn expect_plain_file(sound: Sound, cents: Cents) {
  expect file_of(sound, cents) == wav_file(plain_playback.retune(sound, cents))
}

test "a short sound's file is the plain version's" (length: u8, tones: List<Tone>, cents: Cents) {
  expect_plain_file(sound_of(Int(length) + 4, tones), 0)
  expect_plain_file(sound_of(Int(length) % 16 + 4, tones), cents)
}

test "a sound of several buffers is the plain version's, even if loud tones nearly cancel" {
  loud = Tone { pitch: 1234567, phase: 5, level: 16383, decay: 4000 }
  tones = [
    blip,
    loud,
    Tone { ..loud, level: 15700 },
    Tone { ..loud, phase: 2053, pitch: 1234570 },
    Tone { ..loud, phase: 2053, level: 15700 },
    Tone { ..blip, decay: 7700 },
  ]

  silence = each(0, 9000)
  expect_plain_file(Sound { ..sound_of(18_001, tones), silence }, each(0, 250, -70))
}

test "quiet tones, which are played in pairs, are the plain version's" {
  tones = List.filled_by(7, i => {
    Tone { pitch: 999_983 * i, phase: 77 * i, level: 14_700 - 900 * i, decay: 4000 + 500 * i }
  })

  expect_plain_file(sound_of(9000, tones), each(0, -500))
}

test "a loud attack is resampled to the plain version's samples" {
  var rng = random.new(3)
  attack = Attack { step: 2123, codes: rng.bytes(400) }
  cents = each(-1200, -701, -1, 1, 386, 1200, 2400, 12_000)
  expect_plain_file(Sound { ..sound_of(600, [blip]), attack }, Cents(cents))
}
