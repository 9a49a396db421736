import random
import sim

const usual = Rule { floor: 5, gap: 100ms }

// At this rate a sample is a millisecond.
fn clicks(levels: [(Size, Sample)], length: Size = 1000, rate: Rate = 1000) -> Recording {
  var samples = List.filled(length, Sample(0))
  for (at, level) in levels { samples[at] = level }
  Recording { rate, samples }
}

fn hits_in(levels: [(Size, Sample)], rule: Rule = usual) -> List<Size> {
  find_hits(clicks(levels), rule)
}

test "a time is the nearest number of samples, halves up, and at least one" {
  expect samples_in(5ms, 44_100) == 221 and samples_in(55ms, 44_100) == 2426
  expect samples_in(1ms, 2499) == 2 and samples_in(1ms, 2500) == 3 and samples_in(1ms, 1) == 1
  expect samples_in(10_500us, 1000) == 11 and samples_in(10_499us, 1000) == 10
}

test "a sample is loud from the floor up, whatever its sign" {
  expect hits_in([(100, 49), (300, -50), (500, -1000), (700, 50)]) == [300, 500, 700]
  expect hits_in([(100, 50), (300, 1001)]) == [300]
  expect hits_in([(100, 8_388_607), (300, -8_388_608)], Rule { ..usual, floor: 100 }) == [300]
  expect hits_in([(100, 1)], Rule { ..usual, floor: 1 }) == [100]
}

test "a jump is more than twice all from 55 ms to 5 ms before it" {
  quick = Rule { floor: 50, gap: 10ms }
  for (back, is_hit) in [(56, true), (55, false), (5, false), (4, true)] {
    expect hits_in([(0, 1000), (500 - back, -400), (500, 800)], quick).has(500) == is_hit
  }

  expect hits_in([(0, 1000), (480, -400), (500, 801)], quick) == [0, 500]
}

test "the first loud sample is a hit, even if it doubles nothing" {
  expect hits_in([(80, 49), (100, 50), (500, 1000)]) == [100, 500]
}

test "a jump within the gap of another starts no hit, so a rattle stays together" {
  expect hits_in([(100, 9), (200, 9), (300, 9), (401, 9)]) == [100, 401]

  // A loud sample that isn't a jump doesn't prolong the rattle.
  expect hits_in([(100, 9), (150, 9), (220, 9)]) == [100, 220]
}

test "a gap can be longer than any take" {
  recording = clicks([(0, 9), (999, 9)], rate: each(1000, wav.max_rate))
  expect find_hits(recording, Rule { ..usual, gap: Duration.from_ms(Int.max_value()) }) == [0]
}

test "a take is cut 1 ms before each hit, or at its start" {
  expect pieces(clicks([(30, 9), (999, 9)], rate: 8000), usual)
    == [Piece { cut: 22, end: 991 }, Piece { cut: 991, end: 1000 }]
  expect pieces(clicks([(each(0, 7, 8), 9)], rate: 8000), usual) == [Piece { cut: 0, end: 1000 }]
}

test "a take with no loud sample has no pieces" {
  expect pieces(clicks([], each(0, 1, 300)), usual).is_empty()
}

// The rule, word for word and with no thought of speed.
fn plain_cuts(recording: Recording, rule: Rule) -> List<Int> {
  (sizes, rate) = (recording.samples.map(sample => Int(sample).abs()), recording.rate)
  peak = sizes.max() else 0
  var jumps = List<Int>(), cuts = List<Int>()
  for n, size in sizes {
    if size == 0 or 100 * size < rule.floor * peak { continue }
    var is_double = true
    for back in plain_count(5ms, rate)..=plain_count(55ms, rate) {
      if size <= 2 * (sizes.get(n - back) else 0) { is_double = false }
    }

    if not jumps.is_empty() and not is_double { continue }
    if not jumps.any(jump => n - jump <= plain_count(rule.gap, rate)) {
      cuts.push(max(n - plain_count(1ms, rate), 0))
    }

    jumps.push(n)
  }

  cuts
}

fn plain_count(time: Duration, rate: Int) -> Int {
  max((2 * time.micros() * rate + 1_000_000) / 2_000_000, 1)
}

test "the pieces are the plain version's, and leave out nothing loud" (seed: u16, floor: Floor) {
  var rng = random.new(seed), samples = List<Sample>(), level = 0
  (top, fade) = (sim.one_of([3, 40, 8_388_607]), sim.one_of([0, 70, 97]))
  for _ in 0..rng.below(600) {
    level = if rng.chance(0.03) { rng.below(top + 1) } else { level * fade / 100 }
    samples.push(Sample(rng.below(2 * level + 1) - level))
  }

  recording = Recording { rate: sim.one_of([1, 90, 300, 500, 1000, 1500, 2500]), samples }
  rule = Rule { floor, gap: sim.one_of([10ms, 10_500us, 30ms, 100ms]) }
  found = pieces(recording, rule)
  expect found.map(piece => Int(piece.cut)) == plain_cuts(recording, rule)
  first_cut = found.first()?.cut else samples.size
  expect found.flat_map(piece => copy samples[piece.cut..piece.end]) == samples[first_cut..]
  peak = samples.map(sample => Int(sample).abs()).max() else 0
  expect samples[..first_cut].all(sample => sample == 0 or 100 * Int(sample).abs() < floor * peak)
}
