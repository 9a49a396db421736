import random
import ./hits { blip }
import ./plain_playback

fn Residual.left(self) -> List<Int> {
  if @far.is_empty() { @near.map(sample => Int(sample)) } else { @far }
}

// No recording is this loud, and only proofs read `recorded`.
fn starting_from(near: [Near], peak: Int) -> Residual {
  Residual { near, far: [], peak, tones: [], recorded: proof_only([]) }
}

test "a tone is kept only if it reduces the error, and a tie doesn't" {
  (recorded, is_kept) = each((1024, true), (513, true), (512, false), (0, false), (-1024, false))
  var residual = Residual([Sample(recorded)])
  expect residual.offer(blip) == is_kept
  expect residual.left() == [if is_kept { recorded - 1024 } else { recorded }]
  expect residual.tones.size == Int(is_kept)
}

test "a tone that rounds to silence isn't kept" {
  var residual = Residual([1, 1, 1])
  expect not residual.offer(Tone { ..blip, level: 0 })
}

fn squares(levels: [Int]) -> i128 { levels.sum(level => i128(level) * i128(level)) }

fn expect_plain_offers(take start: Residual, offers: [Tone]) {
  var residual = start, left = residual.left()
  for tone in offers {
    wave = plain_playback.wave(tone, left.size)
    after = List.filled_by(left.size, i => left[i] - Int(wave.get(i) else 0))
    is_better = squares(after) < squares(left)
    expect residual.offer(tone) == is_better
    if is_better { left = after }
    expect residual.left() == left
  }
}

test "offers agree with a plain version" (recorded: List<Sample>, offers: List<Tone>) {
  expect Residual(recorded).left() == recorded.map(sample => Int(sample))
  expect_plain_offers(Residual(recorded), offers)
}

test "so do loud offers on several blocks, even where samples are far past full scale" {
  var rng = random.new(5)
  peak = each(1 << 23, max_near)
  near = List.filled_by(700, _ => Near(rng.between(-peak, peak)))
  offers = List.filled_by(40, i => Tone {
    pitch: rng.below(1 << 24),
    phase: rng.below(1 << 12),
    level: 16383 - 150 * i,
    decay: 8000 + 200 * i,
  })

  expect_plain_offers(starting_from(near, peak), offers)
}

test "a sample that has moved to the far list is still right, and playback clips" {
  var residual = starting_from([Near(-max_near), 0], max_near)
  expect residual.offer(Tone { ..blip, phase: 2048 })
  expect residual.far == [1024 - max_near, 0]

  var floats = List<F32>()
  residual.copy_to(edit floats)
  expect floats == [F32(1024 - max_near), 0.0]
  expect misses_of(residual.near, residual.far, [5, 7]) == [5 - 8388607, 0]
}
