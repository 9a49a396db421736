// This is 1024, 0, -588, 0, 338 and so on.
const blip = Tone { pitch: 1 << 23, phase: 0, level: 11 * 640, decay: 16383 }

test "a tone is kept only if it reduces the error, and a tie doesn't" {
  (recorded, is_kept) = each((1024, true), (513, true), (512, false), (0, false), (-1024, false))
  var residual = Residual([Sample(recorded)])
  expect residual.offer(blip) == is_kept
  expect residual.samples == [if is_kept { recorded - 1024 } else { recorded }]
  expect residual.tones.size == Int(is_kept)
}

test "a tone that rounds to silence isn't kept" {
  var residual = Residual([1, 1, 1])
  expect not residual.offer(Tone { ..blip, level: 0 })
}

test "offers agree with a plain version" (recorded: List<Sample>, offers: List<Tone>) {
  var residual = Residual(recorded), left = recorded.map(sample => Int(sample))
  for tone in offers {
    wave = tone.wave(left.size)
    after = List.filled_by(left.size, i => left[i] - Int(wave.get(i) else 0))
    is_better = after.sum(level => level * level) < left.sum(level => level * level)
    expect residual.offer(tone) == is_better
    if is_better { left = after }
    expect residual.samples == left and residual.error == left.sum(level => level * level)
  }
}
