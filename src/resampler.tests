import random

test "the table answers as the formula does, or not at all" (seed: u32) {
  var rng = random.new(seed)
  speed = F64(2).pow(8.0 * rng.float() - 4.0)
  resampler = Resampler([], 0, speed)
  center = F64(resampler.reach) + 1000.0 * rng.float()
  from = (center - sinc_crossings * resampler.stretch).ceil().to_int_clamped()
  to = (center + sinc_crossings * resampler.stretch).ceil().to_int_clamped()
  samples = List.filled_by(to - from, _ => F32(rng.below(1 << 24) - (1 << 23)))
  if resampler.by_table(samples, from, center) is some(level) {
    expect level == resampler.by_formula(samples, from, center)
  }
}
