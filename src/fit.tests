fn mode_of(level: F64, phase: F64, fade: F64, pitch: F64) -> Mode {
  Mode { amplitude: complex.polar(level, phase), exponent: Complex { re: -fade, im: pitch } }
}

fn signal_of(modes: [Mode]) -> List<F32> {
  List.filled_by(
    2000,
    n => F32(modes.sum(mode => (mode.amplitude * (mode.exponent * F64(n)).exp()).re)),
  )
}

fn expect_found(modes: [Mode], guesses: [Mode]) {
  found = refine(signal_of(modes), guesses, 1e-3) else panic("nothing was found")
  for i, mode in modes {
    expect (found[i].amplitude - mode.amplitude).length() < 1e-3 * mode.amplitude.length()
    expect (found[i].exponent - mode.exponent).length() < 1e-3 * bandwidth(mode.exponent, 2000)
  }
}

test "a lone mode is recovered from a rough guess" {
  fade = each(0.0005, 0.01, 0.1)
  pitch = each(0.2, 1.5, 2.9)
  guess = mode_of(0.0, 0.0, fade * each(0.4, 2.5), pitch + fade)
  expect_found([mode_of(1000.0, 2.0, fade, pitch)], [guess])
}

test "two modes that beat are told apart" {
  pair = [mode_of(1000.0, 0.3, 0.002, 1.0), mode_of(700.0, 1.0, 0.003, 1.004)]
  expect_found(pair, [mode_of(0.0, 0.0, 0.004, 0.999), mode_of(0.0, 0.0, 0.004, 1.006)])
}

test "a fading offset is a mode with no pitch" {
  expect_found([mode_of(1000.0, 0.0, 0.01, 0.0)], [mode_of(0.0, 0.0, 0.02, 0.0)])
}

test "a mode that's already subtracted is corrected from the residual alone" {
  (right, wrong) = (mode_of(1000.0, 0.3, 0.002, 1.0), mode_of(900.0, 0.4, 0.003, 1.001))
  residual = signal_of([right, Mode { ..wrong, amplitude: -wrong.amplitude }])
  expect refine(residual, [wrong], 1e-3) is some([found])
    and (found.amplitude - right.amplitude).length() < 0.1
  expect refine(signal_of([]), [right], 1e-3) is none
}

test "a wave that grows is fitted with one that fades" {
  guess = mode_of(0.0, 0.0, 0.001, 1.0)
  expect refine(signal_of([mode_of(1000.0, 0.0, -0.001, 1.0)]), [guess], 1e-3) is some([found])
    and found.exponent.re <= -slowest_fade
}

test "energy matches the plain sum" {
  mode = mode_of(1000.0, 0.3, 0.001, each(0.0, 0.002, 2.0))
  plain = signal_of([mode]).sum(sample => F64(sample) * F64(sample))
  expect energy(mode, 2000).is_near(plain, 1e-6 * plain)
}
