import random

fn mode_of(level: F64, phase: F64, fade: F64, pitch: F64) -> Mode {
  Mode { amplitude: complex.polar(level, phase), exponent: Complex { re: -fade, im: pitch } }
}

fn signal_of(modes: [Mode]) -> List<F32> {
  List.filled_by(
    2000,
    n => F32(modes.sum(mode => (mode.amplitude * (mode.exponent * F64(n)).exp()).re)),
  )
}

fn refined(residual: [F32], modes: [Mode], least_gain: F64) -> List<Mode>? {
  var effort = Effort(none)
  refine(residual, modes, least_gain, edit effort)
}

fn expect_found(modes: [Mode], guesses: [Mode]) {
  found = refined(signal_of(modes), guesses, 1e-3) else panic("nothing was found")
  for i, mode in modes {
    expect (found[i].amplitude - mode.amplitude).length() < 1e-3 * mode.amplitude.length()
    expect (found[i].exponent - mode.exponent).length() < 1e-3 * bandwidth(mode.exponent, 2000)
  }
}

test "a lone mode is recovered from a rough guess" {
  fade = each(0.0005, 0.01, 0.1)
  pitch = each(0.2, 1.5, 2.9)
  guess = mode_of(0.0, 0.0, fade * each(0.4, 2.5), pitch + fade)
  expect_found([mode_of(1000.0, 2.0, fade, pitch)], [guess])
}

test "two modes that beat are told apart" {
  pair = [mode_of(1000.0, 0.3, 0.002, 1.0), mode_of(700.0, 1.0, 0.003, 1.004)]
  expect_found(pair, [mode_of(0.0, 0.0, 0.004, 0.999), mode_of(0.0, 0.0, 0.004, 1.006)])
}

test "a fading offset is a mode with no pitch" {
  expect_found([mode_of(1000.0, 0.0, 0.01, 0.0)], [mode_of(0.0, 0.0, 0.02, 0.0)])
}

test "a mode that's already subtracted is corrected from the residual alone" {
  (right, wrong) = (mode_of(1000.0, 0.3, 0.002, 1.0), mode_of(900.0, 0.4, 0.003, 1.001))
  residual = signal_of([right, Mode { ..wrong, amplitude: -wrong.amplitude }])
  expect refined(residual, [wrong], 1e-3) is some([found])
    and (found.amplitude - right.amplitude).length() < 0.1
  expect refined(signal_of([]), [right], 1e-3) is none
}

test "a wave that grows is fitted with one that fades" {
  guess = mode_of(0.0, 0.0, 0.001, 1.0)
  expect refined(signal_of([mode_of(1000.0, 0.0, -0.001, 1.0)]), [guess], 1e-3) is some([found])
    and found.exponent.re <= -slowest_fade
}

test "energy matches the plain sum" {
  mode = mode_of(1000.0, 0.3, 0.001, each(0.0, 0.002, 2.0))
  plain = signal_of([mode]).sum(sample => F64(sample) * F64(sample))
  expect energy(mode, 2000).is_near(plain, 1e-6 * plain)
}

// The plain versions work out every pairing, and only the part of each row that they need.
fn plain_trial(residual: [F32], subtracted: [Mode], exponents: [Complex]) -> Trial {
  count = exponents.size
  var products = [[0.0; max_unknowns]; max_unknowns], sums = [0.0; max_unknowns]
  for i, exponent in exponents {
    var measured = oscillator.correlate(residual, exponent)
    for mode in subtracted {
      pairing = Pairing(exponent, mode.exponent, residual.size)
      for order in 0..2 { measured[order] += pairing.sum(order, mode.amplitude) }
    }

    for order in 0..2 {
      put(edit sums, order * count + i, measured[order].conjugate())
    }

    for j, other in exponents {
      pairing = Pairing(exponent, other, residual.size)
      for row_order in 0..2 {
        for order in 0..2 {
          for part, unit in [complex.one, Complex { re: 0.0, im: 1.0 }] {
            product = pairing.sum(row_order + order, unit).conjugate()
            put(edit products[2 * (row_order * count + j) + part], order * count + i, product)
          }
        }
      }
    }
  }

  amplitudes = plain_solve(products, sums, 2 * count, 0.0)
  modes =
    List.filled_by(count, i => Mode { amplitude: pair(amplitudes, i), exponent: exponents[i] })
  var trial = Trial { modes, explained: 0.0, products, sums }
  trial.explained = trial.explained_by(trial.modes)
  trial
}

fn plain_solve(
  products: Matrix,
  sums: Vector,
  size: Size,
  damping: F64,
  first_damped: Size = 0,
) -> Vector {
  var matrix = copy products, rest = copy sums, answer = [0.0; max_unknowns]
  for row in 0..size {
    scale = products[row][row] + products[row ^ 1][row ^ 1]

    // In a signal of one sample, a slope has no effect at all.
    matrix[row][row] += 1e-30
      + scale * (least_damping + if row >= first_damped { damping } else { 0.0 })
  }

  for pivot in 0..size {
    for row in pivot + 1..size {
      factor = matrix[row][pivot] / matrix[pivot][pivot]
      for column in pivot..size { matrix[row][column] -= factor * matrix[pivot][column] }
      rest[row] -= factor * rest[pivot]
    }
  }

  for row in reverse 0..size {
    for column in row + 1..size { rest[row] -= matrix[row][column] * answer[column] }
    answer[row] = rest[row] / matrix[row][row]
  }

  answer
}

fn expect_plain_fit(seed: u16) {
  var rng = random.new(seed)
  residual = List.filled_by(1 + rng.below(300), _ => F32(1e3 * rng.normal()))
  modes = List.filled_by(1 + rng.below(max_modes), _ => {
    level = if rng.chance(0.2) { 0.0 } else { 1e3 * rng.float() }
    mode_of(
      level,
      rng.normal(),
      0.2 * (-9.0 * rng.float()).exp(),
      (4.0 * rng.float() - 0.4).clamp(0.0, pi),
    )
  })

  exponents = modes.map(mode => mode.exponent * if rng.chance(0.5) { 1.0 } else { 0.999 })
  trial = try_exponents(residual, modes, exponents)
  expect trial == plain_trial(residual, modes, exponents)
  (size, damped) = (4 * modes.size, 2 * modes.size)
  step = solve(trial.products, trial.sums, size, 1e-3, damped)
  plain_step = plain_solve(trial.products, trial.sums, size, 1e-3, damped)
  expect step.map(x => x.bits()) == plain_step.map(x => x.bits())
}

test "a trial and its step have the plain version's very bits" (seed: u16) {
  expect_plain_fit(seed)
}

// The search drops such a step, as it promises no gain.
test "so does a step that's too ill-conditioned to be a number" { expect_plain_fit(22_208) }
