import random
import ./plain_oscillator

fn some_exponent() -> Complex {
  Complex { re: each(-1e-7, -0.01, -0.25), im: each(0.0, 1e-4, 2.5) }
}

fn some_length() -> Size { each(0, 1, 255, 256, 700) }

// Returns the sum of signal[n] * n^power * e^(exponent * n).
fn plain_sum(signal: [F32], exponent: Complex, power: Int) -> Complex {
  var sum = complex.zero
  for n, sample in signal {
    sum += (exponent * F64(n)).exp() * (F64(sample) * F64(n).powi(power))
  }

  sum
}

test "correlate matches the plain sums" {
  exponent = some_exponent()
  var rng = random.new(1)
  signal = List.filled_by(some_length(), _ => F32(rng.normal()))
  sums = correlate(signal, exponent)
  expect (sums[0] - plain_sum(signal, exponent, 0)).length() < 1e-4
  expect (sums[1] - plain_sum(signal, exponent, 1)).length() < 1e-4 * F64(signal.size + 1)
}

test "power_sums matches the plain sums" {
  exponent = some_exponent()
  ones = List.filled(some_length(), F32(1))
  for power, sum in power_sums(exponent, ones.size) {
    expect (sum - plain_sum(ones, exponent, power)).length()
      < 1e-12 * F64(ones.size + 1).powi(power + 1)
  }
}

test "add matches the plain wave" {
  mode = Mode { amplitude: complex.polar(1.0, 0.7), exponent: some_exponent() }
  var signal = List.filled(some_length(), F32(2))
  add(mode, edit signal)
  for n, sample in signal {
    expect F64(sample).is_near(2.0 + (mode.amplitude * (mode.exponent * F64(n)).exp()).re, 1e-5)
  }
}

fn any_mode(edit rng: random.Rng) -> Mode {
  Mode {
    amplitude: complex.polar(1e6 * rng.float(), 7.0 * rng.float()),
    exponent: Complex { re: -0.25 * (-9.0 * rng.float()).exp(), im: 3.0 * rng.float() },
  }
}

test "the search's sums and waves have the plain version's very bits" (seed: u16) {
  var rng = random.new(seed)
  var signal = List.filled_by(rng.below(2600), _ => F32(1e6 * rng.normal()))
  (a, b) = (any_mode(edit rng), any_mode(edit rng))
  expect correlate(signal, a.exponent) == plain_oscillator.correlate(signal, a.exponent)

  var expected = copy signal
  for mode in [a, b, a] { plain_oscillator.add(mode, edit expected) }
  add(a, edit signal)
  add_both(b, a, edit signal)
  expect signal == expected
}
