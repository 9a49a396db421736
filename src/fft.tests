import random

fn plain_power(samples: [F32], window: [F32], size: Size, bin: Int) -> F64 {
  var total = complex.zero
  for n, sample in samples {
    total += complex.polar(F64(sample) * F64(window[n]), -tau * F64(bin * n % size) / F64(size))
  }

  total.length_squared()
}

test "the FFT matches the plain transform, whatever it measured before" {
  size = each(2, 4, 8, 16, 32, 64, 128, 512)
  var rng = random.new(size), fft = Fft(size)
  for length in [size, size - 1, size / 2, 0] {
    samples = List.filled_by(length, _ => F32(rng.normal()))
    window = List.filled_by(length, _ => F32(rng.float()))
    fft.measure(samples, window)
    expect fft.power.size == size / 2 + 1
    for bin, power in fft.power {
      expect F64(power).is_near(plain_power(samples, window, size, bin), 1e-5 * F64(size))
    }
  }
}
