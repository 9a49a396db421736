import random
import ./plain_fft

fn plain_power(samples: [F32], window: [F32], size: Size, bin: Int) -> F64 {
  var total = complex.zero
  for n, sample in samples {
    total += complex.polar(F64(sample) * F64(window[n]), -tau * F64(bin * n % size) / F64(size))
  }

  total.length_squared()
}

fn spectrum(edit scratch: Scratch, size: Size, samples: [F32], window: [F32]) -> List<F32> {
  fft = Fft(size)
  scratch.transform(fft, samples, window)
  powers = List.filled_by(size / 2 + 1, bin => scratch.power(fft, bin))
  for n in 0..size / 2 / lanes {
    expect scratch.power_row(fft, n)[..] == powers.chunk(n, lanes)
  }

  powers
}

test "the FFT matches the plain transform, whatever it measured before" {
  size = each(2, 4, 8, 16, 32, 64, 128, 512)
  var rng = random.new(size), scratch = Scratch()
  for length in [size, size - 1, size / 2, 0] {
    samples = List.filled_by(length, _ => F32(rng.normal()))
    window = List.filled_by(length, _ => F32(rng.float()))
    powers = spectrum(edit scratch, size, samples, window)
    expect powers.size == size / 2 + 1
    for bin, power in powers {
      expect F64(power).is_near(plain_power(samples, window, size, bin), 1e-5 * F64(size))
    }
  }
}

test "each bin has the very bits of the Stockham version's" {
  var rng = random.new(1), scratch = Scratch()
  for size in [each(512, 1024, 2048, 4096, 16_384), 256, 16] {
    var plain = plain_fft.Fft(size)
    for length in [size, size - 1, size / 2 + 3] {
      samples = List.filled_by(length, _ => F32(1e6 * rng.normal()))
      window = List.filled_by(length, _ => F32(rng.float()))
      plain.measure(samples, window)
      expect spectrum(edit scratch, size, samples, window) == plain.power
    }
  }
}
