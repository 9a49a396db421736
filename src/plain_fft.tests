// The plain version of the FFT: a Stockham transform, with one pass for each halving.
import math { tau }
import ./complex

type Parts { re: List<F32>, im: List<F32> }

fn Parts.new(size: Size) -> Parts {
  Parts { re: List.filled(size, F32(0)), im: List.filled(size, F32(0)) }
}

// The tables and scratch space for one size of transform.
pub type Fft {
  half: Size,
  turns: Parts,
  values: Parts,
  spare: Parts,
  pub readonly power: List<F32>,
}

pub fn Fft.new(size: Size) -> Fft {
  require size >= 2, size.is_power_of_two()

  half = size / 2
  var turns = Parts(half), value = complex.one
  turn = complex.polar(1.0, -tau / F64(size))
  for k in 0..half {
    (turns.re[k], turns.im[k]) = (F32(value.re), F32(value.im))
    value = value * turn
  }

  Fft { half, turns, values: Parts(half), spare: Parts(half), power: List.filled(half + 1, F32(0)) }
}

// Sets `power` to the squared size of each bin, from 0 to half the sample rate. The samples are
// multiplied by the window, and padded with zeros.
pub fn Fft.measure(edit self, samples: [F32], window: [F32]) {
  require samples.size == window.size, samples.size <= 2 * @half

  load(samples, window, edit @values.re, edit @values.im)
  var stride = 1
  while stride < @half {
    pass(@values, edit @spare, @turns, stride)
    swap(edit @values, edit @spare)
    stride *= 2
  }

  separate(@values, @turns, edit @power)
}

// Makes the even samples the real parts, and the odd ones the imaginary parts.
fn load(samples: [F32], window: [F32], edit re: [F32], edit im: [F32]) {
  require samples.size == window.size, re.size == im.size, samples.size <= 2 * re.size

  pairs = samples.size / 2
  for i in 0..pairs {
    re[i] = samples[2 * i] * window[2 * i]
    im[i] = samples[2 * i + 1] * window[2 * i + 1]
  }

  re[pairs..].fill(0.0)
  im[pairs..].fill(0.0)
  if samples.size % 2 == 1 { re[pairs] = samples[2 * pairs] * window[2 * pairs] }
}

// Splits each of `stride` interleaved transforms into two of half the size.
fn pass(from: Parts, edit to: Parts, turns: Parts, stride: Size) {
  require stride >= 1

  middle = from.re.size / 2
  for at in 0..middle by stride {
    (turn_re, turn_im) = (turns.re[2 * at], turns.im[2 * at])
    for k in 0..stride {
      (a_re, a_im) = (from.re[at + k], from.im[at + k])
      (b_re, b_im) = (from.re[middle + at + k], from.im[middle + at + k])
      to.re[2 * at + k] = a_re + b_re
      to.im[2 * at + k] = a_im + b_im
      to.re[2 * at + stride + k] = (a_re - b_re) * turn_re - (a_im - b_im) * turn_im
      to.im[2 * at + stride + k] = (a_re - b_re) * turn_im + (a_im - b_im) * turn_re
    }
  }
}

// Recovers the spectra of the even and the odd samples by their symmetry, and combines them.
fn separate(values: Parts, turns: Parts, edit power: [F32]) {
  half = power.size - 1
  (re, im) = (values.re[..half], values.im[..half])
  (turn_re, turn_im) = (turns.re[..half], turns.im[..half])
  power[0] = (re[0] + im[0]) * (re[0] + im[0])
  power[half] = (re[0] - im[0]) * (re[0] - im[0])
  for k in 1..half {
    (even_re, even_im) = (re[k] + re[half - k], im[k] - im[half - k])
    (odd_re, odd_im) = (im[k] + im[half - k], re[half - k] - re[k])
    bin_re = even_re + odd_re * turn_re[k] - odd_im * turn_im[k]
    bin_im = even_im + odd_re * turn_im[k] + odd_im * turn_re[k]
    power[k] = 0.25 * (bin_re * bin_re + bin_im * bin_im)
  }
}
