// The plain version of the oscillator. The fast one has to give the very same numbers.
import ./complex { Complex }
import ./oscillator { Mode }

const block_size = 256
const row_size = 16

// The table is in F32 for speed. Values are carried between blocks in F64, so nothing drifts.
type Table { re: [F32; block_size], im: [F32; block_size], whole_block: Complex }

inline fn Table.new(exponent: Complex) -> Table {
  // Only the first row and the first column wait on each other, and the rest are their products.
  var row_re = [0.0; row_size], row_im = [0.0; row_size], whole_row = complex.one
  turn = exponent.exp()
  for k in 0..row_size {
    (row_re[k], row_im[k]) = (whole_row.re, whole_row.im)
    whole_row = whole_row * turn
  }

  var re = [F32(0); block_size], im = [F32(0); block_size], value = complex.one
  for at in 0..block_size by row_size {
    for k in 0..row_size {
      re[at + k] = F32(value.re * row_re[k] - value.im * row_im[k])
      im[at + k] = F32(value.re * row_im[k] + value.im * row_re[k])
    }

    value = value * whole_row
  }

  Table { re, im, whole_block: value }
}

// Calls `mix` with each item of `out`, and the mode's sample at that position.
inline fn sweep<T>(mode: Mode, edit out: [T], mix: fn(edit T, F32)) {
  turns = Table.new(mode.exponent)
  var value = mode.amplitude
  for start in 0..out.size by block_size {
    edit block = out[start..min(start + block_size, out.size)]
    (re, im) = (F32(value.re), F32(value.im))
    for k in 0..block.size { mix(edit block[k], re * turns.re[k] - im * turns.im[k]) }
    value = value * turns.whole_block
  }
}

// Returns the mode's first samples, as whole numbers.
pub fn wave(mode: Mode, length: Size) -> List<i32> {
  var samples = List.filled(length, i32(0))
  sweep(mode, edit samples, (edit sample, level) => {
    sample = i32(level.round_half_even().to_int_clamped(-(1 << 30), 1 << 30))
  })

  samples
}

// A mode is ignored once it has faded by this many nepers, which is 104 dB.
const negligible_fade = 12.0

// Returns how many of a signal's samples a mode lasts for.
fn reach(exponent: Complex, length: Size) -> Size {
  (negligible_fade / -exponent.re).ceil().to_int_clamped(0, length)
}

pub fn add(mode: Mode, edit signal: [F32]) {
  end = reach(mode.exponent, signal.size)
  sweep(mode, edit signal[..end], (edit sample, level) => { sample += level })
}

// Returns the sums of signal[n] * e^(exponent * n), and of n times that.
pub fn correlate(signal: [F32], exponent: Complex) -> [Complex; 2] {
  turns = Table.new(exponent)
  var value = complex.one, plain = complex.zero, ramped = complex.zero
  for start in 0..reach(exponent, signal.size) by block_size {
    sums = if start + block_size <= signal.size {
      turns.correlate(signal[start..start + block_size])
    } else {
      var padded = [F32(0); block_size]
      padded[..signal.size - start].copy_from(signal[start..])
      turns.correlate(padded)
    }

    plain += value * sums[0]
    ramped += value * (sums[1] + sums[0] * F64(start))
    value = value * turns.whole_block
  }

  [plain, ramped]
}

const lanes = 8
const ramp: List<F32> = List.filled_by(block_size, k => F32(k))

inline fn Table.correlate(self, block: [F32]) -> [Complex; 2] {
  require block.size == block_size

  var re = [F32(0); lanes], im = [F32(0); lanes]
  var ramped_re = [F32(0); lanes], ramped_im = [F32(0); lanes]
  for at in 0..block_size by lanes {
    for k in 0..lanes {
      (term_re, term_im) = (block[at + k] * @re[at + k], block[at + k] * @im[at + k])
      re[k] += term_re
      im[k] += term_im
      ramped_re[k] += term_re * ramp[at + k]
      ramped_im[k] += term_im * ramp[at + k]
    }
  }

  [Complex { re: total(re), im: total(im) }, Complex { re: total(ramped_re), im: total(ramped_im) }]
}

inline fn total(row: [F32; lanes]) -> F64 {
  F64(((row[0] + row[4]) + (row[2] + row[6])) + ((row[1] + row[5]) + (row[3] + row[7])))
}
