// Plays fading sine waves without calling sin or exp for each sample.
//
// A table holds how a wave turns and shrinks over one block. Each block is that table times the
// wave's value at the block's start, which costs two multiplications for each sample.
import ./complex { Complex }

// A fading sine wave, whose sample n is the real part of amplitude * e^(exponent * n). So the
// exponent's real part is negative, and its imaginary part is the pitch, in radians per sample.
pub data Mode { amplitude: Complex, exponent: Complex }

const block_size = 256

// The table is in F32 for speed. Values are carried between blocks in F64, so nothing drifts.
type Table { re: [F32; block_size], im: [F32; block_size], whole_block: Complex }

inline fn Table.new(exponent: Complex) -> Table {
  var re = [F32(0); block_size], im = [F32(0); block_size], value = complex.one
  turn = exponent.exp()
  for k in 0..block_size {
    (re[k], im[k]) = (F32(value.re), F32(value.im))
    value = value * turn
  }

  Table { re, im, whole_block: value }
}

// Calls `mix` with each item of `out`, and the mode's sample at that position.
inline fn sweep<T>(mode: Mode, edit out: [T], mix: fn(edit T, F32)) {
  turns = Table.new(mode.exponent)
  var value = mode.amplitude
  for start in 0..out.size by block_size {
    edit block = out[start..min(start + block_size, out.size)]
    (re, im) = (F32(value.re), F32(value.im))
    for k in 0..block.size { mix(edit block[k], re * turns.re[k] - im * turns.im[k]) }
    value = value * turns.whole_block
  }
}

// Returns the mode's first samples, as whole numbers.
pub simd fn wave(mode: Mode, length: Size) -> List<i32> {
  claim result.size == length

  var samples = List.filled(length, i32(0))
  sweep(mode, edit samples, (edit sample, level) => {
    sample = i32(level.round_half_even().to_int_clamped(-(1 << 30), 1 << 30))
  })

  samples
}
