// Plays fading sine waves without calling sin or exp for each sample.
//
// A table holds how a wave turns and shrinks over one block. Each block is that table times the
// wave's value at the block's start, which costs two multiplications for each sample.
import ./complex { Complex }

// A fading sine wave, whose sample n is the real part of amplitude * e^(exponent * n). So the
// exponent's real part is negative, and its imaginary part is the pitch, in radians per sample.
pub data Mode { amplitude: Complex, exponent: Complex }

pub const block_size = 256
const row_size = 16

// The table is in F32 for speed. Values are carried between blocks in F64, so nothing drifts.
type Table { re: [F32; block_size], im: [F32; block_size], whole_block: Complex }

inline fn Table.new(turn: Complex) -> Table {
  // Only the first row and the first column wait on each other, and the rest are their products.
  var row_re = [0.0; row_size], row_im = [0.0; row_size], whole_row = complex.one
  for k in 0..row_size {
    (row_re[k], row_im[k]) = (whole_row.re, whole_row.im)
    whole_row = whole_row * turn
  }

  var re = [F32(0); block_size], im = [F32(0); block_size], value = complex.one
  for at in 0..block_size by row_size {
    for k in 0..row_size {
      re[at + k] = F32(value.re * row_re[k] - value.im * row_im[k])
      im[at + k] = F32(value.re * row_im[k] + value.im * row_re[k])
    }

    value = value * whole_row
  }

  Table { re, im, whole_block: value }
}

// Calls `mix` with each item of `out`, and the mode's sample at that position.
inline fn sweep<T>(mode: Mode, edit out: [T], mix: fn(edit T, F32)) {
  turns = Table.new(mode.exponent.exp())
  var value = mode.amplitude
  for start in 0..out.size by block_size {
    edit block = out[start..min(start + block_size, out.size)]
    (re, im) = (F32(value.re), F32(value.im))
    for k in 0..block.size { mix(edit block[k], re * turns.re[k] - im * turns.im[k]) }
    value = value * turns.whole_block
  }
}

// The loudest tone that can be stored is three times full scale, and this is four times.
pub const max_level = 1 << 25
pub type Level = i32 where -max_level <= it <= max_level

// Plays a mode in whole numbers, a block at a time.
pub type Blocks { turns: Table, value: Complex }

pub inline fn Blocks.new(mode: Mode) -> Blocks {
  Blocks { turns: Table.new(mode.exponent.exp()), value: mode.amplitude }
}

pub inline fn Blocks.next(edit self, edit levels: [Level; block_size]) {
  (re, im) = (F32(@value.re), F32(@value.im))
  for row in 0..block_size by row_size {
    for k in 0..row_size {
      level = re * @turns.re[row + k] - im * @turns.im[row + k]
      levels[row + k] = Level(level.round_half_even().to_int_clamped(-max_level, max_level))
    }
  }

  @value = @value * @turns.whole_block
}

// Returns the mode's first samples, as whole numbers.
pub simd fn wave(mode: Mode, length: Size) -> List<Level> {
  claim result.size == length

  var samples = List<Level>(), blocks = Blocks(mode), levels = [Level(0); block_size]
  samples.reserve(length)
  while samples.size < length {
    blocks.next(edit levels)
    samples.extend(levels[..min(block_size, length - samples.size)])
  }

  samples
}

// A mode that's being played: its turn for one sample, its value now, and the samples that are
// left.
pub type Voice { turn: Complex, value: Complex, pub readonly left: Size }

pub fn Voice.new(mode: Mode, life: Size) -> Voice {
  Voice { turn: mode.exponent.exp(), value: mode.amplitude, left: life }
}

// No sample from here on is larger than this. The margin is for the rounding of each.
pub fn Voice.loudest(self) -> F64 { 1.001 * @value.length_squared().sqrt() + 1.0 }

// Adds the next samples, as whole numbers. Only the last call may end in the middle of a block.
pub simd fn Voice.add_to(edit self, edit sums: [F32]) {
  turns = Table.new(@turn)
  count = min(@left, sums.size)
  var value = @value, at: Size = 0
  while at + block_size <= count {
    (re, im) = (F32(value.re), F32(value.im))
    edit block = sums[at..at + block_size]
    for row in 0..block_size by row_size {
      for k in 0..row_size {
        block[row + k] += (re * turns.re[row + k] - im * turns.im[row + k]).round_half_even()
      }
    }

    value = value * turns.whole_block
    at += block_size
  }

  (re, im) = (F32(value.re), F32(value.im))
  for k in 0..count - at {
    sums[at + k] += (re * turns.re[k] - im * turns.im[k]).round_half_even()
  }

  (@value, @left) = (value, @left - count)
}

// F32s of this size are one apart, so adding it rounds a smaller number to a whole one.
const rounder = F32(3 << 22)

// Whether `add_pair` can play this many of the voice's samples.
pub fn Voice.can_pair(self, count: Size) -> Bool {
  count % block_size == 0 and @left >= count and @loudest() < F64(1 << 22)
}

// Does what `add_to` does for each, but rounds by additions that cancel each other.
pub simd fn add_pair(edit a: Voice, edit b: Voice, edit sums: [F32]) {
  require a.can_pair(sums.size), b.can_pair(sums.size)

  (a_turns, b_turns) = (Table.new(a.turn), Table.new(b.turn))
  var a_value = a.value, b_value = b.value
  for start in 0..sums.size / block_size {
    (a_re, a_im, b_re, b_im) = (F32(a_value.re), F32(a_value.im), F32(b_value.re), F32(b_value.im))
    (a_value, b_value) = (a_value * a_turns.whole_block, b_value * b_turns.whole_block)
    edit block = sums.chunk(start, block_size)
    for row in 0..block_size by row_size {
      for k in 0..row_size {
        a_level = a_re * a_turns.re[row + k] - a_im * a_turns.im[row + k]
        b_level = b_re * b_turns.re[row + k] - b_im * b_turns.im[row + k]
        block[row + k] += (a_level + rounder) + (b_level - rounder)
      }
    }
  }

  (a.value, a.left) = (a_value, a.left - sums.size)
  (b.value, b.left) = (b_value, b.left - sums.size)
}

// A mode is ignored once it has faded by this many nepers, which is 104 dB.
const negligible_fade = 12.0

// Returns how many of a signal's samples a mode lasts for.
fn reach(exponent: Complex, length: Size) -> Size {
  (negligible_fade / -exponent.re).ceil().to_int_clamped(0, length)
}

pub simd fn add(mode: Mode, edit signal: [F32]) {
  end = reach(mode.exponent, signal.size)
  sweep(mode, edit signal[..end], (edit sample, level) => { sample += level })
}

// Returns the sums of signal[n] * e^(exponent * n), and of n times that.
pub simd fn correlate(signal: [F32], exponent: Complex) -> [Complex; 2] {
  turns = Table.new(exponent.exp())
  var value = complex.one, plain = complex.zero, ramped = complex.zero
  for start in 0..reach(exponent, signal.size) by block_size {
    sums = if start + block_size <= signal.size {
      turns.correlate(signal[start..start + block_size])
    } else {
      var padded = [F32(0); block_size]
      padded[..signal.size - start].copy_from(signal[start..])
      turns.correlate(padded)
    }

    plain += value * sums[0]
    ramped += value * (sums[1] + sums[0] * F64(start))
    value = value * turns.whole_block
  }

  [plain, ramped]
}

const lanes = 8
const ramp: List<F32> = List.filled_by(block_size, k => F32(k))

inline fn Table.correlate(self, block: [F32]) -> [Complex; 2] {
  require block.size == block_size

  var re = [F32(0); lanes], im = [F32(0); lanes]
  var ramped_re = [F32(0); lanes], ramped_im = [F32(0); lanes]
  for at in 0..block_size by lanes {
    for k in 0..lanes {
      (term_re, term_im) = (block[at + k] * @re[at + k], block[at + k] * @im[at + k])
      re[k] += term_re
      im[k] += term_im
      ramped_re[k] += term_re * ramp[at + k]
      ramped_im[k] += term_im * ramp[at + k]
    }
  }

  [Complex { re: total(re), im: total(im) }, Complex { re: total(ramped_re), im: total(ramped_im) }]
}

inline fn total(row: [F32; lanes]) -> F64 {
  F64(((row[0] + row[4]) + (row[2] + row[6])) + ((row[1] + row[5]) + (row[3] + row[7])))
}

// Returns the sums of e^(exponent * n), and of n and n² times that, for n in 0..length.
pub fn power_sums(exponent: Complex, length: Size) -> [Complex; 3] {
  (turn, n) = (exponent.exp(), F64(length))
  gap = complex.one - turn

  // The closed forms lose their digits if the wave hardly changes over the whole length.
  if gap.length_squared() * n * n < 1.0 { return power_sums_by_doubling(turn, length) }
  over_gap = gap.conjugate() / gap.length_squared()

  // A wave that has faded to below 1e-20 doesn't need its last value worked out.
  last = if exponent.re * n < -48.0 { complex.zero } else { (exponent * n).exp() }
  plain = (complex.one - last) * over_gap
  ramped = (turn * plain - last * n) * over_gap
  [plain, ramped, (turn * (ramped * 2.0 + plain) - last * (n * n)) * over_gap]
}

// Doubles the range of the sums for each bit of the length.
fn power_sums_by_doubling(turn: Complex, length: Size) -> [Complex; 3] {
  var plain = complex.zero, ramped = complex.zero, squared = complex.zero
  var value = complex.one, n = 0.0
  for bit in reverse 0..u64(length).bit_width() {
    squared += value * (squared + ramped * (2.0 * n) + plain * (n * n))
    ramped += value * (ramped + plain * n)
    plain += value * plain
    (value, n) = (value * value, 2.0 * n)
    if (length >> bit) & 1 == 1 {
      (plain, ramped, squared) = (plain + value, ramped + value * n, squared + value * (n * n))
      (value, n) = (value * turn, n + 1.0)
    }
  }

  [plain, ramped, squared]
}
