// Plays fading sine waves without calling sin or exp for each sample.
//
// A table holds how a wave turns and shrinks over one block. Each block is that table times the
// wave's value at the block's start, which costs two multiplications for each sample.
part proofs/oscillator

import ./complex { Complex }
import ./whole { is_sum, laws_hold, roundable, rounder }

// A fading sine wave, whose sample n is the real part of amplitude * e^(exponent * n). So the
// exponent's real part is negative, and its imaginary part is the pitch, in radians per sample.
pub data Mode { amplitude: Complex, exponent: Complex }

pub const block_size = 256
const row_size = 16

// The table is in F32 for speed. Values are carried between blocks in F64, so nothing drifts.
type Table { re: [F32; block_size], im: [F32; block_size], whole_block: Complex }

inline fn Table.new(turn: Complex) -> Table {
  claim if turn.length_squared() <= max_turn_power { result.fades() }

  spec fades = turn.length_squared() <= max_turn_power

  // Only the first row and the first column wait on each other, and the rest are their products.
  var row_re = [0.0; row_size], row_im = [0.0; row_size], whole_row = complex.one
  for k in 0..row_size {
    invariant if fades {
      whole_row.length_squared() <= if k == 0 { 1.0 } else { 1.0 - 8e-11 }
    }

    // No entry so far is outside the unit circle.
    invariant if fades {
      every j in 0..k {
        Complex { re: row_re[j], im: row_im[j] }.length_squared() <= 1.0
      }
    }

    prove if fades { (whole_row * turn).length_squared() <= 1.0 - 8e-11 } by {
      stays_inside(whole_row, turn)
    }

    (row_re[k], row_im[k]) = (whole_row.re, whole_row.im)
    whole_row = whole_row * turn
  }

  var re = [F32(0); block_size], im = [F32(0); block_size], value = complex.one
  for at in 0..block_size by row_size {
    for k in 0..row_size {
      invariant if fades {
        every j in 0..at + k { is_inside(re[j], im[j]) }
      }

      proof if fades {
        stays_inside(value, Complex { re: row_re[k], im: row_im[k] })
      }

      re[at + k] = F32(value.re * row_re[k] - value.im * row_im[k])
      im[at + k] = F32(value.re * row_im[k] + value.im * row_re[k])
    }

    proof if fades { stays_inside(value, whole_row) }
    value = value * whole_row
  }

  Table { re, im, whole_block: value }
}

// Returns sample k of a block that starts at the value (re, im).
inline fn Table.level(self, re: F32, im: F32, k: Int) -> F32 {
  require 0 <= k < block_size

  re * @re[k] - im * @im[k]
}

// The loudest tone that can be stored is three times full scale, and this is four times.
pub const max_level = 1 << 25
pub type Level = i32 where -max_level <= it <= max_level

// Plays a mode a block at a time.
pub type Blocks { turns: Table, value: Complex }

pub inline fn Blocks.new(mode: Mode) -> Blocks {
  Blocks { turns: Table.new(mode.exponent.exp()), value: mode.amplitude }
}

// Returns the value at the start of the next block, and moves past it.
inline fn Blocks.advance(edit self) -> (F32, F32) {
  start = (F32(@value.re), F32(@value.im))
  @value = @value * @turns.whole_block
  start
}

// The mode's sample n from here, as a whole number.
pub spec fn Blocks.level_at(self, n: Int) -> Level {
  require n >= 0

  @after(n / block_size).level_in_block(n % block_size)
}

pub spec fn Blocks.after(self, count: Int) -> Blocks {
  decreases count

  if count <= 0 { self } else { @after(count - 1).advanced() }
}

pub spec fn Blocks.advanced(self) -> Blocks {
  Blocks { turns: @turns, value: @value * @turns.whole_block }
}

pub spec fn Blocks.level_in_block(self, k: Int) -> Level {
  require 0 <= k < block_size

  rounded(@float_in_block(k))
}

// The same samples, before they're rounded.
spec fn Blocks.float_at(self, n: Int) -> F32 {
  require n >= 0

  @after(n / block_size).float_in_block(n % block_size)
}

spec fn Blocks.float_in_block(self, k: Int) -> F32 {
  require 0 <= k < block_size

  @turns.level(F32(@value.re), F32(@value.im), k)
}

inline fn rounded(level: F32) -> Level {
  Level(level.round_half_even().to_int_clamped(-max_level, max_level))
}

// Sets `levels` to the next block, in whole numbers.
pub inline fn Blocks.next(edit self, edit levels: [Level; block_size]) {
  claim every k in 0..block_size { levels[k] == (old self).level_in_block(k) }
  claim identical(self, (old self).advanced())

  (re, im) = @advance()
  for row in 0..block_size by row_size {
    for k in 0..row_size { levels[row + k] = rounded(@turns.level(re, im, row + k)) }
  }
}

inline fn Blocks.add_block(edit self, edit block: [F32], shape: fn(F32) -> F32) {
  require block.size == block_size

  claim identical(self, (old self).advanced())
  claim every k in 0..block_size {
    identical(block[k], (old block)[k] + shape((old self).float_in_block(k)))
  }

  (re, im) = @advance()
  for row in 0..block_size by row_size {
    for k in 0..row_size { block[row + k] += shape(@turns.level(re, im, row + k)) }
  }
}

// Adds the next samples to the signal, each as `shape` leaves it.
inline fn Blocks.add_rest(edit self, edit signal: [F32], shape: fn(F32) -> F32) {
  claim identical(self, (old self).after(signal.size / block_size))
  claim every n in 0..signal.size {
    identical(signal[n], (old signal)[n] + shape((old self).float_at(n)))
  }

  count = signal.size / block_size
  for index in 0..count {
    invariant identical(self, (old self).after(index))
    invariant every n in 0..signal.size {
      identical(
        signal[n],
        if n < index * block_size {
          (old signal)[n] + shape((old self).float_at(n))
        } else {
          (old signal)[n]
        },
      )
    }

    @add_block(edit signal.chunk(index, block_size), shape)
  }

  (re, im) = (F32(@value.re), F32(@value.im))
  for k, edit sample in signal[count * block_size..] { sample += shape(@turns.level(re, im, k)) }
}

// Sets each sample of the signal's whole blocks to `sum` of it and the two modes' levels there.
inline fn add_together(
  edit a: Blocks,
  edit b: Blocks,
  edit signal: [F32],
  sum: fn(F32, F32, F32) -> F32,
) {
  claim identical(a, (old a).after(signal.size / block_size))
  claim identical(b, (old b).after(signal.size / block_size))
  claim every n in 0..signal.size / block_size * block_size {
    identical(signal[n], sum((old signal)[n], (old a).float_at(n), (old b).float_at(n)))
  }

  for index in 0..signal.size / block_size {
    invariant identical(a, (old a).after(index)) and identical(b, (old b).after(index))
    invariant every n in 0..signal.size {
      identical(
        signal[n],
        if n < index * block_size {
          sum((old signal)[n], (old a).float_at(n), (old b).float_at(n))
        } else {
          (old signal)[n]
        },
      )
    }

    (a_re, a_im) = a.advance()
    (b_re, b_im) = b.advance()
    edit block = signal.chunk(index, block_size)
    for row in 0..block_size by row_size {
      for k in 0..row_size {
        (a_level, b_level) =
          (a.turns.level(a_re, a_im, row + k), b.turns.level(b_re, b_im, row + k))
        block[row + k] = sum(block[row + k], a_level, b_level)
      }
    }
  }
}

// Returns the mode's first samples, as whole numbers.
pub simd fn wave(mode: Mode, length: Size) -> List<Level> {
  claim result.size == length
  claim every n in 0..length { result[n] == Blocks(mode).level_at(n) }

  var samples = List<Level>(), blocks = Blocks(mode), levels = [Level(0); block_size]
  samples.reserve(length)
  while samples.size < length {
    invariant samples.size == length
      or (samples.size % block_size == 0
        and identical(blocks, Blocks(mode).after(samples.size / block_size)))

    blocks.next(edit levels)
    samples.extend(levels[..min(block_size, length - samples.size)])
  }

  samples
}

// A mode that's being played: its turn for one sample, its value now, and the samples that are
// left.
pub type Voice { turn: Complex, value: Complex, pub readonly left: Size }
  claim @turn.length_squared() <= max_turn_power and @value.length_squared() <= max_power

// The limits on those squared lengths. The slowest tone, ten octaves down, loses twice this much at
// each sample, and the loudest has two thirds of this power.
const max_turn_power = 1.0 - 1e-10
const max_power = 1e15

pub fn Voice.new(mode: Mode, life: Size) -> Voice {
  // A proof can't follow exp or cos, so these two are checked as each voice is made.
  require mode.exponent.exp().length_squared() <= max_turn_power
  require mode.amplitude.length_squared() <= max_power

  claim result.left == life
  claim every n in 0..life { result.level_at(n) == Blocks(mode).level_at(n) }

  Voice { turn: mode.exponent.exp(), value: mode.amplitude, left: life }
}

// The voice's sample n from here.
pub spec fn Voice.level_at(self, n: Int) -> Int {
  if 0 <= n < @left { @blocks().level_at(n) } else { 0 }
}

// The voice plays what `earlier` would have, from `count` samples on.
pub spec fn Voice.carries_on(self, earlier: Voice, count: Int) -> Bool {
  every n: Size { @level_at(n) == earlier.level_at(count + n) }
}

// No sample from here on is larger than this.
pub fn Voice.loudest(self) -> Int {
  claim every n: Int { @level_at(n).abs() <= result } by { stays_within(self, n) }
  claim 0 <= result < max_level

  ceiling_of(@value.length_squared())
}

// The margin is for the rounding of each sample.
fn ceiling_of(power: F64) -> Int { (1.001 * power.sqrt() + 2.0).to_int_clamped(0, max_level) }

// Adds the next samples, as whole numbers. Only the last call may end in the middle of a block.
pub simd fn Voice.add_to(edit self, edit sums: [F32]) {
  claim if laws_hold() {
    every n in 0..sums.size { is_sum(sums[n], (old sums)[n], (old self).level_at(n)) }
  }

  claim if sums.size % block_size == 0 { @carries_on(old self, sums.size) }

  var blocks = @blocks()
  count = min(@left, sums.size)
  blocks.add_rest(edit sums[..count], level => level.round_half_even())
  proof never_grows(@blocks(), count / block_size)
  prove every n: Size {
    if count % block_size == 0 { blocks.level_at(n) == @blocks().level_at(count + n) }
  } by {
    skips(@blocks(), count / block_size, n / block_size)
  }

  prove every n in 0..count {
    if laws_hold() { is_sum(sums[n], (old sums)[n], @level_at(n)) }
  } by {
    // No sample reaches the clamp in `rounded`, so the float that's added is the same number.
    prove @level_at(n).abs() <= @loudest()

    // Adding it to a whole number is exact.
    whole.adds_one((old sums)[n], @blocks().float_at(n))
  }

  (@value, @left) = (blocks.value, @left - count)
}

inline fn Voice.blocks(self) -> Blocks { Blocks { turns: Table.new(@turn), value: @value } }

// Whether `add_pair` can play this many of the voice's samples.
pub fn Voice.can_pair(self, count: Size) -> Bool {
  count % block_size == 0 and @left >= count and @loudest() < roundable
}

// Does what `add_to` does for each, but rounds by additions that cancel each other.
pub simd fn add_pair(edit a: Voice, edit b: Voice, edit sums: [F32]) {
  require a.can_pair(sums.size), b.can_pair(sums.size)

  claim if laws_hold() {
    every n in 0..sums.size {
      is_sum(sums[n], (old sums)[n], (old a).level_at(n) + (old b).level_at(n))
    }
  }

  claim a.carries_on(old a, sums.size) and b.carries_on(old b, sums.size)

  var a_blocks = a.blocks(), b_blocks = b.blocks()
  add_together(edit a_blocks, edit b_blocks, edit sums, (sum, a_level, b_level) => {
    sum + ((a_level + F32(rounder)) + (b_level - F32(rounder)))
  })

  proof never_grows(a.blocks(), sums.size / block_size)
  proof never_grows(b.blocks(), sums.size / block_size)
  prove every n: Size { a_blocks.level_at(n) == a.blocks().level_at(sums.size + n) } by {
    skips(a.blocks(), sums.size / block_size, n / block_size)
  }

  prove every n: Size { b_blocks.level_at(n) == b.blocks().level_at(sums.size + n) } by {
    skips(b.blocks(), sums.size / block_size, n / block_size)
  }

  prove every n in 0..sums.size {
    if laws_hold() {
      is_sum(sums[n], (old sums)[n], a.level_at(n) + b.level_at(n))
    }
  } by {
    prove a.level_at(n).abs() <= a.loudest() and b.level_at(n).abs() <= b.loudest()
    whole.adds_two((old sums)[n], a.blocks().float_at(n), b.blocks().float_at(n))
  }

  (a.value, a.left) = (a_blocks.value, a.left - sums.size)
  (b.value, b.left) = (b_blocks.value, b.left - sums.size)
}

// A mode is ignored once it has faded by this many nepers, which is 104 dB.
const negligible_fade = 12.0

// Returns how many of a signal's samples a mode lasts for.
pub fn reach(exponent: Complex, length: Size) -> Size {
  (negligible_fade / -exponent.re).ceil().to_int_clamped(0, length)
}

pub simd fn add(mode: Mode, edit signal: [F32]) {
  var blocks = Blocks(mode)
  end = reach(mode.exponent, signal.size)
  blocks.add_rest(edit signal[..end], level => level)
}

// Adds one mode and then the other, in one pass over the samples that they both reach.
pub simd fn add_both(first: Mode, second: Mode, edit signal: [F32]) {
  var a = Blocks(first), b = Blocks(second)
  (a_end, b_end) = (reach(first.exponent, signal.size), reach(second.exponent, signal.size))
  shared_end = min(a_end, b_end) / block_size * block_size
  add_together(
    edit a,
    edit b,
    edit signal[..shared_end],
    (sample, a_level, b_level) => sample + a_level + b_level,
  )
  a.add_rest(edit signal[shared_end..a_end], level => level)
  b.add_rest(edit signal[shared_end..b_end], level => level)
}

// Returns the sums of signal[n] * e^(exponent * n), and of n times that.
//
// A block's products are added in eight lanes of F32s, and the blocks in F64s. That order decides
// the last bits, and through them which tones are found.
pub simd fn correlate(signal: [F32], exponent: Complex) -> [Complex; 2] {
  turns = Table.new(exponent.exp())
  var rows = [[F32(0); row_size]; steps]
  for step in 0..steps {
    for k in 0..row_size {
      rows[step][k] = if k < lanes {
        turns.re[lanes * step + k % lanes]
      } else {
        turns.im[lanes * step + k % lanes]
      }
    }
  }

  var totals = Totals(turns.whole_block)
  var padded = [F32(0); group_size]
  end = reach(exponent, signal.size)
  for start in 0..end by group_size {
    is_whole = start + group_size <= signal.size
    if not is_whole { padded[..signal.size - start].copy_from(signal[start..]) }
    group = if is_whole { signal[start..start + group_size] } else { padded[..] }
    sums =
      fold(two_blocks(group[..2 * block_size], rows), two_blocks(group[2 * block_size..], rows), 1)
    for block in 0..4 {
      if start + block * block_size < end { totals.add(sums, 4 * block) }
    }
  }

  [
    Complex { re: totals.sums[0], im: totals.sums[1] },
    Complex { re: totals.sums[2], im: totals.sums[3] },
  ]
}

// A row has the real parts of eight lanes, and then their imaginary parts.
type Row = [F32; row_size]

const lanes = 8
const steps = block_size / lanes
const group_size = 4 * block_size
const ramp: [Row; steps] = ramp_rows()

fn ramp_rows() -> [Row; steps] {
  var rows = [[F32(0); row_size]; steps]
  for step in 0..steps {
    for k in 0..row_size { rows[step][k] = F32(lanes * step + k % lanes) }
  }

  rows
}

// Returns each block's four sums, in two lanes apiece.
inline fn two_blocks(samples: [F32], turns: [Row; steps]) -> Row {
  require samples.size == 2 * block_size

  var plain = [[F32(0); row_size]; 2], ramped = [[F32(0); row_size]; 2]
  for step in 0..steps {
    for block in 0..2 {
      var twice = [F32(0); row_size]
      for k in 0..row_size {
        twice[k] = samples[block * block_size + lanes * step + k % lanes]
      }

      for k in 0..row_size {
        term = twice[k] * turns[step][k]
        plain[block][k] = if step == 0 { term } else { plain[block][k] + term }
        ramped[block][k] = if step == 0 {
          term * ramp[0][k]
        } else {
          ramped[block][k] + term * ramp[step][k]
        }
      }
    }
  }

  fold(fold(plain[0], ramped[0], 4), fold(plain[1], ramped[1], 4), 2)
}

// Adds the halves of each run of 2 * `half` lanes, in `a` and then in `b`.
inline fn fold(a: Row, b: Row, half: Int) -> Row {
  var both = [F32(0); 2 * row_size], folded = [F32(0); row_size]
  for k in 0..row_size { both[k] = a[k] }
  for k in 0..row_size { both[row_size + k] = b[k] }
  for k in 0..row_size {
    folded[k] = both[k + k / half * half] + both[k + k / half * half + half]
  }

  folded
}

// The four sums over the blocks so far. The wave's value and its turn have a copy for each sum,
// with the imaginary parts signed as a complex product needs them.
type Totals { sums: Four, start: Four, re: Four, im: Four, turn_re: Four, turn_im: Four }
type Four = [F64; 4]

inline fn Totals.new(turn: Complex) -> Totals {
  Totals {
    sums: [0.0; 4],
    start: [0.0; 4],
    re: [1.0; 4],
    im: [0.0; 4],
    turn_re: [turn.re; 4],
    turn_im: [-turn.im, turn.im, -turn.im, turn.im],
  }
}

inline fn Totals.add(edit self, sums: Row, at: Int) {
  step = [0.0, 0.0, F64(block_size), F64(block_size)]
  var own = [0.0; 4], moved = [0.0; 4]
  for k in 0..4 { own[k] = F64(sums[at + k]) }
  for k in 0..4 { moved[k] = own[k] + own[k % 2] * @start[k] }
  for k in 0..4 { @sums[k] += @re[k] * moved[k] + @im[k] * moved[k ^ 1] }
  for k in 0..4 {
    (re, im) = (@re[k], @im[k])
    @re[k] = re * @turn_re[k] - im * @turn_im[k]
    @im[k] = re * @turn_im[k] + im * @turn_re[k]
    @start[k] += step[k]
  }
}

// Returns the sums of e^(exponent * n), and of n and n² times that, for n in 0..length.
pub fn power_sums(exponent: Complex, length: Size) -> [Complex; 3] {
  (turn, n) = (exponent.exp(), F64(length))
  gap = complex.one - turn

  // The closed forms lose their digits if the wave hardly changes over the whole length.
  if gap.length_squared() * n * n < 1.0 { return power_sums_by_doubling(turn, length) }
  over_gap = gap.conjugate() / gap.length_squared()

  // A wave that has faded to below 1e-20 doesn't need its last value worked out.
  last = if exponent.re * n < -48.0 { complex.zero } else { (exponent * n).exp() }
  plain = (complex.one - last) * over_gap
  ramped = (turn * plain - last * n) * over_gap
  [plain, ramped, (turn * (ramped * 2.0 + plain) - last * (n * n)) * over_gap]
}

// Doubles the range of the sums for each bit of the length.
fn power_sums_by_doubling(turn: Complex, length: Size) -> [Complex; 3] {
  var plain = complex.zero, ramped = complex.zero, squared = complex.zero
  var value = complex.one, n = 0.0
  for bit in reverse 0..u64(length).bit_width() {
    squared += value * (squared + ramped * (2.0 * n) + plain * (n * n))
    ramped += value * (ramped + plain * n)
    plain += value * plain
    (value, n) = (value * value, 2.0 * n)
    if (length >> bit) & 1 == 1 {
      (plain, ramped, squared) = (plain + value, ramped + value * n, squared + value * (n * n))
      (value, n) = (value * turn, n + 1.0)
    }
  }

  [plain, ramped, squared]
}
