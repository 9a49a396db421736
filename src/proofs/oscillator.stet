// Why rounding can't make an oscillator grow. A *power* is a complex number's squared length.
part of oscillator

// Turning by this shrinks a value by more than the rounding can add.
proof fn turning_shrinks(value: Complex, turn: Complex) {
  require value.length_squared() <= max_power, turn.length_squared() <= 1.0 - 5e-11

  claim (value * turn).length_squared() <= (1.0 - 4e-11) * value.length_squared() + 1e-30
}

// The table's own products stay inside the unit circle.
proof fn stays_inside(value: Complex, turn: Complex) {
  require value.length_squared() <= 1.0, turn.length_squared() <= 1.0

  claim if turn.length_squared() <= max_turn_power {
    (value * turn).length_squared() <= 1.0 - 8e-11
  }

  claim if turn.length_squared() <= 1.0 - 8e-11 { (value * turn).length_squared() <= 1.0 - 5e-11 }
  claim is_inside(F32((value * turn).re), F32((value * turn).im))
}

spec fn is_inside(re: F32, im: F32) -> Bool { F64(re) * F64(re) + F64(im) * F64(im) <= 1.00001 }

spec fn Table.fades(self) -> Bool {
  @whole_block.length_squared() <= 1.0 - 5e-11
    and every k in 0..block_size { is_inside(@re[k], @im[k]) }
}

proof fn never_grows(blocks: Blocks, count: Int) {
  require blocks.turns.fades(), blocks.value.length_squared() <= max_power
  decreases count

  spec later = blocks.after(count)
  claim identical(later.turns, blocks.turns)
  claim later.value.length_squared() <= max(blocks.value.length_squared(), 1e-10)

  if count > 0 {
    never_grows(blocks, count - 1)
    turning_shrinks(blocks.after(count - 1).value, blocks.turns.whole_block)
  }
}

proof fn level_is_within(value: Complex, re: F32, im: F32, power: F64) {
  require 0.0 <= power <= max_power, value.length_squared() <= max(power, 1e-10), is_inside(re, im)

  spec level = F32(value.re) * re - F32(value.im) * im
  claim Int(rounded(level)).abs() <= ceiling_of(power)

  prove value.re.abs() <= 4e7 and value.im.abs() <= 4e7
  prove F64(re).abs() <= 2.0 and F64(im).abs() <= 2.0
  prove F64(level) * F64(level)
    <= 1.0001 * value.length_squared() * (F64(re) * F64(re) + F64(im) * F64(im)) + 1e-10
  prove F64(level) * F64(level) <= 1.0002 * power + 1e-9
  prove F64(level).abs() <= 1.0002 * power.sqrt() + 0.01
  prove F64(level.round_half_even()).abs() <= 1.0003 * power.sqrt() + 0.6
  rounding_is_within(level, power.sqrt())
}

proof fn rounding_is_within(level: F32, size: F64) {
  require 0.0 <= size <= 3.2e7, F64(level).abs() <= 1.0002 * size + 0.01

  spec whole = level.round_half_even().to_int_clamped(-max_level, max_level)
  spec ceiling = (1.001 * size + 2.0).to_int_clamped(0, max_level)
  claim -ceiling <= whole <= ceiling

  prove -3.3e7 <= level <= 3.3e7
  prove F64(whole).abs() <= 1.0003 * size + 0.6
  prove F64(ceiling) >= 1.0009 * size + 0.9
}

proof fn stays_within(voice: Voice, n: Int) {
  claim voice.level_at(n).abs() <= ceiling_of(voice.value.length_squared())

  if 0 <= n < voice.left {
    spec (later, k) = (voice.blocks().after(n / block_size), n % block_size)
    never_grows(voice.blocks(), n / block_size)
    level_is_within(later.value, later.turns.re[k], later.turns.im[k], voice.value.length_squared())
  }
}

proof fn skips(blocks: Blocks, count: Int, more: Int) {
  require count >= 0, more >= 0
  decreases more

  claim identical(blocks.after(count).after(more), blocks.after(count + more))

  if more > 0 { skips(blocks, count, more - 1) }
}
