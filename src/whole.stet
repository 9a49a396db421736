// Whole numbers that are held in F32s, as the mixer holds its sums.
//
// The prover allows for a rounding in every float operation, and can't see when there's none. So
// the laws of IEEE floats that the mixer relies on are written here, and claims about what's played
// are proved on the condition that they hold. slow/float_laws.stet tries them at length.

// F32s can hold every whole number up to this size.
pub const largest_exact = 1 << 24

// F32s of this size are one apart, so adding it rounds a smaller number to a whole one.
pub const rounder = 3 << 22
pub const roundable = 1 << 22

// No oscillator's sample is as large as this.
const max_level = 1 << 25

pub inline fn value_of(x: F32) -> Int { x.to_int_clamped(-(1 << 30), 1 << 30) }
pub inline fn nearest(x: F32) -> Int { x.round_half_even().to_int_clamped(-max_level, max_level) }

pub fn is_whole(x: F32) -> Bool { F64(x) == F64(value_of(x)) }
fn holds(x: F32, n: Int) -> Bool { is_whole(x) and value_of(x) == n }

// Both ways of rounding give the nearest whole number.
pub fn rounding_law(x: F32) -> Bool {
  n = nearest(x)
  (n.abs() >= max_level or holds(x.round_half_even(), n))
    and (n.abs() >= roundable
      or (holds(x + F32(rounder), n + rounder) and holds(x - F32(rounder), n - rounder)))
}

// A sum of whole numbers is exact if it's small enough, or if the first is zero.
pub fn sum_law(x: F32, y: F32) -> Bool {
  (a, b) = (value_of(x), value_of(y))
  is_exact = is_whole(x) and is_whole(y) and (a == 0 or (a + b).abs() <= largest_exact)
  not is_exact or holds(x + y, a + b)
}

// A number is only changed by becoming an F32 if it's too large to be exact, and then it stays so.
pub fn conversion_law(n: Int) -> Bool {
  value_of(F32(n)).clamp(-largest_exact, largest_exact) == n.clamp(-largest_exact, largest_exact)
}

pub spec fn laws_hold() -> Bool {
  opaque

  (every x: F32 { rounding_law(x) })
    and (every x: F32 {
      every y: F32 { sum_law(x, y) }
    })
    and (every n: Int { conversion_law(n) })
}

// `after` is exactly `amount` more than `before`, if a sum of that size can be exact.
pub spec fn is_sum(after: F32, before: F32, amount: Int) -> Bool {
  total = value_of(before) + amount
  if is_whole(before) and (value_of(before) == 0 or total.abs() <= largest_exact) {
    is_whole(after) and value_of(after) == total
  }
}

pub proof fn adds_one(sum: F32, x: F32) {
  require laws_hold(), nearest(x).abs() < max_level

  claim is_sum(sum + x.round_half_even(), sum, nearest(x))
}

pub proof fn adds_two(sum: F32, x: F32, y: F32) {
  require laws_hold(), nearest(x).abs() < roundable, nearest(y).abs() < roundable

  spec (raised, lowered) = (x + F32(rounder), y - F32(rounder))
  claim is_sum(sum + (raised + lowered), sum, nearest(x) + nearest(y))
}
