test "rounding's law holds across every exponent, and beside each tie and limit" {
  for bits in 0..1 << 32 by 65_521 { expect rounding_law(F32.from_bits(u32(bits))) }
  for middle in [0.5, 1.5, 2.5, F64(roundable), F64(largest_exact), F64(max_level)] {
    for step in -200..=200 {
      x = F32.from_bits(u32(Int(F32(middle).bits()) + step))
      expect rounding_law(x) and rounding_law(-x)
    }
  }
}

test "the other laws hold up to their limit" (n: Int, near: i16, x: F32, y: F32) {
  edge = largest_exact + Int(near)
  expect conversion_law(n) and conversion_law(edge) and conversion_law(-edge)
  expect sum_law(x, y) and sum_law(F32(edge), F32(-Int(near))) and sum_law(0.0, F32(2 * edge))
}

test "a sum or a rounding that's just past its limit isn't exact" {
  expect holds(F32(largest_exact - 1) + 1.0, largest_exact)
  expect not holds(F32(largest_exact) + 1.0, largest_exact + 1)
  expect not holds(F32(roundable + 1) + F32(rounder), roundable + 1 + rounder)
  expect not is_whole(0.5) and not is_whole(F32.nan())
}
