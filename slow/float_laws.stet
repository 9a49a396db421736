// Tries the laws that playback's proofs rest on, at length. Build it first, since it takes a minute
// unoptimized: `stet build slow/float_laws.stet -o tmp/laws && tmp/laws`.
import random
import /src/whole { conversion_law, largest_exact, rounding_law, sum_law }

data Broken { law: Text, at: Int }

fn check_every_float() {
  for bits in 0..1 << 32 {
    if not rounding_law(F32.from_bits(u32(bits))) { fail Broken { law: "rounding", at: bits } }
  }
}

// Each number of up to four times `largest_exact` is converted, and added to several others.
fn check_whole_numbers() {
  var rng = random.new(1)
  for n in -4 * largest_exact..=4 * largest_exact {
    huge = Int.wrap(rng.next()) >> (n & 63)
    if not (conversion_law(n) and conversion_law(huge)) { fail Broken { law: "conversion", at: n } }
    total = rng.between(-largest_exact, largest_exact)
    for other in [0, 1, -n, largest_exact - n, -largest_exact - n, total - n] {
      if not (sum_law(F32(n), F32(other)) and sum_law(F32(other), F32(n))) {
        fail Broken { law: "sum", at: n }
      }
    }
  }
}

fn main() {
  check_every_float()
  check_whole_numbers()
}
