// Adds up voices exactly. Their samples are whole numbers, which F32s can add without rounding for
// as long as the sum stays small. Louder sounds are added in groups.
import ./oscillator { Voice, add_pair }

const largest_exact = 1 << 24

// Sets `levels` to the sum of the voices' next samples. A sum that's too large to be exact is far
// past full scale, so it's clipped either way.
pub fn mix(edit voices: List<Voice>, edit levels: [F32]) {
  levels.fill(0.0)
  var carried = List<Int>(), loudest = 0, at: Size = 0
  while at < voices.size {
    is_pair = at + 1 < voices.size
      and voices[at].can_pair(levels.size)
      and voices[at + 1].can_pair(levels.size)
    added = voices[at].loudest() + if is_pair { voices[at + 1].loudest() } else { 0 }
    loudest += added
    if loudest > largest_exact {
      carry(edit levels, edit carried)
      loudest = added
    }

    if is_pair {
      add_pair(edit voices[at], edit voices[at + 1], edit levels)
      at += 2
    } else {
      voices[at].add_to(edit levels)
      at += 1
    }
  }

  if not carried.is_empty() {
    carry(edit levels, edit carried)
    narrow(carried, edit levels)
  }

  voices.retain(voice => voice.left > 0)
}

// Moves a group's sums into whole numbers. Even a lone voice is far inside the clamp's limits.
simd fn carry(edit levels: [F32], edit carried: List<Int>) {
  carried.grow_to(levels.size, 0)
  edit totals = carried[..levels.size]
  for i, level in levels { totals[i] += level.to_int_clamped(-(1 << 30), 1 << 30) }
  levels.fill(0.0)
}

simd fn narrow(carried: [Int], edit levels: [F32]) {
  require carried.size == levels.size

  for i, total in carried { levels[i] = F32(total) }
}
