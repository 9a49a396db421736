// Adds up voices exactly. Their samples are whole numbers, which F32s can add without rounding for
// as long as the sum stays small. Louder sounds are added in groups.
import ./oscillator { Voice, add_pair, block_size }
import ./tone { Tone, sum_at }
import ./wav { clipped }
import ./whole { is_whole, largest_exact, laws_hold, value_of }

// Sounds are mixed this many samples at a time, so that the sums stay in the processor's nearest
// cache while every voice is added to them.
pub const buffer_size = 32 * block_size

// The sum of the voices' samples, n from here.
pub spec fn total_at(voices: [Voice], n: Int) -> Int { voices.sum(voice => voice.level_at(n)) }

// Returns the tones' voices, at their original tuning.
pub fn voices_of(tones: [Tone]) -> List<Voice> {
  claim every n: Size { total_at(result, n) == sum_at(tones, n) }

  tones.map(tone => voice_of(tone))
}

fn voice_of(tone: Tone) -> Voice {
  claim every n: Int { result.level_at(n) == tone.level_at(n) }

  Voice(tone.mode(), tone.life())
}

// Sets `levels` to the sum of the voices' next samples. A sum that's too large to be exact is far
// past full scale, so it's clipped either way.
pub fn mix(edit voices: List<Voice>, edit levels: [F32]) {
  claim if laws_hold() {
    every n in 0..levels.size {
      clipped(value_of(levels[n])) == clipped(total_at(old voices, n))
    }
  }

  claim if levels.size % block_size == 0 {
    every n: Size { total_at(voices, n) == total_at(old voices, levels.size + n) }
  }

  levels.fill(0.0)
  var carried = List<Int>(), loudest = 0, at: Size = 0
  while at < voices.size {
    invariant at <= voices.size and voices.size == (old voices).size
    invariant every i in at..voices.size { identical(voices[i], (old voices)[i]) }
    invariant if levels.size % block_size == 0 {
      every i in 0..at { voices[i].carries_on((old voices)[i], levels.size) }
    }

    invariant if laws_hold() {
      every n in 0..levels.size {
        holds_total(levels[n], carried_at(carried, n), loudest, (old voices)[..at], n)
      }
    }

    is_pair = at + 1 < voices.size
      and voices[at].can_pair(levels.size)
      and voices[at + 1].can_pair(levels.size)
    added = voices[at].loudest() + if is_pair { voices[at + 1].loudest() } else { 0 }
    loudest += added
    if loudest > largest_exact {
      carry(edit levels, edit carried)
      loudest = added
    }

    // The group has room for what's added, or else it's empty.
    prove if laws_hold() {
      every n in 0..levels.size {
        holds_total(levels[n], carried_at(carried, n), loudest - added, (old voices)[..at], n)
      }
    }

    prove loudest <= largest_exact or loudest == added

    if is_pair {
      add_pair(edit voices[at], edit voices[at + 1], edit levels)
      at += 2
    } else {
      voices[at].add_to(edit levels)
      at += 1
    }
  }

  if not carried.is_empty() {
    carry(edit levels, edit carried)
    narrow(carried, edit levels)
  }

  voices.retain(voice => voice.left > 0)
}

spec fn carried_at(carried: [Int], n: Int) -> Int {
  if 0 <= n < carried.size { carried[n] } else { 0 }
}

// A group's sum and what was carried from earlier groups make up the voices' sample n.
spec fn holds_total(level: F32, carried: Int, loudest: Int, voices: [Voice], n: Int) -> Bool {
  is_whole(level)
    and value_of(level).abs() <= loudest
    and value_of(level) + carried == total_at(voices, n)
}

// Moves a group's sums into whole numbers. Even a lone voice is far inside the clamp's limits.
simd fn carry(edit levels: [F32], edit carried: List<Int>) {
  proved require carried.size <= levels.size

  claim carried.size == levels.size and every level in levels { identical(level, 0.0) }
  claim every n in 0..levels.size {
    carried[n] == carried_at(old carried, n) + value_of((old levels)[n])
  }

  carried.grow_to(levels.size, 0)
  edit totals = carried[..levels.size]
  for i, level in levels { totals[i] += value_of(level) }
  levels.fill(0.0)
}

simd fn narrow(carried: [Int], edit levels: [F32]) {
  require carried.size == levels.size

  claim if laws_hold() {
    every n in 0..levels.size { clipped(value_of(levels[n])) == clipped(carried[n]) }
  }

  for i, total in carried { levels[i] = F32(total) }
}
