// Decides which tones are kept. It subtracts the very samples that playback will add, and measures
// the error in whole numbers, so no rounding can make a useless tone look useful.
import ./oscillator { Blocks, Level, Mode, block_size, max_level }
import ./tone { Tone, sum_at }
import ./wav { Sample, clip, clipped }

// With samples of up to this size, a block's gain fits in an Int.
const max_near = 8 * max_level
const max_sum = 2 * max_near + max_level
const max_pair_gain = 2 * max_level * max_sum

pub type Near = i32 where -max_near <= it <= max_near
type BeforePlusAfter = i32 where -max_sum <= it <= max_sum
type PairGain = Int where -max_pair_gain <= it <= max_pair_gain

// What's left of a recording after the kept tones. The samples are in `near`, unless one grows to
// many times full scale. From then on they're in `far`.
pub type Residual {
  near: List<Near>,
  far: List<Int>,
  peak: Int,  // no near sample is larger than this
  pub readonly tones: List<Tone>,
  pub readonly recorded: ProofOnly<List<Sample>>,
} where far.is_empty() or far.size == near.size
  claim samples_of(@near, @far) == left_by(@tones, @recorded)
  claim each_helps(@tones, @recorded)

pub spec fn left_by(tones: [Tone], recorded: [Sample]) -> [Int] {
  range_list(0, recorded.size).map(n => Int(recorded[n]) - sum_at(tones, n))
}

// Each tone leaves less error than those before it did.
pub spec fn each_helps(tones: [Tone], recorded: [Sample]) -> Bool {
  every count in 0..tones.size {
    energy(left_by(tones[..count + 1], recorded)) < energy(left_by(tones[..count], recorded))
  }
}

pub spec fn energy(samples: [Int]) -> Int { samples.sum(sample => sample * sample) }

// A wave is silent after its end.
pub spec fn minus(samples: [Int], wave: [Level]) -> [Int] {
  range_list(0, samples.size).map(i => samples[i] - if i < wave.size { Int(wave[i]) } else { 0 })
}

// However they clip, tones that each help are closer to the recording than silence is.
pub proof fn better_than_silence(tones: [Tone], recorded: [Sample]) {
  require each_helps(tones, recorded), not tones.is_empty()

  spec misses = range_list(0, recorded.size).map(n => Int(recorded[n]) - clipped(sum_at(tones, n)))
  claim energy(misses) < energy(recorded.map(sample => Int(sample)))

  prove left_by(tones[..0], recorded) == recorded.map(sample => Int(sample))
  prove every count in 1..tones.size + 1 {
    energy(left_by(tones[..count], recorded)) < energy(left_by(tones[..0], recorded))
  }

  smaller_has_less_energy(misses, left_by(tones, recorded))
}

proof fn smaller_has_less_energy(small: [Int], large: [Int]) {
  require small.size == large.size, every n in 0..small.size { small[n].abs() <= large[n].abs() }
  decreases small.size

  claim energy(small) <= energy(large)

  if small.size > 0 {
    smaller_has_less_energy(small[..small.size - 1], large[..large.size - 1])
  }
}

// It reuses the memory of `spare`.
pub simd fn Residual.new(recorded: [Sample], take spare: List<Near> = []) -> Residual {
  claim result.tones.is_empty() and result.samples() == recorded.map(sample => Int(sample))
  claim result.recorded == recorded

  var near = spare
  near.clear()
  near.reserve(recorded.size)
  for sample in recorded { near.push(Near(sample)) }
  Residual { near, far: [], peak: wav.full_scale, tones: [], recorded: proof_only(recorded) }
}

pub fn Residual.size(self) -> Size { @near.size }

pub spec fn Residual.samples(self) -> [Int] { samples_of(@near, @far) }

spec fn samples_of(near: [Near], far: [Int]) -> [Int] {
  if far.is_empty() { widened(near) } else { far }
}

spec fn widened(samples: [Near]) -> [Int] { samples.map(sample => Int(sample)) }

pub simd fn Residual.copy_to(self, edit floats: List<F32>) {
  floats.clear()
  floats.reserve(@near.size)
  if @far.is_empty() {
    for sample in @near { floats.push(F32(sample)) }
  } else {
    for sample in @far { floats.push(F32(sample)) }
  }
}

// Returns how far playback is from each sample that the residual began with. That's what's left,
// except where playback clips, so the tones needn't be played again.
pub fn Residual.into_misses(take self, recorded: [Sample]) -> List<Near> {
  proved require recorded == @recorded

  spec tones = (old self).tones
  claim result.size == recorded.size
  claim every n in 0..recorded.size { result[n] == recorded[n] - clipped(sum_at(tones, n)) }

  Residual { near, far, .. } = take self
  misses_of(near, far, recorded)
}

simd fn misses_of(take near: List<Near>, far: [Int], recorded: [Sample]) -> List<Near> {
  var misses = near
  if far.is_empty() {
    for i, edit miss in misses { miss = recorded[i] - clip(recorded[i] - miss) }
  } else {
    for i, edit miss in misses { miss = recorded[i] - clip(Int(recorded[i]) - far[i]) }
  }

  misses
}

// Keeps and subtracts the tone if that reduces the error, and returns whether it did.
pub fn Residual.offer(edit self, tone: Tone) -> Bool {
  spec before = (old self).samples()
  spec without = minus(before, tone.wave(before.size))
  claim result == (energy(without) < energy(before))
  claim if result { @samples() == without and @tones == old @tones + [tone] }
  claim if not result { @samples() == before and @tones == old @tones }
  claim @recorded == old @recorded

  if @far.is_empty() and @peak > max_near - max_level { @check_room() }
  is_kept = if @far.is_empty() { offer_near(tone, edit @near) } else { offer_far(tone, edit @far) }
  if is_kept {
    proof one_more_helps(@tones, tone, @recorded)
    @peak += max_level
    @tones.push(tone)
  }

  is_kept
}

proof fn one_more_helps(tones: [Tone], tone: Tone, recorded: [Sample]) {
  spec before = left_by(tones, recorded)
  spec after = minus(before, tone.wave(before.size))

  require each_helps(tones, recorded), energy(after) < energy(before)

  claim left_by(tones + [tone], recorded) == after
  claim each_helps(tones + [tone], recorded)
}

// Moves the samples to `far` if a wave could take one out of range.
fn Residual.check_room(edit self) {
  require @far.is_empty()

  claim @samples() == (old self).samples() and @tones == old @tones and @recorded == old @recorded

  @peak = largest(@near)
  if @peak > max_near - max_level { @far = @near.map(sample => Int(sample)) }
}

// Nearly every tone is kept, so it's subtracted as it's measured, and put back if it didn't help.
fn offer_near(tone: Tone, edit samples: [Near]) -> Bool {
  spec before = widened(old samples)
  spec without = minus(before, tone.wave(before.size))
  claim result == (energy(without) < energy(before))
  claim widened(samples) == if result { without } else { before }

  gain = subtract(tone, edit samples)
  proof gain_is_energy(before, tone.wave(before.size))
  if gain <= 0 { put_back(tone, edit samples) }
  gain > 0
}

fn offer_far(tone: Tone, edit samples: [Int]) -> Bool {
  spec without = minus(old samples, tone.wave((old samples).size))
  claim result == (energy(without) < energy(old samples))
  claim samples == if result { without } else { old samples }

  wave = tone.wave(samples.size)
  var gain = i128(0)
  for i, level in wave { gain += i128(level) * i128(2 * samples[i] - Int(level)) }

  proof gain_is_energy(samples, wave)
  if gain <= 0 { return false }
  for i, level in wave { samples[i] -= Int(level) }
  true
}

// What subtracting part of the wave takes from the sum of the squares.
spec fn gain_of(samples: [Int], wave: [Level], from: Int, to: Int) -> Int {
  require 0 <= from, to <= wave.size <= samples.size
  decreases to

  if to <= from { return 0 }
  gain_of(samples, wave, from, to - 1)
    + Int(wave[to - 1]) * (2 * samples[to - 1] - Int(wave[to - 1]))
}

proof fn gain_is_energy(samples: [Int], wave: [Level]) {
  require wave.size <= samples.size

  claim gain_of(samples, wave, 0, wave.size) == energy(samples) - energy(minus(samples, wave))

  gain_is_energy_up_to(samples, wave, wave.size)
}

proof fn gain_is_energy_up_to(samples: [Int], wave: [Level], to: Int) {
  require 0 <= to <= wave.size <= samples.size
  decreases to

  claim gain_of(samples, wave, 0, to) == energy(samples[..to]) - energy(minus(samples, wave)[..to])

  if to > 0 { gain_is_energy_up_to(samples, wave, to - 1) }
}

// A block's gain carries on from that of the samples before it.
proof fn gain_carries_on(
  samples: [Int],
  wave: [Level],
  at: Int,
  block: [Int],
  levels: [Level],
  count: Int,
) {
  require 0 <= at, 0 <= count <= levels.size <= block.size, at + count <= wave.size <= samples.size
  require every k in 0..count { block[k] == samples[at + k] and levels[k] == wave[at + k] }
  decreases count

  claim gain_of(samples, wave, 0, at + count)
    == gain_of(samples, wave, 0, at) + gain_of(block, levels, 0, count)

  if count > 0 { gain_carries_on(samples, wave, at, block, levels, count - 1) }
}

simd fn largest(samples: [Near]) -> Int {
  var peak = u32(0)
  for sample in samples { peak = max(peak, sample.abs()) }
  peak
}

// Subtracts the tone's wave, and returns how much less that makes the sum of the squares.
simd fn subtract(tone: Tone, edit samples: [Near]) -> i128 {
  spec before = widened(old samples)
  spec wave = tone.wave(before.size)
  claim result == gain_of(before, wave, 0, wave.size)
  claim widened(samples) == minus(before, wave)

  var blocks = Blocks(tone.mode()), levels = [Level(0); block_size], gain = i128(0), at: Size = 0
  end = min(samples.size, tone.life())
  while at + block_size <= end {
    invariant at % block_size == 0 and identical(blocks, Blocks(tone.mode()).after(at / block_size))

    invariant every n in 0..samples.size {
      samples[n] == before[n] - if n < at { Int(wave[n]) } else { 0 }
    }

    invariant gain == gain_of(before, wave, 0, at)

    blocks.next(edit levels)
    proof gain_carries_on(
      before,
      wave,
      at,
      widened(samples[at..at + block_size]),
      levels,
      block_size,
    )
    gain += block_gain(samples[at..at + block_size], levels)
    subtract_block(edit samples[at..at + block_size], levels)
    at += block_size
  }

  blocks.next(edit levels)
  for i in at..end {
    invariant every n in 0..samples.size {
      samples[n] == before[n] - if n < i { Int(wave[n]) } else { 0 }
    }

    invariant gain == gain_of(before, wave, 0, i)

    gain += Int(levels[i - at]) * Int(2 * samples[i] - levels[i - at])
    samples[i] = Near(samples[i] - levels[i - at])
  }

  gain
}

inline fn subtract_block(edit samples: [Near], levels: [Level; block_size]) {
  require samples.size == block_size

  claim every k in 0..block_size { samples[k] == (old samples)[k] - levels[k] }

  for k in 0..block_size { samples[k] = Near(samples[k] - levels[k]) }
}

// Even and odd samples are multiplied apart, as a vector's instructions do it.
inline fn block_gain(samples: [Near], levels: [Level; block_size]) -> Int {
  require samples.size == block_size

  claim result == gain_of(widened(samples), levels, 0, block_size)

  var gains = [PairGain(0); block_size / 2]
  for row in 0..block_size / 16 {
    invariant every pair in 0..8 * row { gains[pair] == pair_gain(samples, levels, pair) }

    var lost = [Level(0); 16], both = [BeforePlusAfter(0); 16]
    for k in 0..16 { lost[k] = levels[16 * row + k] }
    for k in 0..16 {
      both[k] = BeforePlusAfter(2 * samples[16 * row + k] - lost[k])
    }

    for k in 0..8 {
      invariant every pair in 0..8 * row + k { gains[pair] == pair_gain(samples, levels, pair) }

      gains[8 * row + k] =
        Int(lost[2 * k]) * Int(both[2 * k]) + Int(lost[2 * k + 1]) * Int(both[2 * k + 1])
    }
  }

  var gain = 0
  for k in 0..block_size / 2 {
    invariant -k * max_pair_gain <= gain <= k * max_pair_gain
    invariant gain == gain_of(widened(samples), levels, 0, 2 * k)

    gain += gains[k]
  }

  gain
}

spec fn pair_gain(samples: [Near], levels: [Level], pair: Int) -> Int {
  require 0 <= pair, 2 * pair + 2 <= levels.size <= samples.size

  (even, odd) = (Int(levels[2 * pair]), Int(levels[2 * pair + 1]))
  even * (2 * Int(samples[2 * pair]) - even) + odd * (2 * Int(samples[2 * pair + 1]) - odd)
}

// Adds the tone's wave to the samples.
simd fn put_back(tone: Tone, edit samples: [Near]) {
  spec before = widened(old samples)
  spec wave = tone.wave(before.size)
  claim every n in 0..samples.size {
    samples[n] == before[n] + if n < wave.size { Int(wave[n]) } else { 0 }
  }

  var blocks = Blocks(tone.mode()), levels = [Level(0); block_size], at: Size = 0
  end = min(samples.size, tone.life())
  while at < end {
    invariant at % block_size == 0 and identical(blocks, Blocks(tone.mode()).after(at / block_size))

    blocks.next(edit levels)
    for i in at..min(at + block_size, end) { samples[i] = Near(samples[i] + levels[i - at]) }

    at += block_size
  }
}
