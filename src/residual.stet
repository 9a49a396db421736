// Decides which tones are kept. It subtracts the very samples that playback will add, and measures
// the error in whole numbers, so no rounding can make a useless tone look useful.
import ./oscillator { Blocks, Level, Mode, block_size, max_level }
import ./tone { Tone }
import ./wav { Sample, clip }

// With samples of up to this size, a block's gain fits in an Int.
const max_near = 8 * max_level
const max_sum = 2 * max_near + max_level
const max_pair_gain = 2 * max_level * max_sum

pub type Near = i32 where -max_near <= it <= max_near
type BeforePlusAfter = i32 where -max_sum <= it <= max_sum
type PairGain = Int where -max_pair_gain <= it <= max_pair_gain

// What's left of a recording after the kept tones. Each sample is its `near` part plus its `far`
// one. `far` stays empty unless some sample grows to many times full scale.
pub type Residual {
  near: List<Near>,
  far: List<Int>,
  peak: Int,  // no near part is larger than this
  pub readonly tones: List<Tone>,
} where far.is_empty() or far.size == near.size

pub spec fn energy(samples: [Int]) -> Int { samples.sum(sample => sample * sample) }

// A wave is silent after its end.
pub spec fn minus(samples: [Int], wave: [Level]) -> [Int] {
  range_list(0, samples.size).map(i => samples[i] - if i < wave.size { Int(wave[i]) } else { 0 })
}

// It reuses the memory of `spare`.
pub simd fn Residual.new(recorded: [Sample], take spare: List<Near> = []) -> Residual {
  tested claim result.tones.is_empty() and result.samples() == recorded.map(sample => Int(sample))

  var near = spare
  near.clear()
  near.reserve(recorded.size)
  for sample in recorded { near.push(Near(sample)) }
  Residual { near, far: [], peak: wav.full_scale, tones: [] }
}

pub fn Residual.samples(self) -> List<Int> {
  List.filled_by(@near.size, i => Int(@near[i]) + if @far.is_empty() { 0 } else { @far[i] })
}

pub simd fn Residual.copy_to(self, edit floats: List<F32>) {
  floats.clear()
  floats.reserve(@near.size)
  if @far.is_empty() {
    for sample in @near { floats.push(F32(sample)) }
  } else {
    for sample in @samples() { floats.push(F32(sample)) }
  }
}

// Returns how far playback is from each sample that the residual began with. That's what's left,
// except where playback clips, so the tones needn't be played again.
pub simd fn Residual.into_misses(take self, recorded: [Sample]) -> List<Near> {
  Residual { near, far, .. } = take self
  var misses = near
  if far.is_empty() {
    for i, edit miss in misses { miss = recorded[i] - clip(recorded[i] - miss) }
  } else {
    for i, edit miss in misses {
      miss = recorded[i] - clip(Int(recorded[i]) - Int(miss) - far[i])
    }
  }

  misses
}

// Keeps and subtracts the tone if that reduces the error, and returns whether it did.
pub fn Residual.offer(edit self, tone: Tone) -> Bool {
  spec before = (old self).samples()
  spec without = minus(before, tone.wave(before.size))
  tested claim result == (energy(without) < energy(before))
  tested claim if result { @samples() == without and @tones == old @tones + [tone] }
  tested claim if not result { @samples() == before and @tones == old @tones }

  if @peak > max_near - max_level { @make_room() }

  // Nearly every tone is kept, so it's subtracted as it's measured, and put back if it didn't help.
  size = @near.size
  var gain = subtract(tone.mode(), edit @near[..min(size, tone.life())])
  if not @far.is_empty() {
    for i, level in tone.wave(size) { gain += 2 * i128(level) * i128(@far[i]) }
  }

  if gain <= 0 {
    put_back(tone, edit @near)
    return false
  }

  @peak += max_level
  @tones.push(tone)
  true
}

// Makes sure that any wave can be subtracted from the near parts.
fn Residual.make_room(edit self) {
  @peak = largest(@near)
  if @peak <= max_near - max_level { return }
  @far = @samples()
  @near.fill(0)
  @peak = 0
}

simd fn largest(samples: [Near]) -> Int {
  var peak = u32(0)
  for sample in samples { peak = max(peak, sample.abs()) }
  peak
}

// Subtracts the mode's wave, and returns how much less that makes the sum of the squares.
simd fn subtract(mode: Mode, edit samples: [Near]) -> i128 {
  var blocks = Blocks(mode), levels = [Level(0); block_size], gain = i128(0), at: Size = 0
  while at + block_size <= samples.size {
    edit block = samples[at..at + block_size]
    blocks.next(edit levels)
    gain += block_gain(block, levels)
    for k in 0..block_size { block[k] = Near(block[k] - levels[k]) }
    at += block_size
  }

  blocks.next(edit levels)
  for k, edit sample in samples[at..] {
    gain += Int(levels[k]) * Int(2 * sample - levels[k])
    sample = Near(sample - levels[k])
  }

  gain
}

// Even and odd samples are multiplied apart, as a vector's instructions do it.
inline fn block_gain(samples: [Near], levels: [Level; block_size]) -> Int {
  require samples.size == block_size

  var gains = [PairGain(0); block_size / 2]
  for row in 0..block_size / 16 {
    var lost = [Level(0); 16], both = [BeforePlusAfter(0); 16]
    for k in 0..16 { lost[k] = levels[16 * row + k] }
    for k in 0..16 {
      both[k] = BeforePlusAfter(2 * samples[16 * row + k] - lost[k])
    }

    for k in 0..8 {
      gains[8 * row + k] =
        Int(lost[2 * k]) * Int(both[2 * k]) + Int(lost[2 * k + 1]) * Int(both[2 * k + 1])
    }
  }

  var gain = 0
  for k in 0..block_size / 2 {
    invariant -k * max_pair_gain <= gain <= k * max_pair_gain

    gain += gains[k]
  }

  gain
}

// Adds the tone's wave to the samples.
pub simd fn put_back(tone: Tone, edit samples: [Near]) {
  var blocks = Blocks(tone.mode()), levels = [Level(0); block_size]
  end = min(samples.size, tone.life())
  for at in 0..end by block_size {
    blocks.next(edit levels)
    for k, edit sample in samples[at..min(at + block_size, end)] {
      sample = Near(sample + levels[k])
    }
  }
}
