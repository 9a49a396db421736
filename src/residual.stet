// Decides which tones are kept. It subtracts the very samples that playback will add, and measures
// the error in whole numbers, so no rounding can make a useless tone look useful.
import ./tone { Tone }
import ./wav { Sample }

// What's left of a recording after the kept tones, and the sum of its squares.
pub type Residual {
  pub readonly samples: List<Int>,
  pub readonly error: i128,
  pub readonly tones: List<Tone>,
}
  claim @error == energy(@samples)

pub spec fn energy(samples: [Int]) -> Int { samples.sum(sample => sample * sample) }

// A wave is silent after its end.
pub spec fn minus(samples: [Int], wave: [i32]) -> [Int] {
  range_list(0, samples.size).map(i => samples[i] - if i < wave.size { Int(wave[i]) } else { 0 })
}

pub fn Residual.new(recorded: [Sample]) -> Residual {
  claim result.tones.is_empty() and result.samples == recorded.map(sample => Int(sample))

  samples = recorded.map(sample => Int(sample))
  Residual { error: samples.sum(sample => i128(sample) * i128(sample)), samples, tones: [] }
}

// Keeps and subtracts the tone if that reduces the error, and returns whether it did.
pub fn Residual.offer(edit self, tone: Tone) -> Bool {
  spec without = minus(old @samples, tone.wave((old @samples).size))
  claim result == (energy(without) < energy(old @samples))
  claim if result { @samples == without and @tones == old @tones + [tone] }
  claim if not result { self == old self }

  wave = tone.wave(@samples.size)
  gain = gain_from(@samples, wave)
  if gain <= 0 { return false }
  subtract(edit @samples, wave)
  @error -= gain
  @tones.push(tone)
  true
}

// Returns how much less the error would be without the wave.
fn gain_from(samples: [Int], wave: [i32]) -> i128 {
  require wave.size <= samples.size

  claim result == energy(samples) - energy(minus(samples, wave))

  spec without = minus(samples, wave)
  var gain = i128(0)
  for i, level in wave {
    invariant gain == energy(samples[..i]) - energy(without[..i])

    gain += i128(level) * i128(2 * samples[i] - Int(level))
  }

  prove samples[wave.size..] == without[wave.size..]
  prove samples == samples[..wave.size] + samples[wave.size..]
  prove without == without[..wave.size] + without[wave.size..]
  gain
}

simd fn subtract(edit samples: [Int], wave: [i32]) {
  require wave.size <= samples.size

  claim samples == minus(old samples, wave)

  for i, level in wave { samples[i] -= Int(level) }
}
