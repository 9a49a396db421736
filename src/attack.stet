// The first instant of a hit, at one byte for each sample.
//
// A byte is a sign bit and a code from 0 to 127. As in a telephone's mu-law, the first 16 codes are
// one step apart, the next 16 are two steps apart, and so on up to 128 steps apart. Each attack has
// its own size of step, so that a quiet tap uses as many of the codes as a loud one.
must not panic

import ./wav { Sample, full_scale }

const sign_bit = 128
const max_steps = (31 << 7) - 16
const max_step = (full_scale + max_steps - 1) / max_steps

type Code = Int where 0 <= it < sign_bit
type Steps = Int where 0 <= it <= max_steps
pub type Step = Int where 1 <= it <= max_step
pub data Attack { step: Step, codes: List<u8> }

pub fn compress(samples: [Sample]) -> Attack {
  claim result.codes.size == samples.size

  // Each sample comes back to within a 32nd of its own size, and about one step.
  claim every i, sample in samples { is_close(result.sample(i), sample, result.step) }

  // A step is about a 4,000th of the loudest sample.
  claim result.step == 1 or any sample in samples { Int(sample).abs() > (result.step - 1) * 3952 }

  step = step_for(samples)
  Attack { step, codes: samples.map(sample => to_byte(sample, step)) }
}

spec fn is_close(restored: Int, original: Int, step: Int) -> Bool {
  32 * (restored - original).abs() <= original.abs() + 33 * step
}

pub fn Attack.sample(self, i: Int) -> Int {
  require 0 <= i < @codes.size

  from_byte(@codes[i], @step)
}

// Returns the smallest step that lets the codes reach every sample.
fn step_for(samples: [Sample]) -> Step {
  claim every sample in samples { Int(sample).abs() <= result * max_steps }
  claim result == 1 or any sample in samples { Int(sample).abs() > (result - 1) * max_steps }

  loudest = samples.max_by(sample => Int(sample).abs()) else return 1
  max(Int(loudest).abs().ceil_div(max_steps), 1)
}

fn to_byte(sample: Sample, step: Step) -> u8 {
  require -step * max_steps <= sample <= step * max_steps

  claim is_close(from_byte(result, step), sample, step)

  code = to_code((Int(sample).abs() + step / 2) / step)
  u8(if sample < 0 { sign_bit + code } else { code })
}

fn from_byte(byte: u8, step: Step) -> Int {
  size = from_code(Int(byte) % sign_bit) * step
  if byte >= sign_bit { -size } else { size }
}

fn to_code(steps: Steps) -> Code {
  claim 32 * (from_code(result) - steps).abs() <= steps + 16

  biased = steps + 16
  segment = u64(biased).bit_width() - 5

  // Rounding up from a segment's last code carries into the next segment.
  16 * segment + ((biased + (1 << segment) / 2) >> segment) - 16
}

fn from_code(code: Code) -> Steps { ((16 + code % 16) << (code / 16)) - 16 }
