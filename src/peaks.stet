// Guesses where the tones are. A long ring stands out in a long window, and a dull thud in a short
// one, so this looks through fading windows of several lengths and compares their peaks.
import math { tau }
import ./complex { Complex }
import ./fft { Fft, Scratch }

// A guess at a mode's exponent, and about how much energy that mode would remove.
pub data Peak { exponent: Complex, energy: F64 }

const shortest_window = 16
const window_ratio = 4

// A window fades by this many nepers over its size.
const window_fade = 3.0

// A peak with less than this share of the highest one's energy may be only its skirt.
const least_share = 1.0 / 16.0

type Window { fft: Fft, size: Size, weights: List<F32>, energy: F64 }
pub type Finder { windows: List<Window>, scratch: Scratch }

// Prepares to search signals of one length.
pub fn Finder.new(length: Size) -> Finder {
  require length > 0

  var windows = List<Window>(), size = shortest_window
  while size < length { size *= 2 }
  while size >= shortest_window {
    windows.push(Window(size, min(size, length)))
    size /= window_ratio
  }

  Finder { windows, scratch: Scratch() }
}

fn Window.new(size: Size, length: Size) -> Window {
  var weights = List.filled(length, F32(0)), weight = 1.0, energy = 0.0
  shrink = (-window_fade / F64(size)).exp()
  for edit slot in weights {
    slot = F32(weight)
    energy += weight * weight
    weight *= shrink
  }

  Window { fft: Fft(size), size, weights, energy }
}

// Returns the highest peaks, in order. Several of them may come from the same tone.
pub fn Finder.find(edit self, signal: [F32]) -> List<Peak> {
  // The shorter windows go first, so that the longest has few bins that are high enough to look at.
  var highest = 0.0, found = List<List<Top>>()
  for window in reverse @windows {
    power = @scratch.measure(window.fft, signal[..window.weights.size], window.weights)
    highest = max(highest, window.energy_of(largest(power)))
    found.insert(0, tops_above(window.least_power(highest), power))
  }

  var peaks = List<Peak>()
  for i, window in @windows {
    least_power = window.least_power(highest)
    for top in found[i] {
      if top.here > least_power { peaks.push(window.peak_at(top)) }
    }
  }

  peaks.sort_by(peak => -peak.energy)
  peaks
}

fn Window.energy_of(self, power: F32) -> F64 { 2.0 * F64(power) / @energy }

fn Window.least_power(self, highest: F64) -> F32 { F32(highest * least_share * @energy / 2.0) }

// A bin that's no lower than those beside it, and the power in all three.
type Top { bin: Size, below: F32, here: F32, above: F32 }

simd fn tops_above(least_power: F32, power: [F32]) -> List<Top> {
  var tops = List<Top>(), at: Size = 1
  push_if_top(0, least_power, power, edit tops)
  while at + 17 <= power.size {
    var found: u32 = 0
    for k in 0..16 {
      here = power[at + k]
      is_top = (here > least_power) & (here >= power[at + k - 1]) & (here >= power[at + k + 1])
      found |= if is_top { u32(1) << k } else { 0 }
    }

    while found != 0 {
      push_if_top(at + found.trailing_zeros(), least_power, power, edit tops)
      found &= found - 1
    }

    at += 16
  }

  for bin in at..power.size { push_if_top(bin, least_power, power, edit tops) }
  tops
}

inline fn push_if_top(bin: Size, least_power: F32, power: [F32], edit tops: List<Top>) {
  // The spectrum is mirrored at both ends.
  last = power.size - 1
  (below, here, above) = (power[(bin - 1).abs()], power[bin], power[last - (last - bin - 1).abs()])
  if here > least_power and here >= below and here >= above {
    tops.push(Top { bin, below, here, above })
  }
}

fn Window.peak_at(self, top: Top) -> Peak {
  offset = offset_of_top(F64(top.below), F64(top.here), F64(top.above))
  pitch = tau * (F64(top.bin) + offset) / F64(@size)
  Peak {
    exponent: Complex { re: -window_fade / F64(@size), im: pitch },
    energy: @energy_of(top.here),
  }
}

// Returns how far a peak's top is from its middle bin. Near a fading tone, 1 / power is a parabola.
fn offset_of_top(below: F64, here: F64, above: F64) -> F64 {
  curve = here * (above + below) - 2.0 * above * below
  if curve > 0.0 { 0.5 * here * (above - below) / curve } else { 0.0 }
}

simd fn largest(power: [F32]) -> F32 {
  var lanes = [F32(0); 16], at: Size = 0
  while at + 16 <= power.size {
    for k in 0..16 {
      lanes[k] = if power[at + k] > lanes[k] { power[at + k] } else { lanes[k] }
    }

    at += 16
  }

  var top = F32(0)
  for value in lanes { top = max(top, value) }
  for value in power[at..] { top = max(top, value) }
  top
}
