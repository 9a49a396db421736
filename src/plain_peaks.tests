// The plain version of the search for peaks, with tables of its own for each length.
import math { tau }
import ./complex { Complex }
import ./peaks { Peak }
import ./plain_fft { Fft }

const shortest_window = 16
const window_ratio = 4

// A window fades by this many nepers over its size.
const window_fade = 3.0

// A peak with less than this share of the highest one's energy may be only its skirt.
const least_share = 1.0 / 16.0

type Window { fft: Fft, size: Size, weights: List<F32>, energy: F64 }
pub type Finder { windows: List<Window> }

// Prepares to search signals of one length.
pub fn Finder.new(length: Size) -> Finder {
  require length > 0

  var windows = List<Window>(), size = shortest_window
  while size < length { size *= 2 }
  while size >= shortest_window {
    windows.push(Window(size, min(size, length)))
    size /= window_ratio
  }

  Finder { windows }
}

fn Window.new(size: Size, length: Size) -> Window {
  var weights = List.filled(length, F32(0)), weight = 1.0, energy = 0.0
  shrink = (-window_fade / F64(size)).exp()
  for edit slot in weights {
    slot = F32(weight)
    energy += weight * weight
    weight *= shrink
  }

  Window { fft: Fft(size), size, weights, energy }
}

// Returns the highest peaks, in order. Several of them may come from the same tone.
pub fn Finder.find(edit self, signal: [F32]) -> List<Peak> {
  var highest = 0.0
  for edit window in @windows {
    window.fft.measure(signal[..window.weights.size], window.weights)
    highest = max(highest, window.energy_of(largest(window.fft.power)))
  }

  var peaks = List<Peak>()
  for window in @windows { window.add_peaks(highest * least_share, edit peaks) }
  peaks.sort_by(peak => -peak.energy)
  peaks
}

fn Window.energy_of(self, power: F32) -> F64 { 2.0 * F64(power) / @energy }

fn Window.add_peaks(self, least_energy: F64, edit peaks: List<Peak>) {
  power = @fft.power[..]
  least_power = F32(least_energy * @energy / 2.0)
  last = power.size - 1
  for bin, here in power {
    if here <= least_power { continue }

    // The spectrum is mirrored at both ends.
    (below, above) = (power[(bin - 1).abs()], power[last - (last - bin - 1).abs()])
    if here < below or here < above { continue }
    pitch = tau * (F64(bin) + offset_of_top(F64(below), F64(here), F64(above))) / F64(@size)
    exponent = Complex { re: -window_fade / F64(@size), im: pitch }
    peaks.push(Peak { exponent, energy: @energy_of(here) })
  }
}

// Returns how far a peak's top is from its middle bin. Near a fading tone, 1 / power is a parabola.
fn offset_of_top(below: F64, here: F64, above: F64) -> F64 {
  curve = here * (above + below) - 2.0 * above * below
  if curve > 0.0 { 0.5 * here * (above - below) / curve } else { 0.0 }
}

fn largest(power: [F32]) -> F32 { power.max() else 0.0 }
