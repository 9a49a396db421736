// Guesses where the tones are. A long ring stands out in a long window, and a dull thud in a short
// one, so this looks through fading windows of several lengths and compares their peaks.
import math { tau }
import parallel
import ./complex { Complex }
import ./fft { Fft, Scratch, lanes }

// A guess at a mode's exponent, and about how much energy that mode would remove.
pub data Peak { exponent: Complex, energy: F64 }

const shortest_window = 16
const window_ratio = 4

// A window fades by this many nepers over its size.
const window_fade = 3.0

// A peak with less than this share of the highest one's energy may be only its skirt.
const least_share = 1.0 / 16.0

// A window's running sums are noted this often, so that a shorter signal can carry on from one.
const mark_spacing = 256

// The next weight, and the sum of the squares of those before it.
type Mark { weight: F64, energy: F64 }

type Window { fft: Fft, size: Size, weights: List<F32>, marks: List<Mark> }

// The tables for signals of up to some length, shortest first. Any number of searches can share
// them.
pub type Windows { windows: List<Window>, longest: Size }

// Returns tables that serve the lengths in common. One that's far longer than the rest is left out,
// as sharing its tables would only keep them in memory for longer.
pub fn Windows.for_batch(lengths: [Size]) -> Windows {
  [.., second, first] = lengths.sorted() else return Windows { windows: [], longest: 0 }
  longest = if size_for(first) == size_for(second) { first } else { second }
  Windows { windows: parallel.map(sizes_for(longest, 2), size => Window(size, longest)), longest }
}

pub fn Windows.for_one(length: Size) -> Windows {
  Windows {
    windows: sizes_for(length, window_ratio).map(size => Window(size, length)),
    longest: length,
  }
}

pub fn Windows.can_search(self, length: Size) -> Bool {
  length <= @longest
    and sizes_for(length, window_ratio).all(size => @windows.any(window => window.size == size))
}

fn size_for(length: Size) -> Size {
  var size: Size = shortest_window
  while size < length { size *= 2 }
  size
}

fn sizes_for(length: Size, ratio: Int) -> List<Size> {
  require ratio >= 2

  var sizes = List<Size>(), size = size_for(length)
  while size >= shortest_window {
    sizes.insert(0, size)
    size /= ratio
  }

  sizes
}

fn Window.new(size: Size, longest: Size) -> Window {
  var weights = List.filled(min(size, longest), F32(0)), mark = Mark { weight: 1.0, energy: 0.0 }
  var marks: List<Mark> = [mark]
  shrink = shrink_of(size)
  for n, edit weight in weights {
    weight = F32(mark.weight)
    mark = mark.next(shrink)
    if (n + 1) % mark_spacing == 0 { marks.push(mark) }
  }

  Window { fft: Fft(size), size, weights, marks }
}

fn shrink_of(size: Size) -> F64 { (-window_fade / F64(size)).exp() }

fn Mark.next(self, shrink: F64) -> Mark {
  Mark { weight: @weight * shrink, energy: @energy + @weight * @weight }
}

// A window, cut to one signal's length.
type View { window: read Window, length: Size, energy: F64 }

fn Window.view(self, signal_length: Size) -> View {
  (length, shrink) = (min(@size, signal_length), shrink_of(@size))
  var mark = @marks[length / mark_spacing]
  for _ in 0..length % mark_spacing { mark = mark.next(shrink) }
  View { window: self, length, energy: mark.energy }
}

pub type Finder { views: List<View> }

// Prepares to search signals of one length.
pub fn Finder.new(tables: Windows, length: Size) -> Finder {
  require tables.can_search(length)

  sizes = sizes_for(length, window_ratio)
  var views = List<View>()
  for window in tables.windows {
    if sizes.has(window.size) { views.push(window.view(length)) }
  }

  Finder { views }
}

// A bin that's no lower than those beside it, and the power in all three.
type Top { energy: F64, view: u8, bin: u32, below: F32, here: F32, above: F32 }

// A tie goes to the longer window, and then to the lower pitch.
fn is_before(a: Top, b: Top) -> Bool {
  if a.energy != b.energy { return a.energy > b.energy }
  if a.view != b.view { a.view > b.view } else { a.bin < b.bin }
}

// What one look at a signal found. Noise has thousands of peaks and few are asked for, so they're
// kept in a heap.
pub type Survey { spectrum: Scratch, tops: Heap<Top>, highest: F64 }

pub fn Survey.new() -> Survey { Survey { spectrum: Scratch(), tops: Heap(), highest: 0.0 } }

pub fn Finder.look(self, signal: [F32], edit survey: Survey) {
  survey.tops.clear()
  survey.highest = 0.0

  // Room that's never used costs nothing, but a list that grows leaves its old memory behind.
  if @views.last() is some(longest) {
    survey.spectrum.make_room(longest.window.fft)
    survey.tops.reserve(longest.window.fft.half / 2)
  }

  // The shorter windows go first, so that the longest has few bins that are high enough to keep.
  for i, view in @views {
    survey.spectrum.transform(
      view.window.fft,
      signal[..view.length],
      view.window.weights[..view.length],
    )
    survey.add_tops(view, u8(i))
  }
}

// Returns the highest peak that's left. Several of them may come from the same tone.
pub fn Finder.next_peak(self, edit survey: Survey) -> Peak? {
  while survey.tops.pop(is_before) is some(top) {
    view = @views[top.view]
    if top.here > view.least_power(survey.highest) { return view.peak_at(top) }
  }

  none
}

fn View.energy_of(self, power: F32) -> F64 { 2.0 * F64(power) / @energy }

fn View.least_power(self, highest: F64) -> F32 { F32(highest * least_share * @energy / 2.0) }

// Adds the tops that are high enough beside the highest so far.
simd fn Survey.add_tops(edit self, view: View, number: u8) {
  fft = view.window.fft
  var least_power = view.least_power(@highest)

  // The spectrum is mirrored at both ends.
  rows = fft.half / lanes
  if rows > 0 {
    var before = [@spectrum.power(fft, 1); lanes], row = @spectrum.power_row(fft, 0)
    last = @spectrum.power(fft, fft.half)
    for n in 0..rows {
      after = if n + 1 < rows { @spectrum.power_row(fft, n + 1) } else { [last; lanes] }
      var below = [F32(0); lanes], above = [F32(0); lanes], found: u32 = 0
      for k in 0..lanes {
        below[k] = if k == 0 { before[lanes - 1] } else { row[(k + lanes - 1) % lanes] }
      }

      for k in 0..lanes {
        above[k] = if k == lanes - 1 { after[0] } else { row[(k + 1) % lanes] }
      }

      for k in 0..lanes {
        is_top = (row[k] > least_power) & (row[k] >= below[k]) & (row[k] >= above[k])
        found |= if is_top { u32(1) << k } else { 0 }
      }

      if found != 0 {
        three = [below, row, above]
        while found != 0 {
          k = found.trailing_zeros()
          @add_top(view, number, lanes * n + k, three[0][k], three[1][k], three[2][k])
          found &= found - 1
        }

        least_power = view.least_power(@highest)
      }

      (before, row) = (row, after)
    }
  }

  for bin in lanes * rows..=fft.half {
    (below, here) = (@spectrum.power(fft, (bin - 1).abs()), @spectrum.power(fft, bin))
    above = @spectrum.power(fft, fft.half - (fft.half - bin - 1).abs())
    if here >= below and here >= above { @add_top(view, number, bin, below, here, above) }
  }
}

fn Survey.add_top(edit self, view: View, number: u8, bin: Size, below: F32, here: F32, above: F32) {
  energy = view.energy_of(here)
  @tops.push(Top { energy, view: number, bin: u32(bin), below, here, above }, is_before)
  @highest = max(@highest, energy)
}

fn View.peak_at(self, top: Top) -> Peak {
  offset = offset_of_top(F64(top.below), F64(top.here), F64(top.above))
  pitch = tau * (F64(top.bin) + offset) / F64(@window.size)
  Peak { exponent: Complex { re: -window_fade / F64(@window.size), im: pitch }, energy: top.energy }
}

// Returns how far a peak's top is from its middle bin. Near a fading tone, 1 / power is a parabola.
fn offset_of_top(below: F64, here: F64, above: F64) -> F64 {
  curve = here * (above + below) - 2.0 * above * below
  if curve > 0.0 { 0.5 * here * (above - below) / curve } else { 0.0 }
}
