// Proposes the modes of a signal. It works in floats, and nothing depends on its being right, since
// residual.stet checks each proposal exactly.
//
// A round takes one look at the spectrum, and subtracts a mode for each of its highest peaks. Then
// every mode is fitted again beside its neighbors, because a glass rings in close pairs, and the
// first of a pair to be found is a blend of both.
import math
import ./complex { Complex }
import ./effort { Effort }
import ./fit { bandwidth }
import ./oscillator { Mode, reach }
import ./peaks { Finder, Survey }

// A fit stops when it could only gain this share of the remaining error.
const negligible_share = 2e-4

// Modes that have more than this in common are fitted together.
const least_overlap = 0.03

const max_polishes = 8

// A look at the spectrum takes about as long as reading the signal this many times.
const reads_per_look = 40

// A search as far as it has got. `error` is the residual's energy, as it was after the last pass
// over the modes.
type Search { residual: List<F32>, error: F64, modes: List<Mode> = [] }

// Returns at most `count` modes, strongest first, and leaves them subtracted from the signal.
pub fn propose(
  edit signal: List<F32>,
  count: Size,
  finder: Finder,
  edit survey: Survey,
  edit effort: Effort,
) -> List<Mode> {
  if signal.is_empty() { return [] }
  length = signal.size
  var search = Search { error: energy_of(signal), residual: replace(edit signal, []) }

  // With less error than this, every sample would round to the right whole number.
  while search.modes.size < count and search.error >= 0.25 and not effort.is_spent() {
    found = search.modes.size
    finder.look(search.residual, edit survey)
    effort.spend(reads_per_look * length)
    search.add_modes(finder, edit survey, count, edit effort)
    if search.modes.size == found { break }
    search.polish(edit effort)
  }

  swap(edit signal, edit search.residual)
  search.modes.sorted_by(mode => -fit.energy(mode, length))
}

fn energy_of(signal: [F32]) -> F64 { F64(math.dot(signal, signal)) }

fn Search.add_modes(
  edit self,
  finder: Finder,
  edit survey: Survey,
  count: Size,
  edit effort: Effort,
) {
  first_new = @modes.size
  negligible = negligible_share * @error
  while @modes.size < count and not effort.is_spent() {
    peak = finder.next_peak(edit survey) else break

    // The spectrum is out of date near each mode that has been subtracted since it was taken.
    if @modes[first_new..].any(mode => @is_near(mode.exponent, peak.exponent)) { continue }
    guess = Mode { amplitude: complex.zero, exponent: peak.exponent }
    least_gain = min(max(negligible, 0.01 * peak.energy), 0.1 * peak.energy)
    some([mode]) = fit.refine(@residual, [guess], least_gain, edit effort) else continue
    oscillator.add(negated(mode), edit @residual)
    effort.spend(reach(mode.exponent, @residual.size))
    @modes.push(mode)
  }

  @error = energy_of(@residual)
}

// Fits every mode again, for as long as that removes a good part of the error.
fn Search.polish(edit self, edit effort: Effort) {
  for _ in 0..max_polishes {
    before = @error
    for index in 0..@modes.size {
      if effort.is_hurried() { break }
      @refit(@group_of(index), negligible_share * before, edit effort)
    }

    @error = energy_of(@residual)
    if @error >= 0.75 * before { break }
  }
}

// Returns the positions of a mode and of those that overlap it most.
fn Search.group_of(self, index: Int) -> List<Int> {
  own = @modes[index].exponent
  var neighbors = List<Int>()
  for other, mode in @modes {
    if other != index and @is_near(own, mode.exponent) { neighbors.push(other) }
  }

  neighbors.sort_by(other => -overlap(own, @modes[other].exponent, @residual.size))
  neighbors.truncate(fit.max_modes - 1)
  neighbors.push(index)
  neighbors
}

fn Search.refit(edit self, group: [Int], least_gain: F64, edit effort: Effort) {
  better =
    fit.refine(@residual, group.map(index => @modes[index]), least_gain, edit effort) else return
  for i, index in group {
    oscillator.add_both(@modes[index], negated(better[i]), edit @residual)
    effort.spend(reach(better[i].exponent, @residual.size))
    @modes[index] = better[i]
  }
}

fn Search.is_near(self, a: Complex, b: Complex) -> Bool {
  overlap(a, b, @residual.size) > least_overlap
}

// Returns about the share of one mode's energy that the other could stand in for.
fn overlap(a: Complex, b: Complex, length: Size) -> F64 {
  (a_width, b_width) = (bandwidth(a, length), bandwidth(b, length))
  4.0 * a_width * b_width / Complex { re: a_width + b_width, im: a.im - b.im }.length_squared()
}

fn negated(mode: Mode) -> Mode { Mode { ..mode, amplitude: -mode.amplitude } }
