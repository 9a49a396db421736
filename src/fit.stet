// Fits the pitch, decay, level and phase of a few modes together, by least squares.
//
// For given exponents, the best amplitudes are a linear problem. The exponents are then moved by
// damped Gauss-Newton steps (variable projection). Each trial reads the signal once for each mode,
// since the products of modes with each other come from `power_sums`.
//
// With m modes there are 4m unknowns. The first 2m are the real and imaginary parts of each
// amplitude. The rest are those of each slope, which multiplies n * e^(exponent * n), and so stands
// for a small move of that exponent.
import math { pi }
import ./complex { Complex }
import ./effort { Effort }
import ./oscillator { Mode, power_sums, reach }
import ./tone { fastest_fade, loudest, slowest_fade }

pub const max_modes = 3
const max_unknowns = 4 * max_modes
const max_trials = 24
const hurried_trials = 3

// At a pitch of 0 or half the sample rate, a mode has no sine part, so its equations are singular
// unless this much damping is always there.
const least_damping = 1e-7

type Vector = [F64; max_unknowns]
type Matrix = [Vector; max_unknowns]

// Modes with their best amplitudes, the energy that they explain, and their normal equations.
type Trial { modes: List<Mode>, explained: F64, products: Matrix, sums: Vector }

// `residual` has had `modes` subtracted from it. Returns modes that would leave less error in their
// place, by more than `least_gain`, or none. For a new mode, pass a guess with an amplitude of 0.
pub fn refine(residual: [F32], modes: [Mode], least_gain: F64, edit effort: Effort) -> List<Mode>? {
  require 1 <= modes.size <= max_modes, residual.size > 0

  var current = try_exponents(residual, modes, modes.map(mode => mode.exponent))
  to_beat = current.explained_by(modes) + least_gain
  var best: List<Mode>? = none, damping = 1e-3
  effort.spend(modes.sum(mode => reach(mode.exponent, residual.size)))
  for trial in 1..=max_trials {
    if current.explained > to_beat and current.is_usable() { best = current.modes }
    if effort.is_hurried() and trial >= hurried_trials { break }
    (exponents, promised) = current.step(damping, residual.size)
    if not (promised > least_gain) { break }
    next = try_exponents(residual, modes, exponents)
    effort.spend(exponents.sum(exponent => reach(exponent, residual.size)))
    if next.explained > current.explained {
      current = next
      damping = max(damping / 10.0, least_damping)
    } else {
      damping = max(damping * 10.0, 0.1)
    }
  }

  best
}

// Fits amplitudes to the residual with `subtracted` put back.
fn try_exponents(residual: [F32], subtracted: [Mode], exponents: [Complex]) -> Trial {
  count = exponents.size
  var products = [[0.0; max_unknowns]; max_unknowns], sums = [0.0; max_unknowns]
  own = pairings_of(exponents, residual.size)
  for i, exponent in exponents {
    var measured = oscillator.correlate(residual, exponent)
    for j, mode in subtracted {
      if mode.amplitude == complex.zero { continue }
      pairing = if mode.exponent == exponents[j] {
        own[i][j]
      } else {
        Pairing(exponent, mode.exponent, residual.size)
      }

      for order in 0..2 { measured[order] += pairing.sum(order, mode.amplitude) }
    }

    for order in 0..2 {
      put(edit sums, order * count + i, measured[order].conjugate())
    }

    for j in 0..count {
      for row_order in 0..2 {
        for order in 0..2 {
          for part, unit in [complex.one, Complex { re: 0.0, im: 1.0 }] {
            product = own[i][j].sum(row_order + order, unit).conjugate()
            put(edit products[2 * (row_order * count + j) + part], order * count + i, product)
          }
        }
      }
    }
  }

  amplitudes = solve(products, sums, 2 * count, 0.0)
  modes =
    List.filled_by(count, i => Mode { amplitude: pair(amplitudes, i), exponent: exponents[i] })
  var trial = Trial { modes, explained: 0.0, products, sums }
  trial.explained = trial.explained_by(trial.modes)
  trial
}

// The power sums of one exponent plus another, and plus the other's conjugate.
type Pairing { alike: [Complex; 3], opposed: [Complex; 3] }

fn Pairing.new(exponent: Complex, other: Complex, length: Size) -> Pairing {
  Pairing {
    alike: power_sums(exponent + other, length),
    opposed: power_sums(exponent + other.conjugate(), length),
  }
}

// Pairs each exponent with each. Swapping two only conjugates their opposed sums.
fn pairings_of(exponents: [Complex], length: Size) -> [[Pairing; max_modes]; max_modes] {
  unused = Pairing { alike: [complex.zero; 3], opposed: [complex.zero; 3] }
  var pairings = [[unused; max_modes]; max_modes]
  for i, exponent in exponents {
    for j in 0..=i {
      pairing = Pairing(exponent, exponents[j], length)
      pairings[j][i] = pairing
      for edit sum in pairings[j][i].opposed { sum = sum.conjugate() }
      pairings[i][j] = pairing
    }
  }

  pairings
}

// Returns the sum of n^order * e^(exponent * n) times the other's wave, at this amplitude.
fn Pairing.sum(self, order: Int, amplitude: Complex) -> Complex {
  (amplitude * @alike[order] + amplitude.conjugate() * @opposed[order]) * 0.5
}

// Returns the energy of a mode's first samples.
pub fn energy(mode: Mode, length: Size) -> F64 {
  (mode.amplitude * Pairing(mode.exponent, mode.exponent, length).sum(0, mode.amplitude)).re
}

// Returns the energy that these modes would explain. They have to have the trial's exponents.
fn Trial.explained_by(self, modes: [Mode]) -> F64 {
  var explained = 0.0
  for i, mode in modes {
    explained += 2.0 * dot(mode.amplitude, pair(@sums, i))
    for j in 0..modes.size { explained -= @product(modes, i, j) }
  }

  explained
}

// Returns the sum of the products of two modes' samples.
fn Trial.product(self, modes: [Mode], i: Int, j: Int) -> F64 {
  dot(modes[i].amplitude, @spread(modes[j], j, i))
}

// Returns what mode j contributes to the sums of pair i.
fn Trial.spread(self, mode: Mode, j: Int, i: Int) -> Complex {
  pair(@products[2 * j], i) * mode.amplitude.re + pair(@products[2 * j + 1], i) * mode.amplitude.im
}

// Whether the modes can be stored, and each would reduce the error if the strongest went first. Two
// loud modes that nearly cancel can fit well together, though neither helps by itself.
fn Trial.is_usable(self) -> Bool {
  for i, mode in @modes {
    own = @product(@modes, i, i)
    var gain = own
    for j in 0..@modes.size {
      if @product(@modes, j, j) <= own and j != i { gain += 2.0 * @product(@modes, i, j) }
    }

    if not (gain > 0.05 * own and mode.amplitude.length() <= loudest) { return false }
  }

  true
}

// Returns the exponents to try next, and the gain that the linear model promises for them.
fn Trial.step(self, damping: F64, length: Size) -> (List<Complex>, F64) {
  count = @modes.size
  var unexplained = @sums
  for i in 0..2 * count {
    for j, mode in @modes {
      put(edit unexplained, i, pair(unexplained, i) - @spread(mode, j, i))
    }
  }

  change = solve(@products, unexplained, 4 * count, damping, first_damped: 2 * count)
  exponents = List.filled_by(count, i => moved(@modes[i], pair(change, count + i), length))
  (exponents, math.dot(change, unexplained))
}

// The linear model only holds within a mode's own bandwidth, so no move goes further than that.
fn moved(mode: Mode, slope: Complex, length: Size) -> Complex {
  fade = -mode.exponent.re
  wanted = slope * mode.amplitude.conjugate() / mode.amplitude.length_squared()
  if not wanted.length().is_finite() { return mode.exponent }
  exponent = mode.exponent + wanted * min(1.0, bandwidth(mode.exponent, length) / wanted.length())
  Complex {
    re: -(-exponent.re).clamp(max(fade / 8.0, slowest_fade), fastest_fade),
    im: exponent.im.clamp(0.0, pi),
  }
}

// Returns about how far a mode's spectrum spreads to each side, in radians per sample.
pub fn bandwidth(exponent: Complex, length: Size) -> F64 { 2.0 / F64(length) - exponent.re }

// Solves the first `size` normal equations by elimination, which needs no pivots since the matrix
// is positive definite.
simd fn solve(
  products: Matrix,
  sums: Vector,
  size: Size,
  damping: F64,
  first_damped: Size = 0,
) -> Vector {
  var matrix = copy products, rest = copy sums, answer = [0.0; max_unknowns]
  for row in 0..size {
    scale = products[row][row] + products[row ^ 1][row ^ 1]

    // In a signal of one sample, a slope has no effect at all.
    matrix[row][row] += 1e-30
      + scale * (least_damping + if row >= first_damped { damping } else { 0.0 })
  }

  // Whole rows are quicker to subtract, and what that leaves before the pivot is never read.
  for pivot in 0..size {
    var above = [0.0; max_unknowns]
    for column in 0..max_unknowns { above[column] = matrix[pivot][column] }
    for row in pivot + 1..size {
      factor = matrix[row][pivot] / matrix[pivot][pivot]
      for column in 0..max_unknowns { matrix[row][column] -= factor * above[column] }
      rest[row] -= factor * rest[pivot]
    }
  }

  for row in reverse 0..size {
    for column in row + 1..size { rest[row] -= matrix[row][column] * answer[column] }
    answer[row] = rest[row] / matrix[row][row]
  }

  answer
}

fn pair(vector: Vector, i: Int) -> Complex { Complex { re: vector[2 * i], im: vector[2 * i + 1] } }

fn put(edit vector: Vector, i: Int, value: Complex) {
  (vector[2 * i], vector[2 * i + 1]) = (value.re, value.im)
}

fn dot(a: Complex, b: Complex) -> F64 { a.re * b.re + a.im * b.im }
