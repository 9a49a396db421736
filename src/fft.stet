// The power spectrum of real samples, by an FFT of half their number.
//
// The first four halvings make sixteen separate transforms, which then run side by side, one in
// each lane of a row. Several halvings are done in each pass, but each keeps its own arithmetic,
// because the last bits of the spectrum decide which tones are found.
import math { tau }
import ./complex

pub const lanes = 16

pub type Row = [F32; lanes]
type Point { re: F32, im: F32 }
type Points { re: Row, im: Row }

const zeros = Points { re: [0.0; lanes], im: [0.0; lanes] }

// The tables for one size of transform. Turn k is k steps of `size` around the circle.
pub type Fft {
  pub readonly half: Size,
  turns: List<Points>,        // the first `half` turns
  first_turns: List<Points>,  // those of the first four halvings, in the order that they're used
  later_turns: List<Point>,   // every 32nd, for the other halvings
  places: List<u32>,          // where each row of bins ends up
}

// Holds the last transform's points, and grows to fit.
pub type Scratch { rows: List<Points> }

pub fn Scratch.new() -> Scratch { Scratch { rows: [] } }

// Growing once, to the largest size, leaves no smaller lists behind.
pub fn Scratch.make_room(edit self, fft: Fft) {
  if @rows.size < fft.places.size {
    @rows = []
    @rows = List.filled(fft.places.size, zeros)
  }
}

pub fn Fft.new(size: Size) -> Fft {
  require size >= 2, size.is_power_of_two()

  half = size / 2
  var turns = List.filled(half.ceil_div(lanes), zeros), value = complex.one
  turn = complex.polar(1.0, -tau / F64(size))
  for k in 0..half {
    (turns[k / lanes].re[k % lanes], turns[k / lanes].im[k % lanes]) =
      (F32(value.re), F32(value.im))
    value = value * turn
  }

  rows = half / lanes
  var first_turns = List<Points>()
  first_turns.reserve(rows / lanes * (lanes - 1))
  for tile in 0..rows / lanes {
    for halving in 0..4 {
      for part in 0..(8 >> halving) {
        var row = zeros
        for k in 0..lanes {
          Point { re, im } = point_at(turns, (part * rows + tile * lanes + k) << (halving + 1))
          (row.re[k], row.im[k]) = (re, im)
        }

        first_turns.push(row)
      }
    }
  }

  later_turns = List.filled_by(rows / 2, i => point_at(turns, 2 * lanes * i))
  places = if rows < lanes { List.filled_by(turns.size, n => u32(n)) } else { reversed_order(rows) }
  Fft { half, turns, first_turns, later_turns, places }
}

inline fn point_at(rows: [Points], at: Size) -> Point {
  Point { re: rows[at / lanes].re[at % lanes], im: rows[at / lanes].im[at % lanes] }
}

// Returns each number below `count`, a power of two, with its bits reversed.
fn reversed_order(count: Size) -> List<u32> {
  var order = List.filled(count, u32(0))
  for i in 1..count { order[i] = order[i / 2] / 2 + u32(i % 2 * (count / 2)) }
  order
}

// Transforms the samples, multiplied by the window and padded with zeros.
pub fn Scratch.transform(edit self, fft: Fft, samples: [F32], window: [F32]) {
  require samples.size == window.size, samples.size <= 2 * fft.half

  @make_room(fft)
  edit rows = @rows[..fft.places.size]
  if rows.size < lanes {
    fft.transform_few(samples, window, edit rows)
  } else {
    first_halvings(samples, window, fft.first_turns, edit rows)
    later_halvings(edit rows, fft.later_turns, 1)
  }
}

// Leaves row n with point n of each of the sixteen transforms.
simd fn first_halvings(samples: [F32], window: [F32], turns: [Points], edit rows: [Points]) {
  require samples.size == window.size

  var parts = [zeros; lanes]
  for tile in 0..rows.size / lanes {
    for part in 0..lanes {
      parts[part] = load(samples, window, 2 * (part * rows.size + tile * lanes))
    }

    own_turns = turns[tile * (lanes - 1)..][..lanes - 1]
    for i in 0..4 {
      var four = [parts[i], parts[i + 4], parts[i + 8], parts[i + 12]]
      split(edit four, 0, 2, own_turns[i])
      split(edit four, 1, 3, own_turns[i + 4])
      split(edit four, 0, 1, own_turns[i + 8])
      split(edit four, 2, 3, own_turns[i + 8])
      for j in 0..4 { parts[i + 4 * j] = four[j] }
    }

    var re = [[F32(0); lanes]; lanes], im = [[F32(0); lanes]; lanes]
    for i in 0..4 {
      var four = [parts[4 * i], parts[4 * i + 1], parts[4 * i + 2], parts[4 * i + 3]]
      split(edit four, 0, 2, own_turns[12])
      split(edit four, 1, 3, own_turns[13])
      split(edit four, 0, 1, own_turns[14])
      split(edit four, 2, 3, own_turns[14])
      for j in 0..4 {
        // The halvings leave the transforms in the order of their numbers' reversed bits.
        lane = 4 * (j / 2 + j % 2 * 2) + i / 2 + i % 2 * 2
        (re[lane], im[lane]) = (four[j].re, four[j].im)
      }
    }

    edit out = rows.chunk(tile, lanes)
    transpose(edit re)
    for n in 0..lanes { out[n].re = re[n] }
    transpose(edit im)
    for n in 0..lanes { out[n].im = im[n] }
  }
}

// Makes the even samples the real parts, and the odd ones the imaginary parts.
inline fn load(samples: [F32], window: [F32], at: Size) -> Points {
  require samples.size == window.size

  var points = zeros
  if at + 2 * lanes <= samples.size {
    var both = [F32(0); 2 * lanes]
    for k in 0..2 * lanes { both[k] = samples[at + k] * window[at + k] }
    for k in 0..lanes {
      (points.re[k], points.im[k]) = (both[2 * k], both[2 * k + 1])
    }
  } else if at < samples.size {
    points = load_last(samples[at..], window[at..])
  }

  points
}

fn load_last(samples: [F32], window: [F32]) -> Points {
  var points = zeros
  for n, sample in samples {
    if n % 2 == 0 {
      points.re[n / 2] = sample * window[n]
    } else {
      points.im[n / 2] = sample * window[n]
    }
  }

  points
}

inline fn transpose(edit rows: [Row; lanes]) {
  for _ in 0..4 {
    var next = [[F32(0); lanes]; lanes]
    for n in 0..lanes {
      for k in 0..lanes {
        at = n % 2 * 8 + k / 2
        next[n][k] = if k % 2 == 0 { rows[n / 2][at] } else { rows[n / 2 + 8][at] }
      }
    }

    rows = next
  }
}

// Leaves two rows' sum in the first, and their difference in the second.
inline fn add_and_subtract<n>(edit rows: [Points; n], a: Int, b: Int) {
  var sum = zeros, gap = zeros
  for k in 0..lanes {
    (sum.re[k], sum.im[k]) = (rows[a].re[k] + rows[b].re[k], rows[a].im[k] + rows[b].im[k])
    (gap.re[k], gap.im[k]) = (rows[a].re[k] - rows[b].re[k], rows[a].im[k] - rows[b].im[k])
  }

  (rows[a], rows[b]) = (sum, gap)
}

// The same, and then turns the difference.
inline fn split<n>(edit rows: [Points; n], a: Int, b: Int, turns: Points) {
  add_and_subtract(edit rows, a, b)
  var turned = zeros
  for k in 0..lanes {
    turned.re[k] = rows[b].re[k] * turns.re[k] - rows[b].im[k] * turns.im[k]
    turned.im[k] = rows[b].re[k] * turns.im[k] + rows[b].im[k] * turns.re[k]
  }

  rows[b] = turned
}

// Transforms each lane in place, with every `stride`th turn. Each part is finished before the next
// is begun, so that it's still in the cache.
simd fn later_halvings(edit rows: [Points], turns: [Point], stride: Size) {
  parts = match (u64(rows.size).bit_width() - 1) % 3 {
    1 => halve<2>(edit rows, turns, stride)
    2 => halve<4>(edit rows, turns, stride)
    else => halve<8>(edit rows, turns, stride)
  }

  size = rows.size / parts
  for part in 0..parts {
    if size > 8 {
      later_halvings(edit rows.chunk(part, size), turns, stride * parts)
    } else {
      halve_column<8>(edit rows.chunk(part, 8), 0, turns, stride * parts, is_last: true)
    }
  }
}

// Splits a transform into n smaller ones, and returns n.
inline fn halve<n>(edit rows: [Points], turns: [Point], stride: Size) -> Size {
  for column in 0..rows.size / n {
    halve_column<n>(edit rows, column, turns, stride, is_last: false)
  }

  n
}

// The last pass has only one column, and many of its turns are by nothing.
inline fn halve_column<n>(
  edit rows: [Points],
  column: Size,
  turns: [Point],
  stride: Size,
  is_last: Bool,
) {
  gap = rows.size / n
  var own = [zeros; n]
  for i in 0..n { own[i] = rows[column + i * gap] }
  for halving in 0..3 {
    apart = n >> (halving + 1)
    for i in 0..n {
      if apart > 0 and (i & apart) == 0 {
        if is_last and (i & (apart - 1)) == 0 {
          add_and_subtract(edit own, i, i + apart)
        } else {
          turn = turns[((column + (i & (apart - 1)) * gap) * stride) << halving]
          split(edit own, i, i + apart, Points { re: [turn.re; lanes], im: [turn.im; lanes] })
        }
      }
    }
  }

  for i in 0..n { rows[column + i * gap] = own[i] }
}

// Returns the squared size of a bin, from 0 to half the sample rate. The spectrum isn't stored,
// since each bin is only looked at once.
pub fn Scratch.power(self, fft: Fft, bin: Size) -> F32 {
  require bin <= fft.half

  own = @point(fft, bin % fft.half)
  if bin == fft.half { return (own.re - own.im) * (own.re - own.im) }
  power_of(own, @point(fft, (fft.half - bin) % fft.half), point_at(fft.turns, bin))
}

fn Scratch.point(self, fft: Fft, k: Size) -> Point { @rows[fft.places[k / lanes]].at(k % lanes) }

// The same for the nth whole row of bins below half the sample rate.
pub inline fn Scratch.power_row(self, fft: Fft, n: Size) -> Row {
  // Bin k pairs with bin `half` - k, which is in one of these two rows.
  count = fft.places.size
  first = @rows[fft.places[if n == 0 { 0 } else { count - n }]]
  rest = @rows[fft.places[count - n - 1]]
  (own, turns) = (@rows[fft.places[n]], fft.turns[n])
  var mirrored = zeros, power = [F32(0); lanes]
  for k in 0..lanes {
    mirrored.re[k] = if k == 0 { first.re[0] } else { rest.re[(lanes - k) % lanes] }
  }

  for k in 0..lanes {
    mirrored.im[k] = if k == 0 { first.im[0] } else { rest.im[(lanes - k) % lanes] }
  }

  for k in 0..lanes { power[k] = power_of(own.at(k), mirrored.at(k), turns.at(k)) }
  power
}

inline fn Points.at(self, k: Int) -> Point { Point { re: @re[k], im: @im[k] } }

// Recovers the spectra of the even and the odd samples by their symmetry, and combines them.
inline fn power_of(own: Point, mirrored: Point, turn: Point) -> F32 {
  (even_re, even_im) = (own.re + mirrored.re, own.im - mirrored.im)
  (odd_re, odd_im) = (own.im + mirrored.im, mirrored.re - own.re)
  bin_re = even_re + odd_re * turn.re - odd_im * turn.im
  bin_im = even_im + odd_re * turn.im + odd_im * turn.re
  0.25 * (bin_re * bin_re + bin_im * bin_im)
}

// A transform that's too small to fill the lanes is done a point at a time.
fn Fft.transform_few(self, samples: [F32], window: [F32], edit rows: [Points]) {
  var points = List.filled(@half, Point { re: 0.0, im: 0.0 }), apart = @half / 2
  for n, sample in samples {
    if n % 2 == 0 {
      points[n / 2].re = sample * window[n]
    } else {
      points[n / 2].im = sample * window[n]
    }
  }

  while apart > 0 {
    for column in 0..apart {
      turn = point_at(@turns, column * (@half / apart))
      for at in column..@half by 2 * apart {
        (a, b) = (points[at], points[at + apart])
        (re, im) = (a.re - b.re, a.im - b.im)
        points[at] = Point { re: a.re + b.re, im: a.im + b.im }
        points[at + apart] = Point {
          re: re * turn.re - im * turn.im,
          im: re * turn.im + im * turn.re,
        }
      }
    }

    apart /= 2
  }

  for k, place in reversed_order(@half) {
    (rows[k / lanes].re[k % lanes], rows[k / lanes].im[k % lanes]) =
      (points[place].re, points[place].im)
  }
}
