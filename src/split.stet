// Finds the hits in a take, and cuts it into a piece for each.
import ./wav { Rate, Recording, Sample }

// A percentage of the take's peak.
pub type Floor = Int where 1 <= it <= 100, "has to be from 1 to 100"
pub type Gap = Duration where it >= 10ms, "has to be at least 10ms"

pub data Rule { floor: Floor, gap: Gap }

// A stretch of the take's samples, which stops short of `end`.
pub data Piece { cut: Size, end: Size }

// A jump is more than twice the size of every sample from this long before it to that long.
const farthest_back = 55ms
const nearest_back = 5ms

// The take is cut this long before each hit.
const lead = 1ms

// The rule for finding hits, for proofs. It shares nothing with the code.
spec fn nearest_count(time: Duration, rate: Int) -> Int {
  max((2 * time.micros() * rate + 1_000_000) / 2_000_000, 1)
}

spec fn is_loud(samples: [Sample], floor: Int, n: Int) -> Bool {
  0 <= n < samples.size
    and samples[n] != 0
    and every other in samples { 100 * Int(samples[n]).abs() >= floor * Int(other).abs() }
}

spec fn is_sudden(recording: Recording, n: Int) -> Bool {
  (samples, rate) = (recording.samples, recording.rate)
  0 <= n < samples.size and every earlier in 0..n {
    if nearest_count(5ms, rate) <= n - earlier <= nearest_count(55ms, rate) {
      Int(samples[n]).abs() > 2 * Int(samples[earlier]).abs()
    }
  }
}

spec fn is_jump(recording: Recording, floor: Int, n: Int) -> Bool {
  is_first = every earlier in 0..n { not is_loud(recording.samples, floor, earlier) }
  is_loud(recording.samples, floor, n) and (is_first or is_sudden(recording, n))
}

spec fn is_hit(recording: Recording, rule: Rule, n: Int) -> Bool {
  is_jump(recording, rule.floor, n) and every earlier in 0..n {
    if is_jump(recording, rule.floor, earlier) {
      n - earlier > nearest_count(rule.gap, recording.rate)
    }
  }
}

pub fn pieces(recording: Recording, rule: Rule) -> List<Piece> {
  // A take only has no pieces if it has no loud sample.
  claim if result.is_empty() {
    every n in 0..recording.samples.size { not is_loud(recording.samples, rule.floor, n) }
  }

  // From the first cut to the take's end, every sample is in exactly one piece.
  claim if result.last() is some(last) { last.end == recording.samples.size }
  claim every piece in result { piece.cut <= piece.end <= recording.samples.size }
  claim every i in 1..result.size { result[i].cut == result[i - 1].end }

  // Nothing loud is left out.
  claim if result.first() is some(first) {
    every n in 0..first.cut { not is_loud(recording.samples, rule.floor, n) }
  }

  // No piece is dead air, which would be saved over a real sound.
  claim every piece in result {
    any n in piece.cut..piece.end { is_loud(recording.samples, rule.floor, n) }
  }

  // Each hit is in a piece of its own, which starts 1 ms before it.
  claim last find_hits(searched, used) returned hits
    and searched == recording
    and used == rule
    and result.size == hits.size
    and every i, hit in hits {
      result[i].cut == max(hit - nearest_count(1ms, recording.rate), 0) and hit < result[i].end
    }

  length = recording.samples.size
  cuts = find_hits(recording, rule).map(hit => max(hit - samples_in(lead, recording.rate), 0))
  List.filled_by(cuts.size, i => Piece { cut: cuts[i], end: cuts.get(i + 1) else length })
}

fn find_hits(recording: Recording, rule: Rule) -> List<Size> {
  // These are all of the hits and nothing else, in order.
  claim every hit in result { is_hit(recording, rule, hit) }
  claim every n in 0..recording.samples.size {
    if is_hit(recording, rule, n) { result.has(n) }
  }

  claim every i in 1..result.size {
    result[i] - result[i - 1] > nearest_count(rule.gap, recording.rate)
  }

  claim every n in 0..(result.first() else recording.samples.size) {
    not is_loud(recording.samples, rule.floor, n)
  }

  (samples, rate) = (recording.samples[..], recording.rate)
  (far, near) = (samples_in(farthest_back, rate), samples_in(nearest_back, rate))
  (gap, least_loud) = (samples_in(rule.gap, rate), least_loud_size(samples, rule.floor))
  var hits = List<Size>(), last_jump: Size? = none, before = Lookback(samples)
  for at, sample in samples {
    invariant before.samples == samples
    invariant before.start <= max(at - far, 0) and before.end <= max(at - near + 1, 0)

    // All that has been found is a hit.
    invariant every hit in hits { hit < at and is_hit(recording, rule, hit) }

    // No hit has been missed so far.
    invariant every n in 0..at {
      if is_hit(recording, rule, n) { hits.has(n) }
    }

    invariant every n in 0..(hits.first() else at) { not is_loud(samples, rule.floor, n) }
    invariant hits.is_empty() == (last_jump is none)
    invariant if last_jump is some(jump) {
      hits[hits.size - 1] <= jump < at
        and is_jump(recording, rule.floor, jump)
        and every n in jump + 1..at { not is_jump(recording, rule.floor, n) }
    }

    if size_of(sample) < least_loud { continue }
    before.move_to(max(at - far, 0), max(at - near + 1, 0))
    if last_jump is some(jump) {
      if size_of(sample) <= 2 * before.peak() { continue }
      if at - jump > gap { hits.push(at) }
    } else {
      hits.push(at)
    }

    last_jump = at
  }

  hits
}

// The nearest whole number, halves up, and at least one. A gap that an Int can't count is longer
// than any take, and so is the largest Int.
fn samples_in(time: Duration, rate: Rate) -> Int {
  require time >= 0s

  claim result == min(nearest_count(time, rate), Int.max_value())

  max(time.micros().mul_div(rate, 1_000_000, :half_up) else Int.max_value(), 1)
}

inline fn size_of(sample: Sample) -> Int { Int(sample).abs() }

fn least_loud_size(samples: [Sample], floor: Floor) -> Int {
  claim every n in 0..samples.size {
    is_loud(samples, floor, n) == (size_of(samples[n]) >= result)
  }

  var peak = 1
  for i, sample in samples {
    invariant every n in 0..i { size_of(samples[n]) <= peak }
    invariant peak == 1 or any n in 0..i { size_of(samples[n]) == peak }

    peak = max(peak, size_of(sample))
  }

  (floor * peak).ceil_div(100)
}

// A stretch of samples that only moves forward, and looks at each of them once at most. `peaks` has
// the position of each sample in it that's larger than all those after it.
type Lookback { samples: [Sample], start: Size, end: Size, peaks: Deque<Size> }
  claim @start <= @end <= @samples.size and are_peaks(@peaks, @samples, @start, @end)
  claim end_of(@peaks, @peaks.size, @start) == @end

// Each is the largest sample from just after the one before it to the end.
spec fn are_peaks(peaks: Deque<Size>, samples: [Sample], start: Int, end: Int) -> Bool {
  0 <= start and end <= samples.size and every i in 0..peaks.size {
    start <= peaks[i] < end
      and every later in i + 1..peaks.size { peaks[i] < peaks[later] }
      and every n in end_of(peaks, i, start)..end {
        Int(samples[n]).abs() <= Int(samples[peaks[i]]).abs()
      }
  }
}

// Where the first `count` peaks end.
spec fn end_of(peaks: Deque<Size>, count: Int, start: Int) -> Int {
  if 0 < count <= peaks.size { peaks[count - 1] + 1 } else { start }
}

fn Lookback.new(samples: [Sample]) -> Lookback {
  Lookback { samples, start: 0, end: 0, peaks: Deque() }
}

inline fn Lookback.move_to(edit self, start: Size, end: Size) {
  require @start <= start <= end, @end <= end <= @samples.size

  claim @start == start and @end == end and @samples == old @samples

  spec var passed = Int(@start)
  while @peaks.first() is some(first) and first < start {
    invariant are_peaks(@peaks, @samples, passed, @end)
    invariant end_of(@peaks, @peaks.size, passed) == @end and 0 <= passed <= start

    @peaks.pop_front()
    spec passed = first + 1
  }

  for at in max(start, @end)..end {
    // The peaks are those of the stretch up to `at`.
    invariant are_peaks(@peaks, @samples, start, at) and end_of(@peaks, @peaks.size, start) == at

    while @peaks.last() is some(last) and size_of(@samples[last]) <= size_of(@samples[at]) {
      invariant are_peaks(@peaks, @samples, start, at)
      invariant every n in end_of(@peaks, @peaks.size, start)..at {
        size_of(@samples[n]) <= size_of(@samples[at])
      }

      @peaks.pop_back()
    }

    @peaks.push_back(at)
  }

  (@start, @end) = (start, end)
}

// The size of the largest sample, or 0 if the stretch is empty.
inline fn Lookback.peak(self) -> Int {
  claim every n in @start..@end { size_of(@samples[n]) <= result }
  claim result == 0 or any n in @start..@end { size_of(@samples[n]) == result }

  @peaks.first().map(at => size_of(@samples[at])) else 0
}
