// Finds the hits in a take, and cuts it into a piece for each.
import ./wav { Rate, Recording, Sample }

// A percentage of the take's peak.
pub type Floor = Int where 1 <= it <= 100, "has to be from 1 to 100"
pub type Gap = Duration where it >= 10ms, "has to be at least 10ms"

pub data Rule { floor: Floor, gap: Gap }

// A stretch of the take's samples, which stops short of `end`.
pub data Piece { cut: Size, end: Size }

// A jump is more than twice the size of every sample from this long before it to that long.
const farthest_back = 55ms
const nearest_back = 5ms

// The take is cut this long before each hit.
const lead = 1ms

pub fn pieces(recording: Recording, rule: Rule) -> List<Piece> {
  length = recording.samples.size
  cuts = find_hits(recording, rule).map(hit => max(hit - samples_in(lead, recording.rate), 0))
  if cuts.is_empty() { return [Piece { cut: 0, end: length }] }
  List.filled_by(cuts.size, i => Piece { cut: cuts[i], end: cuts.get(i + 1) else length })
}

fn find_hits(recording: Recording, rule: Rule) -> List<Size> {
  (samples, rate) = (recording.samples[..], recording.rate)
  (far, near) = (samples_in(farthest_back, rate), samples_in(nearest_back, rate))
  (gap, least_loud) = (samples_in(rule.gap, rate), least_loud_size(samples, rule.floor))
  var hits = List<Size>(), last_jump: Size? = none, before = Window(samples)
  for at, sample in samples {
    if size_of(sample) < least_loud { continue }
    before.move_to(max(at - far, 0), max(at - near + 1, 0))
    if last_jump is some(jump) {
      if size_of(sample) <= 2 * before.peak() { continue }
      if at - jump > gap { hits.push(at) }
    } else {
      hits.push(at)
    }

    last_jump = at
  }

  hits
}

// The nearest whole number, halves up, and at least one. A gap that an Int can't count is longer
// than any take, and so is the largest Int.
fn samples_in(time: Duration, rate: Rate) -> Int {
  max(time.micros().mul_div(rate, 1_000_000, :half_up) else Int.max_value(), 1)
}

inline fn size_of(sample: Sample) -> Int { Int(sample).abs() }

fn least_loud_size(samples: [Sample], floor: Floor) -> Int {
  var peak = 1
  for sample in samples { peak = max(peak, size_of(sample)) }
  (floor * peak).ceil_div(100)
}

// A stretch of samples that only moves forward, and looks at each of them once at most. `peaks` has
// the position of each sample in it that's larger than all those after it.
type Window { samples: [Sample], start: Size, end: Size, peaks: Deque<Size> }

fn Window.new(samples: [Sample]) -> Window { Window { samples, start: 0, end: 0, peaks: Deque() } }

inline fn Window.move_to(edit self, start: Size, end: Size) {
  require @start <= start <= end, @end <= end <= @samples.size

  while @peaks.first() is some(first) and first < start { @peaks.pop_front() }
  for at in max(start, @end)..end {
    while @peaks.last() is some(last) and size_of(@samples[last]) <= size_of(@samples[at]) {
      @peaks.pop_back()
    }

    @peaks.push_back(at)
  }

  (@start, @end) = (start, end)
}

// The size of the largest sample, or 0 if the window is empty.
inline fn Window.peak(self) -> Int { @peaks.first().map(at => size_of(@samples[at])) else 0 }
