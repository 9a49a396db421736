// Limits the work of the search on a long recording. A steady sound such as hum fits no fading tone
// well, so the search could go on for minutes, and each try reads all of the samples.
//
// Work is counted in samples that are read, and not in time, so the answer is always the same.

// A recording with up to this many samples after its attack has no limit.
const max_unlimited_length = 3_000_000

// A longer one gets this much for each tone that it has room for, and for at least this many.
const work_per_tone = 180_000_000
const least_tones = 100

// The search is thorough for the first third of its work. Then it hurries, so that it can still
// fill the budget, and at the limit it stops.
pub type Effort { limit: Int?, pub readonly spent: Int }

pub fn Effort.new(limit: Int?) -> Effort { Effort { limit, spent: 0 } }

// `length` is the number of samples to search, and `tones` is how many there's room for.
pub fn Effort.for_search(length: Size, tones: Size) -> Effort {
  claim (result.limit is none) == (length <= 3_000_000)

  Effort(if length > max_unlimited_length { work_per_tone * max(tones, least_tones) } else { none })
}

pub fn Effort.spend(edit self, samples: Size) { @spent += samples }
pub fn Effort.is_hurried(self) -> Bool { @limit is some(limit) and @spent >= limit / 3 }
pub fn Effort.is_spent(self) -> Bool { @limit is some(limit) and @spent >= limit }
