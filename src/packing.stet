// Reduces a recording to a sound that fits a budget.
import ./attack
import ./effort { Effort }
import ./peaks { Finder, Survey, Windows }
import ./residual { Near, Residual, each_helps }
import ./search
import ./sound { Sound, overhead, tone_size }
import ./tone
import ./wav { Excerpt, Length, Rate, Sample, clip }

// No WAV file is larger than the upper limit.
const max_budget = 1 << 32
pub type Budget = Int where overhead <= it <= max_budget, "has to be from 26 bytes to 4 GiB"

const min_trial_budget = 2048

// The budget at which a flagged sound is tried again, to see whether it only lacks bytes.
pub fn trial_budget(budget: Budget) -> Budget { (2 * budget).clamp(min_trial_budget, max_budget) }

// A hit begins when it first reaches this fraction of its peak.
const onset_ratio = 10

// The search compares each of its modes with all the others, so a large budget is spent in parts.
const max_modes_at_once = 128

// The lists that a core reuses from one recording to the next. After `pack`, `misses` says how far
// the sound's playback is from each of the recording's samples.
pub type Workspace { pub misses: List<Near>, signal: List<F32>, survey: Survey }

pub fn Workspace.new() -> Workspace { Workspace { misses: [], signal: [], survey: Survey() } }

// `tables` only saves time. If they don't suit the recording, it gets its own.
pub fn Workspace.pack(
  edit self,
  recording: Excerpt,
  budget: Budget,
  attack_time: Duration,
  tables: Windows = Windows.for_batch([]),
) -> Sound {
  claim result.length == recording.samples.size and result.rate == recording.rate
  claim overhead + result.attack.codes.size + tone_size * result.tones.size <= budget
  claim result.attack == attack.compress(recording.samples[result.silence..result.tones_start()])

  // Each tone, as it's stored, brings what follows the attack closer to the recording.
  claim each_helps(result.tones, recording.samples[result.tones_start()..])

  claim @misses.size == result.length
  claim every n in 0..result.length { @misses[n] == recording.samples[n] - result.sample_at(n) }

  // All that's left out before the attack is quieter than the hit's start. That start is in the
  // attack, an eighth of the way in, unless the recording begins sooner or there's no attack.
  spec attack_size = min(attack_length(attack_time, recording.rate), (budget - overhead) / 2)
  claim every n in 0..result.silence { not reaches_onset_level(recording.samples, n) }
  claim every n in 0..result.length {
    if is_onset(recording.samples, n) {
      result.silence == max(n - attack_size / 8, 0)
        and result.tones_start() == min(result.silence + attack_size, result.length)
        and (n < result.tones_start() or attack_size == 0)
    }
  }

  samples = recording.samples[..]

  // The attack leaves at least half of the room for tones.
  wanted = min(attack_length(attack_time, recording.rate), (budget - overhead) / 2)

  // An eighth of the attack comes before the onset, to catch the hit's rise.
  silence = if onset(samples) is some(at) { max(at - wanted / 8, 0) } else { samples.size }
  end = min(silence + wanted, samples.size)
  (ringing, room) = (samples[end..], (budget - overhead - (end - silence)) / tone_size)
  @misses.clear()
  @misses.reserve(samples.size)
  var residual = Residual(ringing, replace(edit @misses, []))
  if tables.can_search(ringing.size) {
    @subtract_tones(edit residual, room, Finder(tables, ringing.size))
  } else if room > 0 {
    own_tables = Windows.for_one(ringing.size)
    @subtract_tones(edit residual, room, Finder(own_tables, ringing.size))
  }

  packed = Sound {
    rate: recording.rate,
    length: samples.size,
    silence,
    attack: attack.compress(samples[silence..end]),
    tones: residual.tones,
  }

  @misses = residual.into_misses(ringing)
  @misses.grow_by(end, 0)
  @misses.copy_items(0, end, ringing.size)
  for n, sample in samples[..end] {
    @misses[n] = if n < silence { sample } else { sample - clip(packed.attack.sample(n - silence)) }
  }

  packed
}

fn attack_length(time: Duration, rate: Rate) -> Length {
  (time.float_seconds() * F64(rate)).round().to_int_clamped(0, wav.max_length)
}

// Sample n isn't silent, and is at least a tenth as large as every other.
pub spec fn reaches_onset_level(samples: [Sample], n: Int) -> Bool {
  0 <= n < samples.size
    and samples[n] != 0
    and every other in samples { 10 * Int(samples[n]).abs() >= Int(other).abs() }
}

pub spec fn is_onset(samples: [Sample], n: Int) -> Bool {
  reaches_onset_level(samples, n)
    and every earlier in 0..n { not reaches_onset_level(samples, earlier) }
}

// Returns where the hit begins, or none if there's only silence.
simd fn onset(samples: [Sample]) -> Size? {
  claim if result is some(at) { is_onset(samples, at) }
  claim if result is none {
    every sample in samples { sample == 0 }
  }

  var peak = u32(1)
  for i, sample in samples {
    invariant every n in 0..i { Int(samples[n]).abs() <= peak }
    invariant peak == 1 or any n in 0..i { Int(samples[n]).abs() == peak }

    peak = max(peak, sample.abs())
  }

  samples.find_where(sample => sample.abs() * onset_ratio >= peak)
}

// Subtracts tones one at a time, until there are `room` of them or no more can be found that help
// with the effort that's allowed.
fn Workspace.subtract_tones(edit self, edit residual: Residual, room: Size, finder: Finder) {
  require residual.tones.is_empty()

  claim residual.tones.size <= room and residual.recorded == old residual.recorded

  var effort = Effort.for_search(residual.size(), room)
  while residual.tones.size < room {
    count = min(room - residual.tones.size, max_modes_at_once)

    // Modes that were fitted together may each be refused, when one that's fitted alone isn't.
    if not @offer_modes(edit residual, count, finder, edit effort)
        and not @offer_modes(edit residual, 1, finder, edit effort) {
      break
    }
  }
}

// Offers up to `count` new tones, and returns whether any were kept.
fn Workspace.offer_modes(
  edit self,
  edit residual: Residual,
  count: Size,
  finder: Finder,
  edit effort: Effort,
) -> Bool {
  claim residual.tones.size <= old residual.tones.size + count
  claim if not result { residual.tones.size == old residual.tones.size }
  claim residual.recorded == old residual.recorded

  had = residual.tones.size
  residual.copy_to(edit @signal)
  modes = search.propose(edit @signal, count, finder, edit @survey, edit effort)
  for mode in modes.first_items(count) { _ = residual.offer(tone.nearest(mode)) }
  residual.tones.size > had
}
