// Reduces a recording to a sound that fits a budget.
import ./attack
import ./peaks { Finder, Windows }
import ./residual { Residual }
import ./search
import ./sound { Sound, overhead, tone_size }
import ./tone
import ./wav { Length, Rate, Recording, Sample, full_scale }

// No WAV file is larger than the upper limit.
pub type Budget = Int where overhead <= it <= 1 << 32, "has to be from 26 bytes to 4 GiB"

// A hit begins when it first reaches this fraction of its peak.
const onset_ratio = 10

// The search compares each of its modes with all the others, so a large budget is spent in parts.
const max_modes_at_once = 128

// A sound, and the samples that it plays at its original tuning.
pub data Packing { sound: Sound, played: List<i32> }

// `tables` only saves time. If they don't suit the recording, it gets its own.
pub fn pack(
  recording: Recording,
  budget: Budget,
  attack_time: Duration,
  tables: Windows = Windows.for_batch([]),
) -> Packing {
  spec sound = result.sound
  claim sound.length == recording.samples.size and sound.rate == recording.rate
  claim overhead + sound.attack.codes.size + tone_size * sound.tones.size <= budget
  claim sound.attack == attack.compress(recording.samples[sound.silence..sound.tones_start()])

  samples = recording.samples[..]

  // The attack leaves at least half of the room for tones.
  wanted = min(samples_in(attack_time, recording.rate), (budget - overhead) / 2)

  // An eighth of the attack comes before the onset, to catch the hit's rise.
  silence = if onset(samples) is some(at) { max(at - wanted / 8, 0) } else { samples.size }
  end = min(silence + wanted, samples.size)
  (ringing, room) = (samples[end..], (budget - overhead - (end - silence)) / tone_size)
  residual = if room == 0 {
    Residual(ringing)
  } else if tables.can_search(ringing.size) {
    subtract_tones(ringing, room, tables)
  } else {
    subtract_tones(ringing, room, Windows.for_one(ringing.size))
  }

  packed = Sound {
    rate: recording.rate,
    length: samples.size,
    silence,
    attack: attack.compress(samples[silence..end]),
    tones: residual.tones,
  }

  Packing { played: played_by(packed, ringing, residual), sound: packed }
}

// The tones add up to what they took from the recording, so they needn't be played again.
simd fn played_by(sound: Sound, ringing: [Sample], residual: Residual) -> List<i32> {
  var played = List<i32>()
  played.reserve(sound.length)
  played.grow_by(sound.silence, 0)
  for i in 0..sound.attack.codes.size { played.push(clip(sound.attack.sample(i))) }
  residual.push_each(edit played, (i, left) => clip(Int(ringing[i]) - left))
  played
}

fn clip(level: Int) -> i32 { i32(level.clamp(-full_scale, full_scale - 1)) }

fn samples_in(time: Duration, rate: Rate) -> Length {
  (time.float_seconds() * F64(rate)).round().to_int_clamped(0, wav.max_length)
}

// Returns where the hit begins, or none if there's only silence.
simd fn onset(samples: [Sample]) -> Size? {
  var peak = u32(1)
  for sample in samples { peak = max(peak, sample.abs()) }
  samples.find_where(sample => sample.abs() * onset_ratio >= peak)
}

// Subtracts tones one at a time, until there are `room` of them or no more can be found that help.
fn subtract_tones(ringing: [Sample], room: Size, tables: Windows) -> Residual {
  claim result.tones.size <= room

  var residual = Residual(ringing), finder = Finder(tables, ringing.size)
  while residual.tones.size < room {
    count = min(room - residual.tones.size, max_modes_at_once)

    // Modes that were fitted together may each be refused, when one that's fitted alone isn't.
    if not offer_modes(edit residual, count, edit finder)
        and not offer_modes(edit residual, 1, edit finder) {
      break
    }
  }

  residual
}

// Offers up to `count` new tones, and returns whether any were kept.
fn offer_modes(edit residual: Residual, count: Size, edit finder: Finder) -> Bool {
  claim residual.tones.size <= old residual.tones.size + count
  claim if not result { residual.tones.size == old residual.tones.size }

  had = residual.tones.size
  modes = search.propose(residual.floats(), count, edit finder)
  for mode in modes.first_items(count) { _ = residual.offer(tone.nearest(mode)) }
  residual.tones.size > had
}
