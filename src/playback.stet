// Turns a stored sound back into a WAV file, a buffer at a time.
import ./mixer { buffer_size, total_at }
import ./oscillator { Voice, block_size }
import ./resampler { Resampler }
import ./retuning { Cents, Retuned }
import ./sound { Sound }
import ./tone { sum_at }
import ./wav { Length, clipped }
import ./whole { laws_hold, value_of }

// A sound at some tuning. Its voices begin at `start`.
pub type Player {
  sound: read Sound,
  pub readonly length: Length,
  start: Length,
  resampler: Resampler?,
  voices: List<Voice>,
} where start <= length

pub spec fn Player.is_as_recorded(self) -> Bool {
  @resampler is none
    and @length == @sound.length
    and @start == @sound.tones_start()
    and every n: Size { total_at(@voices, n) == sum_at(@sound.tones, n) }
}

pub fn Player.new(sound: Sound, cents: Cents) -> Player {
  claim if cents == 0 { succeeds and result.is_as_recorded() }
  claim if succeeds { result.sound == sound }

  if cents == 0 {
    return Player {
      sound,
      length: sound.length,
      start: sound.tones_start(),
      resampler: none,
      voices: mixer.voices_of(sound.tones),
    }
  }

  Retuned { length, start, resampler, voices } = take retuning.retune(sound, cents)
  Player { sound, length, start, resampler, voices }
}

// Passes the WAV file to `add`, a buffer at a time. For proofs, it returns all that it passed.
pub fn Player.write<E>(self, add: fn([u8]) fails E) -> ignorable ProofOnly<List<u8>> {
  // The file holds three bytes for each sample, and its header says so.
  claim if succeeds { result.size == wav.size_of_file(@length) }
  claim if succeeds { wav.has_header(result, @sound.rate, @length) }

  // At the original tuning, every sample is the one that packing judged, in the same place.
  claim if succeeds and @is_as_recorded() and laws_hold() {
    every n in 0..@length { written_at(result, n) == @sound.sample_at(n) }
  }

  // At any tuning, all that follows `start` is the voices, so it's silent once they've stopped.
  claim if succeeds and laws_hold() {
    every n in @start..@length {
      written_at(result, n) == clipped(total_at(@voices, n - @start))
    }
  }

  var voices = copy @voices, at: Length = 0, passed: ProofOnly<List<u8>> = proof_only([])
  var levels = List.filled(min(buffer_size, @length), F32(0))
  var bytes = List<u8>()
  bytes.reserve(wav.header_size + 6 * levels.size)
  bytes.extend(wav.header(@sound.rate, @length))
  while at < @length {
    invariant at <= @length and passed.size + bytes.size == wav.header_size + 3 * at
    invariant (passed + bytes)[..wav.header_size] == wav.header(@sound.rate, @length)
    invariant if laws_hold() {
      every n in 0..at { @should_play(n, written_at(passed + bytes, n)) }
    }

    // Voices can only be stopped and carried on between blocks.
    invariant at <= @start or at == @length or (at - @start) % block_size == 0
    invariant if at < @length {
      every n: Size {
        total_at(voices, n) == total_at(@voices, max(at - @start, 0) + n)
      }
    }

    count = min(buffer_size, (if at < @start { @start } else { @length }) - at)
    if at < @start {
      for i in 0..count { levels[i] = @before_voices(at + i) }
    } else {
      mixer.mix(edit voices, edit levels[..count])
    }

    // The recording was within full scale, so clipping can only bring a sample closer to it.
    prove if laws_hold() {
      every i in 0..count { @should_play(at + i, clipped(value_of(levels[i]))) }
    }

    spec earlier = passed + bytes
    used = bytes.size
    bytes.grow_by(3 * count, 0)
    wav.store_samples(levels[..count], edit bytes[used..])

    // What was written before is unchanged.
    prove (passed + bytes)[..earlier.size] == earlier
    prove every n in 0..at { written_at(passed + bytes, n) == written_at(earlier, n) }

    // The new samples follow it in the file.
    prove every i in 0..count {
      written_at(passed + bytes, at + i) == wav.sample_at(bytes[used..], 3 * i)
    }

    // Each of those is its level, clipped.
    prove every n in at..at + count {
      written_at(passed + bytes, n) == clipped(value_of(levels[n - at]))
    }

    at += count
    if bytes.size >= 3 * buffer_size { pass_on(edit bytes, edit passed, add) }
  }

  bytes.extend(wav.padding(@length))
  pass_on(edit bytes, edit passed, add)
  passed
}

spec fn written_at(file: [u8], n: Int) -> Int {
  at = wav.header_size + 3 * n
  if n >= 0 and at + 3 <= file.size { wav.sample_at(file, at) } else { 0 }
}

// What's resampled is left to tests.
spec fn Player.should_play(self, n: Int, sample: Int) -> Bool {
  if n >= @start { return sample == clipped(total_at(@voices, n - @start)) }
  if @is_as_recorded() { sample == @sound.sample_at(n) }
}

// A proof can't see what a closure is given, so `add` is only called here, where that's recorded.
inline fn pass_on<E>(
  edit bytes: List<u8>,
  edit passed: ProofOnly<List<u8>>,
  add: fn([u8]) fails E,
) {
  add(bytes)
  passed = proof_only(passed + bytes)
  bytes.clear()
}

fn Player.before_voices(self, n: Size) -> F32 {
  claim if n < @start and @is_as_recorded() and laws_hold() {
    clipped(value_of(result)) == @sound.sample_at(n)
  }

  if @resampler is some(resampler) { return F32(resampler.sample(n)) }
  level = if n < @sound.silence { 0 } else { @sound.attack.sample(n - @sound.silence) }
  F32(level)
}
