// Turns a stored sound back into a WAV file, a piece at a time.
import math { pi }
import ./mixer { total_at }
import ./oscillator { Mode, Voice, block_size }
import ./resampler { Resampler }
import ./sound { Sound }
import ./tone { Tone, sum_at }
import ./wav { Length, clipped }
import ./whole { laws_hold, value_of }

// Ten octaves is the whole range of hearing.
pub const max_cents = 12_000
pub type Cents = Int where -max_cents <= it <= max_cents

// The retuned sound wouldn't fit in a WAV file.
pub data TooLong {}

// A piece's sums stay in the processor's nearest cache while every voice is added to them.
const piece_size = 32 * block_size

// A sound at some tuning. Its voices begin at `start`.
pub type Player {
  sound: read Sound,
  pub readonly length: Length,
  start: Length,
  resampler: Resampler?,
  voices: List<Voice>,
} where start <= length

pub spec fn Player.is_as_recorded(self) -> Bool {
  @resampler is none
    and @length == @sound.length
    and @start == @sound.tones_start()
    and every n: Size { total_at(@voices, n) == sum_at(@sound.tones, n) }
}

// Plays the sound faster or slower, like tape, which keeps the attack and the tones in phase where
// they meet.
pub fn Player.new(sound: Sound, cents: Cents) -> Player {
  claim if cents == 0 { succeeds and result.length == sound.length }
  claim if cents == 0 { succeeds and result.is_as_recorded() }
  claim if succeeds { result.sound == sound }

  if cents == 0 {
    return Player {
      sound,
      length: sound.length,
      start: sound.tones_start(),
      resampler: none,
      voices: mixer.voices_of(sound.tones),
    }
  }

  speed = (F64(cents) / 1200.0).exp2()
  length = scaled(sound.length, speed)
  resampler = Resampler(sound, speed)
  start = scaled(resampler.handover, speed)
  delay = F64(start) * speed - F64(sound.tones_start())
  voices = sound.tones.filter_map(tone => retuned_voice(tone, speed, delay, length - start))
  Player { sound, length, start, resampler, voices }
}

// Plays the tone at `speed` times the pitch and the rate of fading, starting `delay` of the
// original's samples in. One that's pushed past half the sample rate is left out, as it would
// alias.
fn retuned_voice(tone: Tone, speed: F64, delay: F64, length: Size) -> Voice? {
  claim if result is some(voice) {
    voice.left == retuned_life(tone.life(), speed, delay, length)
  }

  Mode { amplitude, exponent } = tone.mode()
  if exponent.im * speed >= pi { return none }
  gain = if speed > 1.0 { edge_gain(exponent.im * speed) } else { 1.0 }
  retuned = Mode {
    amplitude: amplitude * (exponent * delay).exp() * gain,
    exponent: exponent * speed,
  }

  Voice(retuned, retuned_life(tone.life(), speed, delay, length))
}

// A faster tape's filter halves a pitch that's just under half the sample rate. To stay within 2 dB
// of that, this gain falls over the last twentieth of the range.
fn edge_gain(pitch: F64) -> F64 { min(0.6 + 8.0 * (1.0 - pitch / pi), 1.0) }

fn retuned_life(life: Size, speed: F64, delay: F64, length: Size) -> Size {
  // A tone stops once the tape has passed the end of its life. Every tuning is within these ranges.
  claim if life < 180_000_000 and 0.0009 <= speed <= 1100.0 and -1.0 <= delay <= 2e9 {
    result == 0 or (F64(result) - 1.0) * speed + delay <= F64(life) + 0.001
  }

  ((F64(life) - delay) / speed).ceil().to_int_clamped(0, length)
}

fn scaled(length: Length, speed: F64) -> Length {
  (F64(length) / speed).ceil().to_int(0, wav.max_length) else fail TooLong {}
}

// Passes the WAV file to `add`, in pieces. For proofs, it returns all that it passed.
pub fn Player.write<E>(self, add: fn([u8]) fails E) -> ignorable ProofOnly<List<u8>> {
  // The file holds three bytes for each sample, and its header says so.
  claim if succeeds { result.size == wav.size_of_file(@length) }
  claim if succeeds { wav.has_header(result, @sound.rate, @length) }

  // At the original tuning, every sample is the one that packing judged, in the same place.
  claim if succeeds and @is_as_recorded() and laws_hold() {
    every n in 0..@length { written_at(result, n) == @sound.sample_at(n) }
  }

  // At any tuning, all that follows `start` is the voices, so it's silent once they've stopped.
  claim if succeeds and laws_hold() {
    every n in @start..@length {
      written_at(result, n) == clipped(total_at(@voices, n - @start))
    }
  }

  var voices = copy @voices, at: Length = 0, passed: ProofOnly<List<u8>> = proof_only([])
  var levels = List.filled(min(piece_size, @length), F32(0))
  var bytes = List<u8>()
  bytes.reserve(wav.header_size + 6 * levels.size)
  bytes.extend(wav.header(@sound.rate, @length))
  while at < @length {
    invariant at <= @length and passed.size + bytes.size == wav.header_size + 3 * at
    invariant (passed + bytes)[..wav.header_size] == wav.header(@sound.rate, @length)
    invariant if laws_hold() {
      every n in 0..at { @should_play(n, written_at(passed + bytes, n)) }
    }

    // Voices can only be stopped and carried on between blocks.
    invariant at <= @start or at == @length or (at - @start) % block_size == 0
    invariant if at < @length {
      every n: Size {
        total_at(voices, n) == total_at(@voices, max(at - @start, 0) + n)
      }
    }

    count = min(piece_size, (if at < @start { @start } else { @length }) - at)
    if at < @start {
      for i in 0..count { levels[i] = @before_voices(at + i) }
    } else {
      mixer.mix(edit voices, edit levels[..count])
    }

    // The recording was within full scale, so clipping can only bring a sample closer to it.
    prove if laws_hold() {
      every i in 0..count { @should_play(at + i, clipped(value_of(levels[i]))) }
    }

    spec earlier = passed + bytes
    used = bytes.size
    bytes.grow_by(3 * count, 0)
    wav.store_samples(levels[..count], edit bytes[used..])
    prove (passed + bytes)[..earlier.size] == earlier
    prove every n in 0..at { written_at(passed + bytes, n) == written_at(earlier, n) }
    prove every i in 0..count {
      written_at(passed + bytes, at + i) == wav.sample_at(bytes[used..], 3 * i)
    }

    prove every n in at..at + count {
      written_at(passed + bytes, n) == clipped(value_of(levels[n - at]))
    }

    at += count
    if bytes.size >= 3 * piece_size { pass_on(edit bytes, edit passed, add) }
  }

  bytes.extend(wav.padding(@length))
  pass_on(edit bytes, edit passed, add)
  passed
}

spec fn written_at(file: [u8], n: Int) -> Int {
  at = wav.header_size + 3 * n
  if n >= 0 and at + 3 <= file.size { wav.sample_at(file, at) } else { 0 }
}

// What's resampled is left to tests.
spec fn Player.should_play(self, n: Int, sample: Int) -> Bool {
  if n >= @start { return sample == clipped(total_at(@voices, n - @start)) }
  if @is_as_recorded() { sample == @sound.sample_at(n) }
}

// A proof can't see what a closure is given, so `add` is only called here, where that's recorded.
inline fn pass_on<E>(
  edit bytes: List<u8>,
  edit passed: ProofOnly<List<u8>>,
  add: fn([u8]) fails E,
) {
  add(bytes)
  passed = proof_only(passed + bytes)
  bytes.clear()
}

fn Player.before_voices(self, n: Size) -> F32 {
  claim if n < @start and @is_as_recorded() and laws_hold() {
    clipped(value_of(result)) == @sound.sample_at(n)
  }

  if @resampler is some(resampler) { return F32(resampler.sample(n)) }
  level = if n < @sound.silence { 0 } else { @sound.attack.sample(n - @sound.silence) }
  F32(level)
}
