// Retunes the start of a sound from its untuned samples, as tape would. That's the attack, and then
// the tones for as long as a retuned oscillator would play something else.
import math { pi, tau }
import ./complex { Complex, polar }
import ./mixer
import ./oscillator { Mode, block_size }
import ./sound { Sound }
import ./tone { Tone }
import ./wav { Length, full_scale }

// The sound is resampled by a sinc with this many zero crossings on each side.
const sinc_crossings = 16.0

// A tone has settled once it has beaten this many times against the highest pitch that's kept.
const settling_beats = 2.0

// The oscillators may end the sound this far above the peak of its start, which is 2.3 dB.
const end_margin = 1.3

const piece_size = 32 * block_size

// Either way of summing the taps is off by less than this share of their samples' sizes.
const rounding_share = 3e-11

// The angles of the sinc and of its window at some distance, as points on the unit circle.
type Angles { sinc: Complex, window: Complex }

fn Angles.new(x: F64) -> Angles {
  Angles { sinc: polar(1.0, pi * x), window: polar(1.0, pi * x / sinc_crossings) }
}

pub type Resampler {
  pub readonly handover: Length,  // the untuned sample from which oscillators can take over
  source: List<F32>,              // the untuned sound, from the start of its attack
  offset: Size,                   // the silence before that
  speed: F64,
  stretch: F64,
  taps: List<Angles>,  // for each whole number of samples from the middle one
}

pub fn Resampler.new(sound: Sound, speed: F64) -> Resampler {
  (ringing, highest_pitch) = (sound.length - sound.tones_start(), pi / max(speed, 1.0))
  unsettled = sound.tones.map(tone => settling_time(tone, highest_pitch)).max() else 0
  start = Resampler.past(max(unsettled, end_of_clipping(sound.tones, ringing)), sound, speed)

  // Tape also smooths the sound's sudden end. That matters if the tones could be at their loudest
  // there.
  kept = sound.tones.filter(tone => tone.mode().exponent.im < highest_pitch)
  at_end = kept.sum(tone => amplitude_at(tone, max(ringing - reach_of(speed), 0)))
  if start.rises_to(at_end / end_margin) { start } else { Resampler.past(ringing, sound, speed) }
}

// Plays on until the sinc is clear of the attack, and of the tones' first `count` samples.
fn Resampler.past(count: Size, sound: Sound, speed: F64) -> Resampler {
  ringing = sound.length - sound.tones_start()
  (stretch, reach) = (stretch_of(speed), reach_of(speed))
  Resampler {
    handover: sound.tones_start() + min(count + reach, ringing),
    source: untuned(sound, min(count + 2 * reach, ringing)),
    offset: sound.silence,
    speed,
    stretch,
    taps: List.filled_by(2 * reach + 3, i => Angles(F64(i - reach - 1) / stretch)),
  }
}

// Speeding up widens the sinc, which filters out what would alias. It cuts off a little early, so
// that a ring just past half the sample rate leaks less.
fn stretch_of(speed: F64) -> F64 {
  if speed > 1.0 { 1.02 * speed } else { 1.0 }
}

// How many samples the sinc reads on each side.
fn reach_of(speed: F64) -> Length {
  reach = sinc_crossings * stretch_of(speed)
  reach.ceil().to_int(0, wav.max_length) else panic("a speed is finite")
}

fn amplitude_at(tone: Tone, n: Size) -> F64 {
  Mode { amplitude, exponent } = tone.mode()
  if n < tone.life() { amplitude.length() * (exponent.re * F64(n)).exp() } else { 0.0 }
}

// Whether any sample before the handover is at least this large.
fn Resampler.rises_to(self, size: F64) -> Bool {
  first = (F64(@offset) / @speed).to_int_clamped(0, wav.max_length)
  for n in first..(F64(@handover) / @speed).ceil().to_int_clamped(0, wav.max_length) {
    if @sample(n).abs() >= size { return true }
  }

  false
}

// Near the highest pitch that's kept, a tone's formula is no guide to what tape would play. It may
// be faint at each sample and loud in between, or be cancelled by a neighbor that's left out.
// Neither lasts once it has drifted out of step with that pitch.
fn settling_time(tone: Tone, highest_pitch: F64) -> Size {
  distance = (tone.mode().exponent.im - highest_pitch).abs()
  (settling_beats * tau / distance).ceil().to_int_clamped(0, tone.life())
}

// Returns how many of the tones' first samples there are, up to the last one that's clipped.
fn end_of_clipping(tones: [Tone], length: Size) -> Size {
  var voices = mixer.voices_of(tones), end: Size = 0
  for at in 0..length by piece_size {
    if voices.sum(voice => voice.loudest()) < full_scale { break }
    var levels = List.filled(min(piece_size, length - at), F32(0))
    mixer.mix(edit voices, edit levels)
    if levels.find_last_where(level => level != clip(level)) is some(i) { end = at + i + 1 }
  }

  end
}

// Returns the attack and the tones' first samples, as they're played untuned.
fn untuned(sound: Sound, count: Size) -> List<F32> {
  var levels = List.filled(sound.attack.codes.size + count, F32(0))
  var voices = mixer.voices_of(sound.tones)
  for i in 0..sound.attack.codes.size { levels[i] = F32(sound.attack.sample(i)) }
  for at in sound.attack.codes.size..levels.size by piece_size {
    mixer.mix(edit voices, edit levels[at..min(at + piece_size, levels.size)])
  }

  for edit level in levels { level = clip(level) }
  levels
}

fn clip(level: F32) -> F32 { level.clamp(F32(-full_scale), F32(full_scale - 1)) }

// Returns sample n of the retuned sound, as a whole number.
pub fn Resampler.sample(self, n: Size) -> F64 {
  (center, reach) = (F64(n) * @speed, sinc_crossings * @stretch)
  from = (center - reach).ceil().to_int_clamped(@offset, @offset + @source.size)
  to = (center + reach).ceil().to_int_clamped(@offset, @offset + @source.size)
  if from >= to { return 0.0 }
  samples = @source[from - @offset..to - @offset]
  if @by_table(samples, from, center) is some(level) { return level }
  var level = 0.0
  for i, sample in samples {
    level += F64(sample) * windowed_sinc((F64(from + i) - center) / @stretch)
  }

  (level / @stretch).round()
}

// Adds angles in place of calling sin and cos for each tap. Returns none if the sum is so near a
// half that it might round the other way.
fn Resampler.by_table(self, samples: [F32], from: Int, center: F64) -> F64? {
  nearest = center.round().to_int() else panic("a position in a sound is finite")
  first = @taps.size / 2 + from - nearest
  (shift, per_tap) = (Angles((F64(nearest) - center) / @stretch), pi / @stretch)
  var sum = 0.0, sizes = 0.0
  for i, tap in @taps[first..first + samples.size] {
    (angle, cosine) = ((F64(from + i) - center) * per_tap, (tap.window * shift.window).re)
    sinc = if angle == 0.0 { 1.0 } else { (tap.sinc * shift.sinc).im / angle }
    sum += F64(samples[i]) * sinc * (0.34 + cosine * (0.5 + 0.16 * cosine))
    sizes += F64(samples[i]).abs()
  }

  (level, doubt) = (sum / @stretch, rounding_share * sizes / @stretch)
  if (level - level.round()).abs() + doubt < 0.5 { level.round() } else { none }
}

// The window is Blackman's.
fn windowed_sinc(x: F64) -> F64 {
  if x == 0.0 { return 1.0 }
  angle = pi * x / sinc_crossings
  (pi * x).sin() / (pi * x) * (0.42 + 0.5 * angle.cos() + 0.08 * (2.0 * angle).cos())
}
