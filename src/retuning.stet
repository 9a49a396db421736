// Plans how a sound is played faster or slower, like tape. Its untuned playback is resampled for
// the attack, and then for as long as a retuned oscillator would play something else. Oscillators
// take over from there, in phase.
import math { pi, tau }
import ./mixer { buffer_size }
import ./oscillator { Mode, Voice, block_size }
import ./resampler { Resampler }
import ./sound { Sound }
import ./tone { Tone }
import ./wav { Length, full_scale }

// Ten octaves is the whole range of hearing.
pub const max_cents = 12_000
pub type Cents = Int where -max_cents <= it <= max_cents

// The retuned sound wouldn't fit in a WAV file.
pub data TooLong {}

// A tone has settled once it has beaten this many times against the highest pitch that's kept.
const settling_beats = 2.0

// The oscillators may end the sound this far above the peak of its start, which is 2.3 dB.
const end_margin = 1.3

// A faster tape's filter halves a pitch that's just under half the sample rate. To stay within 2 dB
// of that, a tone's gain falls at this slope over the last twentieth of the range.
const gain_at_edge = 0.6
const edge_slope = 8.0

// The resampler plays the samples before `start`, and the voices play the rest.
pub data Retuned { length: Length, start: Length, resampler: Resampler, voices: List<Voice> }

pub fn retune(sound: Sound, cents: Cents) -> Retuned {
  speed = (F64(cents) / 1200.0).exp2()
  length = scaled(sound.length, speed)
  kept = sound.tones.filter(tone => is_kept(tone, speed))
  (resampler, start) = resample_start(sound, kept, speed)
  delay = F64(start) * speed - F64(sound.tones_start())
  voices = kept.map(tone => retuned_voice(tone, speed, delay, length - start))
  Retuned { length, start, resampler, voices }
}

// A tone that's pushed past half the sample rate is left out, as it would alias.
fn is_kept(tone: Tone, speed: F64) -> Bool { tone.mode().exponent.im < highest_pitch(speed) }

fn highest_pitch(speed: F64) -> F64 { pi / max(speed, 1.0) }

// Returns a resampler for the sound's start, and the retuned sample at which the `kept` tones'
// oscillators take over from it.
fn resample_start(sound: Sound, kept: [Tone], speed: F64) -> (Resampler, Length) {
  attack = List.filled_by(sound.attack.codes.size, i => clip(F32(sound.attack.sample(i))))
  var resampler = Resampler(attack, sound.silence, speed), untuned = mixer.voices_of(sound.tones)
  (ringing, reach) = (sound.length - sound.tones_start(), resampler.reach)

  // The sinc has to be clear of the attack, and of all that's unsettled or clipped. It reads as far
  // again past that point, and voices can only be carried on from the end of a block.
  unsettled = sound.tones.map(tone => settling_time(tone, speed)).max() else 0
  handover = min(max(unsettled, end_of_clipping(sound.tones, ringing)) + reach, ringing)
  played = min((handover + reach).round_up(block_size), ringing)
  play_untuned(edit untuned, played, edit resampler.source)
  start = scaled(sound.tones_start() + handover, speed)

  // Tape also smooths the sound's sudden end. If the tones could be at their loudest there, it's
  // resampled throughout.
  at_end = kept.sum(tone => amplitude_at(tone, max(ringing - reach, 0)))
  first = (F64(sound.silence) / speed).to_int_clamped(0, wav.max_length)
  for n in first..start {
    if resampler.sample(n).abs() >= at_end / end_margin { return (resampler, start) }
  }

  play_untuned(edit untuned, ringing - played, edit resampler.source)
  (resampler, scaled(sound.length, speed))
}

// Near the highest pitch that's kept, a tone's formula is no guide to what tape would play. It may
// be faint at each sample and loud in between, or be cancelled by a neighbor that's left out.
// Neither lasts once it has drifted out of step with that pitch.
fn settling_time(tone: Tone, speed: F64) -> Size {
  distance = (tone.mode().exponent.im - highest_pitch(speed)).abs()
  (settling_beats * tau / distance).ceil().to_int_clamped(0, tone.life())
}

// Returns how many of the tones' first samples there are, up to the last one that's clipped.
fn end_of_clipping(tones: [Tone], length: Size) -> Size {
  var voices = mixer.voices_of(tones), end: Size = 0
  for at in 0..length by buffer_size {
    if voices.sum(voice => voice.loudest()) < full_scale { break }
    var levels = List.filled(min(buffer_size, length - at), F32(0))
    mixer.mix(edit voices, edit levels)
    if levels.find_last_where(level => level != clip(level)) is some(i) { end = at + i + 1 }
  }

  end
}

// Adds the voices' next `count` samples to the end of `levels`, clipped as they're heard.
fn play_untuned(edit voices: List<Voice>, count: Size, edit levels: List<F32>) {
  first = levels.size
  levels.grow_by(count, 0.0)
  for at in first..levels.size by buffer_size {
    mixer.mix(edit voices, edit levels[at..min(at + buffer_size, levels.size)])
  }

  for edit level in levels[first..] { level = clip(level) }
}

fn clip(level: F32) -> F32 { level.clamp(F32(-full_scale), F32(full_scale - 1)) }

fn amplitude_at(tone: Tone, n: Size) -> F64 {
  Mode { amplitude, exponent } = tone.mode()
  if n < tone.life() { amplitude.length() * (exponent.re * F64(n)).exp() } else { 0.0 }
}

// Plays the tone at `speed` times the pitch and the rate of fading, starting `delay` of the
// original's samples in.
fn retuned_voice(tone: Tone, speed: F64, delay: F64, length: Size) -> Voice {
  claim result.left == retuned_life(tone.life(), speed, delay, length)

  Mode { amplitude, exponent } = tone.mode()
  gain = if speed > 1.0 { edge_gain(exponent.im * speed) } else { 1.0 }
  retuned = Mode {
    amplitude: amplitude * (exponent * delay).exp() * gain,
    exponent: exponent * speed,
  }

  Voice(retuned, retuned_life(tone.life(), speed, delay, length))
}

fn edge_gain(pitch: F64) -> F64 { min(gain_at_edge + edge_slope * (1.0 - pitch / pi), 1.0) }

fn retuned_life(life: Size, speed: F64, delay: F64, length: Size) -> Size {
  // A tone stops once the tape has passed the end of its life. Every tuning is within these ranges.
  claim if life < 180_000_000 and 0.0009 <= speed <= 1100.0 and -1.0 <= delay <= 2e9 {
    result == 0 or (F64(result) - 1.0) * speed + delay <= F64(life) + 0.001
  }

  ((F64(life) - delay) / speed).ceil().to_int_clamped(0, length)
}

fn scaled(length: Length, speed: F64) -> Length {
  (F64(length) / speed).ceil().to_int(0, wav.max_length) else fail TooLong {}
}
