// A tone as it's stored, in 64 bits. Every pattern of bits is a tone that fades.
import math { pi, tau }
import ./complex { Complex }
import ./oscillator { Blocks, Level, Mode }

const pitches = 1 << 24
const phases = 1 << 12
const levels = 1 << 14
const decays = 1 << 14

pub data Tone {
  pitch: Int where 0 <= it < pitches,  // in even steps, from 0 up to half the sample rate
  phase: Int where 0 <= it < phases,   // in even steps around the circle
  level: Int where 0 <= it < levels,   // from half a sample's step up to three times full scale
  decay: Int where 0 <= it < decays,   // from a half-life of 7 million samples down to 2.5
}

// A tone's *height* is the logarithm of its amplitude, in fixed point, so it falls in a straight
// line. At a height of 0 the amplitude is 0.5, which rounds to silence.
const levels_per_octave = 640
const height_per_level = 1 << 23
const nepers_per_height = F64(2).ln() / F64(levels_per_octave * height_per_level)
const decays_per_octave = 768

// Returns the height that's lost at each sample.
fn fall_of(decay: Int) -> Int {
  require 0 <= decay < decays

  claim result >= decays_per_octave

  (decays_per_octave + decay % decays_per_octave) << (decay / decays_per_octave)
}

spec fn Tone.height(self, n: Int) -> Int { @level * height_per_level - n * fall_of(@decay) }

// The range of a stored tone. Rates are in nepers per sample.
pub const slowest_fade = F64(fall_of(0)) * nepers_per_height
pub const fastest_fade = F64(fall_of(decays - 1)) * nepers_per_height
pub const loudest = amplitude_of(levels - 1)

fn amplitude_of(level: Int) -> F64 { (F64(level) / F64(levels_per_octave) - 1.0).exp2() }

// Returns the number of samples until the tone is silent.
pub fn Tone.life(self) -> Size {
  // The tone is lower at each sample than at the one before, and lasts until it has faded out.
  claim every n: Int { @height(n + 1) < @height(n) }
  claim @height(result) <= 0 < @height(result - 1)

  // No tone rings for more than about an hour at 48 kHz.
  claim result < 180_000_000

  (@level * height_per_level).ceil_div(fall_of(@decay))
}

// What the tone adds to a sound, n samples after the attack.
pub spec fn Tone.level_at(self, n: Int) -> Int {
  if 0 <= n < @life() { Blocks(@mode()).level_at(n) } else { 0 }
}

pub spec fn sum_at(tones: [Tone], n: Int) -> Int { tones.sum(tone => tone.level_at(n)) }

// Returns the tone's first samples, without the silence after its life.
pub fn Tone.wave(self, length: Size) -> List<Level> {
  claim result.size == min(length, @life())
  claim every n in 0..result.size { result[n] == Blocks(@mode()).level_at(n) }

  oscillator.wave(@mode(), min(length, @life()))
}

pub fn Tone.mode(self) -> Mode {
  Mode {
    amplitude: complex.polar(amplitude_of(@level), tau * F64(@phase) / F64(phases)),
    exponent: Complex {
      re: -F64(fall_of(@decay)) * nepers_per_height,
      im: pi * F64(@pitch) / F64(pitches),
    },
  }
}

// Rounds a mode to the nearest tone that can be stored.
pub fn nearest(mode: Mode) -> Tone {
  octaves = mode.amplitude.length().log2() + 1.0
  Tone {
    pitch: round_within(mode.exponent.im / pi * F64(pitches), 0, pitches - 1),
    phase: round_within(mode.amplitude.angle() / tau * F64(phases), -phases, phases)
      .floor_mod(phases),
    level: round_within(octaves * F64(levels_per_octave), 0, levels - 1),
    decay: nearest_decay(-mode.exponent.re / nepers_per_height),
  }
}

fn nearest_decay(fall: F64) -> Int {
  steps = F64(decays_per_octave)
  octave = (fall / steps).log2().to_int_clamped(0, decays / decays_per_octave)
  step = round_within(fall / F64(1 << octave) - steps, 0, decays_per_octave)
  min(octave * decays_per_octave + step, decays - 1)
}

fn round_within(value: F64, low: Int, high: Int) -> Int {
  require low <= high

  value.round().to_int_clamped(low, high)
}

pub fn Tone.bits(self) -> u64 {
  claim from_bits(result) == self

  u64(@pitch) | (u64(@phase) << 24) | (u64(@level) << 36) | (u64(@decay) << 50)
}

pub fn from_bits(bits: u64) -> Tone {
  claim never panics

  Tone {
    pitch: Int(bits & (pitches - 1)),
    phase: Int((bits >> 24) & (phases - 1)),
    level: Int((bits >> 36) & (levels - 1)),
    decay: Int(bits >> 50),
  }
}
