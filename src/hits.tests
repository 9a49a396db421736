// Made-up hits for the other tests, worked out with a cos and an exp for each sample.
import random
import ./tone { Tone }
import ./wav { Recording, Sample }

// This has a quarter of the sample rate and a half-life of 2.5 samples, so it plays 1024, 0, -588,
// 0, 338 and so on.
pub const blip = Tone { pitch: 1 << 23, phase: 0, level: 11 * 640, decay: 16383 }

// Pitch is in radians per sample, and fade in nepers per sample.
pub data Ring { level: F64, pitch: F64, fade: F64 }

// The first two of these beat against each other.
pub fn glass() -> List<Ring> {
  [
    Ring { level: 2e6, pitch: 0.600, fade: 0.002 },
    Ring { level: 1e6, pitch: 0.605, fade: 0.002 },
    Ring { level: 1e6, pitch: 1.700, fade: 0.010 },
    Ring { level: 2e4, pitch: 2.900, fade: 0.001 },
  ]
}

pub fn ringing(rings: [Ring], length: Size) -> List<F64> {
  List.filled_by(length, n => {
    rings.sum(ring => ring.level * (-ring.fade * F64(n)).exp() * (ring.pitch * F64(n)).cos())
  })
}

pub fn hiss(level: F64, fade: F64, length: Size) -> List<F64> {
  var rng = random.new(7)
  List.filled_by(length, n => level * (-fade * F64(n)).exp() * rng.normal())
}

pub fn recorded(levels: [F64]) -> Recording {
  samples = levels.map(level => Sample(level.round().to_int_clamped(-(1 << 23), (1 << 23) - 1)))
  Recording { rate: 8000, samples }
}
