// A slower or faster tape, which knows nothing of tones: it takes samples through a windowed sinc.
import math { pi }
import ./wav { Sample }

// The sinc has `crossings` zeros on each side, and the more it has, the sharper its filter is.
pub fn on_tape(samples: [Sample], cents: Int, crossings: Int) -> List<F64> {
  speed = F64(2).pow(F64(cents) / 1200.0)
  stretch = max(speed, 1.0)
  reach = F64(crossings) * stretch
  List.filled_by((F64(samples.size) / speed).ceil().to_int_clamped(0, wav.max_length), n => {
    center = F64(n) * speed
    var level = 0.0
    from = (center - reach).ceil().to_int_clamped(0, samples.size)
    for k in from..(center + reach).ceil().to_int_clamped(0, samples.size) {
      angle = pi * (F64(k) - center) / stretch
      cosine = (angle / F64(crossings)).cos()
      sinc = if angle == 0.0 { 1.0 } else { angle.sin() / angle }
      level += F64(samples[k]) * sinc * (0.34 + cosine * (0.5 + 0.16 * cosine))
    }

    level / stretch
  })
}

pub fn peak_of(levels: [F64]) -> F64 { levels.map(level => level.abs()).max() else 0.0 }
