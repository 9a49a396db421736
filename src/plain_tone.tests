// The plain version of a tone, from the format's words, with a cos and a power for each sample. A
// time is in the original's samples, and needn't be whole.
import math { tau }
import ./tone { Tone }

pub fn plain_amplitude(tone: Tone, time: F64) -> F64 {
  fall = F64(768 + tone.decay % 768) * F64(2).powi(tone.decay / 768 - 23)
  0.5 * F64(2).pow((F64(tone.level) - fall * time) / 640.0)
}

pub fn plain_sample(tone: Tone, time: F64) -> F64 {
  n = time.floor().to_int() else panic("a time is finite")
  steps = F64((tone.pitch * n + (tone.phase << 13)) % (1 << 25)) + F64(tone.pitch) * (time - F64(n))
  plain_amplitude(tone, time) * (tau * steps / F64(1 << 25)).cos()
}

// Whether a played sample is the plain one, apart from its rounding and that of 32-bit floats.
pub fn follows(played: Int, tone: Tone, time: F64, gain: F64 = 1.0) -> Bool {
  (F64(played) - gain * plain_sample(tone, time)).abs() <= 0.5 + 4e-7 * plain_amplitude(tone, time)
}
