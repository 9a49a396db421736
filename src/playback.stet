// Turns a stored sound back into samples.
import ./sound { Sound }
import ./wav { Recording, Sample, full_scale }

pub fn play(sound: Sound) -> Recording {
  claim result.samples.size == sound.length and result.rate == sound.rate

  Recording { rate: sound.rate, samples: mix(sound, sound.length).map(level => clip(level)) }
}

// Returns the sound's first samples, at its original tuning.
fn mix(sound: Sound, length: Size) -> List<Int> {
  require length >= sound.tones_start()

  claim result.size == length

  var levels = List.filled(length, 0)
  for i in 0..sound.attack.codes.size { levels[sound.silence + i] = sound.attack.sample(i) }
  start = sound.tones_start()
  for tone in sound.tones { add(edit levels[start..], tone.wave(length - start)) }
  levels
}

simd fn add(edit levels: [Int], wave: [i32]) {
  require wave.size <= levels.size

  for i, sample in wave { levels[i] += sample }
}

// The recording was within full scale, so clipping can only bring a sample closer to it.
fn clip(level: Int) -> Sample { Sample(level.clamp(-full_scale, full_scale - 1)) }
