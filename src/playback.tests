import ./attack { Attack }
import ./tone { Tone }

// This has an amplitude of 1,024, a quarter of the sample rate, and a half-life of 2.5 samples.
const blip = Tone { pitch: 1 << 23, phase: 0, level: 11 * 640, decay: 16383 }

fn sound_of(length: wav.Length, tones: [Tone]) -> Sound {
  Sound { rate: 8000, length, silence: 2, attack: Attack { step: 10, codes: [1, 130] }, tones }
}

fn levels_of(recording: Recording) -> List<Int> { recording.samples.map(sample => Int(sample)) }

test "silence comes first, then the attack, then the sum of the tones" {
  expect levels_of(play(sound_of(4, [blip]))) == [0, 0, 10, -20]
  expect levels_of(play(sound_of(7, [blip]))) == [0, 0, 10, -20, 1024, 0, -588]
  expect levels_of(play(sound_of(7, [blip, blip]))) == [0, 0, 10, -20, 2048, 0, -1176]
}

test "a sound keeps its length after its tones have died" {
  levels = levels_of(play(sound_of(1000, [blip])))
  expect levels.size == 1000 and levels[40..].all(level => level == 0)
}

test "tones that add up past full scale are clipped, and don't wrap" {
  loud = List.filled(200, Tone { ..blip, level: 16383 })
  expect levels_of(play(sound_of(7, loud)))[4..] == [8388607, 0, -8388608]
}
