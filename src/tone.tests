import ./plain_tone { follows, plain_amplitude }

fn expect_plain_wave(tone: Tone, length: Size, stride: Int) {
  wave = tone.wave(length)
  for n in 0..length by stride { expect follows(wave.get(n) else 0, tone, F64(n)) }
}

test "the oscillator follows the plain version, down to silence" (tone: Tone) {
  expect_plain_wave(tone, 600, 1)
}

test "the loudest and slowest tone doesn't drift in a million samples" {
  expect_plain_wave(Tone { pitch: 1234567, phase: 99, level: 16383, decay: 0 }, 1_000_000, 997)
}

test "every decay shrinks the oscillator's amplitude at each sample" {
  for decay in 0..decays {
    expect Tone { pitch: 5, phase: 0, level: 9, decay }.mode().exponent.exp().length() < 1.0
  }
}

test "every decay and every level has the envelope that the format gives it" {
  for step in 0..decays {
    tone = Tone {
      pitch: 1021 * step,
      phase: step % phases,
      level: step * 5003 % levels,
      decay: step,
    }

    mode = tone.mode()
    for n in [0, 1, tone.life()] {
      amplitude = (mode.amplitude * (mode.exponent * F64(n)).exp()).length()
      expect (amplitude / plain_amplitude(tone, F64(n))).is_near(1.0, 1e-12)
    }

    expect plain_amplitude(tone, F64(tone.life())) <= 0.5
  }
}

test "a tone's own mode rounds back to it" (tone: Tone) { expect nearest(tone.mode()) == tone }

test "a mode that grows, or is out of range, rounds to the nearest tone that fades" {
  growing = Mode {
    amplitude: Complex { re: 1e30, im: 0.0 },
    exponent: Complex { re: 0.1, im: 4.0 },
  }

  expect nearest(growing) == Tone { pitch: pitches - 1, phase: 0, level: levels - 1, decay: 0 }
  silent = Mode { amplitude: complex.zero, exponent: Complex { re: -9.0, im: 0.0 } }
  expect nearest(silent) == Tone { pitch: 0, phase: 0, level: 0, decay: decays - 1 }
}

test "the bits, worked by hand" {
  expect Tone { pitch: 1, phase: 2, level: 3, decay: 4 }.bits() == 0x0010_0030_0200_0001
}
