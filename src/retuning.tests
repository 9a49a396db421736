// What a retuned sound plays is tested in playback.tests.

test "at every tuning, a tone is kept exactly if it stays under half the sample rate" {
  for cents in -max_cents..=max_cents {
    speed = (F64(cents) / 1200.0).exp2()
    edge = (F64(1 << 24) / speed).to_int_clamped(0, (1 << 24) - 2)
    for pitch in edge - 1..=edge + 1 {
      tone = Tone { pitch, phase: 0, level: 0, decay: 0 }
      expect is_kept(tone, speed) == (tone.mode().exponent.im * speed < pi)
    }
  }
}
