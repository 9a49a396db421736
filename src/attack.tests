test from_code {
  0   => 0
  15  => 15
  16  => 16
  17  => 18
  32  => 48
  127 => 3952
}

test "quieter values never have coarser steps" {
  for code in 1..127 {
    expect 0 < from_code(code) - from_code(code - 1) <= from_code(code + 1) - from_code(code)
  }
}

test "each value gets the nearest code" {
  for steps in 0..=max_steps {
    miss = (from_code(to_code(steps)) - steps).abs()
    expect every code in 0..128 { (from_code(code) - steps).abs() >= miss }
  }
}

test "silence and a faint tap are kept exactly" {
  expect compress([]) == Attack { step: 1, codes: [] }
  expect compress([0, 3, -15]) == Attack { step: 1, codes: [0, 3, 128 + 15] }
}

test "full scale isn't clipped" {
  attack = compress([-8388608, 8388607, 2123])
  expect [attack.sample(0), attack.sample(1), attack.sample(2)] == [-8390096, 8390096, 2123]
}
