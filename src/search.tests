import ./hits { Ring, glass, hiss, ringing }

fn narrowed(levels: [F64]) -> List<F32> { levels.map(level => F32(level)) }

fn modes_of(signal: [F32], count: Size, limit: Int? = none) -> List<Mode> {
  tables = peaks.Windows.for_one(signal.size)
  var left = copy signal, survey = Survey(), effort = Effort(limit)
  propose(edit left, count, Finder(tables, signal.size), edit survey, edit effort)
}

test "a glass's modes are found, strongest first, even two that beat and one that's faint" {
  modes = modes_of(narrowed(ringing(glass(), 2000)), each(4, 12))
  for i, ring in glass() {
    expect modes[i].exponent.im.is_near(ring.pitch, 1e-5)
    expect modes[i].exponent.re.is_near(-ring.fade, 0.01 * ring.fade)
    expect (modes[i].amplitude - complex.one * ring.level).length() < 0.01 * ring.level
  }
}

test "noise takes as many modes as are asked for, and silence takes none" {
  expect modes_of(narrowed(hiss(1e5, 0.0, 1000)), 7).size == 7
  expect modes_of(List.filled(each(0, 1, 100), F32(0)), 7).is_empty()
}

// The hum's harmonics never fade, so each can be fitted better and better.
fn glass_with_hum() -> List<F32> {
  hum = List.filled_by(11, k => Ring { level: 1e4, pitch: 0.02 * F64(k + 1), fade: -1e-4 })
  narrowed(ringing(glass() + hum, 2000))
}

test "the search stops within one look and one fit of its limit" (limit: u32) {
  var left = glass_with_hum(), survey = Survey(), effort = Effort(Int(limit) % 3_000_000)
  tables = peaks.Windows.for_one(left.size)
  _ = propose(edit left, 100, Finder(tables, left.size), edit survey, edit effort)
  expect effort.spent <= Int(limit) % 3_000_000 + 80 * 2000
}

test "a search that has to hurry still finds the loudest rings" {
  modes = modes_of(glass_with_hum(), 100, 600_000)
  expect 3 < modes.size < 100
  for ring in glass()[..3] {
    expect modes.any(mode => mode.exponent.im.is_near(ring.pitch, 0.005))
  }
}
