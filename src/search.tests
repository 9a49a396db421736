import ./hits { glass, hiss, ringing }

fn narrowed(levels: [F64]) -> List<F32> { levels.map(level => F32(level)) }

fn modes_of(signal: [F32], count: Size) -> List<Mode> {
  tables = peaks.Windows.for_one(signal.size)
  var left = copy signal, survey = Survey()
  propose(edit left, count, Finder(tables, signal.size), edit survey)
}

test "a glass's modes are found, strongest first, even two that beat and one that's faint" {
  modes = modes_of(narrowed(ringing(glass(), 2000)), each(4, 12))
  for i, ring in glass() {
    expect modes[i].exponent.im.is_near(ring.pitch, 1e-5)
    expect modes[i].exponent.re.is_near(-ring.fade, 0.01 * ring.fade)
    expect (modes[i].amplitude - complex.one * ring.level).length() < 0.01 * ring.level
  }
}

test "noise takes as many modes as are asked for, and silence takes none" {
  expect modes_of(narrowed(hiss(1e5, 0.0, 1000)), 7).size == 7
  expect modes_of(List.filled(each(0, 1, 100), F32(0)), 7).is_empty()
}
