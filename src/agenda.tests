test "every recording is handed out once, whichever cores ask" (
  lengths: List<u32>,
  asks: List<u8>,
) {
  var agenda = Agenda(lengths.map(length => Size(length)), 3), given = List<Size>()
  for core in asks { given.append(agenda.next(core % 3)) }
  for _ in lengths { given.append(agenda.next(1)) }
  expect given.sorted() == List.filled_by(lengths.size, position => Size(position))
}

test "the first core gets the longest, and long ones aren't grouped" {
  var agenda = Agenda(List.filled(100, Size(10)) + [3 << 20, 1 << 20, 2 << 20], 2)
  expect agenda.next(1) == [101]
  expect agenda.next(1) == [0, 1, 2, 3, 4, 5, 6, 7]
  expect agenda.next(0) == [100]
  expect agenda.next(0) == [102]
}
