import file_details
import system { FakeDisk, FakeStdout }
import ./entry { Hit, Packed }

fn disk_with_sounds() -> FakeDisk {
  var disk = FakeDisk.new()
  for number in 1..=4 { disk.files["bank/tap-00{number}.clink"] = copy "CLK1".bytes }
  disk
}

with Fs, Disk, FileInfo, FileControl = disk_with_sounds()
with Stdout, Console = FakeStdout.new()

fn prune_to_one(take_name: Str = "tap.wav") -> List<Text> {
  hit = Hit { number: 1, milliseconds: 0 }
  packed = Packed { bytes: 26, tones: 0, decibels: none, verdict: :fine }
  prune("bank", [Entry { name: take_name, hit, outcome: :packed(packed) }])
}

// These are the numbers that are gone, and the ones that are listed.
fn expect_removed(numbers: [Int]) {
  expect Stdout.out.utf8_lossy() == numbers.map(number => "removed tap-00{number}.clink\n").join("")
  for number in 1..=4 {
    expect io.exists("bank/tap-00{number}.clink") != numbers.has(number)
  }
}

test "sounds and empty files are removed, and a power cut doesn't bring them back" {
  Fs.files["bank/tap-003.clink"] = []
  expect prune_to_one() == []
  Disk.restart(each(0..10))
  expect_removed([2, 3, 4])
}

test "a file of another format stays, since it could be a recording" (rest: List<u8>) {
  Fs.files["bank/tap-003.clink"] = concat([each("RIFF", "FORM", "CLK0"), rest])
  expect prune_to_one() == ["bank/tap-003.clink: it isn't a packed sound, so it wasn't removed"]
  expect_removed([2, 4])
}

test "a folder or a pipe isn't a file, and stays" {
  path: Path = "bank/tap-003.clink"
  io.remove(path)
  if each(true, false) { io.make_folders(path) } else { file_details.make_pipe(path, 0o600) }
  expect prune_to_one() == []
  expect_removed([2, 4])
}

test "a link is removed, and not what it leads to" {
  Fs.files["tap.wav"] = copy "RIFF".bytes
  targets: List<Path> = ["../tap.wav", "tap-001.clink", "tap-002.clink", "nowhere"]
  io.remove("bank/tap-003.clink")
  file_details.make_symlink(targets[each(0..4)], "bank/tap-003.clink")
  expect prune_to_one() == [] and io.read("tap.wav") == "RIFF".bytes
  expect_removed([2, 3, 4])
}

test "a name in another case stays, even on a disk that ignores case" {
  Fs.ignores_case = true
  expect prune_to_one("Tap.wav") == []
  expect_removed([])
}

test "a name can't break its line" {
  Fs.files["bank/a\nb-002.clink"] = []
  expect prune_to_one("a\nb.wav") == [] and Stdout.out == "removed a\u{fffd}b-002.clink\n".bytes
}

test "a file that the system won't remove isn't listed, and the others still go" {
  Fs.remove.answer_next(:failed(:denied))
  expect prune_to_one() == ["bank/tap-002.clink: access is denied"]
  expect_removed([3, 4])
}

test "whichever call fails, just what's gone is listed, and anything that stays has a reason" {
  Fs.failing_calls = [each(0..40)]
  problems = prune_to_one() catch e { ["{e}"] }
  gone = [2, 3, 4].filter(number => not Fs.files.has("bank/tap-00{number}.clink"))
  Fs.failing_calls = []
  expect_removed(gone)
  expect gone.size == 3 or problems.size == 1
}

test "if the folder can't be synced, the files are listed and the failure is reported" {
  Fs.failing_syncs = 1
  expect prune_to_one().size == 1
  expect_removed([2, 3, 4])
}

test "once a file can't be listed, no more are removed" {
  Stdout.write_unbuffered.answer_next(:failed(:full))
  [problem] = prune_to_one() else panic("expected one problem")
  expect problem.starts_with("tap-002.clink was removed, but couldn't be listed: ")
  expect io.list_names("bank") == ["tap-001.clink", "tap-003.clink", "tap-004.clink"]
}
