import system { FakeDisk }

with Fs, Disk, FileInfo, FileControl = FakeDisk.new()

test "a file of another format is refused without being read" (rest: List<u8>) {
  Fs.files["film.mov"] = concat([each("F", "CLK0", "RIFF"), rest])
  expect load("film.mov") fails sound.Problem.not_clink
  expect Fs.read never called
}
