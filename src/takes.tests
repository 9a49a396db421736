import system { FakeDisk }
import ./plain_playback { wav_file }

fn long_take() -> Recording {
  Recording {
    rate: 8000,
    samples: List.filled_by(23_000, n => Sample(n * 701 % 9_000_000 - 4_500_000)),
  }
}

fn disk_with_takes() -> FakeDisk {
  var disk = FakeDisk.new()
  file = wav_file(long_take())
  disk.files["long.wav"] = file
  disk.files["cut.wav"] = file[..file.size - 3]
  notes = concat(["note", u32(5000).le_bytes(), List.filled(5000, u8(0))])
  disk.files["noted.wav"] = concat([file[..12], notes, file[12..]])
  disk
}

with Fs, Disk, FileInfo, FileControl = disk_with_takes()

test "a take of several pieces is read whole, whatever the spare list held" {
  expect guess_length("long.wav") == 23_000
  expect read_in_pieces("long.wav", List.filled(each(0, 30_000), Sample(7))) == long_take()
}

test "a take whose format comes late is still read" {
  expect guess_length("noted.wav") == 0
  expect load("noted.wav", []) == long_take()
}

test "a take that's cut short is refused" {
  expect guess_length("cut.wav") == 0
  expect load("cut.wav", []) fails wav.Problem.truncated
}

test "floats are turned down by the loudest of the whole take, and not of a piece" {
  var file = wav_file(Recording { rate: 8000, samples: [] })
  file.store_le16(20, 3)   // floats
  file.store_le16(32, 4)   // bytes in a frame
  file.store_le16(34, 32)  // bits in a sample
  file.store_le32(40, 4 * 20_000)
  for n in 0..20_000 {
    file.put_le32(F32(if n < 19_999 { 0.5 } else { -2.0 }).bits())
  }

  Fs.files["floats.wav"] = file
  expect load("floats.wav", []).samples[19_998..] == [2_097_152, -8_388_608]
  expect load("floats.wav", []).samples[0] == 2_097_152
}

type HeaderByte = Int where 0 <= it < wav.header_size

// A take that seems cut short may only have its format late, so that one has to be read.
test "a take whose header rules it out is refused without being read" (at: HeaderByte, byte: u8) {
  var file = wav_file(Recording { rate: 8000, samples: List.filled(2000, Sample(0)) })
  file[at] = byte
  Fs.files["damaged.wav"] = file
  _ = wav.layout_of(file, file.size) catch problem {
    expect load("damaged.wav", []) fails wav.Problem(reason) and reason == problem
    expect problem == :truncated or Fs.read.calls.is_empty()
    return
  }

  expect load("damaged.wav", []) == wav.decode(file)
}
