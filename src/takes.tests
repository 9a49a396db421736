import sim
import system { FakeDisk }
import ./plain_wav { wav_file }

fn long_take() -> Recording {
  Recording {
    rate: 8000,
    samples: List.filled_by(23_000, n => Sample(n * 701 % 9_000_000 - 4_500_000)),
  }
}

fn disk_with_takes() -> FakeDisk {
  var disk = FakeDisk.new()
  file = wav_file(long_take())
  disk.files["long.wav"] = file
  disk.files["cut.wav"] = file[..file.size - 3]
  notes = concat(["note", u32(5000).le_bytes(), List.filled(5000, u8(0))])
  disk.files["noted.wav"] = concat([file[..12], notes, file[12..]])
  disk
}

with Fs, Disk, FileInfo, FileControl = disk_with_takes()

test "a take of several buffers is read whole, whatever the spare list held" {
  expect guess_length("long.wav") == 23_000
  expect read_buffered("long.wav", List.filled(each(0, 30_000), Sample(7))) == long_take()
}

test "a take whose format comes late is still read" {
  expect guess_length("noted.wav") == 23_000
  expect load("noted.wav", []) == long_take()
}

test "a take that's cut short is refused" {
  expect guess_length("cut.wav") == 0
  expect load("cut.wav", []) fails wav.Problem.truncated
}

test "floats are turned down by the loudest of the whole take, and not of a buffer" {
  var file = wav_file(Recording { rate: 8000, samples: [] })
  file.store_le16(20, 3)   // floats
  file.store_le16(32, 4)   // bytes in a frame
  file.store_le16(34, 32)  // bits in a sample
  file.store_le32(40, 4 * 20_000)
  for n in 0..20_000 {
    file.put_le32(F32(if n < 19_999 { 0.5 } else { -2.0 }).bits())
  }

  Fs.files["floats.wav"] = file
  expect load("floats.wav", []).samples[19_998..] == [2_097_152, -8_388_608]
  expect load("floats.wav", []).samples[0] == 2_097_152
}

type HeaderByte = Int where 0 <= it < wav.header_size

test "a take whose header rules it out is refused without being read" (at: HeaderByte, byte: u8) {
  var file = wav_file(Recording { rate: 8000, samples: List.filled(2000, Sample(0)) })
  file[at] = byte
  Fs.files["damaged.wav"] = file
  _ = wav.layout_of(file) catch problem {
    expect load("damaged.wav", []) fails wav.Problem(reason) and reason == problem
    expect Fs.read never called
    return
  }

  expect load("damaged.wav", []) == wav.decode(file)
}

// `finest` is the smallest level that isn't zero, where 1.0 is full scale.
table Storage | tag: u16 | width: Int | finest: F64 {
  bits8       | 1        | 1          | 0.0078125
  bits16      | 1        | 2          | 3.0517578125e-5
  bits24      | 1        | 3          | 1.1920928955078125e-7
  bits32      | 1        | 4          | 4.656612873077393e-10
  float32     | 3        | 4          | 1.401298464324817e-45
  float64     | 3        | 8          | 5e-324
}

fn Storage.bytes_of(self, level: F64) -> List<u8> {
  bits = match self {
    :float32 => u64(F32(level).bits())
    :float64 => level.bits()
    else => u64.wrap((level / @finest).to_int_clamped() + if self == :bits8 { 128 } else { 0 })
  }

  copy bits.le_bytes()[..@width]
}

fn Storage.header(self, channels: Int, length: Size) -> List<u8> {
  var file = wav_file(Recording { rate: 8000, samples: [] })
  file.store_le16(20, @tag)
  file.store_le16(22, u16(channels))
  file.store_le16(32, u16(channels * @width))
  file.store_le16(34, u16(8 * @width))
  file.store_le32(40, u32(length * channels * @width))
  file
}

test "a take is read as silence only if it's all zeros, and refused only if it would be" (
  storage: Storage,
) {
  half_step = 0.5 / F64(wav.full_scale)
  sizes = [0.0, storage.finest, half_step, 2.0 * half_step, 0.5].filter(
    size => size == 0.0 or size >= storage.finest
  )
  levels = List.filled_by(1 + Sim.below(3), _ => sim.one_of(sizes) * sim.one_of([1.0, -1.0]))

  // That frame is among zeros, in the first buffer or the last. A tag follows them.
  zeros = levels.flat_map(_ => storage.bytes_of(sim.one_of([0.0, -0.0])))
  length = sim.one_of([1, 100, buffer_size / zeros.size + 50])
  at = sim.one_of([0, length - 1])
  var file = storage.header(levels.size, length)
  for n in 0..length {
    if n == at {
      file.append(levels.flat_map(level => storage.bytes_of(level)))
    } else {
      file.extend(zeros)
    }
  }

  file.extend("TAG")
  Fs.files["faint.wav"] = file
  is_heard = (levels.sum() / F64(levels.size)).abs() > half_step
  if is_heard or levels.all(level => level == 0.0) {
    recording = load("faint.wav", [])
    expect recording.samples.any(sample => sample != 0) == is_heard
    expect wav.decode(file) == recording
  } else {
    expect load("faint.wav", []) fails wav.Problem(problem) and problem.message.contains("silence")
    expect wav.decode(file) fails wav.Problem(problem) and problem.message.contains("silence")
  }
}

test "a take that counts too many samples is never read, whatever comes before them" (
  storage: Storage,
  note_sizes: [u16; 3],
  is_format_last: Bool,
) {
  header = storage.header(1 + Sim.below(2), sim.one_of([30_000_001, 100_000_000]))
  notes = note_sizes.flat_map(size => {
    concat(["note", u32(size).le_bytes(), List.filled(Int(size).round_up(2), u8(0))])
  })

  format: [u8] = if is_format_last { [] } else { header[12..36] }
  Fs.files["session.wav"] = concat([header[..12], notes, format, header[36..], notes])
  expect guess_length("session.wav") == 0
  expect load("session.wav", []) fails wav.Problem(problem) and problem is :too_long | :truncated
  expect Fs.read never called
}

test "a take isn't read whole because its header couldn't be looked at" {
  FileInfo.stat.answer_next(:failed(:too_many))
  expect load("long.wav", []) fails io.Error { reason: :too_many, .. }
  expect Fs.read never called
}
