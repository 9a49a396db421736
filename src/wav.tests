import random

fn chunk(name: Str, body: [u8]) -> List<u8> {
  concat([name, u32(body.size).le_bytes(), body, List.filled(body.size % 2, u8(0))])
}

fn format_of(tag: u16, channels: u16, bits: u16) -> List<u8> {
  var format = List<u8>()
  format.put_le16(tag)
  format.put_le16(channels)
  format.put_le32(8000)
  format.put_le32(8000 * u32(channels * bits / 8))
  format.put_le16(channels * bits / 8)
  format.put_le16(bits)
  format
}

// A field recorder puts chunks of its own first, so this file has one, of odd size.
fn file_of(format: [u8], frames: [u8]) -> List<u8> {
  chunk("RIFF", concat([
    "WAVE",
    chunk("bext", "odd"),
    chunk("fmt ", format),
    chunk("data", frames),
  ]))
}

fn samples_of(format: [u8], frames: [u8]) -> List<Int> {
  decode(file_of(format, frames)).samples.map(sample => Int(sample))
}

fn floats(levels: [F32]) -> List<u8> { levels.flat_map(level => level.bits().le_bytes().list()) }

test "each encoding is read as 24 bits" {
  expect samples_of(format_of(1, 1, 8), [0, 128, 255]) == [-8388608, 0, 8323072]
  expect samples_of(format_of(1, 1, 16), [0, 0x80, 1, 0]) == [-8388608, 256]
  expect samples_of(format_of(1, 1, 24), [0xFF, 0xFF, 0xFF, 1, 2, 3]) == [-1, 0x030201]
  expect samples_of(format_of(1, 1, 32), [0, 1, 0, 0, 0xFF, 0xFF, 0xFF, 0x7F]) == [1, 8388607]
  expect samples_of(format_of(3, 1, 32), floats([-1.0, 0.5, 1.0])) == [-8388608, 4194304, 8388607]
  expect samples_of(format_of(3, 1, 64), F64(-0.25).bits().le_bytes()) == [-2097152]
}

test "an extensible file is read by its inner format" {
  extension: List<u8> = [22, 0, 16, 0, 4, 0, 0, 0, 1, 0]
  format = concat([format_of(0xFFFE, 1, 16), extension, List.filled(14, u8(0))])
  expect samples_of(format, [2, 0]) == [512]
}

test "channels are averaged" {
  expect samples_of(format_of(1, 2, 16), [1, 0, 3, 0, 0xFF, 0xFF, 0, 0]) == [512, -128]
}

test "channels that nearly cancel are read if their mean is over half a step" {
  expect samples_of(format_of(1, 2, 24), [0, 0, 0x40, 2, 0, 0xC0]) == [1]
  expect samples_of(format_of(1, 2, 24), [0, 0, 0x40, 1, 0, 0xC0]) fails :lost_in_silence
}

test "floats past full scale are turned down, and not clipped" {
  expect samples_of(format_of(3, 1, 32), floats([-4.0, 2.0])) == [-8388608, 4194304]
}

test "a bad file is refused with its reason" {
  expect decode("a list of props") fails :not_wav
  expect samples_of(format_of(2, 1, 4), []) fails :unsupported
  expect samples_of(format_of(1, 0, 16), []) fails :bad_format
  expect samples_of(format_of(1, 2, 16), [0, 0]) fails :truncated
  expect samples_of(format_of(3, 1, 32), floats([F32.nan()])) fails :not_finite

  whole = file_of(format_of(1, 1, 16), [1, 0, 2, 0])
  for size in 12..whole.size { expect decode(whole[..size]) fails :truncated }
}

test "a format that's too short, or at odds with itself, is refused" {
  format = format_of(1, 1, 16)
  expect samples_of(format[..15], []) fails :bad_format
  expect samples_of(format_of(0xFFFE, 1, 16), []) fails :bad_format

  // These are a rate of 0, a rate that's too high to write, and a frame of the wrong size.
  (at, value) = each((4, 0), (6, 0x5556), (12, 3))
  var damaged = copy format
  damaged.store_le16(at, u16(value))
  expect samples_of(damaged, []) fails :bad_format
}

// The layout of a file of `file_size`, of which only the start can be read.
fn layout_from(start: [u8], file_size: Size) -> Layout {
  find_layout(file_size, at => copy start[min(at, start.size)..])
}

test "a recording may have 30,000,000 samples in each channel, and no more" {
  (tag, channels, bits) = each((1, 1, 8), (1, 2, 24), (3, 1, 32), (3, 6, 64))
  var start = file_of(format_of(u16(tag), u16(channels), u16(bits)), [])
  start.store_le32(start.size - 4, u32(30_000_000 * channels * bits / 8))
  expect layout_from(start, 1 << 33).length == 30_000_000

  // The last is what a recorder writes when it can't count any higher.
  start.store_le32(start.size - 4, u32(each(30_000_001 * channels * bits / 8, 0xFFFF_FFFF)))
  expect layout_from(start, 1 << 33) fails Problem.too_long
}

test "a chunk is found wherever it falls among the glances" {
  notes = chunk("note", List.filled(glance_size - each(0..50), u8(0)))
  (format, data) = (chunk("fmt ", format_of(1, 1, 16)), chunk("data", [1, 0]))
  body = each(concat([notes, format, data]), concat([data, notes, format]))
  expect decode(chunk("RIFF", concat(["WAVE", body]))).samples == [256]
}

fn encode(recording: Recording) -> List<u8> {
  length = recording.samples.size
  var frames = List.filled(3 * length, u8(0))
  store_samples(recording.samples.map(sample => F32(sample)), edit frames)
  concat([header(recording.rate, length), frames, padding(length)])
}

test "what's written, worked by hand" {
  expected = concat(["WAVE", chunk("fmt ", format_of(1, 1, 24)), chunk("data", [0xFE, 0xFF, 0xFF])])
  expect encode(Recording { rate: 8000, samples: [-2] }) == chunk("RIFF", expected)
}

test "reading undoes writing" (recording: Recording) {
  expect decode(encode(recording)) == recording
}

// The plain version reads every frame as a float.
fn plain_samples(frames: [u8], format: Format) -> List<Sample> {
  frame_size = format.channels * format.encoding.width
  length = frames.size / frame_size
  var levels = List.filled(length, 0.0), peak = 1.0
  for i, edit level in levels {
    level = mix_channels(frames[i * frame_size..(i + 1) * frame_size], format)
    if not level.is_finite() { fail Problem.not_finite }
    if level.abs() > peak { peak = level.abs() }
  }

  gain = F64(full_scale) / peak
  levels.map(level => {
    Sample((level * gain).round_half_even().to_int_clamped(-full_scale, full_scale - 1))
  })
}

test "24-bit frames are read as the plain version reads them" (seed: u8, length: u8) {
  channels = each(1, 2, 3)
  var rng = random.new(seed)
  frames = List.filled_by(3 * channels * Int(length), _ => {
    if rng.chance(0.5) { u8(rng.below(256)) } else { rng.choice<u8>([0, 0x7F, 0x80, 0xFF]) else 0 }
  })

  file = file_of(format_of(1, u16(channels), 24), frames)
  expected = plain_samples(frames, Format { encoding: :signed24, channels, rate: 8000 })
  is_lost = expected.all(sample => sample == 0) and frames.any(byte => byte != 0)
  samples = some(decode(file).samples) catch :lost_in_silence { none }
  expect samples == if is_lost { none } else { some(expected) }
}

test "a file's start gives its length, unless the file is too small for that" {
  file = file_of(format_of(1, 2, 24), List.filled(600, u8(0)))
  expect layout_from(file[..56], file.size).length == 100
  expect layout_from(file[..55], file.size) fails Problem.truncated
  expect layout_from(file[..56], file.size - 1) fails Problem.truncated
}
