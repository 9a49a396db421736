// Reads and writes WAV files. Whatever a file holds, it's read as one channel of 24-bit samples.
must not panic

import ./whole { value_of }

pub const full_scale = 1 << 23
pub const header_size = 44

// A WAV file counts the bytes after its first eight in 32 bits. No .clink file is larger.
pub const max_file_size = (1 << 32) + 8

// It counts its bytes per second in 32 bits too. These are the limits that follow for the
// three-byte samples that are written.
pub const max_length = ((1 << 32) - 1 - header_size) / 3
pub const max_rate = ((1 << 32) - 1) / 3

// A take is held in memory while it's packed. What's played may be longer.
const max_take_length = 30_000_000

// The header is read this many bytes at a time.
pub const glance_size = 4096

pub type Sample = i32 where -full_scale <= it < full_scale
pub type Length = Int where 0 <= it <= max_length
pub type Rate = Int where 1 <= it <= max_rate
pub data Recording { rate: Rate, samples: List<Sample> } where samples.size <= max_length

// All or part of a recording. It borrows its samples, which may be most of a long take.
pub data Excerpt { rate: Rate, samples: [Sample] } where samples.size <= max_length

pub fn Recording.excerpt(self, start: Size, end: Size) -> Excerpt {
  require start <= end <= @samples.size

  Excerpt { rate: @rate, samples: @samples[start..end] }
}

pub fn Recording.whole(self) -> Excerpt { Excerpt { rate: @rate, samples: @samples } }

pub spec fn clipped(level: Int) -> Int { max(-full_scale, min(level, full_scale - 1)) }

pub inline fn clip(level: Int) -> Sample { Sample(level.clamp(-full_scale, full_scale - 1)) }

pub table Problem | message: Str {
  not_wav         | "it isn't a WAV file"
  truncated       | "the WAV file is cut short"
  unfinished      | "its header counts no samples, as if the file was never finished"
  bad_format      | "the WAV file's format is damaged"
  unsupported     | "only uncompressed WAV files can be read"
  not_finite      | "a sample is infinite or isn't a number"
  lost_in_silence | "it reads as silence, because the channels cancel or the take is too quiet"
  too_long        | "it's too long: the limit is 30,000,000 samples in each channel"
}

table Encoding | width: Width {
  unsigned8    | 1
  signed16     | 2
  signed24     | 3
  signed32     | 4
  float32      | 4
  float64      | 8
}

type Width = Int where 1 <= it <= 8
type Channels = Int where 1 <= it < 1 << 16

data Format { encoding: Encoding, channels: Channels, rate: Rate }
  where channels * encoding.width < 1 << 16

const integer_tag = 1
const float_tag = 3
const extensible_tag = 0xFFFE

table encoding_of(tag: u16, bits: u16) -> Encoding? {
  wav.integer_tag | 8  => :unsigned8
  wav.integer_tag | 16 => :signed16
  wav.integer_tag | 24 => :signed24
  wav.integer_tag | 32 => :signed32
  wav.float_tag   | 32 => :float32
  wav.float_tag   | 64 => :float64
  _               | _  => none
}

// Where a file's frames are, and how to read them.
pub type Layout { format: Format, pub readonly start: Size, pub readonly length: Length }

// `glance` returns the file's next `glance_size` bytes from an offset, or as many as there are.
// Chunks are stepped over, so the samples needn't be read.
pub fn find_layout<E>(file_size: Size, glance: fn(Size) -> List<u8> fails E | Problem) -> Layout
    fails E | Problem {
  claim if succeeds {
    result.start + result.length * result.frame_size() <= file_size
  }

  // A recording is only taken to be empty if there's nothing where its samples would be.
  claim if succeeds and result.length == 0 { result.start == file_size }

  // A session of hours is never accepted, since packing it could use up the memory.
  claim if succeeds { result.length <= 30_000_000 }

  riff = glance(0)
  if riff.size < 12 or riff[..4] != "RIFF".bytes or riff[8..12] != "WAVE".bytes {
    fail Problem.not_wav
  }

  (format_at, format_size) = find_chunk("fmt ", glance)
  if format_at + format_size > file_size { fail Problem.truncated }
  format = read_format(glance(format_at).first_items(format_size))
  (start, size) = find_chunk("data", glance)
  if start + size > file_size { fail Problem.truncated }
  length = size / format.frame_size()
  if length > max_take_length { fail Problem.too_long }
  if size % format.frame_size() != 0 { fail Problem.truncated }

  // A recorder fills in the size last, so one that's cut off leaves a 0 there.
  if size == 0 and start < file_size { fail Problem.unfinished }
  Layout { format, start, length }
}

pub fn layout_of(file: [u8]) -> Layout fails Problem {
  find_layout(file.size, at => copy file[min(at, file.size)..].first_items(glance_size))
}

fn Format.frame_size(self) -> Size { @channels * @encoding.width }

pub fn Layout.frame_size(self) -> Size {
  claim 1 <= result < 1 << 16

  @format.frame_size()
}

pub fn Layout.rate(self) -> Rate { @format.rate }

// Floats can't be read through a buffer, since their level depends on the loudest of them.
pub fn Layout.has_floats(self) -> Bool { @format.encoding is :float32 | :float64 }

pub fn decode(file: [u8]) -> Recording fails Problem {
  layout = layout_of(file)
  (format, frame_size) = (layout.format, layout.frame_size())
  frames = file[layout.start..layout.start + layout.length * frame_size]

  // Floats can go past full scale. Such a recording is turned down, since clipping it would add
  // tones.
  var peak = 1.0
  if layout.has_floats() {
    for i in 0..layout.length {
      level = mix_channels(frames[i * frame_size..(i + 1) * frame_size], format)
      if not level.is_finite() { fail :not_finite }
      if level.abs() > peak { peak = level.abs() }
    }
  }

  var samples = List.filled(layout.length, Sample(0))
  layout.read_frames(frames, edit samples, peak)
  recording_of(format.rate, samples, layout.is_blank(frames))
}

// Whether every sample of every channel is zero.
pub fn Layout.is_blank(self, frames: [u8]) -> Bool {
  encoding = @format.encoding
  for at in 0..=frames.size - encoding.width by encoding.width {
    if read_level(frames[at..], encoding) != 0.0 { return false }
  }

  true
}

// Averaging the channels and rounding to 24 bits can leave nothing of a take that isn't blank.
pub fn recording_of(rate: Rate, take samples: List<Sample>, is_blank: Bool) -> Recording
    fails Problem {
  require samples.size <= max_length

  if not is_blank and samples.all(sample => sample == 0) { fail :lost_in_silence }
  Recording { rate, samples }
}

// Sets a sample for each frame. A level of `peak` becomes full scale.
pub fn Layout.read_frames(self, frames: [u8], edit samples: [Sample], peak: F64 = 1.0) {
  require frames.size == samples.size * @frame_size()

  done = match (@format.encoding, @format.channels) {
    (:signed24, 1) => read_mono24(frames, edit samples)
    (:signed24, 2) => read_stereo24(frames, edit samples)
    else => 0
  }

  // The clamp is for exactly 1.0, which is one step more than a sample can hold.
  (gain, frame_size) = (F64(full_scale) / peak, @frame_size())
  for i in done..samples.size {
    level = gain * mix_channels(frames[i * frame_size..(i + 1) * frame_size], @format)
    samples[i] = Sample(level.round_half_even().to_int_clamped(-full_scale, full_scale - 1))
  }
}

// These two read the commonest frames a row at a time. They leave the last few, and return how many
// they read.
simd fn read_mono24(frames: [u8], edit samples: [Sample]) -> Size {
  require frames.size == 3 * samples.size

  claim result <= samples.size and every n in 0..result { samples[n] == sample_at(frames, 3 * n) }

  var at: Size = 0
  while 3 * at + 64 <= frames.size {
    row = row_at(frames, 3 * at)
    for k in 0..16 { samples[at + k] = row[k] }
    at += 16
  }

  at
}

simd fn read_stereo24(frames: [u8], edit samples: [Sample]) -> Size {
  require frames.size == 6 * samples.size

  // Each sample is the mean of its two channels, to the nearest step.
  claim result <= samples.size and every n in 0..result {
    (2 * samples[n] - sample_at(frames, 6 * n) - sample_at(frames, 6 * n + 3)).abs() <= 1
  }

  var at: Size = 0
  while 6 * at + 48 + 64 <= frames.size {
    (early, late) = (row_at(frames, 6 * at), row_at(frames, 6 * at + 48))
    var both = [Sample(0); 32]
    for k in 0..16 { both[k] = early[k] }
    for k in 0..16 { both[16 + k] = late[k] }
    for k in 0..16 { samples[at + k] = mean_of(both[2 * k], both[2 * k + 1]) }
    at += 16
  }

  at
}

// A half is rounded to the even number.
inline fn mean_of(left: Sample, right: Sample) -> Sample {
  sum = left + right
  Sample((sum + ((sum >> 1) & 1)) >> 1)
}

// Returns the sixteen samples that fill the twelve words at `at`.
inline fn row_at(frames: [u8], at: Size) -> [Sample; 16] {
  require at + 64 <= frames.size

  claim every k in 0..16 { result[k] == sample_at(frames, at + 3 * k) }

  var words = [u32(0); 16], low = [u32(0); 16], high = [u32(0); 16], row = [Sample(0); 16]
  for k in 0..16 { words[k] = frames.load_le32(at + 4 * k) }
  for k in 0..16 { low[k] = words[3 * k / 4] >> (8 * (3 * k % 4)) }
  for k in 0..16 {
    high[k] = (words[3 * k / 4 + 1] <<% (24 - 8 * (3 * k % 4))) <<% 8
  }

  for k in 0..16 { row[k] = Sample(i32.wrap((low[k] | high[k]) <<% 8) >> 8) }
  row
}

// Returns where a chunk's body starts, and the size that it claims.
fn find_chunk<E>(name: [u8], glance: fn(Size) -> List<u8> fails E | Problem) -> (Size, u32)
    fails E | Problem {
  var at: Size = 12
  loop {
    (first, bytes) = (at, glance(at))
    if bytes.size < 8 { fail Problem.truncated }
    while bytes.slice(at - first, at - first + 8) is some(header) {
      size = header.load_le32(4)
      if header[..4] == name { return (at + 8, size) }
      at += 8 + Int(size) + Int(size) % 2  // A chunk of odd size is padded.
    }
  }
}

fn read_format(chunk: [u8]) -> Format fails Problem {
  if chunk.size < 16 { fail :bad_format }
  var tag = chunk.load_le16(0)
  if tag == extensible_tag { tag = chunk.le16(24) else fail :bad_format }
  encoding = encoding_of(tag, chunk.load_le16(14)) else fail :unsupported
  channels = Channels.of(chunk.load_le16(2)) else fail :bad_format
  rate = Rate.of(chunk.load_le32(4)) else fail :bad_format
  if Int(chunk.load_le16(12)) != channels * encoding.width { fail :bad_format }
  Format { encoding, channels, rate }
}

// Returns the mean of a frame's channels, where 1.0 is full scale.
inline fn mix_channels(frame: [u8], format: Format) -> F64 {
  var total = 0.0
  width = format.encoding.width
  for at in 0..=frame.size - width by width { total += read_level(frame[at..], format.encoding) }
  total / F64(format.channels)
}

inline fn read_level(bytes: [u8], encoding: Encoding) -> F64 {
  require bytes.size >= encoding.width

  match encoding {
    :unsigned8 => (F64(bytes[0]) - 128.0) / 128.0
    :signed16 => F64(i16.wrap(bytes.load_le16(0))) / F64(1 << 15)
    :signed24 => F64(Int(i8.wrap(bytes[2])) * 65536 + Int(bytes.load_le16(0))) / F64(1 << 23)
    :signed32 => F64(i32.wrap(bytes.load_le32(0))) / F64(1 << 31)
    :float32 => F64(F32.from_bits(bytes.load_le32(0)))
    :float64 => F64.from_bits(bytes.load_le64(0))
  }
}

// The file begins with the header of this many 24-bit mono samples.
pub spec fn has_header(file: [u8], rate: Int, length: Int) -> Bool {
  file.size >= header_size
    and file[..4] == "RIFF".bytes
    and Int(file.load_le32(4)) == size_of_file(length) - 8
    and file[8..16] == "WAVEfmt ".bytes
    and file.load_le32(16) == 16
    and file.load_le16(20) == 1
    and file.load_le16(22) == 1
    and Int(file.load_le32(24)) == rate
    and Int(file.load_le32(28)) == 3 * rate
    and file.load_le16(32) == 3
    and file.load_le16(34) == 24
    and file[36..40] == "data".bytes
    and Int(file.load_le32(40)) == 3 * length
}

pub spec fn size_of_file(length: Int) -> Int { 44 + 3 * length + length % 2 }

// The reader agrees with that header about the length and the rate, up to the limit for a take.
pub proof fn header_reads_back(file: [u8], rate: Rate, length: Length) {
  require has_header(file, rate, length), file.size == size_of_file(length)

  claim if length <= 30_000_000 {
    layout_of(file) returns layout
      and layout.length == length
      and layout.rate() == rate
      and layout.start == header_size
  } else {
    layout_of(file) fails Problem.too_long
  }
}

// Returns the start of a 24-bit mono file. The samples follow it, and then `padding`.
pub fn header(rate: Rate, length: Length) -> [u8; header_size] {
  // The header says that the file holds three bytes for each sample.
  claim Int(result.load_le32(40)) == 3 * length
  claim has_header(result, rate, length)

  var file = [u8(0); header_size]
  file[..4].copy_from("RIFF")
  file.store_le32(4, u32(header_size + (3 * length).round_up(2) - 8))
  file[8..16].copy_from("WAVEfmt ")
  file.store_le32(16, 16)  // the size of the format
  file.store_le16(20, integer_tag)
  file.store_le16(22, 1)  // channels
  file.store_le32(24, u32(rate))
  file.store_le32(28, u32(3 * rate))
  file.store_le16(32, 3)   // bytes in a frame
  file.store_le16(34, 24)  // bits in a sample
  file[36..40].copy_from("data")
  file.store_le32(40, u32(3 * length))
  file
}

// A chunk of odd size is followed by a zero.
pub fn padding(length: Length) -> List<u8> { List.filled(length % 2, u8(0)) }

// The signed 24-bit number in three bytes, with the lowest first.
pub spec fn sample_at(bytes: [u8], at: Int) -> Int {
  require 0 <= at, at + 3 <= bytes.size

  bits = Int(bytes[at]) + 256 * Int(bytes[at + 1]) + 65536 * Int(bytes[at + 2])
  if bits >= full_scale { bits - 2 * full_scale } else { bits }
}

spec fn has_bits(bytes: [u8], at: Int, bits: u32) -> Bool {
  0 <= at
    and at + 3 <= bytes.size
    and Int(bytes[at]) + 256 * Int(bytes[at + 1]) + 65536 * Int(bytes[at + 2]) == Int(bits)
}

// Stores three bytes for each level. One that's past full scale is clipped.
pub simd fn store_samples(levels: [F32], edit bytes: [u8]) {
  require bytes.size == 3 * levels.size

  claim every n in 0..levels.size { sample_at(bytes, 3 * n) == clipped(value_of(levels[n])) }

  // Sixteen samples fill twelve words. The four after those are written over by the next row.
  var at: Size = 0
  while at + 22 <= levels.size {
    // Every sample before this row is in place.
    invariant every n in 0..at { has_bits(bytes, 3 * n, bits_of(levels[n])) }

    var bits = [u32(0); 16]
    for k in 0..16 { bits[k] = bits_of(levels[at + k]) }
    store_row(bits, edit bytes[3 * at..3 * at + 64])
    at += 16
  }

  for i in at..levels.size {
    bytes.store_le16(3 * i, u16.wrap(bits_of(levels[i])))
    bytes[3 * i + 2] = u8(bits_of(levels[i]) >> 16)
  }
}

inline fn store_row(bits: [u32; 16], edit bytes: [u8]) {
  require bytes.size == 64
  proved require every k in 0..16 { bits[k] < 1 << 24 }

  claim every k in 0..16 { has_bits(bytes, 3 * k, bits[k]) }

  var words = [u32(0); 16]
  for k in 0..12 {
    (first, used) = (k + k / 3, 8 * (k % 3))
    words[k] = (bits[first] >> used) | (bits[first + 1] <<% (24 - used))
  }

  for k in 0..16 { bytes.store_le32(4 * k, words[k]) }
}

inline fn bits_of(level: F32) -> u32 {
  claim Int(result) == clipped(value_of(level)).floor_mod(1 << 24)

  u32.wrap(level.to_int_clamped(-full_scale, full_scale - 1)) & 0xFF_FFFF
}
