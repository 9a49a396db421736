// Reads recordings from the disk. A plain file's header is checked before its samples are read.
// Most are then read through a buffer, so that their bytes needn't be held beside their samples.
must not panic

import io
import ./wav { Layout, Recording, Sample }

const buffer_size = 1 << 16

// Returns how long a recording is, or 0 if that can't be told from a quick look. Any failure is
// left for `load` to report.
pub fn guess_length(source: Path) -> Size {
  {
    file = open_if_plain(source) else return 0
    layout_of(file).length
  } catch _ {
    0
  }
}

// The samples reuse the memory of `spare`.
pub fn load(source: Path, take spare: List<Sample>) -> Recording {
  // A file that changed as it was read can be read again. Any other failure is passed on, since the
  // file may be too large to read whole.
  quick = read_buffered(source, spare) catch io.Error { reason: :changed, .. } { none }
  quick else wav.decode(io.read(source, max_bytes: wav.max_file_size))
}

// A pipe isn't even opened, since it can only be read once.
pub fn open_if_plain(source: Path) -> io.File? {
  stat = try io.stat(source)
  if stat.kind == :file { io.open(source) } else { none }
}

fn layout_of(file: io.File) -> Layout {
  wav.find_layout(file.size(), at => {
    if at > wav.max_file_size { fail file.error(:too_large) }
    var bytes = List.filled(wav.glance_size, u8(0))
    bytes.truncate(file.read_at(at, edit bytes))
    bytes
  })
}

fn read_buffered(source: Path, take spare: List<Sample>) -> Recording? {
  file = try open_if_plain(source)
  var samples = spare, is_blank = true
  rate = try file.fail_if_changed(() => {
    layout = layout_of(file)
    if layout.has_floats() { return none }
    samples.truncate(layout.length)
    samples.grow_to(layout.length, 0)

    var buffer = [u8(0); buffer_size]
    (frame_size, frames_at_once) = (layout.frame_size(), buffer_size / layout.frame_size())
    for at in 0..layout.length by frames_at_once {
      count = min(frames_at_once, layout.length - at)
      edit frames = buffer[..count * frame_size]
      if file.read_at(layout.start + at * frame_size, edit frames) < frames.size { return none }
      layout.read_frames(frames, edit samples[at..at + count])
      is_blank = is_blank and layout.is_blank(frames)
    }

    some(layout.rate())
  })

  wav.recording_of(rate, samples, is_blank)
}
