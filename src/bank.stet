// Reads and saves .clink files, and tells them from other files.
import io
import ./sound { Sound, signature }
import ./takes
import ./wav

// The name belongs to a file that isn't a packed sound.
pub data OtherFormat {}

pub fn load(source: Path) -> Sound {
  if is_other_format(source) { fail sound.Problem.not_clink }
  sound.decode(io.read(source, max_bytes: wav.max_file_size))
}

// Anything but an earlier sound could be a recording. `io.save` refuses what isn't a plain file.
pub fn save(target: Path, file: [u8]) {
  if is_other_format(target) { fail OtherFormat {} }
  io.save(target, file)
}

// Whether it's a plain file that holds something other than a packed sound. Only its first bytes
// are read.
pub fn is_other_format(path: Path) -> Bool {
  file = takes.open_if_plain(path) else return false
  file.size() > 0 and file.read_exact(0, signature.size) != signature.bytes
}
