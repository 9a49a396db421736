// The plain version of writing a WAV file, which also makes the other tests' takes.
import ./wav { Recording, header_size }

pub fn wav_file(recording: Recording) -> List<u8> {
  data_size = 3 * recording.samples.size
  var file = List.filled(header_size + data_size.round_up(2), u8(0))
  for i, sample in recording.samples {
    file.store_le16(header_size + 3 * i, u16.wrap(sample))
    file[header_size + 3 * i + 2] = u8.wrap(sample >> 16)
  }

  file[..4].copy_from("RIFF")
  file.store_le32(4, u32(file.size - 8))
  file[8..16].copy_from("WAVEfmt ")
  file.store_le32(16, 16)  // the size of the format
  file.store_le16(20, 1)   // integers
  file.store_le16(22, 1)   // channels
  file.store_le32(24, u32(recording.rate))
  file.store_le32(28, u32(3 * recording.rate))
  file.store_le16(32, 3)   // bytes in a frame
  file.store_le16(34, 24)  // bits in a sample
  file[36..40].copy_from("data")
  file.store_le32(40, u32(data_size))
  file
}
