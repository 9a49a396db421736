// A stored sound, and its .clink file. It plays as silence, then the attack, and then the tones,
// which all start where the attack ends. Numbers in the file have their lowest byte first.
//
//   at  bytes
//    0  4      "CLK1"
//    4  4      samples per second
//    8  4      the sound's whole length, in samples
//   12  4      samples of silence before the attack
//   16  4      samples in the attack
//   20  2      the attack's step
//   22  1 each the attack's codes (attack.stet)
//       8 each the tones, in the order in which they were subtracted (tone.stet)
//       4      the CRC-32 of all that comes before
must not panic

import crc
import ./attack { Attack, Step }
import ./tone { Tone, from_bits, sum_at }
import ./wav { Length, Rate, clipped }

pub const signature = "CLK1"
const header_size = 22
const checksum_size = 4
pub const overhead = header_size + checksum_size
pub const tone_size = 8

pub data Sound { rate: Rate, length: Length, silence: Length, attack: Attack, tones: List<Tone> }
  where silence + attack.codes.size <= length

pub table Problem | message: Str {
  not_clink       | "it isn't a .clink file"
  damaged         | "the .clink file is damaged or cut short"
}

pub fn Sound.tones_start(self) -> Length { @silence + @attack.codes.size }

// Sample n of the sound, at its original tuning. Packing and playback are both proved against this.
pub spec fn Sound.sample_at(self, n: Int) -> Int {
  if n < @silence { return 0 }
  if n < @tones_start() { return clipped(@attack.sample(n - @silence)) }
  clipped(sum_at(@tones, n - @tones_start()))
}

pub fn encode(sound: Sound) -> List<u8> {
  require sound.tones.size <= 1 << 32

  claim result.size == overhead + sound.attack.codes.size + tone_size * sound.tones.size
  claim holds(result, sound)

  tones_at = header_size + sound.attack.codes.size
  checksum_at = tones_at + tone_size * sound.tones.size
  var file = List.filled(checksum_at + checksum_size, u8(0))
  for i, tone in sound.tones {
    invariant has_tones(file, tones_at, sound.tones[..i])

    file.store_le64(tones_at + tone_size * i, tone.bits())
  }

  file[header_size..tones_at].copy_from(sound.attack.codes)
  file[..4].copy_from(signature)
  file.store_le32(4, u32(sound.rate))
  file.store_le32(8, u32(sound.length))
  file.store_le32(12, u32(sound.silence))
  file.store_le32(16, u32(sound.attack.codes.size))
  file.store_le16(20, u16(sound.attack.step))
  file.store_le32(checksum_at, crc.crc32(0, file[..checksum_at]))
  file
}

pub fn decode(file: [u8]) -> Sound fails Problem {
  if not file.starts_with(signature) { fail :not_clink }
  if file.size < overhead { fail :damaged }
  checksum_at = file.size - checksum_size
  if file.load_le32(checksum_at) != crc.crc32(0, file[..checksum_at]) { fail :damaged }

  rate = Rate.of(file.load_le32(4)) else fail :damaged
  length = Length.of(file.load_le32(8)) else fail :damaged
  silence = Int(file.load_le32(12))
  attack_size = Int(file.load_le32(16))
  step = Step.of(file.load_le16(20)) else fail :damaged
  tones_at = header_size + attack_size
  if silence + attack_size > length { fail :damaged }
  if tones_at > checksum_at or (checksum_at - tones_at) % tone_size != 0 { fail :damaged }

  attack = Attack { step, codes: file[header_size..tones_at] }
  tones = file[tones_at..checksum_at].load_le64s(bits => from_bits(bits))
  Sound { rate, length, silence, attack, tones }
}

// The layout at the top of this file, for proofs.
pub spec fn holds(file: [u8], sound: Sound) -> Bool {
  tones_at = header_size + sound.attack.codes.size
  checksum_at = tones_at + tone_size * sound.tones.size
  file.size == checksum_at + checksum_size
    and file[..4] == signature.bytes
    and Int(file.load_le32(4)) == sound.rate
    and Int(file.load_le32(8)) == sound.length
    and Int(file.load_le32(12)) == sound.silence
    and Int(file.load_le32(16)) == sound.attack.codes.size
    and Int(file.load_le16(20)) == sound.attack.step
    and file[header_size..tones_at] == sound.attack.codes
    and has_tones(file, tones_at, sound.tones)
    and file.load_le32(checksum_at) == crc.crc32_of(0, file[..checksum_at])
}

spec fn has_tones(file: [u8], at: Size, tones: [Tone]) -> Bool {
  at + tone_size * tones.size <= file.size
    and every i in 0..tones.size { file.load_le64(at + tone_size * i) == tones[i].bits() }
}

// A file gives back the very sound that was saved, and so its length too.
pub proof fn reads_back(sound: Sound) {
  require sound.tones.size <= 1 << 32

  claim decode(encode(sound)) == sound
}
