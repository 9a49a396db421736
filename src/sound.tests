fn example() -> Sound {
  Sound {
    rate: 8000,
    length: 300,
    silence: 5,
    attack: Attack { step: 7, codes: [1, 200] },
    tones: [Tone { pitch: 1, phase: 2, level: 3, decay: 4 }],
  }
}

fn with_checksum(body: [u8]) -> List<u8> { concat([body, crc.crc32(0, body).le_bytes()]) }

test "the format, worked by hand" {
  numbers: List<u8> = [0x40, 0x1F, 0, 0, 44, 1, 0, 0, 5, 0, 0, 0, 2, 0, 0, 0, 7, 0]
  attack_and_tone: List<u8> = [1, 200, 1, 0, 0, 2, 0x30, 0, 0x10, 0]
  expect encode(example()) == with_checksum(concat(["CLK1", numbers, attack_and_tone]))
}

test "decoding undoes encoding" (sound: Sound) { expect decode(encode(sound)) == sound }

test "a file that's cut short or has a flipped bit is refused" {
  file = encode(example())
  expect decode("RIFF") fails :not_clink
  for at in 4..file.size {
    expect decode(file[..at]) fails :damaged
    var flipped = copy file
    flipped[at] ^= 16
    expect decode(flipped) fails :damaged
  }
}

test "impossible numbers are refused, even with the right checksum" {
  // These are the rate, the length, the silence, the attack's size and its step.
  (at, value) = each((4, 0), (8, 6), (10, 0xFFFF), (12, 299), (16, 3), (16, 18), (20, 0))
  file = encode(example())
  var body = copy file[..file.size - 4]
  body.store_le16(at, u16(value))
  expect decode(with_checksum(body)) fails :damaged
}
