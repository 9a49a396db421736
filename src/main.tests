// Runs the real main on a simulated machine, for the tests in commands/. What only one of those
// files needs is at the top of it.
import server/scenarios { CommandResult, read_file_bytes }
import ./attack { Attack }
import ./hits { glass, hiss, recorded, ringing }
import ./plain_wav { wav_file }
import ./tone { Tone }

pub fn bell() -> Sound {
  Sound {
    rate: 8000,
    length: 400,
    silence: 8,
    attack: Attack { step: 10, codes: [1, 130, 3, 4] },
    tones: [Tone { pitch: 1 << 22, phase: 1024, level: 23 * 640, decay: 12288 }],
  }
}

pub fn silence() -> Sound {
  Sound { rate: 2048, length: 41, silence: 41, attack: Attack { step: 1, codes: [] }, tones: [] }
}

// Starts with a sound, a few takes and a file that's neither.
pub fn with_tool(scene: fn()) {
  stored = sound.encode(bell())
  tap = wav_file(recorded(ringing(glass(), 300)))
  scrape = wav_file(recorded(hiss(1e6, 0.0, 2000)))
  files: List<(Str, [u8])> = [
    ("bell.clink", stored[..]),
    ("notes.txt", "props".bytes),
    ("glass.wav", tap[..]),
    ("more/Glass.WAV", tap[..]),
    ("more/scrape.wav", scrape[..]),
  ]

  scenarios.run(main, autostart: false, files: files, scene)
}

pub fn saved(name: Str) -> List<u8> { read_file_bytes(name) else panic("{name} wasn't saved") }

pub fn refused(message: Str) -> CommandResult {
  CommandResult { exit_code: 1, stderr: "clink: {message}\n" }
}

pub const silence_reason =
  "it reads as silence, because the channels cancel or the take is too quiet"

const split_takes: [(Str, [u8])] = embed "../test/takes/split/"

// Starts with the takes in that folder.
pub fn with_split_takes(scene: fn()) {
  scenarios.run(main, autostart: false, files: split_takes, scene)
}

pub const click_wav: [u8] = embed "../test/takes/click.wav"

// A take of one sample, which is quick to pack.
pub fn click() -> List<u8> { wav_file(recorded([1000.0])) }

pub const glass_in_three = """
  bytes  tones  match dB  verdict  recording
     52      2      39.3  ok       takes/glass.wav hit 1 at 0.096s
     52      2      30.1  ok       takes/glass.wav hit 2 at 0.291s
     52      2      38.4  ok       takes/glass.wav hit 3 at 0.536s
  3 ok, 0 too noisy, 0 short of bytes, 0 failed

  """
pub const glass_in_two = """
  bytes  tones  match dB  verdict           recording
     52      2      12.9  NEEDS MORE BYTES  takes/glass.wav hit 1 at 0.096s
     52      2      38.4  ok                takes/glass.wav hit 2 at 0.536s
  1 ok, 0 too noisy, 1 short of bytes, 0 failed

  """
