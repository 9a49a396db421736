// These tests run the real main on a simulated machine.
import server/scenarios { CommandResult, check_all_or_nothing, read_file_bytes, run_command }
import ./attack { Attack }
import ./tone { Tone }

fn bell() -> Sound {
  Sound {
    rate: 8000,
    length: 400,
    silence: 8,
    attack: Attack { step: 10, codes: [1, 130, 3, 4] },
    tones: [Tone { pitch: 1 << 22, phase: 1024, level: 23 * 640, decay: 12288 }],
  }
}

fn with_tool(scene: fn()) {
  stored = sound.encode(bell())
  files: List<(Str, [u8])> = [("bell.clink", stored[..]), ("notes.txt", "props".bytes)]
  scenarios.run(main, autostart: false, files: files, scene)
}

fn saved(name: Str) -> List<u8> { read_file_bytes(name) else panic("{name} wasn't saved") }

fn refused(message: Str) -> CommandResult {
  CommandResult { exit_code: 1, stderr: "clink: {message}\n" }
}

test "show lists the tones" with scenarios {
  expected = """
    400 samples at 8000 Hz, in 38 bytes: 1.0 ms of silence, 0.5 ms of attack and 1 tone
    pitch Hz  level dB  phase deg  half-life ms
     1000.00      -6.0         90          13.3

    """
  with_tool(() => {
    expect run_command("show bell.clink") == CommandResult { stdout: expected }
  })
}

test "play writes a WAV file of the original length" with scenarios {
  with_tool(() => {
    expect run_command("play bell.clink -o bell.wav") == CommandResult {}
    recording = wav.decode(saved("bell.wav"))
    expect recording.rate == 8000 and recording.samples.size == 400
    expect recording.samples[7..13] == [0, 10, -20, 30, 40, 0]
  })
}

test "play refuses a bad input, and won't write over its input" with scenarios {
  with_tool(() => {
    expect run_command("play notes.txt -o a.wav") == refused("notes.txt: it isn't a .clink file")
    expect run_command("play gone -o a.wav") == refused("gone: no such file or folder")
    expect read_file_bytes("a.wav") is none
    expect run_command("play bell.clink -o ./bell.clink")
      == refused("./bell.clink: it's the file that's being played")
    expect saved("bell.clink") == sound.encode(bell())
  })
}

test "whatever fails, play saves the whole file or none of it" with scenarios {
  with_tool(() => check_all_or_nothing("play bell.clink -o bell.wav"))
}
