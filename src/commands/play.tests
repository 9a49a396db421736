import file_details
import server/scenarios {
  CommandResult, check_all_or_nothing, main_host, read_file_bytes, run_command, write_file,
}
import ../main { bell, refused, saved, silence, with_tool }
import ../sound
import ../wav

fn write_link(name: Path, target: Path) {
  main_host().edit_disk(disk => {
    with Fs, Disk, FileInfo, FileControl = edit disk { file_details.make_symlink(target, name) }
  })
}

test "play writes a WAV file of the original length" with scenarios {
  with_tool(() => {
    expect run_command("play bell.clink -o bell.wav") == CommandResult {}
    recording = wav.decode(saved("bell.wav"))
    expect recording.rate == 8000 and recording.samples.size == 400
    expect recording.samples[7..13] == [0, 10, -20, 30, 40, 0]
  })
}

test "play retunes by semitones" with scenarios {
  with_tool(() => {
    for (semitones, length) in [("12", 200), ("-12", 800), ("0.5", 389), ("-0", 400)] {
      expect run_command("play bell.clink -s {semitones} -o {length}.wav") == CommandResult {}
      expect wav.decode(saved("{length}.wav")).samples.size == length
    }

    expect run_command("play bell.clink -s 121").exit_code == 2
  })
}

test "silence that's tuned down into an empty file is longer, and still silent" with scenarios {
  rows = """
    bytes  tones  match dB  verdict  recording
       26      0     exact  ok       lower.wav
    1 ok, 0 too noisy, 0 short of bytes, 0 failed

    """
  shown = """
    51 samples at 2048 Hz, in 26 bytes: 24.9 ms of silence, 0.0 ms of attack and 0 tones
    pitch Hz  level dB  phase deg  half-life ms

    """
  with_tool(() => {
    write_file("rest.clink", sound.encode(silence()))
    write_file("lower.wav", "")
    expect run_command("play rest.clink --semitones -3.5 --out lower.wav") == CommandResult {}
    expect run_command("pack lower.wav --out bank") == CommandResult { stdout: rows }
    expect run_command("show bank/lower.clink") == CommandResult { stdout: shown }
  })
}

test "play refuses a bad input, and won't write over its input" with scenarios {
  with_tool(() => {
    expect run_command("play notes.txt -o a.wav") == refused("notes.txt: it isn't a .clink file")
    expect run_command("play gone -o a.wav") == refused("gone: no such file or folder")
    expect read_file_bytes("a.wav") is none
    expect run_command("play bell.clink -o ./bell.clink {each("", "--replace")}")
      == refused("./bell.clink: it's the file that's being played")
    expect saved("bell.clink") == sound.encode(bell())
  })
}

test "play won't print a WAV file to a terminal" with scenarios {
  with_tool(() => {
    result = run_command("play bell.clink", has_terminal: true)
    expect result.exit_code == 1 and not result.stdout.contains("RIFF")
  })
}

test "play won't write over a recording" with scenarios {
  with_tool(() => {
    recording = saved("glass.wav")
    expect run_command("play bell.clink --out glass.wav")
      == refused("glass.wav: it isn't empty, so add --replace to write over it")
    expect saved("glass.wav") == recording
  })
}

test "unasked, play changes no file that had anything in it, by any name" (rest: List<u8>)
    with scenarios {
  had = concat([each("", "RIFF", "CLK1"), rest])
  out = each("more/had", "near", "far")
  with_tool(() => {
    write_file("more/had", had)
    write_link("near", "more/had")
    write_link("far", "near")
    result = run_command("play bell.clink --out {out}")
    if had.is_empty() {
      expect result == CommandResult {} and wav.decode(saved("more/had")).samples.size == 400
    } else {
      expect saved("more/had") == had
      expect result == refused("{out}: it isn't empty, so add --replace to write over it")
    }
  })
}

test "--replace writes over a file, or what a link leads to" with scenarios {
  with_tool(() => {
    write_link("near", "glass.wav")
    expect run_command("play bell.clink -o {each("glass.wav", "near")} --replace")
      == CommandResult {}
    expect wav.decode(saved("glass.wav")).samples.size == 400
  })
}

test "--replace needs --out" with scenarios {
  with_tool(() => {
    result = run_command("play bell.clink --replace")
    expect result.exit_code == 2 and result.stdout == "" and result.stderr.contains("--replace")
    expect run_command("play --help").stdout.contains("--replace")
  })
}

test "whatever fails, play saves the whole file or none of it" with scenarios {
  with_tool(
    () => check_all_or_nothing("play bell.clink -o {each("bell.wav", "glass.wav --replace")}")
  )
}
