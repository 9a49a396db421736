// These pack each take whole. pack_split.tests and pack_prune.tests have those two options.
import server/scenarios {
  CommandResult, check_all_or_nothing, check_concurrent, read_file_bytes, run_command, write_file,
}
import ../main { click_wav, refused, saved, silence_reason, with_tool }
import ../wav

const pan_wav: [u8] = embed "../../test/takes/pan.wav"
const hiss_wav: [u8] = embed "../../test/takes/hiss.wav"
const tap_wav: [u8] = embed "../../test/takes/tap.wav"
const flipped_wav: [u8] = embed "../../test/takes/flipped.wav"
const faint_wav: [u8] = embed "../../test/takes/faint.wav"
const silent_wav: [u8] = embed "../../test/takes/silent.wav"

test "pack saves each sound, and flags the noisy one" with scenarios {
  expected = """
    bytes  tones  match dB  verdict    recording
       58      3      41.9  ok         glass.wav
       58      3       0.1  TOO NOISY  more/scrape.wav
    1 ok, 1 too noisy, 0 short of bytes, 0 failed

    """
  with_tool(() => {
    expect run_command("pack glass.wav more/scrape.wav -o bank -b 58 -a 1ms")
      == CommandResult { stdout: expected }
    expect saved("bank/glass.clink").size == 58 and saved("bank/scrape.clink").size == 58
    expect run_command("play bank/glass.clink -o back.wav") == CommandResult {}
    expect wav.decode(saved("back.wav")).samples.size == 300
  })
}

test "a pan of many weak tones needs more bytes, and is ok with them" with scenarios {
  short = """
    bytes  tones  match dB  verdict           recording
      125      6       1.9  NEEDS MORE BYTES  pan.wav
    0 ok, 0 too noisy, 1 short of bytes, 0 failed

    """
  enough = """
    bytes  tones  match dB  verdict  recording
     2044    242      44.3  ok       pan.wav
    1 ok, 0 too noisy, 0 short of bytes, 0 failed

    """
  with_tool(() => {
    write_file("pan.wav", pan_wav)
    expect run_command("pack pan.wav --out bank --budget 128") == CommandResult { stdout: short }
    expect saved("bank/pan.clink").size == 125
    expect run_command("pack pan.wav --out bank --budget 2048") == CommandResult { stdout: enough }
  })
}

test "hiss is too noisy, unless the trial budget can hold it" with scenarios {
  noisy = """
    bytes  tones  match dB  verdict    recording
       26      0       0.0  TOO NOISY  hiss.wav
    0 ok, 1 too noisy, 0 short of bytes, 0 failed

    """
  short = """
    bytes  tones  match dB  verdict           recording
     2044    242       7.5  NEEDS MORE BYTES  hiss.wav
    0 ok, 0 too noisy, 1 short of bytes, 0 failed

    """
  with_tool(() => {
    write_file("hiss.wav", hiss_wav)
    expect run_command("pack hiss.wav --out bank --budget 26") == CommandResult { stdout: noisy }
    expect run_command("pack hiss.wav --out bank --budget 2048") == CommandResult { stdout: short }
  })
}

test "a wrong option is refused" with scenarios {
  options = each("-o bank -b 25", "-o bank -a -1ms", "-b 100")
  with_tool(() => {
    expect run_command("pack glass.wav {options}").exit_code == 2
  })
}

test "a bad recording is reported, and the others are still packed" with scenarios {
  with_tool(() => {
    result = run_command("pack notes.txt gone.wav glass.wav -o bank -b 66 -a 1ms")
    expect result.exit_code == 1
    expect result.stderr
      == "clink: notes.txt: it isn't a WAV file\nclink: gone.wav: no such file or folder\n"
    expect result.stdout.ends_with("1 ok, 0 too noisy, 0 short of bytes, 2 failed\n")
    expect saved("bank/glass.clink").size == 66 and read_file_bytes("bank/gone.clink") is none
  })
}

test "a take whose header was never filled in isn't packed as an empty sound" with scenarios {
  with_tool(() => {
    expect run_command("pack glass.wav -o bank -b 66 -a 1ms").exit_code == 0
    var unfinished = saved("glass.wav")
    unfinished.store_le32(4, 36)
    unfinished.store_le32(40, 0)
    write_file("glass.wav", unfinished)
    result = run_command("pack glass.wav -o bank -b 66 -a 1ms")
    expect result.exit_code == 1 and saved("bank/glass.clink").size == 66
    expect result.stderr
      == "clink: glass.wav: its header counts no samples, as if the file was never finished\n"
  })
}

test "a take is packed between one that's cut short and one that's unfinished" with scenarios {
  rows = """
    bytes  tones  match dB  verdict  recording
        -      -         -  FAILED   cut.wav
       34      0      39.4  ok       click.wav
        -      -         -  FAILED   unfinished.wav
    1 ok, 0 too noisy, 0 short of bytes, 2 failed

    """
  shown = """
    32 samples at 8192 Hz, in 34 bytes: 2.3 ms of silence, 1.0 ms of attack and 0 tones
    pitch Hz  level dB  phase deg  half-life ms

    """
  with_tool(() => {
    write_file("cut.wav", click_wav[..click_wav.size - 2])
    write_file("click.wav", click_wav)
    write_file("unfinished.wav", concat([click_wav[..40], u32(0).le_bytes(), click_wav[44..]]))
    result = run_command("pack cut.wav click.wav unfinished.wav --out bank --attack 1ms")
    expect result.exit_code == 1 and result.stdout == rows
    expect result.stderr.contains("cut short") and result.stderr.contains("never finished")
    expect run_command("show bank/click.clink") == CommandResult { stdout: shown }
  })
}

test "a take whose channels cancel is refused, and the earlier sound stays" with scenarios {
  packed = """
    bytes  tones  match dB  verdict  recording
       42      1      43.1  ok       good/tap.wav
    1 ok, 0 too noisy, 0 short of bytes, 0 failed

    """
  failed = """
    bytes  tones  match dB  verdict  recording
        -      -         -  FAILED   flipped/tap.wav
    0 ok, 0 too noisy, 0 short of bytes, 1 failed

    """
  shown = """
    256 samples at 16384 Hz, in 42 bytes: 0.0 ms of silence, 0.5 ms of attack and 1 tone
    pitch Hz  level dB  phase deg  half-life ms
     1500.04     -13.9        174           4.2

    """
  with_tool(() => {
    write_file("good/tap.wav", tap_wav)
    write_file("flipped/tap.wav", flipped_wav)
    expect run_command("pack good/tap.wav --out bank --budget 42")
      == CommandResult { stdout: packed }
    expect run_command("pack flipped/tap.wav --out bank --budget 42")
      == CommandResult { ..refused("flipped/tap.wav: {silence_reason}"), stdout: failed }
    expect run_command("show bank/tap.clink") == CommandResult { stdout: shown }
  })
}

test "a take that's too quiet to read is refused, but real silence is ok" with scenarios {
  expected = """
    bytes  tones  match dB  verdict  recording
        -      -         -  FAILED   faint.wav
       26      0     exact  ok       silent.wav
    1 ok, 0 too noisy, 0 short of bytes, 1 failed

    """
  with_tool(() => {
    write_file("faint.wav", faint_wav)
    write_file("silent.wav", silent_wav)
    expect run_command("pack faint.wav silent.wav --out bank")
      == CommandResult { ..refused("faint.wav: {silence_reason}"), stdout: expected }
    expect read_file_bytes("bank/faint.clink") is none and saved("bank/silent.clink").size == 26
  })
}

test "one sound never replaces another of the same batch" with scenarios {
  with_tool(() => {
    expect run_command("pack glass.wav more/Glass.WAV -o bank")
      == refused("glass.wav and more/Glass.WAV would be saved under the same name")
    expect read_file_bytes("bank/glass.clink") is none
  })
}

test "names clash whatever their case, and then not even the folder is made" with scenarios {
  with_tool(() => {
    write_file("click.wav", click_wav)
    write_file("more/CLICK.WAV", click_wav)
    expect run_command("pack click.wav more/CLICK.WAV --out bank")
      == refused("click.wav and more/CLICK.WAV would be saved under the same name")
    expect run_command("show bank") == refused("bank: no such file or folder")
  })
}

test "a recording that has another's .clink name isn't saved over" with scenarios {
  with_tool(() => {
    recording = saved("more/scrape.wav")
    write_file("glass.clink", recording)
    result = run_command("pack glass.wav glass.clink -o . -b 66 -a 1ms")
    expect saved("glass.clink") == recording and saved("glass.clink.clink").size == 66
    expect result.exit_code == 1
    expect result.stderr == "clink: ./glass.clink: a file that isn't a packed sound has that name\n"
  })
}

// The long attack is cut to fit these budgets, and saves a search at the trial budget.
test "whatever fails, pack saves a whole sound or none" with scenarios {
  with_tool(() => check_all_or_nothing("pack glass.wav -o . -b 40 -a 1s"))
}

test "two packs into one folder act as if one ran after the other" with scenarios {
  with_tool(
    () => check_concurrent(
      "pack glass.wav -o bank -b 40 -a 1s",
      "pack glass.wav -o bank -b 30 -a 1s",
    )
  )
}
