import server/scenarios { CommandResult, read_file_bytes, run_command, write_file }
import ../hits { recorded }
import ../main {
  click, glass_in_three, glass_in_two, refused, saved, silence, silence_reason, with_split_takes,
}
import ../plain_wav { wav_file }
import ../sound

const no_hit_reason = "there's no hit to split it at, since it has no loud sample"

test "--split saves a sound for each hit, as --floor and --gap say" with scenarios {
  shown = """
    500 samples at 2048 Hz, in 52 bytes: 0.5 ms of silence, 4.9 ms of attack and 2 tones
    pitch Hz  level dB  phase deg  half-life ms
      410.00     -27.3        -71          20.6
      297.21     -71.8         36          34.4

    """
  with_split_takes(() => {
    write_file("takes/glass.wav", saved("glass.wav"))
    expect run_command("pack takes/glass.wav --out bank --split --budget 52")
      == CommandResult { stdout: glass_in_three }
    expect run_command("show bank/glass-002.clink") == CommandResult { stdout: shown }
    third = saved("bank/glass-003.clink")
    expect run_command("pack takes/glass.wav --out bank --split --budget 52 --floor 30")
      == CommandResult { stdout: glass_in_two }
    expect run_command("pack takes/glass.wav --out wide --split --budget 52 --gap 200ms")
      == CommandResult { stdout: glass_in_two }

    // The earlier run's second sound is replaced, and its third stays.
    expect saved("bank/glass-002.clink") == third and saved("bank/glass-003.clink") == third
    expect read_file_bytes("bank/glass.clink") is none
  })
}

test "clicks at the edges of the rule" with scenarios {
  expected = """
    bytes  tones  match dB  verdict           recording
       31      0       7.0  NEEDS MORE BYTES  clicks.wav hit 1 at 0.047s
       31      0      12.5  NEEDS MORE BYTES  clicks.wav hit 2 at 0.348s
       31      0       2.2  NEEDS MORE BYTES  clicks.wav hit 3 at 0.689s
       31      0      41.9  ok                clicks.wav hit 4 at 0.931s
    1 ok, 0 too noisy, 3 short of bytes, 0 failed

    """
  with_split_takes(() => {
    expect run_command("pack clicks.wav --out bank --split --budget 36")
      == CommandResult { stdout: expected }
  })
}

test "a wrong --floor or --gap is named, and nothing is written" with scenarios {
  (options, name) = each(
    ("--gap 100ms", "--gap"),
    ("--floor 5", "--floor"),
    ("--split --gap 9ms", "--gap"),
    ("--split --gap 9.999ms", "--gap"),
    ("--split --floor 0", "--floor"),
    ("--split --floor 101", "--floor"),
    ("--split --floor 2.5", "--floor"),
  )

  with_split_takes(() => {
    result = run_command("pack one.wav --out bank {options}")
    expect result.exit_code == 2 and result.stdout == "" and result.stderr.contains(name)
    expect read_file_bytes("bank/one.clink") is none
      and read_file_bytes("bank/one-001.clink") is none
  })
}

test "a piece that can't be saved, or a refused take, costs no other sound" with scenarios {
  expected = """
    bytes  tones  match dB  verdict    recording
       52      2      39.3  ok         glass.wav hit 1 at 0.096s
        -      -         -  FAILED     glass.wav hit 2 at 0.291s
       52      2      38.4  ok         glass.wav hit 3 at 0.536s
        -      -         -  FAILED     notes.wav
       52      2      39.3  ok         mixed.wav hit 1 at 0.000s
       52      2       0.2  TOO NOISY  mixed.wav hit 2 at 0.243s
       52      2      39.1  ok         one.wav hit 1 at 0.018s
        -      -         -  FAILED     silent.wav
        -      -         -  FAILED     cancelled.wav
    4 ok, 1 too noisy, 0 short of bytes, 4 failed

    """
  reasons = """
    clink: bank/glass-002.clink: a file that isn't a packed sound has that name
    clink: notes.wav: it isn't a WAV file
    clink: silent.wav: {no_hit_reason}
    clink: cancelled.wav: {silence_reason}

    """
  names = "glass.wav notes.wav mixed.wav one.wav silent.wav cancelled.wav"
  with_split_takes(() => {
    write_file("notes.wav", "not a recording\n")
    write_file("bank/glass-002.clink", "my notes\n")
    expect run_command("pack {names} --out bank --split --budget 52")
      == CommandResult { exit_code: 1, stdout: expected, stderr: reasons }
    expect saved("bank/glass-002.clink") == "my notes\n".bytes
    for name in ["glass-001", "glass-003", "mixed-001", "mixed-002", "one-001"] {
      expect saved("bank/{name}.clink").size == 52
    }

    expect read_file_bytes("bank/silent-001.clink") is none
    expect read_file_bytes("bank/cancelled-001.clink") is none
  })
}

test "a dead take isn't split, and costs none of its sounds" with scenarios {
  expected = """
    bytes  tones  match dB  verdict  recording
        -      -         -  FAILED   glass.wav
    0 ok, 0 too noisy, 0 short of bytes, 1 failed

    """
  command = "pack glass.wav --out bank --split --budget 52"
  names = ["bank/glass-001.clink", "bank/glass-002.clink", "bank/glass-003.clink"]
  with_split_takes(() => {
    expect run_command(command).exit_code == 0
    earlier = names.map(name => saved(name))
    write_file("glass.wav", wav_file(recorded(List.filled(each(0, 8000), 0.0))))
    expect run_command("{command} {each("", "--prune")}")
      == CommandResult { ..refused("glass.wav: {no_hit_reason}"), stdout: expected }
    expect names.map(name => saved(name)) == earlier
  })
}

test "a take that play has replaced with silence keeps its sounds" with scenarios {
  command = "pack glass.wav --out bank --split --budget 52"
  with_split_takes(() => {
    write_file("bank/rest.clink", sound.encode(silence()))
    expect run_command("play bank/rest.clink --out glass.wav").exit_code == 1
    expect run_command(command).exit_code == 0
    first = saved("bank/glass-001.clink")
    expect run_command("play bank/rest.clink --out glass.wav --replace") == CommandResult {}
    result = run_command("{command} --prune")
    expect result.exit_code == 1 and result.stderr.contains("no hit")
    expect saved("bank/glass-001.clink") == first
  })
}

test "takes that are split clash only if their pieces would, even if one is refused"
    with scenarios {
  with_split_takes(() => {
    write_file("more/ONE.wav", "not a recording")
    expect run_command("pack one.wav more/ONE.wav -o bank --split")
      == refused("one.wav and more/ONE.wav would be saved under the same name")
    expect read_file_bytes("bank/one-001.clink") is none
    write_file("one-001.wav", click())
    expect run_command(
      "pack one.wav one-001.wav -o bank -b 52 --split --floor 100 --gap 10ms"
    ).exit_code == 0
    expect saved("bank/one-001.clink").size == 52 and saved("bank/one-001-001.clink").size == 27
  })
}
