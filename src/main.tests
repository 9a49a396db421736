// These tests run the real main on a simulated machine.
import server/scenarios {
  CommandResult, check_all_or_nothing, check_concurrent, main_host, read_file_bytes, run_command,
  write_file,
}
import tasks
import ./attack { Attack }
import ./hits { glass, hiss, recorded, ringing }
import ./plain_wav { wav_file }
import ./tone { Tone }

pub fn bell() -> Sound {
  Sound {
    rate: 8000,
    length: 400,
    silence: 8,
    attack: Attack { step: 10, codes: [1, 130, 3, 4] },
    tones: [Tone { pitch: 1 << 22, phase: 1024, level: 23 * 640, decay: 12288 }],
  }
}

pub fn silence() -> Sound {
  Sound { rate: 2048, length: 41, silence: 41, attack: Attack { step: 1, codes: [] }, tones: [] }
}

pub fn with_tool(scene: fn()) {
  stored = sound.encode(bell())
  tap = wav_file(recorded(ringing(glass(), 300)))
  scrape = wav_file(recorded(hiss(1e6, 0.0, 2000)))
  files: List<(Str, [u8])> = [
    ("bell.clink", stored[..]),
    ("notes.txt", "props".bytes),
    ("glass.wav", tap[..]),
    ("more/Glass.WAV", tap[..]),
    ("more/scrape.wav", scrape[..]),
  ]

  scenarios.run(main, autostart: false, files: files, scene)
}

pub fn saved(name: Str) -> List<u8> { read_file_bytes(name) else panic("{name} wasn't saved") }

pub fn refused(message: Str) -> CommandResult {
  CommandResult { exit_code: 1, stderr: "clink: {message}\n" }
}

pub const silence_reason =
  "it reads as silence, because the channels cancel or the take is too quiet"

const split_takes: [(Str, [u8])] = embed "../test/takes/split/"

fn with_split_takes(scene: fn()) {
  scenarios.run(main, autostart: false, files: split_takes, scene)
}

// A take of one sample, which is quick to pack.
fn click() -> List<u8> { wav_file(recorded([1000.0])) }

const glass_in_three = """
  bytes  tones  match dB  verdict  recording
     52      2      39.3  ok       takes/glass.wav hit 1 at 0.096s
     52      2      30.1  ok       takes/glass.wav hit 2 at 0.291s
     52      2      38.4  ok       takes/glass.wav hit 3 at 0.536s
  3 ok, 0 too noisy, 0 short of bytes, 0 failed

  """
const glass_in_two = """
  bytes  tones  match dB  verdict           recording
     52      2      12.9  NEEDS MORE BYTES  takes/glass.wav hit 1 at 0.096s
     52      2      38.4  ok                takes/glass.wav hit 2 at 0.536s
  1 ok, 0 too noisy, 1 short of bytes, 0 failed

  """

test "--split saves a sound for each hit, as --floor and --gap say" with scenarios {
  shown = """
    500 samples at 2048 Hz, in 52 bytes: 0.5 ms of silence, 4.9 ms of attack and 2 tones
    pitch Hz  level dB  phase deg  half-life ms
      410.00     -27.3        -71          20.6
      297.21     -71.8         36          34.4

    """
  with_split_takes(() => {
    write_file("takes/glass.wav", saved("glass.wav"))
    expect run_command("pack takes/glass.wav --out bank --split --budget 52")
      == CommandResult { stdout: glass_in_three }
    expect run_command("show bank/glass-002.clink") == CommandResult { stdout: shown }
    third = saved("bank/glass-003.clink")
    expect run_command("pack takes/glass.wav --out bank --split --budget 52 --floor 30")
      == CommandResult { stdout: glass_in_two }
    expect run_command("pack takes/glass.wav --out wide --split --budget 52 --gap 200ms")
      == CommandResult { stdout: glass_in_two }

    // The earlier run's second sound is replaced, and its third stays.
    expect saved("bank/glass-002.clink") == third and saved("bank/glass-003.clink") == third
    expect read_file_bytes("bank/glass.clink") is none
  })
}

test "clicks at the edges of the rule" with scenarios {
  expected = """
    bytes  tones  match dB  verdict           recording
       31      0       7.0  NEEDS MORE BYTES  clicks.wav hit 1 at 0.047s
       31      0      12.5  NEEDS MORE BYTES  clicks.wav hit 2 at 0.348s
       31      0       2.2  NEEDS MORE BYTES  clicks.wav hit 3 at 0.689s
       31      0      41.9  ok                clicks.wav hit 4 at 0.931s
    1 ok, 0 too noisy, 3 short of bytes, 0 failed

    """
  with_split_takes(() => {
    expect run_command("pack clicks.wav --out bank --split --budget 36")
      == CommandResult { stdout: expected }
  })
}

test "a piece that can't be saved, or a refused take, costs no other sound" with scenarios {
  expected = """
    bytes  tones  match dB  verdict    recording
       52      2      39.3  ok         glass.wav hit 1 at 0.096s
        -      -         -  FAILED     glass.wav hit 2 at 0.291s
       52      2      38.4  ok         glass.wav hit 3 at 0.536s
        -      -         -  FAILED     notes.wav
       52      2      39.3  ok         mixed.wav hit 1 at 0.000s
       52      2       0.2  TOO NOISY  mixed.wav hit 2 at 0.243s
       52      2      39.1  ok         one.wav hit 1 at 0.018s
        -      -         -  FAILED     silent.wav
        -      -         -  FAILED     cancelled.wav
    4 ok, 1 too noisy, 0 short of bytes, 4 failed

    """
  reasons = """
    clink: bank/glass-002.clink: a file that isn't a packed sound has that name
    clink: notes.wav: it isn't a WAV file
    clink: silent.wav: {no_hit_reason}
    clink: cancelled.wav: {silence_reason}

    """
  names = "glass.wav notes.wav mixed.wav one.wav silent.wav cancelled.wav"
  with_split_takes(() => {
    write_file("notes.wav", "not a recording\n")
    write_file("bank/glass-002.clink", "my notes\n")
    expect run_command("pack {names} --out bank --split --budget 52")
      == CommandResult { exit_code: 1, stdout: expected, stderr: reasons }
    expect saved("bank/glass-002.clink") == "my notes\n".bytes
    for name in ["glass-001", "glass-003", "mixed-001", "mixed-002", "one-001"] {
      expect saved("bank/{name}.clink").size == 52
    }

    expect read_file_bytes("bank/silent-001.clink") is none
    expect read_file_bytes("bank/cancelled-001.clink") is none
  })
}

const no_hit_reason = "there's no hit to split it at, since it has no loud sample"

test "a dead take isn't split, and costs none of its sounds" with scenarios {
  expected = """
    bytes  tones  match dB  verdict  recording
        -      -         -  FAILED   glass.wav
    0 ok, 0 too noisy, 0 short of bytes, 1 failed

    """
  command = "pack glass.wav --out bank --split --budget 52"
  names = ["bank/glass-001.clink", "bank/glass-002.clink", "bank/glass-003.clink"]
  with_split_takes(() => {
    expect run_command(command).exit_code == 0
    earlier = names.map(name => saved(name))
    write_file("glass.wav", wav_file(recorded(List.filled(each(0, 8000), 0.0))))
    expect run_command("{command} {each("", "--prune")}")
      == CommandResult { ..refused("glass.wav: {no_hit_reason}"), stdout: expected }
    expect names.map(name => saved(name)) == earlier
  })
}

test "a take that play has replaced with silence keeps its sounds" with scenarios {
  command = "pack glass.wav --out bank --split --budget 52"
  with_split_takes(() => {
    write_file("bank/rest.clink", sound.encode(silence()))
    expect run_command("play bank/rest.clink --out glass.wav").exit_code == 1
    expect run_command(command).exit_code == 0
    first = saved("bank/glass-001.clink")
    expect run_command("play bank/rest.clink --out glass.wav --replace") == CommandResult {}
    result = run_command("{command} --prune")
    expect result.exit_code == 1 and result.stderr.contains("no hit")
    expect saved("bank/glass-001.clink") == first
  })
}

test "a wrong --floor or --gap is named, and nothing is written" with scenarios {
  (options, name) = each(
    ("--gap 100ms", "--gap"),
    ("--floor 5", "--floor"),
    ("--split --gap 9ms", "--gap"),
    ("--split --gap 9.999ms", "--gap"),
    ("--split --floor 0", "--floor"),
    ("--split --floor 101", "--floor"),
    ("--split --floor 2.5", "--floor"),
  )

  with_split_takes(() => {
    result = run_command("pack one.wav --out bank {options}")
    expect result.exit_code == 2 and result.stdout == "" and result.stderr.contains(name)
    expect read_file_bytes("bank/one.clink") is none
      and read_file_bytes("bank/one-001.clink") is none
  })
}

test "takes that are split clash only if their pieces would, even if one is refused"
    with scenarios {
  with_split_takes(() => {
    write_file("more/ONE.wav", "not a recording")
    expect run_command("pack one.wav more/ONE.wav -o bank --split")
      == refused("one.wav and more/ONE.wav would be saved under the same name")
    expect read_file_bytes("bank/one-001.clink") is none
    write_file("one-001.wav", click())
    expect run_command(
      "pack one.wav one-001.wav -o bank -b 52 --split --floor 100 --gap 10ms"
    ).exit_code == 0
    expect saved("bank/one-001.clink").size == 52 and saved("bank/one-001-001.clink").size == 27
  })
}

test "--prune removes the third sound once a take gives only two" with scenarios {
  command = "pack takes/glass.wav --out bank --split --budget 52"
  with_split_takes(() => {
    write_file("takes/glass.wav", saved("glass.wav"))
    expect run_command("{command} --prune") == CommandResult { stdout: glass_in_three }
    expect run_command("{command} --floor 30") == CommandResult { stdout: glass_in_two }
    unpruned = (saved("bank/glass-001.clink"), saved("bank/glass-002.clink"))
    expect run_command("{command} --floor 30 --prune")
      == CommandResult { stdout: "{glass_in_two}removed glass-003.clink\n" }
    expect (saved("bank/glass-001.clink"), saved("bank/glass-002.clink")) == unpruned
    expect run_command("show bank/glass-003.clink")
      == refused("bank/glass-003.clink: no such file or folder")
  })
}

fn write_sounds(names: [Str]) {
  for name in names { write_file("bank/{name}.clink", sound.encode(bell())) }
}

test "--prune goes by take and then by number, and leaves every other spelling" with scenarios {
  rows = """
    bytes  tones  match dB  verdict  recording
       52      2      39.1  ok       one.wav hit 1 at 0.018s
       52      2      39.3  ok       glass.wav hit 1 at 0.096s
       52      2      30.1  ok       glass.wav hit 2 at 0.291s
       52      2      38.4  ok       glass.wav hit 3 at 0.536s
    4 ok, 0 too noisy, 0 short of bytes, 0 failed

    """
  gone = ["one-002", "glass-005", "glass-999", "glass-1000"]
  kept = [
    "glass", "glass-000", "glass-04", "glass-0004", "Glass-006", "glass-big-004", "pan-004",
    "old/glass-004",
  ]
  command = "pack one.wav glass.wav --out bank --split --budget 52 --prune"
  with_split_takes(() => {
    write_sounds(["one-001"])
    write_sounds(gone)
    write_sounds(kept)
    expect run_command(command)
      == CommandResult { stdout: rows + gone.map(name => "removed {name}.clink\n").join("") }
    for name in gone { expect read_file_bytes("bank/{name}.clink") is none }
    expect run_command(command) == CommandResult { stdout: rows }
    for name in kept { expect saved("bank/{name}.clink") == sound.encode(bell()) }
  })
}

test "--prune needs --split, and nothing is written or removed without it" with scenarios {
  with_split_takes(() => {
    write_sounds(["one-002"])
    result = run_command("pack one.wav --out bank --prune")
    expect result.exit_code == 2 and result.stdout == "" and result.stderr.contains("--prune")
    expect read_file_bytes("bank/one.clink") is none
    expect saved("bank/one-002.clink") == sound.encode(bell())
    expect run_command("pack --help").stdout.contains("--prune")
  })
}

test "--prune leaves the sounds of a take that's refused" with scenarios {
  kept = ["gone-001", "gone-002", "cancelled-001", "cancelled-002"]
  with_split_takes(() => {
    write_sounds(kept)
    write_sounds(["one-002"])
    result = run_command("pack gone.wav cancelled.wav one.wav -o bank -b 52 --split --prune")
    expect result.exit_code == 1 and result.stdout.ends_with("2 failed\nremoved one-002.clink\n")
    for name in kept { expect saved("bank/{name}.clink") == sound.encode(bell()) }
  })
}

test "--prune spares a take with a piece that couldn't be saved, and prunes the others"
    with scenarios {
  expected = """
    bytes  tones  match dB  verdict  recording
       52      2      39.3  ok       glass.wav hit 1 at 0.096s
        -      -         -  FAILED   glass.wav hit 2 at 0.291s
       52      2      38.4  ok       glass.wav hit 3 at 0.536s
       52      2      39.1  ok       one.wav hit 1 at 0.018s
    3 ok, 0 too noisy, 0 short of bytes, 1 failed
    removed one-002.clink

    """
  reason = "bank/glass-002.clink: a file that isn't a packed sound has that name"
  with_split_takes(() => {
    write_file("bank/glass-002.clink", "my notes\n")
    write_sounds(["glass-004", "one-002"])
    expect run_command("pack glass.wav one.wav -o bank -b 52 --split --prune")
      == CommandResult { ..refused(reason), stdout: expected }
    expect saved("bank/glass-003.clink").size == 52
    expect saved("bank/glass-004.clink") == sound.encode(bell())
  })
}

test "--prune removes nothing when there's no room to save" with scenarios {
  earlier = ["glass-001", "glass-002", "glass-003", "glass-004", "glass-005"]
  with_split_takes(() => {
    write_sounds(earlier)
    main_host().edit_disk(disk => { disk.free_bytes = 0 })
    result = run_command("pack glass.wav -o bank -b 52 --split --prune")
    expect result.exit_code == 1 and result.stdout.ends_with("3 failed\n")
    for name in earlier { expect saved("bank/{name}.clink") == sound.encode(bell()) }
  })
}

test "whichever change to the disk fails, a leftover only goes if every new sound is there"
    with scenarios {
  command = "pack glass.wav -b 52 -a 1s --split --prune -o"
  new = ["glass-001", "glass-002", "glass-003"]
  with_split_takes(() => {
    expect run_command("{command} usual").exit_code == 0
    write_sounds(["glass-001", "glass-002", "glass-003", "glass-004"])
    passed = each(0..24)
    main_host().edit_disk(disk => { disk.failing_changes = [passed] })
    _ = run_command("{command} bank")
    if read_file_bytes("bank/glass-004.clink") is none {
      for name in new {
        expect saved("bank/{name}.clink") == saved("usual/{name}.clink")
      }
    }
  })
}

test "--prune leaves a recording that has a leftover's name" with scenarios {
  with_split_takes(() => {
    write_file("bank/one-002.clink", saved("one.wav"))
    write_sounds(["one-003"])
    result = run_command("pack one.wav bank/one-002.clink -o bank -b 52 --split --prune")
    expect result.exit_code == 1 and result.stdout.ends_with("0 failed\nremoved one-003.clink\n")
    expect result.stderr
      == "clink: bank/one-002.clink: it isn't a packed sound, so it wasn't removed\n"
    expect saved("bank/one-002.clink") == saved("one.wav")
  })
}

test "--prune reports a file that it's denied, and removes the others" with scenarios {
  with_split_takes(() => {
    write_sounds(["one-002", "one-003"])
    main_host().edit_disk(disk => disk.denied.push("bank/one-002.clink"))
    result = run_command("pack one.wav -o bank -b 52 --split --prune")
    expect result.exit_code == 1 and result.stdout.ends_with("0 failed\nremoved one-003.clink\n")
    expect result.stderr == "clink: bank/one-002.clink: access is denied\n"
  })
}

test "two takes that are pruned in one folder act as if one ran after the other" with scenarios {
  with_split_takes(() => {
    write_file("click.wav", click())
    write_sounds(["one-002", "click-002"])
    check_concurrent(
      "pack click.wav -o bank --split --prune",
      "pack one.wav -o bank -b 52 --split --prune",
    )
  })
}

test "two runs that prune one take list every leftover between them" with scenarios {
  gone = ["click-002", "click-003"]
  with_split_takes(() => {
    write_file("click.wav", click())
    write_sounds(gone)
    results = simulate(only: [:slow], () => {
      tasks.map([1, 2], 2, _ => run_command("pack click.wav -o bank --split --prune"))
    })

    expect results.all(result => result.exit_code == 0) and saved("bank/click-001.clink").size == 27
    for name in gone {
      expect read_file_bytes("bank/{name}.clink") is none
      expect results.any(result => result.stdout.contains("removed {name}.clink\n"))
    }
  })
}

pub const click_wav: [u8] = embed "../test/takes/click.wav"

test "--prune removes a sound and an empty file, and leaves notes" with scenarios {
  expected = """
    bytes  tones  match dB  verdict  recording
       43      0      39.4  ok       click.wav hit 1 at 0.001s
    1 ok, 0 too noisy, 0 short of bytes, 0 failed
    removed click-003.clink
    removed click-004.clink

    """
  reason = "bank/click-002.clink: it isn't a packed sound, so it wasn't removed"
  with_split_takes(() => {
    write_file("click.wav", click_wav)
    write_file("bank/click-002.clink", "my notes\n")
    write_file("bank/click-003.clink", sound.encode(silence()))
    write_file("bank/click-004.clink", "")
    expect run_command("pack click.wav --out bank --split --prune")
      == CommandResult { ..refused(reason), stdout: expected }
    expect saved("bank/click-002.clink") == "my notes\n".bytes
  })
}
