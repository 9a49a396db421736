import server/scenarios {
  CommandResult, check_concurrent, main_host, read_file_bytes, run_command, write_file,
}
import tasks
import ../main {
  bell, click, click_wav, glass_in_three, glass_in_two, refused, saved, silence, with_split_takes,
}
import ../sound

fn write_sounds(names: [Str]) {
  for name in names { write_file("bank/{name}.clink", sound.encode(bell())) }
}

test "--prune removes the third sound once a take gives only two" with scenarios {
  command = "pack takes/glass.wav --out bank --split --budget 52"
  with_split_takes(() => {
    write_file("takes/glass.wav", saved("glass.wav"))
    expect run_command("{command} --prune") == CommandResult { stdout: glass_in_three }
    expect run_command("{command} --floor 30") == CommandResult { stdout: glass_in_two }
    unpruned = (saved("bank/glass-001.clink"), saved("bank/glass-002.clink"))
    expect run_command("{command} --floor 30 --prune")
      == CommandResult { stdout: "{glass_in_two}removed glass-003.clink\n" }
    expect (saved("bank/glass-001.clink"), saved("bank/glass-002.clink")) == unpruned
    expect run_command("show bank/glass-003.clink")
      == refused("bank/glass-003.clink: no such file or folder")
  })
}

test "--prune goes by take and then by number, and leaves every other spelling" with scenarios {
  rows = """
    bytes  tones  match dB  verdict  recording
       52      2      39.1  ok       one.wav hit 1 at 0.018s
       52      2      39.3  ok       glass.wav hit 1 at 0.096s
       52      2      30.1  ok       glass.wav hit 2 at 0.291s
       52      2      38.4  ok       glass.wav hit 3 at 0.536s
    4 ok, 0 too noisy, 0 short of bytes, 0 failed

    """
  gone = ["one-002", "glass-005", "glass-999", "glass-1000"]
  kept = [
    "glass", "glass-000", "glass-04", "glass-0004", "Glass-006", "glass-big-004", "pan-004",
    "old/glass-004",
  ]
  command = "pack one.wav glass.wav --out bank --split --budget 52 --prune"
  with_split_takes(() => {
    write_sounds(["one-001"])
    write_sounds(gone)
    write_sounds(kept)
    expect run_command(command)
      == CommandResult { stdout: rows + gone.map(name => "removed {name}.clink\n").join("") }
    for name in gone { expect read_file_bytes("bank/{name}.clink") is none }
    expect run_command(command) == CommandResult { stdout: rows }
    for name in kept { expect saved("bank/{name}.clink") == sound.encode(bell()) }
  })
}

test "--prune needs --split, and nothing is written or removed without it" with scenarios {
  with_split_takes(() => {
    write_sounds(["one-002"])
    result = run_command("pack one.wav --out bank --prune")
    expect result.exit_code == 2 and result.stdout == "" and result.stderr.contains("--prune")
    expect read_file_bytes("bank/one.clink") is none
    expect saved("bank/one-002.clink") == sound.encode(bell())
    expect run_command("pack --help").stdout.contains("--prune")
  })
}

test "--prune leaves the sounds of a take that's refused" with scenarios {
  kept = ["gone-001", "gone-002", "cancelled-001", "cancelled-002"]
  with_split_takes(() => {
    write_sounds(kept)
    write_sounds(["one-002"])
    result = run_command("pack gone.wav cancelled.wav one.wav -o bank -b 52 --split --prune")
    expect result.exit_code == 1 and result.stdout.ends_with("2 failed\nremoved one-002.clink\n")
    for name in kept { expect saved("bank/{name}.clink") == sound.encode(bell()) }
  })
}

test "--prune spares a take with a piece that couldn't be saved, and prunes the others"
    with scenarios {
  expected = """
    bytes  tones  match dB  verdict  recording
       52      2      39.3  ok       glass.wav hit 1 at 0.096s
        -      -         -  FAILED   glass.wav hit 2 at 0.291s
       52      2      38.4  ok       glass.wav hit 3 at 0.536s
       52      2      39.1  ok       one.wav hit 1 at 0.018s
    3 ok, 0 too noisy, 0 short of bytes, 1 failed
    removed one-002.clink

    """
  reason = "bank/glass-002.clink: a file that isn't a packed sound has that name"
  with_split_takes(() => {
    write_file("bank/glass-002.clink", "my notes\n")
    write_sounds(["glass-004", "one-002"])
    expect run_command("pack glass.wav one.wav -o bank -b 52 --split --prune")
      == CommandResult { ..refused(reason), stdout: expected }
    expect saved("bank/glass-003.clink").size == 52
    expect saved("bank/glass-004.clink") == sound.encode(bell())
  })
}

test "--prune removes nothing when there's no room to save" with scenarios {
  earlier = ["glass-001", "glass-002", "glass-003", "glass-004", "glass-005"]
  with_split_takes(() => {
    write_sounds(earlier)
    main_host().edit_disk(disk => { disk.free_bytes = 0 })
    result = run_command("pack glass.wav -o bank -b 52 --split --prune")
    expect result.exit_code == 1 and result.stdout.ends_with("3 failed\n")
    for name in earlier { expect saved("bank/{name}.clink") == sound.encode(bell()) }
  })
}

test "whichever change to the disk fails, a leftover only goes if every new sound is there"
    with scenarios {
  command = "pack glass.wav -b 52 -a 1s --split --prune -o"
  new = ["glass-001", "glass-002", "glass-003"]
  with_split_takes(() => {
    expect run_command("{command} usual").exit_code == 0
    write_sounds(["glass-001", "glass-002", "glass-003", "glass-004"])
    passed = each(0..24)
    main_host().edit_disk(disk => { disk.failing_changes = [passed] })
    _ = run_command("{command} bank")
    if read_file_bytes("bank/glass-004.clink") is none {
      for name in new {
        expect saved("bank/{name}.clink") == saved("usual/{name}.clink")
      }
    }
  })
}

test "--prune leaves a recording that has a leftover's name" with scenarios {
  with_split_takes(() => {
    write_file("bank/one-002.clink", saved("one.wav"))
    write_sounds(["one-003"])
    result = run_command("pack one.wav bank/one-002.clink -o bank -b 52 --split --prune")
    expect result.exit_code == 1 and result.stdout.ends_with("0 failed\nremoved one-003.clink\n")
    expect result.stderr
      == "clink: bank/one-002.clink: it isn't a packed sound, so it wasn't removed\n"
    expect saved("bank/one-002.clink") == saved("one.wav")
  })
}

test "--prune removes a sound and an empty file, and leaves notes" with scenarios {
  expected = """
    bytes  tones  match dB  verdict  recording
       43      0      39.4  ok       click.wav hit 1 at 0.001s
    1 ok, 0 too noisy, 0 short of bytes, 0 failed
    removed click-003.clink
    removed click-004.clink

    """
  reason = "bank/click-002.clink: it isn't a packed sound, so it wasn't removed"
  with_split_takes(() => {
    write_file("click.wav", click_wav)
    write_file("bank/click-002.clink", "my notes\n")
    write_file("bank/click-003.clink", sound.encode(silence()))
    write_file("bank/click-004.clink", "")
    expect run_command("pack click.wav --out bank --split --prune")
      == CommandResult { ..refused(reason), stdout: expected }
    expect saved("bank/click-002.clink") == "my notes\n".bytes
  })
}

test "--prune reports a file that it's denied, and removes the others" with scenarios {
  with_split_takes(() => {
    write_sounds(["one-002", "one-003"])
    main_host().edit_disk(disk => disk.denied.push("bank/one-002.clink"))
    result = run_command("pack one.wav -o bank -b 52 --split --prune")
    expect result.exit_code == 1 and result.stdout.ends_with("0 failed\nremoved one-003.clink\n")
    expect result.stderr == "clink: bank/one-002.clink: access is denied\n"
  })
}

test "two takes that are pruned in one folder act as if one ran after the other" with scenarios {
  with_split_takes(() => {
    write_file("click.wav", click())
    write_sounds(["one-002", "click-002"])
    check_concurrent(
      "pack click.wav -o bank --split --prune",
      "pack one.wav -o bank -b 52 --split --prune",
    )
  })
}

test "two runs that prune one take list every leftover between them" with scenarios {
  gone = ["click-002", "click-003"]
  with_split_takes(() => {
    write_file("click.wav", click())
    write_sounds(gone)
    results = simulate(only: [:slow], () => {
      tasks.map([1, 2], 2, _ => run_command("pack click.wav -o bank --split --prune"))
    })

    expect results.all(result => result.exit_code == 0) and saved("bank/click-001.clink").size == 27
    for name in gone {
      expect read_file_bytes("bank/{name}.clink") is none
      expect results.any(result => result.stdout.contains("removed {name}.clink\n"))
    }
  })
}
