import sim
import system { FakeDisk, FakeEnv }
import ./hits { Ring, glass, hiss, recorded, ringing }
import ./plain_playback { wav_file }

data Names { files: List<cli.File> }

Names is cli.Cli { files as "WAV" }

const take_count = 5

fn disk_with_takes() -> FakeDisk {
  var disk = FakeDisk.new()
  for i in 0..take_count {
    disk.files["{i}.wav"] = wav_file(recorded(ringing(glass(), 40 + i)))
  }

  disk
}

with Fs, Disk, FileInfo, FileControl = disk_with_takes()
with Env = FakeEnv { arguments: List.filled_by(take_count, i => "{i}.wav"), trusts_arguments: true }

fn pack_into(folder: Path) -> List<Entry> { pack_all(cli.given<Names>().files, folder, 40, 1ms) }

fn expect_same_as_usual(entries: [Entry]) {
  expect entries == pack_into("usual") and entries.all(entry => entry.outcome is :packed(_))
  for i in 0..take_count {
    expect io.read("bank/{i}.clink") == io.read("usual/{i}.clink")
  }
}

test "sounds that couldn't be saved for lack of open files are saved afterward" {
  for _ in 0..each(1, take_count) { Disk.draft.answer_next(:failed(:too_many)) }
  expect_same_as_usual(pack_into("bank"))
}

test "so are recordings that couldn't be read" {
  // Each is looked at for its length, and then read in pieces or else whole.
  for _ in 0..2 * take_count { FileInfo.stat.answer_next(:failed(:too_many)) }
  for _ in 0..take_count { Fs.read.answer_next(:failed(:too_many)) }
  expect_same_as_usual(pack_into("bank"))
}

test "a sound that can't be saved even alone is reported, and the others are saved" {
  for _ in 0..=take_count { Disk.draft.answer_next(:failed(:too_many)) }
  entries = pack_into("bank")
  expect entries[0].outcome == :failed("bank/0.clink: too many files are open")
  expect entries[1..] == pack_into("usual")[1..]
}

test "any other failure to save costs only that sound" {
  io.make_folders("bank/2.clink")
  entries = pack_into("bank")
  expect entries.map(entry => entry.outcome is :packed(_)) == [true, true, false, true, true]
}

// What has a sound's name before it's saved.
type Occupant = earlier_sound | empty_file | recording | other_format(List<u8>)

test "a sound replaces an earlier one or an empty file, and nothing else" (
  occupant: Occupant,
  is_in_batch: Bool,
) {
  _ = pack_all(cli.given<Names>().files, "usual", 30, 0s)
  had: List<u8> = match occupant {
    :earlier_sound => io.read("usual/0.clink")
    :empty_file => []
    :recording => io.read("0.wav")
    :other_format(rest) => concat(["FORM", rest])
  }

  Fs.files["bank/2.clink"] = had
  if is_in_batch { Env.arguments.push("bank/2.clink") }
  entries = pack_all(cli.given<Names>().files, "bank", 30, 0s)
  is_replaced = occupant is :earlier_sound | :empty_file
  expect io.read("bank/2.clink") == if is_replaced { io.read("usual/2.clink") } else { had }
  for i in 0..take_count {
    expect (entries[i].outcome is :packed(_)) == (i != 2 or is_replaced)
  }
}

type RingCount = Int where 0 <= it <= 30

test "more bytes are asked for exactly when the trial budget makes the sound ok" (
  ring_count: RingCount,
) {
  // Hiss fits in more bytes if it's short, or if the attack can take it in.
  length = sim.one_of([200, 700])
  noise = hiss(sim.one_of([0.0, 3e4, 1e6]), 0.0, length)
  rings = List.filled_by(ring_count, k => Ring { level: 2e5, pitch: 0.1 * F64(k + 1), fade: 0.004 })
  levels = ringing(rings, length)
  Fs.files["0.wav"] = wav_file(recorded(List.filled_by(length, n => levels[n] + noise[n])))

  (budget, attack) = (sim.one_of([26, 42, 130, 1100]), sim.one_of([0s, 1ms, 1s]))
  verdict = verdict_at(budget, attack)
  if verdict != :fine {
    is_rescued = verdict_at(max(2 * budget, 2048), attack) == :fine
    expect verdict == if is_rescued { Verdict.short_of_bytes } else { :too_noisy }
  }
}

fn verdict_at(budget: Budget, attack: Duration) -> Verdict {
  entries = pack_all(cli.given<Names>().files[..1], "bank", budget, attack)
  :packed(packed) = entries[0].outcome else panic("the take wasn't packed")
  packed.verdict
}
