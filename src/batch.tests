import system { FakeDisk, FakeEnv }
import ./hits { Ring, glass, hiss, recorded, ringing }
import ./plain_wav { wav_file }
import ./quality { Verdict }

data Names { files: List<cli.File> }

Names is cli.Cli { files as "WAV" }

const take_count = 5

fn disk_with_takes() -> FakeDisk {
  var disk = FakeDisk.new()
  for i in 0..take_count {
    disk.files["{i}.wav"] = wav_file(recorded(ringing(glass(), 40 + i)))
  }

  disk
}

with Fs, Disk, FileInfo, FileControl = disk_with_takes()
with Env = FakeEnv { arguments: List.filled_by(take_count, i => "{i}.wav"), trusts_arguments: true }

// These takes are flagged. At the trial budget they fit in this attack, which saves a long search.
const whole_take = 1s

fn pack_into(folder: Path) -> List<Entry> {
  pack_all(cli.given<Names>().files, folder, 40, whole_take)
}

fn expect_same_as_usual(entries: [Entry]) {
  expect entries == pack_into("usual") and entries.all(entry => entry.outcome is :packed(_))
  for i in 0..take_count {
    expect io.read("bank/{i}.clink") == io.read("usual/{i}.clink")
  }
}

test "sounds that couldn't be saved for lack of open files are saved afterward" {
  for _ in 0..each(1, take_count) { Disk.draft.answer_next(:failed(:too_many)) }
  expect_same_as_usual(pack_into("bank"))
}

test "so are recordings that couldn't be read" {
  // Each is looked at for its length, and then read through a buffer or, if it's no plain file,
  // whole.
  if each(true, false) {
    for _ in 0..2 * take_count { FileInfo.stat.answer_next(:failed(:too_many)) }
  } else {
    for _ in 0..2 * take_count { FileInfo.stat.answer_next(:failed(:missing)) }
    for _ in 0..take_count { Fs.read.answer_next(:failed(:too_many)) }
  }

  expect_same_as_usual(pack_into("bank"))
}

test "a sound that can't be saved even alone is reported, and the others are saved" {
  for _ in 0..=take_count { Disk.draft.answer_next(:failed(:too_many)) }
  entries = pack_into("bank")
  expect entries[0].outcome == :failed("bank/0.clink: too many files are open")
  expect entries[1..] == pack_into("usual")[1..]
}

test "any other failure to save costs only that sound" {
  io.make_folders("bank/2.clink")
  entries = pack_into("bank")
  expect entries.map(entry => entry.outcome is :packed(_)) == [true, true, false, true, true]
}

// What has a sound's name before it's saved.
type Occupant = earlier_sound | empty_file | recording | other_format(List<u8>)

test "a sound replaces an earlier one or an empty file, and nothing else" (
  occupant: Occupant,
  is_in_batch: Bool,
) {
  _ = pack_all(cli.given<Names>().files, "usual", 30, whole_take)
  had: List<u8> = match occupant {
    :earlier_sound => io.read("usual/0.clink")
    :empty_file => []
    :recording => io.read("0.wav")
    :other_format(rest) => concat(["FORM", rest])
  }

  Fs.files["bank/2.clink"] = had
  if is_in_batch { Env.arguments.push("bank/2.clink") }
  entries = pack_all(cli.given<Names>().files, "bank", 30, whole_take)
  is_replaced = occupant is :earlier_sound | :empty_file
  expect io.read("bank/2.clink") == if is_replaced { io.read("usual/2.clink") } else { had }
  for i in 0..take_count {
    expect (entries[i].outcome is :packed(_)) == (i != 2 or is_replaced)
  }
}

test "a glass isn't called noisy for lack of bytes" {
  Fs.files["0.wav"] = wav_file(recorded(ringing(glass(), 2000)))
  expect verdict_at(each(26, 42), 1ms) == :short_of_bytes
}

test "a scrape is too noisy" {
  Fs.files["0.wav"] = wav_file(recorded(hiss(1e6, 0.001, 2000)))
  expect verdict_at(200, 1ms) == :too_noisy
}

test "a glass that's half drowned needs more bytes, if they can hold its burst of noise too" {
  (rings, noise) = (ringing(glass(), 2000), hiss(1e6, 0.002, 2000))
  Fs.files["0.wav"] = wav_file(recorded(List.filled_by(2000, n => rings[n] + noise[n])))
  expect verdict_at(200, 1ms) == :short_of_bytes and verdict_at(2048, 1ms) == :fine
}

fn pan() -> List<Ring> {
  List.filled_by(30, k => Ring { level: 2e5, pitch: 0.1 * F64(k + 1), fade: 0.004 })
}

test "more bytes are asked for exactly when the trial budget makes the sound ok" {
  set_time_limit(120s)

  // Loud hiss fits in more bytes if it's short, or if the attack can take much of it in.
  levels = each(ringing(pan(), 700), hiss(1e6, 0.0, each(700, 1800)), hiss(0.4, 0.0, 1500))
  Fs.files["0.wav"] = wav_file(recorded(levels))
  (budget, attack) = (each(26, 130, 1400), each(0s, 1s))
  verdict = verdict_at(budget, attack)
  if verdict != :fine {
    is_rescued = verdict_at(max(2 * budget, 2048), attack) == :fine
    expect verdict == if is_rescued { Verdict.short_of_bytes } else { :too_noisy }
  }
}

fn verdict_at(budget: Budget, attack: Duration) -> Verdict {
  entries = pack_all(cli.given<Names>().files[..1], "bank", budget, attack)
  :packed(packed) = entries[0].outcome else panic("the take wasn't packed")
  packed.verdict
}

// Ten taps, each a little quieter and longer than the last. Returns their pieces.
fn write_taps() -> List<List<F64>> {
  pieces = List.filled_by(10, k => {
    tap = ringing([Ring { level: 4e6 - 3e5 * F64(k), pitch: 0.7, fade: 0.03 }], 600 + k)
    List.filled(8, 0.0) + tap
  })

  Fs.files["0.wav"] = wav_file(recorded(List.filled(50, 9.0) + pieces.flatten()))
  pieces
}

fn split_into(folder: Path) -> List<Entry> {
  pack_all(cli.given<Names>().files[..2], folder, 40, whole_take, Rule { floor: 5, gap: 10ms })
}

test "a piece's sound and verdict are those of its samples alone" {
  pieces = write_taps()
  entries = split_into("bank")
  expect entries.map(entry => entry.name) == List<Text>.filled(10, "0.wav") + ["1.wav"]
  for i, levels in pieces {
    Fs.files["0.wav"] = wav_file(recorded(levels))
    alone = pack_all(cli.given<Names>().files[..1], "alone", 40, whole_take)
    expect entries[i].outcome == alone[0].outcome
    expect io.read("bank/0-{(i + 1).zero_pad(3)}.clink") == io.read("alone/0.clink")
  }
}

test "pieces that were put off for lack of open files keep their numbers and their rows" {
  _ = write_taps()
  if each(true, false) {
    for _ in 0..each(1, 11) { Disk.draft.answer_next(:failed(:too_many)) }
  } else {
    for _ in 0..3 { FileInfo.stat.answer_next(:failed(:too_many)) }
  }

  expect split_into("bank") == split_into("usual") and io.list_names("bank").size == 11
  for name in io.list_names("usual") { expect io.read("bank/{name}") == io.read("usual/{name}") }
}
