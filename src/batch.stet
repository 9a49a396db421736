// Packs many WAV files into a folder, on all cores. A file that fails doesn't stop the others.
import cli
import cores
import io
import tasks
import ./agenda { Agenda, Jobs }
import ./bank
import ./entry { Entry, Hit, Outcome, Packed }
import ./naming
import ./packing { Budget, Workspace }
import ./peaks { Windows }
import ./quality { Verdict, energy_of, error_of }
import ./residual { each_helps }
import ./sound
import ./split { Piece, Rule }
import ./takes
import ./wav { Excerpt, Recording, Sample }

// A sound's file, and what the report will say once it's saved.
type Draft { file: List<u8>, packed: Packed }

// How far a sound has got. A draft is kept until it's saved, since a pipe can't be read twice.
type Stage = unread | unsaved(Draft) | done(Outcome)

spec fn Stage.fits(self, budget: Int) -> Bool {
  if self is :unsaved(draft) { draft.file.size <= budget }
}

// A row of the report to come. `at` is its take's position in the batch. A take is one item until
// it has been split.
type Item { at: Size, hit: Hit? = none, stage: Stage }

spec fn Item.is_for(self, recording: Recording, piece: Piece, number: Int) -> Bool {
  piece.cut <= piece.end <= recording.samples.size
    and @hit is some(hit)
    and hit.number == number
    and 0 <= 1000 * piece.cut - hit.milliseconds * recording.rate < recording.rate
    and @stage is :unsaved(draft)
    and sound.decode(draft.file) returns saved
    and saved.length == piece.end - piece.cut
    and saved.rate == recording.rate
    and each_helps(saved.tones, recording.samples[piece.cut..piece.end][saved.tones_start()..])
}

// Each save holds files open, and a take may have thousands of pieces.
const max_saves_at_once = 8

// What one core needs. It keeps its lists from one recording to the next.
type Packer {
  budget: Budget,
  attack: Duration,
  rule: Rule?,
  tables: read Windows,
  samples: List<Sample> = [],
  workspace: Workspace = Workspace(),
}

// With a `rule`, each take is split into its hits.
pub fn pack_all(
  files: [cli.File],
  folder: Path,
  budget: Budget,
  attack: Duration,
  rule: Rule? = none,
) -> List<Entry> {
  claim before io.save(_, contents) { contents.size <= budget }
  claim before io.save(target, _) { bank.is_other_format(target) returned false }
  claim never uses files except [files.read, io.make_folders, io.save]

  naming.check_for_clashes(files, is_split: rule is not none)
  io.make_folders(folder)
  lengths = cores.map(files, file => takes.guess_length(file.path()))

  // Tables for whole takes would be far larger than their pieces need.
  tables = Windows.for_batch(if rule is none { lengths } else { [] })
  count = cores.count().clamp(1, max(files.size, 1))
  shares = with Jobs = Agenda(lengths, count) {
    cores.map(List.filled_by(count, core => core), core => {
      var packer = Packer { budget, attack, rule, tables }
      packer.pack_share(files, folder, core)
    })
  }

  // What was put off for lack of open files is done one at a time, now that nothing else holds any.
  var packer = Packer { budget, attack, rule, tables }
  prove every share in shares {
    every item in share { item.stage.fits(budget) }
  }

  items = shares.flatten().sorted_by(item => item.at)
  prove every item in items { item.stage.fits(budget) }
  items.flat_map(item => packer.finish(item, files[item.at], folder))
}

// Packs recordings until none are left, and returns how far each sound got.
fn Packer.pack_share(edit self, files: [cli.File], folder: Path, core: Int) -> List<Item> {
  claim before io.save(_, contents) { contents.size <= old @budget }
  claim before io.save(target, _) { bank.is_other_format(target) returned false }
  claim every item in result { item.stage.fits(old @budget) }

  var items = List<Item>()
  loop {
    group = Jobs.next(core)
    if group.is_empty() { return items }
    var prepared = List<Item>()
    for at in group {
      invariant @budget == old @budget and every item in prepared { item.stage.fits(old @budget) }

      drafted = @prepare(files[at], at) catch e { [Item { at, stage: after_failure(:unread, e) }] }
      prepared.append(drafted)
    }

    items.append(tasks.map(prepared, max_saves_at_once, item => {
      Item { ..item, stage: try_to_save(item, files[item.at], folder) }
    }))
  }
}

fn try_to_save(item: Item, source: cli.File, folder: Path) -> Stage {
  // A draft that's put off is unchanged.
  claim result is :done(_) or identical(result, item.stage)

  :unsaved(draft) = item.stage else return item.stage
  Stage.done(save(draft, source, item.hit, folder)) catch e { after_failure(item.stage, e) }
}

// Running short of open files isn't the recording's fault, so it stays at the stage that it
// reached.
fn after_failure(reached: Stage, error: io.Error) -> Stage {
  if error.reason is :too_many { reached } else { :done(failed(error)) }
}

fn failed(error: io.Error) -> Outcome { :failed("{error.unquoted()}") }

fn Packer.finish(edit self, item: Item, source: cli.File, folder: Path) -> List<Entry> {
  if item.stage is not :unread { return [entry_for(item, source, folder)] }
  items = @prepare(source, item.at) catch e { [Item { ..item, stage: :done(failed(e)) }] }
  items.map(prepared => entry_for(prepared, source, folder))
}

// Saves the sound, if that's still to do.
fn entry_for(item: Item, source: cli.File, folder: Path) -> Entry {
  outcome = match item.stage {
    :unread => panic("a recording that was prepared has been read")
    :unsaved(draft) => save(draft, source, item.hit, folder) catch e { failed(e) }
    :done(outcome) => outcome
  }

  Entry { name: source.text(), hit: item.hit, outcome }
}

fn Packer.prepare(edit self, source: cli.File, at: Size) -> List<Item> {
  claim @budget == old @budget
  claim if succeeds { not result.is_empty() }
  claim if succeeds {
    every item in result { item.stage is not :unread and item.stage.fits(@budget) }
  }

  recording = takes.load(source.path(), replace(edit @samples, [])) catch wav.Problem(problem) {
    return [refusal(source, at, problem.message)]
  }

  items: List<Item> = if @rule is some(rule) {
    @draft_pieces(recording, rule, at)
  } else {
    [Item { at, stage: :unsaved(@draft_of(recording.whole())) }]
  }

  @samples = take recording.samples
  if not items.is_empty() { return items }
  [refusal(source, at, "there's no hit to split it at, since it has no loud sample")]
}

fn refusal(source: cli.File, at: Size, reason: Str) -> Item {
  Item { at, stage: :done(:failed("{source.text()}: {reason}")) }
}

fn Packer.draft_pieces(edit self, recording: Recording, rule: Rule, at: Size) -> List<Item> {
  claim @budget == old @budget
  claim every item in result { item.stage is :unsaved(_) and item.stage.fits(@budget) }

  // Each piece has an item, in order, with its number, its time and a sound of its own samples.
  claim last split.pieces(cut_up, used) returned pieces
    and cut_up == recording
    and used == rule
    and result.size == pieces.size
    and every i, piece in pieces { result[i].is_for(recording, piece, i + 1) }

  var items = List<Item>()
  pieces = split.pieces(recording, rule)
  for i, piece in pieces {
    invariant items.size == i and every k in 0..i { items[k].is_for(recording, pieces[k], k + 1) }

    hit = Hit { number: i + 1, milliseconds: 1000 * piece.cut / recording.rate }
    draft = @draft_of(recording.excerpt(piece.cut, piece.end))
    items.push(Item { at, hit, stage: :unsaved(draft) })
  }

  items
}

fn Packer.draft_of(edit self, recording: Excerpt) -> Draft {
  claim @budget == old @budget and result.file.size <= @budget

  // The file holds a sound of the recording's length, whose every tone helps. It's flagged exactly
  // when what it plays misses more than 5% of the recording's energy.
  claim sound.decode(result.file) returns saved
    and saved.length == recording.samples.size
    and saved.rate == recording.rate
    and each_helps(saved.tones, recording.samples[saved.tones_start()..])
    and (result.packed.verdict != :fine)
      == (100 * error_of(saved, recording) > 5 * energy_of(recording.samples))

  // A flagged sound needs more bytes exactly when it was packed again at the trial budget, and
  // missed no more than 5% there.
  spec trial_budget = min(max(2 * old @budget, 2048), 1 << 32)
  claim if result.packed.verdict != :fine {
    last Workspace.pack(_, tried, budget, attack, _) returned trial
      and tried == recording
      and budget == trial_budget
      and attack == old @attack
      and (result.packed.verdict == :short_of_bytes)
        == (100 * error_of(trial, recording) <= 5 * energy_of(recording.samples))
  }

  // No other sound is packed twice.
  claim if result.packed.verdict == :fine { Workspace.pack.calls.size == 1 }

  stored = @workspace.pack(recording, @budget, @attack, @tables)
  file = sound.encode(stored)
  measured = quality.measure(recording, stored, @workspace.misses)
  packed = Packed {
    bytes: file.size,
    tones: stored.tones.size,
    decibels: measured.decibels(),
    verdict: if measured.is_fine() { :fine } else { @verdict_on_flagged(recording) },
  }

  Draft { file, packed }
}

// The trial's sound is only measured, and never saved.
fn Packer.verdict_on_flagged(edit self, recording: Excerpt) -> Verdict {
  trial = @workspace.pack(recording, packing.trial_budget(@budget), @attack, @tables)
  measured = quality.measure(recording, trial, @workspace.misses)
  if measured.is_fine() { :short_of_bytes } else { :too_noisy }
}

fn save(draft: Draft, source: cli.File, hit: Hit?, folder: Path) -> Outcome {
  target = target_of(source.text(), hit?.number, folder)

  // Anything but an earlier sound could be a recording. `io.save` refuses what isn't a plain file.
  if bank.is_other_format(target) {
    return :failed("{target}: a file that isn't a packed sound has that name")
  }

  io.save(target, draft.file)
  :packed(draft.packed)
}

fn target_of(source: Str, hit_number: Int?, folder: Path) -> Path {
  "{folder}/{naming.stored_name(source, hit_number)}"
}
