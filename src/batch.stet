// Packs many WAV files into a folder, on all cores. A file that fails doesn't stop the others.
import cli
import cores
import io
import tasks
import ./agenda { Agenda, Jobs }
import ./bank
import ./drafting { Draft, Drafter }
import ./entry { Entry, Hit, Outcome }
import ./naming
import ./packing { Budget }
import ./peaks { Windows }
import ./split { Rule }
import ./takes
import ./wav { Sample }

// How far a sound has got. A draft is kept until it's saved, since a pipe can't be read twice.
type Stage = unread | unsaved(Draft) | done(Outcome)

spec fn Stage.fits(self, budget: Int) -> Bool {
  if self is :unsaved(draft) { draft.file.size <= budget }
}

// A row of the report to come. `at` is its take's position in the batch. A take is one item until
// it has been split.
type Item { at: Size, hit: Hit? = none, stage: Stage }

// Each save holds files open, and a take may have thousands of pieces.
const max_saves_at_once = 8

// What one core needs. It keeps its lists from one recording to the next.
type Packer { drafter: Drafter, samples: List<Sample> = [] }

// With a `rule`, each take is split into its hits.
pub fn pack_all(
  files: [cli.File],
  folder: Path,
  budget: Budget,
  attack: Duration,
  rule: Rule? = none,
) -> List<Entry> {
  claim before io.save(_, contents) { contents.size <= budget }
  claim before io.save(target, _) { bank.is_other_format(target) returned false }
  claim never uses files except [files.read, io.make_folders, io.save]

  naming.check_for_clashes(files, is_split: rule is not none)
  io.make_folders(folder)
  lengths = cores.map(files, file => takes.guess_length(file.path()))

  // Tables for whole takes would be far larger than their pieces need.
  tables = Windows.for_batch(if rule is none { lengths } else { [] })
  count = cores.count().clamp(1, max(files.size, 1))
  shares = with Jobs = Agenda(lengths, count) {
    cores.map(List.filled_by(count, core => core), core => {
      var packer = Packer { drafter: Drafter(budget, attack, rule, tables) }
      packer.pack_share(files, folder, core)
    })
  }

  // What was put off for lack of open files is done one at a time, now that nothing else holds any.
  var packer = Packer { drafter: Drafter(budget, attack, rule, tables) }
  prove every share in shares {
    every item in share { item.stage.fits(budget) }
  }

  items = shares.flatten().sorted_by(item => item.at)
  prove every item in items { item.stage.fits(budget) }
  items.flat_map(item => packer.finish(item, files[item.at], folder))
}

// Packs recordings until none are left, and returns how far each sound got.
fn Packer.pack_share(edit self, files: [cli.File], folder: Path, core: Int) -> List<Item> {
  claim before io.save(_, contents) { contents.size <= old @drafter.budget }
  claim before io.save(target, _) { bank.is_other_format(target) returned false }
  claim every item in result { item.stage.fits(old @drafter.budget) }

  var items = List<Item>()
  loop {
    group = Jobs.next(core)
    if group.is_empty() { return items }
    var prepared = List<Item>()
    for at in group {
      invariant @drafter.budget == old @drafter.budget
        and every item in prepared { item.stage.fits(old @drafter.budget) }

      drafted = @prepare(files[at], at) catch e { [Item { at, stage: after_failure(:unread, e) }] }
      prepared.append(drafted)
    }

    items.append(tasks.map(prepared, max_saves_at_once, item => {
      Item { ..item, stage: try_to_save(item, files[item.at], folder) }
    }))
  }
}

fn try_to_save(item: Item, source: cli.File, folder: Path) -> Stage {
  // A draft that's put off is unchanged.
  claim result is :done(_) or identical(result, item.stage)

  :unsaved(draft) = item.stage else return item.stage
  Stage.done(save(draft, source, item.hit, folder)) catch e { after_failure(item.stage, e) }
}

// Running short of open files isn't the recording's fault, so it stays at the stage that it
// reached.
fn after_failure(reached: Stage, error: io.Error) -> Stage {
  if error.reason is :too_many { reached } else { :done(failed(error)) }
}

fn failed(error: io.Error) -> Outcome { :failed("{error.unquoted()}") }

fn Packer.finish(edit self, item: Item, source: cli.File, folder: Path) -> List<Entry> {
  if item.stage is not :unread { return [entry_for(item, source, folder)] }
  items = @prepare(source, item.at) catch e { [Item { ..item, stage: :done(failed(e)) }] }
  items.map(prepared => entry_for(prepared, source, folder))
}

// Saves the sound, if that's still to do.
fn entry_for(item: Item, source: cli.File, folder: Path) -> Entry {
  outcome = match item.stage {
    :unread => panic("a recording that was prepared has been read")
    :unsaved(draft) => save(draft, source, item.hit, folder) catch e { failed(e) }
    :done(outcome) => outcome
  }

  Entry { name: source.text(), hit: item.hit, outcome }
}

fn Packer.prepare(edit self, source: cli.File, at: Size) -> List<Item> {
  claim @drafter.budget == old @drafter.budget
  claim if succeeds { not result.is_empty() }
  claim if succeeds {
    every item in result {
      item.stage is not :unread and item.stage.fits(@drafter.budget)
    }
  }

  recording = takes.load(source.path(), replace(edit @samples, [])) catch wav.Problem(problem) {
    return [refusal(source, at, problem.message)]
  }

  items = @drafter.draft_take(recording).map(draft => {
    Item { at, hit: draft.hit, stage: :unsaved(draft) }
  }) catch drafting.NoHit(_) {
    [refusal(source, at, "there's no hit to split it at, since it has no loud sample")]
  }

  @samples = take recording.samples
  items
}

fn refusal(source: cli.File, at: Size, reason: Str) -> Item {
  Item { at, stage: :done(:failed("{source.text()}: {reason}")) }
}

fn save(draft: Draft, source: cli.File, hit: Hit?, folder: Path) -> Outcome {
  target = target_of(source.text(), hit?.number, folder)

  // Anything but an earlier sound could be a recording. `io.save` refuses what isn't a plain file.
  if bank.is_other_format(target) {
    return :failed("{target}: a file that isn't a packed sound has that name")
  }

  io.save(target, draft.file)
  :packed(draft.packed)
}

fn target_of(source: Str, hit_number: Int?, folder: Path) -> Path {
  "{folder}/{naming.stored_name(source, hit_number)}"
}
