// Packs many WAV files into a folder, on all cores. A file that fails doesn't stop the others.
import cli
import cores
import io
import tasks
import ./agenda { Agenda, Jobs }
import ./bank
import ./drafting { Draft, Drafter }
import ./entry { Entry, Hit, Outcome }
import ./naming { Name }
import ./packing { Budget }
import ./peaks { Windows }
import ./split { Rule }
import ./takes
import ./wav { Sample }

// How far a sound has got. A draft is kept until it's saved, since a pipe can't be read twice.
type Stage = unread | unsaved(Draft) | done(Outcome)

spec fn Stage.fits(self, budget: Int) -> Bool {
  if self is :unsaved(draft) { draft.file.size <= budget }
}

// A row of the report to come. `at` is its take's position in the batch. A take is one item until
// it has been split.
type Item { at: Size, hit: Hit? = none, stage: Stage }

// The cores first work together, and put off whatever fails for lack of open files. That's then
// tried alone, when nothing else holds any.
table Attempt | saves_at_once: Int | can_put_off: Bool {
  together    | 8                  | true  // A take may have thousands of pieces.
  alone       | 1                  | false
}

// What one core needs. It keeps its lists from one recording to the next.
type Packer { drafter: Drafter, samples: List<Sample> = [] }

// With a `rule`, each take is split into its hits.
pub fn pack_all(
  files: [cli.File],
  folder: Path,
  budget: Budget,
  attack: Duration,
  rule: Rule? = none,
) -> List<Entry> {
  claim before io.save(_, contents) { contents.size <= budget }
  claim before io.save(target, _) { bank.is_other_format(target) returned false }
  claim never uses files except [files.read, io.make_folders, io.save]

  naming.check_for_clashes(files, is_split: rule is not none)
  io.make_folders(folder)
  lengths = cores.map(files, file => takes.guess_length(file.path()))

  // Tables for whole takes would be far larger than their pieces need.
  tables = Windows.for_batch(if rule is none { lengths } else { [] })
  count = cores.count().clamp(1, max(files.size, 1))
  shares = with Jobs = Agenda(lengths, count) {
    cores.map(List.filled_by(count, core => core), core => {
      var packer = Packer { drafter: Drafter(budget, attack, rule, tables) }
      packer.pack_share(files, folder, core)
    })
  }

  prove every share in shares {
    every item in share { item.stage.fits(budget) }
  }

  items = shares.flatten().sorted_by(item => item.at)
  prove every item in items { item.stage.fits(budget) }
  var packer = Packer { drafter: Drafter(budget, attack, rule, tables) }
  finished = items.flat_map(item => {
    if item.stage is :done(_) { return [item] }
    packer.read_and_save([item], files, folder, :alone)
  })

  finished.map(item => {
    :done(outcome) = item.stage else panic("nothing is put off when it's tried alone")
    Entry { name: files[item.at].text(), hit: item.hit, outcome }
  })
}

// Packs recordings until none are left, and returns how far each sound got.
fn Packer.pack_share(edit self, files: [cli.File], folder: Path, core: Int) -> List<Item> {
  claim before io.save(_, contents) { contents.size <= old @drafter.budget }
  claim before io.save(target, _) { bank.is_other_format(target) returned false }
  claim every item in result { item.stage.fits(old @drafter.budget) }

  var items = List<Item>()
  loop {
    group = Jobs.next(core).map(at => Item { at, stage: :unread })
    if group.is_empty() { return items }
    items.append(@read_and_save(group, files, folder, :together))
  }
}

// Takes each item as far as it will go: all of the takes are drafted, and then the drafts saved.
fn Packer.read_and_save(
  edit self,
  items: [Item],
  files: [cli.File],
  folder: Path,
  attempt: Attempt,
) -> List<Item> {
  proved require every item in items { item.stage.fits(@drafter.budget) }

  claim before io.save(_, contents) { contents.size <= old @drafter.budget }
  claim before io.save(target, _) { bank.is_other_format(target) returned false }
  claim @drafter.budget == old @drafter.budget
  claim every item in result { item.stage.fits(@drafter.budget) }

  // Every item is done once it has been tried alone.
  claim if attempt == :alone {
    every item in result { item.stage is :done(_) }
  }

  var drafted = List<Item>()
  for item in items {
    invariant every earlier in drafted {
      earlier.stage.fits(@drafter.budget) and (attempt.can_put_off or earlier.stage is not :unread)
    }

    if item.stage is :unread {
      drafted.append(@read(files[item.at], item.at) catch e { [item.after_failure(e, attempt)] })
    } else {
      drafted.push(item)
    }
  }

  tasks.map(drafted, attempt.saves_at_once, item => item.save(files[item.at], folder, attempt))
}

// Returns an item for each of the take's sounds, or else one for its refusal.
fn Packer.read(edit self, source: cli.File, at: Size) -> List<Item> {
  claim @drafter.budget == old @drafter.budget
  claim if succeeds { not result.is_empty() }
  claim if succeeds {
    every item in result {
      item.stage is not :unread and item.stage.fits(@drafter.budget)
    }
  }

  recording = takes.load(source.path(), replace(edit @samples, [])) catch wav.Problem(problem) {
    return [refusal(source, at, problem.message)]
  }

  items = unsaved(@drafter.draft_take(recording), at) catch drafting.NoHit(_) {
    [refusal(source, at, "there's no hit to split it at, since it has no loud sample")]
  }

  @samples = take recording.samples
  items
}

fn unsaved(take drafts: List<Draft>, at: Size) -> List<Item> {
  claim result.size == drafts.size
  claim every i, draft in drafts {
    result[i].hit == draft.hit and result[i].stage is :unsaved(kept) and kept.file == draft.file
  }

  var items = List<Item>()
  for draft in take drafts {
    items.push(Item { at, hit: draft.hit, stage: :unsaved(draft) })
  }

  items
}

fn refusal(source: cli.File, at: Size, reason: Str) -> Item {
  Item { at, stage: :done(:failed("{source.text()}: {reason}")) }
}

// Saves the item's draft, if it has one.
fn Item.save(self, source: cli.File, folder: Path, attempt: Attempt) -> Item {
  // A draft is only put off if that's allowed, and is then unchanged.
  claim result.stage is :done(_) or identical(result.stage, @stage)
  claim if result.stage is :unsaved(_) { attempt.can_put_off }

  :unsaved(draft) = @stage else return self
  target = Name(source.text(), @hit?.number).path_in(folder)
  bank.save(target, draft.file) catch failure {
    return match failure {
      bank.OtherFormat(_) => @failed("{target}: a file that isn't a packed sound has that name")
      io.Error(e) => @after_failure(e, attempt)
    }
  }

  Item { at: @at, hit: @hit, stage: :done(:packed(draft.packed)) }
}

// Running short of open files isn't the recording's fault, so it stays at the stage that it
// reached, if it has another attempt to come.
fn Item.after_failure(self, error: io.Error, attempt: Attempt) -> Item {
  if error.reason is :too_many and attempt.can_put_off { return self }
  @failed("{error.unquoted()}")
}

fn Item.failed(self, message: Str) -> Item {
  Item { at: @at, hit: @hit, stage: :done(:failed(message)) }
}
