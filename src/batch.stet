// Packs many WAV files into a folder, on all cores. A file that fails doesn't stop the others.
import cli
import cores
import io
import tasks
import unicode
import ./agenda { Agenda, Jobs }
import ./bank
import ./packing { Budget, Workspace }
import ./peaks { Windows }
import ./quality { Verdict, energy_of, error_of }
import ./residual { each_helps }
import ./sound
import ./takes
import ./wav { Excerpt, Sample }

pub data Packed { bytes: Size, tones: Size, decibels: F64?, verdict: Verdict }
pub type Outcome = packed(Packed) | failed(Text)
pub data Entry { name: Text, outcome: Outcome }

// Two recordings whose sounds would be saved under one name.
pub data Clash { first: Text, second: Text }

// A sound's file, and what the report will say once it's saved.
type Draft { file: List<u8>, packed: Packed }

// How far a recording has got. A draft is kept until it's saved, since a pipe can't be read twice.
type Stage = unread | unsaved(Draft) | done(Outcome)

spec fn Stage.fits(self, budget: Int) -> Bool {
  if self is :unsaved(draft) { draft.file.size <= budget }
}

// What one core needs. It keeps its lists from one recording to the next.
type Packer {
  budget: Budget,
  attack: Duration,
  tables: read Windows,
  samples: List<Sample> = [],
  workspace: Workspace = Workspace(),
}

pub fn pack_all(files: [cli.File], folder: Path, budget: Budget, attack: Duration) -> List<Entry> {
  claim before io.save(_, contents) { contents.size <= budget }
  claim before io.save(target, _) { bank.is_other_format(target) returned false }
  claim never uses files except [files.read, io.make_folders, io.save]

  // Names are compared as a disk that ignores case would compare them.
  var owners = Map<Text, Text>()
  for file in files {
    key = unicode.name_key(stored_name(file.text()))
    if owners.get(key) is some(first) { fail Clash { first, second: file.text() } }
    owners[key] = file.text()
  }

  io.make_folders(folder)
  lengths = cores.map(files, file => takes.guess_length(file.path()))
  tables = Windows.for_batch(lengths)
  count = cores.count().clamp(1, max(files.size, 1))
  shares = with Jobs = Agenda(lengths, count) {
    cores.map(List.filled_by(count, core => core), core => {
      var packer = Packer { budget, attack, tables }
      packer.pack_share(files, folder, core)
    })
  }

  // What was put off for lack of open files is done one at a time, now that nothing else holds any.
  var packer = Packer { budget, attack, tables }
  prove every share in shares {
    every (_, stage) in share { stage.fits(budget) }
  }

  stages = shares.flatten().sorted_by(((at, _)) => at)
  prove every (_, stage) in stages { stage.fits(budget) }
  stages.map(((at, stage)) => {
    outcome = packer.finish(stage, files[at], folder) catch e { failed(e) }
    Entry { name: files[at].text(), outcome }
  })
}

// Packs recordings until none are left, and returns their positions and how far each got.
fn Packer.pack_share(edit self, files: [cli.File], folder: Path, core: Int) -> List<(Size, Stage)> {
  claim before io.save(_, contents) { contents.size <= old @budget }
  claim before io.save(target, _) { bank.is_other_format(target) returned false }
  claim every (_, stage) in result { stage.fits(old @budget) }

  var stages = List<(Size, Stage)>()
  loop {
    group = Jobs.next(core)
    if group.is_empty() { return stages }
    prepared = group.map(at => (at, @prepare(files[at]) catch e { after_failure(:unread, e) }))
    stages.append(tasks.map(prepared, ((at, stage)) => (at, try_to_save(stage, files[at], folder))))
  }
}

fn try_to_save(stage: Stage, source: cli.File, folder: Path) -> Stage {
  :unsaved(draft) = stage else return stage
  Stage.done(save(draft, source, folder)) catch e { after_failure(stage, e) }
}

// Running short of open files isn't the recording's fault, so it stays at the stage that it
// reached.
fn after_failure(reached: Stage, error: io.Error) -> Stage {
  if error.reason is :too_many { reached } else { :done(failed(error)) }
}

fn failed(error: io.Error) -> Outcome { :failed("{error.unquoted()}") }

fn Packer.finish(edit self, stage: Stage, source: cli.File, folder: Path) -> Outcome {
  match if stage is :unread { @prepare(source) } else { stage } {
    :unread => panic("a recording that was prepared has been read")
    :unsaved(draft) => save(draft, source, folder)
    :done(outcome) => outcome
  }
}

fn Packer.prepare(edit self, source: cli.File) -> Stage {
  claim @budget == old @budget
  claim if succeeds { result is not :unread and result.fits(@budget) }

  recording = takes.load(source.path(), replace(edit @samples, [])) catch wav.Problem(problem) {
    return :done(:failed("{source.text()}: {problem.message}"))
  }

  draft = @draft_of(recording.whole())
  @samples = take recording.samples
  :unsaved(draft)
}

fn Packer.draft_of(edit self, recording: Excerpt) -> Draft {
  claim @budget == old @budget and result.file.size <= @budget

  // The file holds a sound of the recording's length, whose every tone helps. It's flagged exactly
  // when what it plays misses more than 5% of the recording's energy.
  claim sound.decode(result.file) returns saved
    and saved.length == recording.samples.size
    and saved.rate == recording.rate
    and each_helps(saved.tones, recording.samples[saved.tones_start()..])
    and (result.packed.verdict != :fine)
      == (100 * error_of(saved, recording) > 5 * energy_of(recording.samples))

  // A flagged sound needs more bytes exactly when it was packed again at the trial budget, and
  // missed no more than 5% there.
  spec trial_budget = min(max(2 * old @budget, 2048), 1 << 32)
  claim if result.packed.verdict != :fine {
    last Workspace.pack(_, tried, budget, attack, _) returned trial
      and tried == recording
      and budget == trial_budget
      and attack == old @attack
      and (result.packed.verdict == :short_of_bytes)
        == (100 * error_of(trial, recording) <= 5 * energy_of(recording.samples))
  }

  // No other sound is packed twice.
  claim if result.packed.verdict == :fine { Workspace.pack.calls.size == 1 }

  stored = @workspace.pack(recording, @budget, @attack, @tables)
  file = sound.encode(stored)
  measured = quality.measure(recording, stored, @workspace.misses)
  packed = Packed {
    bytes: file.size,
    tones: stored.tones.size,
    decibels: measured.decibels(),
    verdict: if measured.is_fine() { :fine } else { @verdict_on_flagged(recording) },
  }

  Draft { file, packed }
}

// The trial's sound is only measured, and never saved.
fn Packer.verdict_on_flagged(edit self, recording: Excerpt) -> Verdict {
  trial = @workspace.pack(recording, packing.trial_budget(@budget), @attack, @tables)
  measured = quality.measure(recording, trial, @workspace.misses)
  if measured.is_fine() { :short_of_bytes } else { :too_noisy }
}

fn save(draft: Draft, source: cli.File, folder: Path) -> Outcome {
  target = target_of(source.text(), folder)

  // Anything but an earlier sound could be a recording. `io.save` refuses what isn't a plain file.
  if bank.is_other_format(target) {
    return :failed("{target}: a file that isn't a packed sound has that name")
  }

  io.save(target, draft.file)
  :packed(draft.packed)
}

fn target_of(source: Str, folder: Path) -> Path { "{folder}/{stored_name(source)}" }

fn stored_name(source: Str) -> Text {
  (before, after) = source.cut_last('/')
  name = after else before
  (stem, extension) = name.cut_last('.')
  is_wav = extension is some(letters) and letters.equals_no_case_ascii("wav")
  "{if is_wav { stem } else { name }}.clink"
}

test stored_name {
  "glass.wav"          => "glass.clink"
  "takes/v1.2/PAN.WAV" => "PAN.clink"
  "pipe.2"             => "pipe.2.clink"
  "wav"                => "wav.clink"
}
