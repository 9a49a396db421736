// Packs many WAV files into a folder, on all cores. A file that fails doesn't stop the others.
import cli
import cores
import io
import tasks
import unicode
import ./agenda { Agenda, Jobs }
import ./packing { Budget, Workspace }
import ./peaks { Windows }
import ./quality { Verdict }
import ./sound
import ./takes
import ./wav { Sample }

pub data Packed { bytes: Size, tones: Size, decibels: F64?, verdict: Verdict }
pub type Outcome = packed(Packed) | failed(Text)
pub data Entry { name: Text, outcome: Outcome }

// Two recordings whose sounds would be saved under one name.
pub data Clash { first: Text, second: Text }

// A recording's entry in the report, and its file if it has one to save.
type Draft { entry: Entry, file: List<u8>?, budget: Budget }
  claim if @file is some(bytes) { bytes.size <= @budget }

// What one core needs. It keeps its lists from one recording to the next.
type Packer {
  folder: Path,
  budget: Budget,
  attack: Duration,
  tables: read Windows,
  samples: List<Sample>,
  workspace: Workspace,
}

pub fn pack_all(files: [cli.File], folder: Path, budget: Budget, attack: Duration) -> List<Entry> {
  // Names are compared as a disk that ignores case would compare them.
  var owners = Map<Text, Text>()
  for file in files {
    key = unicode.name_key(stored_name(file.text()))
    if owners.get(key) is some(first) { fail Clash { first, second: file.text() } }
    owners[key] = file.text()
  }

  io.make_folders(folder)
  lengths = cores.map(files, file => takes.guess_length(file.path()))
  tables = Windows.for_batch(lengths)
  count = cores.count().clamp(1, max(files.size, 1))
  shares = with Jobs = Agenda(lengths, count) {
    cores.map(List.filled_by(count, core => core), core => {
      var packer = Packer { folder, budget, attack, tables, samples: [], workspace: Workspace() }

      packer.pack_share(files, core)
    })
  }

  shares.flatten().sorted_by(((at, _)) => at).map(((_, entry)) => entry)
}

// Packs recordings until none are left, and returns their positions and entries.
fn Packer.pack_share(edit self, files: [cli.File], core: Int) -> List<(Size, Entry)> {
  claim before io.save(_, contents) { contents.size <= old @budget }

  var entries = List<(Size, Entry)>()
  folder = copy @folder
  loop {
    group = Jobs.next(core)
    if group.is_empty() { return entries }
    drafts = group.map(at => @prepare(files[at]))
    for i, entry in tasks.map(drafts, draft => finish(draft, folder)) {
      entries.push((group[i], entry))
    }
  }
}

fn Packer.prepare(edit self, source: cli.File) -> Draft {
  claim result.budget == old @budget and @budget == old @budget

  name = source.text()
  (file, outcome) = @pack_file(source.path(), target_of(name, @folder)) catch failure {
    (
      none,
      match failure {
        wav.Problem(problem) => Outcome.failed("{name}: {problem.message}")
        io.Error(e) => Outcome.failed("{e.unquoted()}")
      },
    )
  }

  Draft { entry: Entry { name, outcome }, file, budget: @budget }
}

fn finish(draft: Draft, folder: Path) -> Entry {
  claim before io.save(_, contents) { contents.size <= draft.budget }

  if draft.file is some(file) {
    io.save(target_of(draft.entry.name, folder), file) catch e {
      return Entry { name: draft.entry.name, outcome: :failed("{e.unquoted()}") }
    }
  }

  draft.entry
}

fn Packer.pack_file(edit self, source: Path, target: Path) -> (List<u8>?, Outcome) {
  claim @budget == old @budget
  claim if succeeds and result.0 is some(file) { file.size <= @budget }

  recording = takes.load(source, replace(edit @samples, []))
  if io.is_same_file(source, target) { fail io.error(target, :exists) }
  packed = @workspace.pack(recording, @budget, @attack, @tables)
  file = sound.encode(packed)
  measured = quality.measure(recording, packed, edit @workspace.misses)
  @samples = take recording.samples
  outcome = Outcome.packed(Packed {
    bytes: file.size,
    tones: packed.tones.size,
    decibels: measured.decibels(),
    verdict: measured.verdict(is_full: file.size + sound.tone_size > @budget),
  })

  (file, outcome)
}

fn target_of(source: Str, folder: Path) -> Path { "{folder}/{stored_name(source)}" }

fn stored_name(source: Str) -> Text {
  (before, after) = source.cut_last('/')
  name = after else before
  (stem, extension) = name.cut_last('.')
  is_wav = extension is some(letters) and letters.equals_no_case_ascii("wav")
  "{if is_wav { stem } else { name }}.clink"
}

test stored_name {
  "glass.wav"          => "glass.clink"
  "takes/v1.2/PAN.WAV" => "PAN.clink"
  "pipe.2"             => "pipe.2.clink"
  "wav"                => "wav.clink"
}
