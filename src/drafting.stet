// Turns a recording into the files of its sounds, in memory, and gives each a verdict.
import ./entry { Hit, Packed }
import ./packing { Budget, Workspace }
import ./peaks { Windows }
import ./quality { Verdict, energy_of, error_of }
import ./residual { each_helps }
import ./sound
import ./split { Piece, Rule }
import ./wav { Excerpt, Recording }

// A sound's file, and what the report will say once it's saved.
pub data Draft { hit: Hit?, file: List<u8>, packed: Packed }

// The take was to be split, but has no loud sample.
pub data NoHit {}

// With a `rule`, each take is split into its hits.
pub type Drafter {
  pub readonly budget: Budget,
  attack: Duration,
  rule: Rule?,
  tables: read Windows,
  workspace: Workspace,
}

pub fn Drafter.new(budget: Budget, attack: Duration, rule: Rule?, tables: Windows) -> Drafter {
  claim result.budget == budget

  Drafter { budget, attack, rule, tables, workspace: Workspace() }
}

pub fn Drafter.draft_take(edit self, recording: Recording) -> List<Draft> fails NoHit {
  claim @budget == old @budget
  claim if succeeds {
    not result.is_empty() and every draft in result { draft.file.size <= @budget }
  }

  rule = @rule else return [@draft_of(recording.whole(), hit: none)]
  @draft_pieces(recording, rule)
}

fn Drafter.draft_pieces(edit self, recording: Recording, rule: Rule) -> List<Draft> fails NoHit {
  claim @budget == old @budget
  claim if succeeds {
    not result.is_empty() and every draft in result { draft.file.size <= @budget }
  }

  // Each piece has a draft, in order, with its number, its time and a sound of its own samples.
  claim last split.pieces(cut_up, used) returned pieces
    and cut_up == recording
    and used == rule
    and fails == pieces.is_empty()
    and if succeeds {
      result.size == pieces.size
        and every i, piece in pieces { result[i].is_for(recording, piece, i + 1) }
    }

  pieces = split.pieces(recording, rule)
  if pieces.is_empty() { fail NoHit {} }
  var drafts = List<Draft>()
  for i, piece in pieces {
    invariant drafts.size == i and every k in 0..i { drafts[k].is_for(recording, pieces[k], k + 1) }

    hit = Hit { number: i + 1, milliseconds: 1000 * piece.cut / recording.rate }
    drafts.push(@draft_of(recording.excerpt(piece.cut, piece.end), hit))
  }

  drafts
}

spec fn Draft.is_for(self, recording: Recording, piece: Piece, number: Int) -> Bool {
  piece.cut <= piece.end <= recording.samples.size
    and @hit is some(hit)
    and hit.number == number
    and 0 <= 1000 * piece.cut - hit.milliseconds * recording.rate < recording.rate
    and sound.decode(@file) returns saved
    and saved.length == piece.end - piece.cut
    and saved.rate == recording.rate
    and each_helps(saved.tones, recording.samples[piece.cut..piece.end][saved.tones_start()..])
}

fn Drafter.draft_of(edit self, recording: Excerpt, hit: Hit?) -> Draft {
  claim @budget == old @budget and result.file.size <= @budget and result.hit == hit

  // The file holds a sound of the recording's length, whose every tone helps. It's flagged exactly
  // when what it plays misses more than 5% of the recording's energy.
  claim sound.decode(result.file) returns saved
    and saved.length == recording.samples.size
    and saved.rate == recording.rate
    and each_helps(saved.tones, recording.samples[saved.tones_start()..])
    and (result.packed.verdict != :fine)
      == (100 * error_of(saved, recording) > 5 * energy_of(recording.samples))

  // A flagged sound needs more bytes exactly when it was packed again at the trial budget, and
  // missed no more than 5% there.
  spec trial_budget = min(max(2 * old @budget, 2048), 1 << 32)
  claim if result.packed.verdict != :fine {
    last Workspace.pack(_, tried, budget, attack, _) returned trial
      and tried == recording
      and budget == trial_budget
      and attack == old @attack
      and (result.packed.verdict == :short_of_bytes)
        == (100 * error_of(trial, recording) <= 5 * energy_of(recording.samples))
  }

  // No other sound is packed twice.
  claim if result.packed.verdict == :fine { Workspace.pack.calls.size == 1 }

  stored = @workspace.pack(recording, @budget, @attack, @tables)
  file = sound.encode(stored)
  measured = quality.measure(recording, stored, @workspace.misses)
  packed = Packed {
    bytes: file.size,
    tones: stored.tones.size,
    decibels: measured.decibels(),
    verdict: if measured.is_fine() { :fine } else { @verdict_on_flagged(recording) },
  }

  Draft { hit, file, packed }
}

// The trial's sound is only measured, and never saved.
fn Drafter.verdict_on_flagged(edit self, recording: Excerpt) -> Verdict {
  trial = @workspace.pack(recording, packing.trial_budget(@budget), @attack, @tables)
  measured = quality.measure(recording, trial, @workspace.misses)
  if measured.is_fine() { :short_of_bytes } else { :too_noisy }
}
