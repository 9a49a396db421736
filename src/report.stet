// The tables that the command prints.
import math { tau }
import unicode
import ./entry { Entry }
import ./quality { Verdict }
import ./sound { Sound, overhead, tone_size }
import ./tone { Tone }
import ./wav { Rate, full_scale }

// Says how well each sound was packed, and adds up the verdicts.
pub fn summary(entries: [Entry]) -> Text {
  var rows: List<List<Text>> = [["bytes", "tones", "match dB", "verdict", "recording"]]
  for entry in entries {
    rows.push(match entry.outcome {
      :packed(packed) => [
        "{packed.bytes}",
        "{packed.tones}",
        packed.decibels.map(decibels => decibels.to_fixed(1)) else "exact",
        packed.verdict.words,
        label_of(entry),
      ]
      :failed(_) => ["-", "-", "-", "FAILED", label_of(entry)]
    })
  }

  unicode.format_table(rows, [:right, :right, :right])
    + "{count_of(entries, :fine)} ok, {count_of(entries, :too_noisy)} too noisy, "
    + "{count_of(entries, :short_of_bytes)} short of bytes, "
    + "{entries.count(entry => entry.outcome is :failed(_))} failed\n"
}

fn label_of(entry: Entry) -> Text {
  hit = entry.hit else return entry.name
  seconds = "{hit.milliseconds / 1000}.{(hit.milliseconds % 1000).zero_pad(3)}"
  "{entry.name} hit {hit.number} at {seconds}s"
}

fn count_of(entries: [Entry], verdict: Verdict) -> Int {
  entries.count(entry => entry.outcome is :packed(packed) and packed.verdict == verdict)
}

// Describes a stored sound, and lists its tones.
pub fn contents(sound: Sound) -> Text {
  attack_size = sound.attack.codes.size
  var rows: List<List<Text>> = [["pitch Hz", "level dB", "phase deg", "half-life ms"]]
  for tone in sound.tones { rows.push(tone_row(tone, sound.rate)) }
  "{sound.length} samples at {sound.rate} Hz, "
    + "in {overhead + attack_size + tone_size * sound.tones.size} bytes: "
    + "{milliseconds(F64(sound.silence), sound.rate)} ms of silence, "
    + "{milliseconds(F64(attack_size), sound.rate)} ms of attack and "
    + "{sound.tones.size.with_noun("tone", "tones")}\n"
    + unicode.format_table(rows, [:right, :right, :right, :right])
}

fn tone_row(tone: Tone, rate: Rate) -> List<Text> {
  mode = tone.mode()
  [
    (mode.exponent.im / tau * F64(rate)).to_fixed(2),
    (20.0 * (mode.amplitude.length() / F64(full_scale)).log10()).to_fixed(1),
    mode.amplitude.angle().to_degrees().to_fixed(0),
    milliseconds(F64(2).ln() / -mode.exponent.re, rate),
  ]
}

fn milliseconds(samples: F64, rate: Rate) -> Text { (1000.0 * samples / F64(rate)).to_fixed(1) }
