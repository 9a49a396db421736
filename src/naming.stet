// The names under which sounds are saved.
import cli
import unicode

// Two recordings whose sounds would be saved under one name.
pub data Clash { first: Text, second: Text }

// Names are compared as a disk that ignores case would compare them. Every take that's split has a
// first piece, and if any two pieces would clash, so would those.
pub fn check_for_clashes(files: [cli.File], is_split: Bool) {
  var owners = Map<Text, Text>()
  for file in files {
    key = unicode.name_key(stored_name(file.text(), if is_split { 1 } else { none }))
    if owners.get(key) is some(first) { fail Clash { first, second: file.text() } }
    owners[key] = file.text()
  }
}

pub fn stored_name(source: Str, hit_number: Int?) -> Text {
  suffix = hit_number.map(number => "-{number.zero_pad(3)}") else ""
  "{stem_of(source)}{suffix}.clink"
}

// What the names of a take's sounds start with.
pub fn stem_of(source: Str) -> Str {
  (before, after) = source.cut_last('/')
  name = after else before
  (stem, extension) = name.cut_last('.')
  is_wav = extension is some(letters) and letters.equals_no_case_ascii("wav")
  if is_wav { stem } else { name }
}

test stored_name {
  "glass.wav", none          => "glass.clink"
  "takes/v1.2/PAN.WAV", none => "PAN.clink"
  "pipe.2", none             => "pipe.2.clink"
  "wav", none                => "wav.clink"
  "takes/glass.wav", 1       => "glass-001.clink"
  "pipe.2", 1000             => "pipe.2-1000.clink"
}
