// Picks out the names in a folder whose numbers are above the last piece of a take.
import ./entry { Entry }
import ./naming { stem_of }

// A name that `--split` could give. The number stays as its digits, since it may not fit in an Int.
pub data Numbered { stem: Text, digits: Text }

pub fn Numbered.name(self) -> Text { "{@stem}-{@digits}.clink" }

spec fn Numbered.number(self) -> Int { value_of_digits(@digits.bytes, 10) }

fn parse(name: Str) -> Numbered? {
  claim if result is some(file) { file.name() == name }

  (stem, some(digits)) = (try name.strip_suffix(".clink")).cut_last('-') else return none
  is_padded_right = digits.size == 3 or (digits.size > 3 and digits[0] != '0')
  if not is_padded_right or not digits.bytes.all(byte => byte.is_digit()) { return none }
  Numbered { stem, digits }
}

fn Numbered.is_above(self, count: Int) -> Bool {
  number = @digits.parse_digits(10) else return true  // It's larger than any Int.
  number > count
}

// A take that gave pieces, and where its first row is in the report.
type Take { row: Size, pieces: Int }

// A take that was refused isn't among these, so it costs none of its earlier sounds.
fn takes_by_stem(entries: [Entry]) -> Map<Text, Take> {
  claim every stem, _ in result {
    any entry in entries { entry.hit is not none and stem_of(entry.name) == stem }
  }

  claim every entry in entries {
    if entry.hit is some(hit) {
      result.get(stem_of(entry.name)) is some(owner) and hit.number <= owner.pieces
    }
  }

  var takes = Map<Text, Take>()
  for row, entry in entries {
    hit = entry.hit else continue
    edit found = takes.get_or_insert(stem_of(entry.name), Take { row, pieces: hit.number })
    found.pieces = max(found.pieces, hit.number)
  }

  takes
}

fn failed_stems(entries: [Entry]) -> Set<Text> {
  claim every entry in entries {
    if entry.outcome is :failed(_) { result.has(stem_of(entry.name)) }
  }

  var stems = Set<Text>()
  for entry in entries {
    if entry.outcome is :failed(_) { stems.add(stem_of(entry.name)) }
  }

  stems
}

// Returns the leftovers among `names`, by take in the report's order and then by number.
pub fn find(names: [Text], entries: [Entry]) -> List<Numbered> {
  claim every file in result { names.has(file.name()) }

  // Each belongs to a take that gave pieces, and is numbered above all of them.
  claim every file in result {
    any entry in entries { entry.hit is not none and stem_of(entry.name) == file.stem }
  }

  claim every file in result {
    every entry in entries {
      if entry.hit is some(hit) and stem_of(entry.name) == file.stem { hit.number < file.number() }
    }
  }

  // No sound goes unless all that stand in for it were saved.
  claim every file in result {
    every entry in entries {
      if stem_of(entry.name) == file.stem { entry.outcome is :packed(_) }
    }
  }

  (takes, failed) = (takes_by_stem(entries), failed_stems(entries))
  names
    .filter_map(name => parse(name))
    .filter(file => not failed.has(file.stem))
    .filter(file => takes.get(file.stem) is some(owner) and file.is_above(owner.pieces))
    .sorted_by(file => (takes[file.stem].row, file.digits.size, file.digits[..]))
}
