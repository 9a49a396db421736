// Picks out the names in a folder whose numbers are above the last piece of a take.
import ./entry { Entry }
import ./naming { Name, stem_of }

// A take that gave pieces, and where its first row is in the report.
type Take { row: Size, pieces: Int }

// A take that was refused isn't among these, so it costs none of its earlier sounds.
fn takes_by_stem(entries: [Entry]) -> Map<Text, Take> {
  claim every stem, _ in result {
    any entry in entries { entry.hit is not none and stem_of(entry.name) == stem }
  }

  claim every entry in entries {
    if entry.hit is some(hit) {
      result.get(stem_of(entry.name)) is some(owner) and hit.number <= owner.pieces
    }
  }

  var takes = Map<Text, Take>()
  for row, entry in entries {
    hit = entry.hit else continue
    edit found = takes.get_or_insert(stem_of(entry.name), Take { row, pieces: hit.number })
    found.pieces = max(found.pieces, hit.number)
  }

  takes
}

fn failed_stems(entries: [Entry]) -> Set<Text> {
  claim every entry in entries {
    if entry.outcome is :failed(_) { result.has(stem_of(entry.name)) }
  }

  var stems = Set<Text>()
  for entry in entries {
    if entry.outcome is :failed(_) { stems.add(stem_of(entry.name)) }
  }

  stems
}

// Returns the leftovers among `names`, by take in the report's order and then by number.
pub fn find(names: [Text], entries: [Entry]) -> List<Name> {
  claim every file in result { names.has(file.text()) }

  // Each belongs to a take that gave pieces, and is numbered above all of them.
  claim every file in result {
    any entry in entries { entry.hit is not none and stem_of(entry.name) == file.stem }
  }

  claim every file in result {
    every entry in entries {
      if entry.hit is some(hit) and stem_of(entry.name) == file.stem {
        file.number() is some(number) and hit.number < number
      }
    }
  }

  // No sound goes unless all that stand in for it were saved.
  claim every file in result {
    every entry in entries {
      if stem_of(entry.name) == file.stem { entry.outcome is :packed(_) }
    }
  }

  (takes, failed) = (takes_by_stem(entries), failed_stems(entries))
  names
    .filter_map(name => naming.parse_numbered(name))
    .filter(file => not failed.has(file.stem))
    .filter(file => takes.get(file.stem) is some(owner) and file.is_above(owner.pieces))
    .sorted_by(file => {
      digits: Str = file.digits else ""
      (takes[file.stem].row, digits.size, digits)
    })
}
