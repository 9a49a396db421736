// Picks out the names in a folder whose numbers are above the last piece of a take.
import ./entry { Entry }
import ./naming { Name, stem_of }

// `row` is where a take starts in the report. It's only pruned if each of its rows is a piece that
// was saved, so neither a refusal nor a failed save costs it an earlier sound.
type Take { row: Size, last_number: Int = 0, may_be_pruned: Bool = true }

fn takes_by_stem(entries: [Entry]) -> Map<Text, Take> {
  claim every stem, _ in result {
    any entry in entries { stem_of(entry.name) == stem }
  }

  claim every entry in entries {
    result.get(stem_of(entry.name)) is some(owner)
      and if owner.may_be_pruned {
        entry.outcome is :packed(_) and entry.hit is some(hit) and hit.number <= owner.last_number
      }
  }

  var takes = Map<Text, Take>()
  for row, entry in entries {
    edit owner = takes.get_or_insert(stem_of(entry.name), Take { row })
    if entry.outcome is :packed(_) and entry.hit is some(hit) {
      owner.last_number = max(owner.last_number, hit.number)
    } else {
      owner.may_be_pruned = false
    }
  }

  takes
}

fn Take.has_left_over(self, name: Name) -> Bool { @may_be_pruned and name.is_above(@last_number) }

// Returns the leftovers among `names`, by take in the report's order and then by number.
pub fn find(names: [Text], entries: [Entry]) -> List<Name> {
  claim every file in result { names.has(file.text()) }

  // Each belongs to a take that gave pieces, and is numbered above all of them.
  claim every file in result {
    any entry in entries { entry.hit is not none and stem_of(entry.name) == file.stem }
  }

  claim every file in result {
    every entry in entries {
      if entry.hit is some(hit) and stem_of(entry.name) == file.stem { hit.number < file.number() }
    }
  }

  // No sound goes unless all that stand in for it were saved.
  claim every file in result {
    every entry in entries {
      if stem_of(entry.name) == file.stem { entry.outcome is :packed(_) }
    }
  }

  takes = takes_by_stem(entries)
  names
    .filter_map(name => naming.parse_numbered(name))
    .filter(file => takes.get(file.stem) is some(owner) and owner.has_left_over(file))
    .sorted_by(file => {
      digits: Str = file.digits else ""
      (takes[file.stem].row, digits.size, digits)
    })
}
