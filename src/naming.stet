// The names under which sounds are saved.
import cli
import unicode

const extension = ".clink"
const min_digits = 3

// Only a piece has a number. It stays as its digits, since one in a folder may not fit in an Int.
pub data Name { stem: Text, digits: Text? }

// Two recordings whose sounds would be saved under one name.
pub data Clash { first: Text, second: Text }

pub fn Name.new(source: Str, hit_number: Int?) -> Name {
  Name { stem: stem_of(source), digits: hit_number.map(number => number.zero_pad(min_digits)) }
}

// What the names of a take's sounds start with.
pub fn stem_of(source: Str) -> Str {
  (before, after) = source.cut_last('/')
  name = after else before
  (stem, suffix) = name.cut_last('.')
  is_wav = suffix is some(letters) and letters.equals_no_case_ascii("wav")
  if is_wav { stem } else { name }
}

pub fn Name.text(self) -> Text {
  digits = @digits else return "{@stem}{extension}"
  "{@stem}-{digits}{extension}"
}

pub fn Name.path_in(self, folder: Path) -> Path { "{folder}/{@text()}" }

// Returns none unless it's spelled exactly as a piece's name would be.
pub fn parse_numbered(text: Str) -> Name? {
  claim if result is some(name) { name.text() == text }

  (stem, some(digits)) = (try text.strip_suffix(extension)).cut_last('-') else return none
  is_padded_right = digits.size == min_digits or (digits.size > min_digits and digits[0] != '0')
  if not is_padded_right or not digits.bytes.all(byte => byte.is_digit()) { return none }
  Name { stem, digits }
}

pub spec fn Name.number(self) -> Int {
  if @digits is some(digits) { value_of_digits(digits.bytes, 10) } else { 0 }
}

pub fn Name.is_above(self, count: Int) -> Bool {
  digits = @digits else return false
  number = digits.parse_digits(10) else return true  // It's larger than any Int.
  number > count
}

// Names are compared as a disk that ignores case would compare them. Every take that's split has a
// first piece, and if any two pieces would clash, so would those.
pub fn check_for_clashes(files: [cli.File], is_split: Bool) {
  var owners = Map<Text, Text>()
  for file in files {
    key = unicode.name_key(Name(file.text(), if is_split { 1 } else { none }).text())
    if owners.get(key) is some(first) { fail Clash { first, second: file.text() } }
    owners[key] = file.text()
  }
}
