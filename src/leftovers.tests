import ./entry { Hit, Packed }

// The rows of a take whose pieces were all saved, but for the one numbered `unsaved`. If it has
// none, it was refused.
fn rows(name: Str, pieces: Size, unsaved: Int? = none) -> List<Entry> {
  refused = Entry { name, hit: none, outcome: :failed("") }
  if pieces == 0 { return [refused] }
  packed = Packed { bytes: 26, tones: 0, decibels: 0.0, verdict: :too_noisy }
  List.filled_by(pieces, i => Entry {
    name,
    hit: Hit { number: i + 1, milliseconds: 0 },
    outcome: if unsaved == i + 1 { :failed("") } else { :packed(packed) },
  })
}

fn is_left_by_two_pieces(name: Text) -> Bool { find([name], rows("takes/glass.WAV", 2)).size == 1 }

test is_left_by_two_pieces {
  "glass-003.clink"                      => true
  "glass-1000.clink"                     => true
  "glass-100000000000000000000000.clink" => true
  "glass-10000000000000000000000x.clink" => false
  "glass-000.clink"                      => false
  "glass-002.clink"                      => false
  "glass.clink"                          => false
  "glass-.clink"                         => false
  "glass-04.clink"                       => false
  "glass-0004.clink"                     => false
  "glass-+04.clink"                      => false
  "glass--004.clink"                     => false
  "glass-٠٠٤.clink"                      => false
  "Glass-006.clink"                      => false
  "glass-big-004.clink"                  => false
  "big-glass-004.clink"                  => false
  "glass-003-004.clink"                  => false
  "glass-004.CLINK"                      => false
  "glass-004.clink.clink"                => false
  "glass-004.wav"                        => false
}

const stems: List<Text> = ["pan", "glass-002", "glass", ""]
const numbers = [0, 1, 2, 3, 4, 10, 99, 100, 999, 1000, 2000, 10_000]

type PieceCount = Int where 0 <= it <= 4

test "the leftovers are those that counting up from each take's last piece would find" (
  counts: [PieceCount; 4],
  unsaved: [PieceCount?; 4],
  is_there: [[Bool; 12]; 4],
) {
  var entries = List<Entry>(), names = List<Text>(), expected = List<Text>()
  for i, stem in stems {
    entries.append(rows("takes/{stem}.wav", counts[i], unsaved[i]))
    is_whole = not (unsaved[i] is some(number) and 1 <= number <= counts[i])
    for k, number in numbers {
      if not is_there[i][k] { continue }
      name = "{stem}-{number.zero_pad(3)}.clink"
      names.push(name)
      if is_whole and 0 < counts[i] < number { expected.push(name) }
    }
  }

  listing = each(names.sorted(), names.reversed())
  expect find(listing, entries).map(file => file.text()) == expected
}
