fn stored_name(source: Str, hit_number: Int?) -> Text { Name(source, hit_number).text() }

test stored_name {
  "glass.wav", none          => "glass.clink"
  "takes/v1.2/PAN.WAV", none => "PAN.clink"
  "pipe.2", none             => "pipe.2.clink"
  "wav", none                => "wav.clink"
  "takes/glass.wav", 1       => "glass-001.clink"
  "pipe.2", 1000             => "pipe.2-1000.clink"
}

test "a piece's name is parsed back into its parts" (source: Text, number: u32) {
  name = Name(source, Int(number))
  expect parse_numbered(name.text()) == name
}
