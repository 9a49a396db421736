// A row of the report: what became of a take, or of one of its pieces.
import ./quality { Verdict }

pub data Packed { bytes: Size, tones: Size, decibels: F64?, verdict: Verdict }
pub type Outcome = packed(Packed) | failed(Text)
pub data Entry { name: Text, hit: Hit?, outcome: Outcome }

// One piece of a take that was split: its number, from 1, and the time of its cut, rounded down.
pub data Hit { number: Int, milliseconds: Int }
