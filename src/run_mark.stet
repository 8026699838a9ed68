// Six figures that tell one run's ballots and overlays from another's.
import json
import xxh
import ./election { Election }
import ./font { Font }

// Raise this if the same two files come to give other ballots or overlays, so that those don't
// match the ones that are already printed.
const edition: u64 = 1

// Every sheet is drawn from these two values alone, so sheets can't differ unless they do.
pub fn of(election: Election, font: Font) -> Text {
  hash = xxh.xxh64(json.encode(election) + json.encode(font), edition)
  Int(hash % 1_000_000).zero_pad(6)
}
