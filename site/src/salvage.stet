// Reads the savings from their text, and keeps what it can if the steps in it are damaged.
import json { Json }

import ./savings { Savings }
import ./work { History }

// The savings with each bench's steps still to be read.
data HalfRead {
  designs: Map<Text, Text> = Map(),
  best_thrills: Map<Text, Int> = Map(),
  histories: Map<Text, json.RawJson> = Map(),
}

HalfRead is Json

pub fn read_savings(text: Str) -> Savings? {
  json.try_decode<Savings>(text) else try read_damaged(text)
}

// Steps that can't be read are left out, so that they cost no design and no best thrill.
fn read_damaged(text: Str) -> Savings? {
  half = json.try_decode<HalfRead>(text) else try json.try_decode<HalfRead>(without_histories(text))
  var histories = Map<Text, History>()
  for id, steps in half.histories {
    histories[id] = json.try_decode<History>(steps.text()) else continue
  }

  Savings.of(half.designs, half.best_thrills, histories)
}

// The histories are written last, so they can be cut off even if they're no longer JSON.
fn without_histories(text: Str) -> Text { text.cut_text(`"histories"`).0 + `"histories":{}}` }
