// All that outlasts a restart, and how it's written in a file.
import json { Json }
import ./exchange { Trade }
import ./schedule { Schedule }

pub data Snapshot {
  schedule: Schedule,  // As it was first given, since its order is the order of SLOTS.
  trades: List<Trade>,
}

Snapshot is Json { is_saved = true }

pub fn encode(snapshot: Snapshot) -> Text { json.encode(snapshot) }

// Returns none if the bytes are damaged.
pub fn decode(contents: [u8]) -> Snapshot? {
  json.decode_saved<Snapshot>(contents) catch _ { none }
}
