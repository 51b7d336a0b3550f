// All that outlasts a restart, and how it's written in a file: a line with a checksum, and then
// the snapshot as JSON.
import crc
import json { Json }
import ./exchange { MatchId, Trade }
import ./schedule { Schedule }

pub data Snapshot {
  schedule: Schedule,  // As it was first given, since its order is the order of SLOTS.
  trades: List<Trade>,
  highest_id: MatchId,  // No match has had an id above this.
}

Snapshot is Json { is_saved = true }

pub fn encode(snapshot: Snapshot) -> Text {
  body = json.encode(snapshot)
  "{checksum(body)}\n{body}"
}

// Returns none if the bytes are damaged.
pub fn decode(contents: [u8]) -> Snapshot? {
  (sum, some(body)) = contents.cut('\n') else return none
  if sum != checksum(body) { return none }
  json.decode_saved<Snapshot>(body) catch _ { none }
}

pub proof fn reads_back(snapshot: Snapshot) { claim decode(encode(snapshot)) == snapshot }

fn checksum(body: [u8]) -> Text { crc.crc32(0, body).hex(8) }
