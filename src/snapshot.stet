// All that outlasts a restart, and how it's written in a file: a line with a checksum, and then
// the snapshot as JSON.
import crc
import json { Json }
import ./cycle { Cycle }
import ./exchange { MatchId, Trade }
import ./schedule { Schedule }

// The file's form is older than pairs. So it has a trade with pairs as two cycles under one id, its
// arrivals' and then its departures'.
pub data SavedCycle { id: MatchId, cycle: Cycle }

pub data Snapshot {
  schedule: Schedule,  // As it was first given, since its order is the order of SLOTS.
  cycles: List<SavedCycle>,
  highest_id: MatchId,  // No match has had an id above this.
}

Snapshot is Json {
  is_saved = true
  cycles as "trades"
}

pub spec fn as_saved(trades: [Trade]) -> [SavedCycle] {
  Trade { id, swap } = trades.last() else return []
  as_saved(trades[..trades.size - 1]) + match swap {
    :single(cycle) => [SavedCycle { id, cycle }]
    :paired(arrivals, departures) => [
      SavedCycle { id, cycle: arrivals },
      SavedCycle { id, cycle: departures },
    ]
  }
}

pub fn Snapshot.add(edit self, trade: Trade) {
  @cycles.append(trade.swap.cycles().map(cycle => SavedCycle { id: trade.id, cycle }))
}

pub fn Snapshot.trades(self) -> List<Trade> {
  claim as_saved(result) == @cycles

  var trades = List<Trade>(), at = 0
  while at < @cycles.size {
    invariant 0 <= at <= @cycles.size and as_saved(trades) == @cycles[..at]

    SavedCycle { id, cycle } = @cycles[at]
    if @cycles.get(at + 1) is some(next) and next.id == id {
      trades.push(Trade { id, swap: :paired(cycle, next.cycle) })
      at += 2
    } else {
      trades.push(Trade { id, swap: :single(cycle) })
      at += 1
    }
  }

  trades
}

pub fn encode(snapshot: Snapshot) -> Text {
  body = json.encode(snapshot)
  "{checksum(body)}\n{body}"
}

// Returns none if the bytes are damaged.
pub fn decode(contents: [u8]) -> Snapshot? {
  (sum, some(body)) = contents.cut('\n') else return none
  if sum != checksum(body) { return none }
  json.decode_saved<Snapshot>(body) catch _ { none }
}

pub proof fn reads_back(snapshot: Snapshot) { claim decode(encode(snapshot)) == snapshot }

fn checksum(body: [u8]) -> Text { crc.crc32(0, body).hex(8) }
