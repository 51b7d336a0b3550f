// Builds the exchange at a start.
part of exchange

// Every start comes through here, with the airport that the session began with and the trades that
// it has made, if any. New ids will be above `last_match_id`. Returns none if those trades couldn't
// have been made.
pub fn Exchange.resume(start: Airport, trades: [Trade], last_match_id: MatchId) -> Exchange? {
  proved require start.traded.is_empty()
  claim if result is some(resumed) {
    resumed.trades == trades
      and resumed.last_match_id == last_match_id
      and is_after(start.slots, trades, resumed.airport)
      and airport.has_same_limits(start, resumed.airport)
  }

  claim if result is some(resumed) {
    resumed.is_settled() and resumed.offers.is_empty() and resumed.matches.is_empty()
  }

  // A new session always starts, from the airport as it is.
  claim if trades.is_empty() {
    result is some(resumed) and identical(resumed.airport, start)
  }

  if trades.any(trade => trade.id > last_match_id) { return none }

  var now = copy start, ids = Set<MatchId>()
  for at, trade in trades {
    invariant is_after(start.slots, trades[..at], now) and airport.has_same_limits(start, now)
    invariant at > 0 or identical(now, start)
    invariant every name: Name {
      now.traded.has(name) == any done in trades[..at] { done.swap.has(name) }
    }

    invariant every i, done in trades[..at] {
      every earlier in trades[..i] { are_apart(done.swap, earlier.swap) and done.id != earlier.id }
    }

    invariant every done in trades[..at] { has_cycles_apart(done.swap) and ids.has(done.id) }

    if not ids.add(trade.id) or not now.can_trade(trade.swap) { return none }
    now.trade(trade.swap) catch _ { return none }
  }

  Exchange { airport: now, trades, last_match_id }
}
