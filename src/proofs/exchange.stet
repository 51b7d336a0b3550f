// Why each command only has to search from a few offers.
part of exchange

// A change only calls for a search from `starts` if it frees no other offer, and makes no new leg
// possible between two others.
proof fn stays_settled(before: Exchange, after: Exchange, starts: [Name]) {
  require every name, _ in after.offers {
    starts.has(name) or after.is_matched(name) or not before.is_matched(name)
  }

  require every gives, _ in after.offers {
    every gets, _ in after.offers {
      if not starts.has(gives)
          and not starts.has(gets)
          and possible.can_move(after.airport, after.offers, gives, gets) {
        possible.can_move(before.airport, before.offers, gives, gets)
      }
    }
  }

  claim if before.is_settled() { after.is_settled_apart_from(starts) }
}
