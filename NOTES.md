# Notes

## Open questions about the spec
- **Should trades outlast a restart?** The spec has one task hold the slots and offers, and names no saved data. So one run of the server is one trading session: a restart goes back to the schedule file, and forgets offers, matches and trades. So after a crash, a slot that was traded can be traded again by its first holder, and match ids start again from 1. Each commit is logged, so that the operator can write the next schedule from it, but a carrier is told `OK committed` even if that line couldn't be written. The alternative is to save each commit before replying, and replay them at the start.
- **Should a refusal turn down the slot, or only that cycle?** It turns down the slot. So a carrier that refuses a cycle of three because the third carrier is silent also misses the same slot with a different third, until it withdraws and posts again. If it turned down only the cycle, a slot that it doesn't want would come back with each possible third.
- **May a slot that was received in a trade be traded again?** "No slot appears in two committed cycles" is taken at its word, so it may not.
- **When could a cycle break a runway limit?** Every slot that one carrier gives up is taken by another, so a whole cycle leaves each hour's runway count as it was. What changes is the terminal: a flight keeps its terminal when it moves to another hour. The runway limits are checked all the same, at the start and at each commit.
- **May a takeoff slot be swapped for a landing slot?** No. A flight that gives up a landing slot still has to land.
- **How many connections does a carrier need?** The spec gives no number, and without a limit one carrier could take them all. It's 32.
- **Is a second too long for a commit?** The spec gives no sizes or times. Each commit searches again from every offer in its hours, and README.md has the worst that was measured. Searching in the background would keep other requests moving, but a match could then appear some time after the request that made it possible.
- **Should match ids and `OK canceled` give away less?** The spec doesn't say what's private, and asks for the broken limit to be reported. So both are as rule 8 describes. To hide them, ids would have to be random, and the reply would have to leave out a partner's terminal.

## Rules that must always hold
1. A cycle is committed in full or not at all. I never give up a slot without getting one.
2. After every commit, each hour's runway count and each terminal's arrivals and departures are within their limits.
3. No slot is in two committed cycles.
4. An offer that I withdrew is never part of a later commit.
5. My slot is only traded if I offered it and confirmed the cycle, and only for a slot in the window that I asked for.
6. If two or three open offers make a cycle that fits the limits, and none of them has refused the slot that it would get, the exchange proposes it or another that uses one of them.
7. Only I can post or withdraw my offers, or confirm or refuse for me. Another carrier's request can only cancel a match of mine if that match names it too.
8. I'm shown my own slots and offers, and just this much of the other carriers:
   - For each leg of a match or a trade that names me: the carrier, the slot that it gives, the slot that it gets and that slot's hour, and whether it has confirmed. I'm not shown its window, or what it has refused.
   - Those matches' ids. They're counted across all carriers, so a gap tells me how many other matches were proposed, but not whose.
   - If I'm the last to confirm and the cycle no longer fits: the hour, terminal and kind of the limit. That's the terminal of a flight in the cycle, which may be a partner's, and I learn that it's full in that hour.

   A rejection tells me nothing more: another's slot or match gets the same one as a slot or match that doesn't exist. I can still draw conclusions from which matches come and go, and from how long a reply takes.
9. However many connections another carrier keeps open, I can still sign in.

## Other rules
- A slot has one open offer at most. To change its window, withdraw it and post it again.
- An offer is never matched with a slot in its own hour, even if its window includes that hour.
- A cycle's carriers are all different, so a carrier can't trade with itself.
- An offer is in one pending match at a time. When the exchange looks for an offer's match, it prefers a cycle of two, and then the oldest offers.
- A match is only proposed if it fits the limits then, but it reserves no room. If another commit takes that room, the match is canceled at its last confirmation.
- When a match is canceled, its other offers stay open, keep their age, and may be matched again at once. Confirmations don't carry over.
- A match doesn't expire. If a partner stays silent, refuse it, which you can do even after confirming.
- Refusing a match turns down the slot that you'd have received, in any cycle, until you withdraw that offer.
- If a cycle would break several limits in its earliest bad hour, the runway's is reported first, and then the terminals' in the schedule's order, arrivals before departures.
- Offers and confirmations belong to the carrier, and outlast its connections.
- A carrier's 33rd connection gets `ERR too_many_connections`, and its others stay open. One that it has abandoned without closing counts until it times out.
- A line may be 1,024 bytes long, and has to arrive within 30 seconds of its first byte. A connection is closed after a minute of silence before signing in, or half an hour afterward.
