# Notes

## Open questions about the spec
None is open. The owner has decided these:
- A refusal turns down the slot, in every cycle.
- A slot that was received in a trade can't be traded again.
- Takeoffs swap only with takeoffs, and landings with landings.
- Runway limits are checked, though a whole cycle can't change those counts.
- A carrier has 32 connections.
- The slow commit under offers built to slow the search is accepted. README.md has the worst that was measured.
- Match ids and `OK canceled` show what rule 8 lists.

## Rules that must always hold
1. A cycle is committed in full or not at all. I never give up a slot without getting one.
2. After every commit, each hour's runway count and each terminal's arrivals and departures are within their limits, across any number of restarts.
3. Within one folder, no slot is in two committed cycles, across any number of restarts.
4. An offer that I withdrew is never part of a later commit.
5. My slot is only traded if I offered it and confirmed the cycle, and only for a slot in the window that I asked for.
6. If two or three open offers make a cycle that fits the limits, and none of them has refused the slot that it would get, the exchange proposes it or another that uses one of them.
7. Only I can post or withdraw my offers, or confirm or refuse for me. Another carrier's request can only cancel a match of mine if that match names it too.
8. I'm shown my own slots and offers, and just this much of the other carriers:
   - For each leg of a match or a trade that names me: the carrier, the slot that it gives, the slot that it gets and that slot's hour, and whether it has confirmed. I'm not shown its window, or what it has refused.
   - Those matches' ids. They're counted across all carriers, so a gap tells me how many other matches were proposed, but not whose. A restart may leave a gap too.
   - If I'm the last to confirm and the cycle no longer fits: the hour, terminal and kind of the limit. That's the terminal of a flight in the cycle, which may be a partner's, and I learn that it's full in that hour.

   A rejection tells me nothing more: another's slot or match gets the same one as a slot or match that doesn't exist. I can still draw conclusions from which matches come and go, and from how long a reply takes.
9. However many connections another carrier keeps open, I can still sign in.
10. Once any carrier has been told of a trade, by any reply or listing, it stands in full, however and whenever the server stops. After a restart, my `SLOTS` and `TRADES` are as they were, line for line.
11. Within one folder, a match id that I've been shown never comes to mean another cycle. After a restart, each new id is greater than any that was shown before.

## Other rules
- A slot has one open offer at most. To change its window, withdraw it and post it again.
- An offer is never matched with a slot in its own hour, even if its window includes that hour.
- A cycle's carriers are all different, so a carrier can't trade with itself.
- An offer is in one pending match at a time. When the exchange looks for an offer's match, it prefers a cycle of two, and then the oldest offers.
- A match is only proposed if it fits the limits then, but it reserves no room. If another commit takes that room, the match is canceled at its last confirmation.
- When a match is canceled, its other offers stay open, keep their age, and may be matched again at once. Confirmations don't carry over.
- A match doesn't expire. If a partner stays silent, refuse it, which you can do even after confirming.
- Refusing a match turns down the slot that you'd have received, in any cycle, until you withdraw that offer.
- If a cycle would break several limits in its earliest bad hour, the runway's is reported first, and then the terminals' in the schedule's order, arrivals before departures.
- Offers and confirmations belong to the carrier, and outlast its connections, but not a restart.
- Match ids start from 1 in a new folder, and a restart skips up to 1,000 of them.
- A request that commits nothing isn't saved, unless it makes a run's first match or uses up the 1,000 ids that each save sets aside. All requests wait while a save is under way.
- A commit is logged once it's saved, and not again at a start. So one that a crash interrupts may stand without a line in the log.
- `SLOTS` keeps the order of the schedule that the folder was first started with, and so do the terminals.
- A folder takes its schedule at the first start that finds the schedule valid, even if that start then can't listen.
- A folder with no `session` file is a new session, whatever else is in it.
- A carrier's 33rd connection gets `ERR too_many_connections`, and its others stay open. One that it has abandoned without closing counts until it times out.
- A line may be 1,024 bytes long, and has to arrive within 30 seconds of its first byte. A connection is closed after a minute of silence before signing in, or half an hour afterward.
