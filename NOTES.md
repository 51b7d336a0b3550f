# Notes

## Rules that must always hold
1. A match is committed in full or not at all, however and whenever the server stops. I never give up a slot without getting one, and both slots of my pair are traded in one commit, or neither is.
2. After every commit, each hour's runway count and each terminal's arrivals and departures are within their limits, across any number of restarts.
3. Within one folder, no slot is in two committed cycles, across any number of restarts. So a slot that I received in a trade can't be traded again.
4. An offer that I withdrew is never part of a later commit.
5. My slot is only traded if I offered it and confirmed the match, and only for a slot in the window that I asked for. My pair also gets its ground time.
6. If open offers make a match that's allowed and fits the limits, and none of them has refused a slot that it would get, the exchange proposes it or another that uses one of them. Two kinds are allowed:
   - A cycle of two or three single offers.
   - A cycle of two or three arrivals and one of two or three departures, which share at least one pair. Every pair in them has a slot in each, and gets its ground time.
7. Only I can post, amend or withdraw my offers, or confirm or refuse for me. Another carrier's request can only cancel a match of mine if that match names it too.
8. I'm shown my own slots and offers, and just this much of the other carriers:
   - For each leg of a match or a trade that names me: the carrier, the slot that it gives, the slot that it gets and that slot's hour, and whether it has confirmed. I'm not shown its windows, its ground time or what it has refused. A match of two cycles names the carriers of both, and each cycle begins with its newest pair.
   - Those matches' ids. They're counted across all carriers, so a gap tells me how many other matches were proposed, but not whose. A restart may leave a gap too.
   - If I'm the last to confirm and the match no longer fits: the hour, terminal and kind of the limit. That's the terminal of a flight in the match, which may be a partner's, and I learn that it's full in that hour.

   A rejection tells me nothing more: another's slot or match gets the same one as a slot or match that doesn't exist. I can still draw conclusions from which matches come and go, and from how long a reply takes.
9. However many connections another carrier or a stranger keeps open, and whatever they send, I can still sign in. README.md gives the limit that the system's queue sets.
10. Once any carrier has been told of a trade, by any reply or listing, it stands in full, however and whenever the server stops. After a restart, my `SLOTS` and `TRADES` are as they were, line for line.
11. Within one folder, a match id that I've been shown never comes to mean another match. After a restart, each new id is greater than any that was shown before.
12. An amendment changes only the one window that I named. Every offer keeps its age and its refusals, and no slot changes hands.
13. A start never begins a session unless the operator asked for one, and never replaces one.
14. Once my `REFUSE mine theirs` gets `OK`, no match gives that offer that slot, whatever other carriers do.
15. After any restart, the schedule and that run's log alone give every slot's holder.

## Other rules
- A slot has one open offer at most. To change a window, amend it. To change a ground time, withdraw the pair and post it again.
- An offer is never matched with a slot in its own hour, even if its window includes that hour.
- A cycle's carriers are all different, so a carrier can't trade with itself. It may have a slot in each cycle of a match, whether as a pair or as two single offers.
- Only a pair's new hours have to leave its ground time. The slots that it gives up may be in any hours, and at different terminals.
- An offer is in one pending match at a time. After each request, matches are proposed in this order, until none is left:
  1. Cycles of single offers, even where an older pair could have used one of their slots. Each single offer that the request posted, amended or freed, or that's in an hour of its commit, gets a turn, oldest first, and a cycle begins with the offer whose turn it was. It prefers a cycle of two, then the oldest offer to get a slot from, and then the oldest to give its own to.
  2. Matches with pairs, those with the fewest legs first. Of these, the first is the one whose newest pair is oldest. Ties go to the oldest offer for that pair to get its arrival from, then to give its arrival to, then to get its departure from, and then to give its departure to.
- When a match is canceled, its other offers stay open, keep their age, and may be matched again at once. Confirmations don't carry over.
- When you refuse a match, each slot that you'd have given turns down the slot that it would have received, in any match, until you withdraw that offer.
- If a match would break several limits in its earliest bad hour, the runway's is reported first, and then the terminals' in the schedule's order, arrivals before departures.
- Offers and confirmations belong to the carrier, and outlast its connections.
- Match ids start from 1 in a new folder, and a restart skips up to 1,000 of them.
- A request that commits nothing isn't saved, unless it makes a run's first match or uses up the 1,000 ids that each save sets aside. All requests wait while a save is under way.
- A commit is logged once it's saved, so one that a crash interrupts may only be in later runs' logs. `standing` lines are in the order of the commits, as `TRADES` is, which needn't be that of their ids.
- `SLOTS` keeps the order of the schedule that the folder was first started with, and so do the terminals.
- A start with `--new` and a valid schedule begins the session, even if it then can't listen. The next start is a restart.
- A folder holds a session if anything in it is named `session`. Whatever else is in it doesn't count.
- A folder that's moved aside isn't written again, but for a save that was already under way. If only `session` is renamed or removed while the server runs, the next save writes it again, in full.
- When a carrier is refused a 33rd connection, its others stay open. One that it has abandoned without closing counts until it times out.
- A line may be 1,024 bytes long, and has to arrive within 30 seconds of its first byte. A connection is closed after a minute of silence before signing in, or half an hour afterward. While the server is full, one that has taken over half a second to send its first line may be closed.
- After a reply that closes a connection, the server discards what still arrives for up to 8 seconds, so that a reset doesn't lose the reply. A flood cuts that short, so a client that sends without waiting for replies may not learn why it was closed.
