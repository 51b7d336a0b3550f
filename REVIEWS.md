# Reviews

## 2027-01-07, at ca824c3
**No bug was found.**

### What was tried
All of it ran against the built server, on real sockets.
- About 500,000 random requests in 831 sessions, against a separate brute-force model of README.md and NOTES.md. They had up to 200 slots, tight terminal limits, hours 0 and 23, every shape of match, 5,000 amendments that canceled a match, 124 cancellations at a limit and 988 kills. Every reply and listing agreed, line for line.
- A pair's last confirmation raced against `WITHDRAW`, `AMEND`, `REFUSE`, SIGKILL, SIGTERM and SIGHUP, 600 times in all. After a restart, each trade was whole or absent, and each that had been reported stood.
- Signed and huge numbers, tabs, CR LF, bad UTF-8, lines of 1,024 and 1,025 bytes, a line cut short, 5,000 requests sent at once, wrong tokens, and the timeouts of 30 and 60 seconds.
- Signing in past 400 silent, half-sent or rejected connections, at the `ulimit` that README.md asks for.
- A `session` that's empty, cut short, a folder or a link, a second server through a link, and a folder that's removed or replaced while in use. Schedules that are cut short, doubled or reordered, or that repeat a name.
- A log that's full, closed or never read, through 1,500 commits each, and the longest line that a commit can log.
- Days of 1,300 to 6,000 slots. With 1,300 slots and 400 offers, no request took over 21 ms.

### For the owner to decide
Each of these was seen. None breaks a stated rule in ordinary use, but each could hurt a carrier. Those that name slots use example/turnarounds.json.

1. **A slip with the data folder lets a slot be sold twice, with no warning.** AF trades A8 to BA. Stop the server, rename `session`, and start it again. It says nothing of beginning a new session, and AF trades A8 to KL, again as match 1. NOTES.md allows this. The same happens if the folder is moved aside and a copy put in its place while the server runs: later commits are saved in the moved folder, and a restart on the same path lacks them. Should a start say whether it's new and how many trades it found, or should a new session have to be asked for?
2. **A request can take longer than the 3.6 s that was accepted, and a carrier can repeat it.** An offer or a commit took 4.9 to 5.9 s, where slow/many_pairs.stet took 2.3 s on the same machine. While one carrier sent the same `AMEND` over and over, each of another's `TRADES` took 15 to 17 s. That's with 6,000 slots. With 2,800, a request took 0.6 s. The limits are never reached, and the offers are, in order:
   - X: an arrival in each hour from 22 down to 2, for `1 1`, and 2,974 departures in hour 23, for `0 0`.
   - Y: 1,500 pairs in hours 1 and 2, for `0 23` and `3 23`, with a ground time of 1.
   - Z: a departure in hour 0, for `1 1`, and one in hour 1, for `2 2`, which is the first slow request.
   - X: an arrival in hour 23, for `1 1`, which it then amends to the same window.
3. **Ordinary offers are far slower when pairs and single offers are mixed.** Aircraft i belongs to carrier i mod 59, lands in hour 5 + i mod 16 and leaves an hour later. Every flight asks for any later hour, so nothing matches, and pairs have a ground time of 1. In the mix, each 16 aircraft in turn post as pairs, and the next 16 as single offers. These are the times to post them all, as carriers have to after a restart. The mix's slowest request took 0.9 s, and README.md gives 34 ms for ordinary pairs.

   | Slots | All single | All pairs | The mix |
   |-|-|-|-|
   | 1,300 | 0.2 s | 0.4 s | 3.6 s |
   | 2,800, about the busiest airport's day | 0.5 s | 1.6 s | 37 s |
   | 6,000 | 2.2 s | 8.3 s | 9 minutes |
4. **An amendment can cancel a confirmed match, and only says `OK`.** AF sends `OFFER A8 10 10`, and BA sends `OFFER A10 8 8`, `CONFIRM 1` and `AMEND A10 6 7`. AF's `CONFIRM 1` gets `ERR no_such_match`. The ticket says that the match is kept. This is the open question in NOTES.md.
5. **A silent partner holds an offer until its carrier acts.** BA sends `OFFER D11 9 9` and leaves, AF sends `OFFER D9 11 11` and confirms, and LH's `OFFER E11 9 9` gets no match until AF refuses. AF can then only get D11 by withdrawing, and losing its place. A match that no longer fits the limits also holds its offers, and looks like any other until its last confirmation.
6. **A request on an old connection can undo a later one.** AF sends 3,000 amendments and then `OFFER A8 10 10` without waiting. On another connection, its `WITHDRAW A8` gets `OK` and its `OFFERS` is empty. A second later, A8 is on offer again. README.md warns of this, and a trade would still need AF's confirmation.
7. **The log can miss a trade.** In 43 of the 190 runs with SIGKILL or SIGHUP at a commit, the trade stood with no line in the log. NOTES.md allows this, but it matters if the next schedule is written from the log.

### What's called proved
Two slips were planted in a scratch copy, and all 316 claims were still proved. The committed program has neither, but README.md called both rules proved.
- The owner task also carried out each `AMEND` as AF. BA's `AMEND A8 1 2` then got `ERR not_your_slot`, and changed AF's window. src/main.stet says who may call `post`, `post_pair`, `withdraw`, `confirm` and `refuse`, but leaves out `amend`.
- `OFFERS` left out each pair with a ground time of 0. The claim about listings shares with the code the functions that turn rows into lines.

## 2027-01-07, a second review, at 7763606
**No bug was found.** This one looked where the first didn't, and left out the check of what's called proved.

### What was tried
All of it ran against the built server, on real sockets.
- `TOKENS` that are empty, reversed, repeated, oddly separated or JSON, and tokens that resemble a URL or hold a colon, with 256 in base64.
- About 40 odd schedules, with a restart if they were accepted: a byte order mark, fractions, limits above 2^53, 23 or 25 hours, unknown keys, escaped duplicates, and names like `OK`, `0` and `runway`.
- One data folder inside another, and other spellings of one path. Four first starts at once, 60 times, of which just one ever ran. 400 kills around a start, and a real write failure at a commit.
- A half-closed connection with 4,000 requests queued, one that never reads its listings, lines that resemble commands or replies, and the timeout of half an hour.
- Twelve whole days of 2,800 and 6,000 slots, with a hub carrier, pairs and single offers, refusals and full terminals. The limits held on a recount, each commit was logged, and `SLOTS` and `TRADES` were the same after a kill. No request took over 44 ms.
- A sign-in and a SIGTERM during a slow search, and carriers that set out to hinder another.

### For the owner to decide
Each of these was seen, and they're in addition to the seven above.

1. **By amending, one carrier can keep another's offer from being traded, and dodge its refusals.** AF has V in hour 8. BA has X and Y, and KL has K, all arrivals in hour 10. BA sends `OFFER X 8 8` and `OFFER Y 8 8`, KL sends `OFFER K 8 8`, and AF sends `OFFER V 10 10`, which makes match 1 with X. BA never confirms. It sends `AMEND X 7 7` and `AMEND X 8 8`, which makes match 2 with Y, and then does the same with Y, and so on.
   - AF's `REFUSE` of the id that it was shown gets `ERR no_such_match`, and refuses nothing. That happened 500 times out of 500, with 20 ms between `MATCHES` and `REFUSE`. KL was never shown a match.
   - Withdrawing and posting again doesn't help AF, since BA's offers stay older than KL's. When BA withdrew and posted in place of amending, AF was matched with KL.

   Each step follows NOTES.md, but its remedy for a silent partner fails. This bears on the open question there, since BA relies on an amendment that cancels a match.
2. **A flood of rejected connections can turn a carrier's sign-in away.** `ulimit -Hn` is 1,024, for four carriers. KL opens 900 connections, sends its `LOGIN` on each and then `MATCHES` four times a second, and replaces each that's closed. AF's `LOGIN` got `ERR unavailable` in 13 and 14 of 60 tries, and in 52 of 60 when KL sent 20 times a second. A stranger with a wrong token did as well as KL. Silent connections didn't have this effect, and a carrier that was already signed in was still answered. It's the listener's way of holding off callers when it's full, and the connections are replaced rather than kept open, so it isn't counted as a bug. But a carrier would read rule 9 as ruling it out.
3. **A request can take 13 to 15 s, four times what was accepted.** There are 2,985 pairs, and the limits are never reached. Aircraft i belongs to carrier i mod 59, lands in hour h = 5 + i mod 16 and leaves an hour later. It asks to land in `0 23` and leave from h + 2 to 23, with a ground time of 0. Another carrier then offers an arrival in each hour from 23 down to 0, for `0 23`.
   - Those 24 offers took about 3 minutes in all, and the last took 12.9 and 14.6 s in two runs. With 2,800 slots it took 1.8 s, and with 1,300 it took 0.3 s.
   - Two other carriers' commit of departures in hours 0 and 1 then took 12.9 s.
   - While the last offer's `AMEND` was repeated, another carrier's `TRADES` took 40 s, a sign-in took 12 s, and a SIGTERM took 13 s.
4. **At a nearly full airport, most matches can be canceled after everyone has confirmed.** NOTES.md says that a match reserves no room. In six of the days above, each terminal had one spare place of each kind in each hour, and all offers were posted before any was confirmed, as they might be after a restart. Of the last confirmations, 61% to 74% got `OK canceled`, such as 1,303 of 1,943 with 2,800 slots and windows of up to three hours. The carriers that confirmed earlier only see the match vanish. With no spare places, none was canceled.
