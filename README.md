# Slot swap exchange
A TCP server where airlines swap their hourly takeoff and landing slots at one airport. A carrier offers a slot for one in a window of hours. The exchange finds cycles of two or three carriers in which each gets a slot that it wants. Once they've all confirmed, it commits the whole cycle, provided that every hour's runway and terminal limits still hold. An aircraft's landing and takeoff can be offered as a pair, and are then traded together or not at all.

**One data folder is one trading session.** A commit is saved there before any carrier is told of it, so trades outlast a restart, a kill or a power cut. **Open offers, refusals, pending matches and confirmations all end at a restart, and carriers have to post again.** A match id is never used twice in a session, though ids may skip at a restart.

Each commit is also logged to standard error when it happens, as in `committed "1 BA A10 A8 8, 1 AF A8 A10 10"`. A restart first logs every saved match in the same way, with `standing` as the first word, so the schedule and that run's log give every slot's holder. After a crash, restart before you go by the log. Trading goes on even if the log can't be written or isn't read. But if a pipe's reader falls 1 MB behind, which takes over 8,000 traded slots, lines are dropped, and a line says how many. SIGHUP ends the server at once, so don't leave it attached to a terminal.

## Running it
    stet build
    TOKENS=AF:secret-token-of-AF,BA:secret-token-of-BA,KL:secret-token-of-KL \
      tmp/main --listen 127.0.0.1:7000 --schedule example/schedule.json --data data --new

`TOKENS` gives each carrier its token. Real ones should be made from 16 random bytes. At the start, a `warning:` line on standard error names each carrier that has a token but no slots, or slots but no token. The connection isn't encrypted, so use a private network or a TLS proxy. A carrier may have 32 connections at once. To have room for them all, keep `ulimit -Hn` above 64 for each carrier.

In a flood, new connections wait their turn in the system's queue. With four carriers and 1,024 files, a sign-in took up to 0.3 s behind 900 connections that kept being rejected, and 3.5 s behind 4,000 silent ones. **A flood that overflows that queue can still keep a carrier out,** since the system then drops attempts to connect. On Linux it holds `net.core.somaxconn`, usually 4,096. With 10,000 silent connections, a sign-in took up to 8 s. Send `LOGIN` within half a second of connecting, or a full server may close the connection.

The schedule is JSON, like [example/schedule.json](example/schedule.json). `runway`, and each terminal's `arrivals` and `departures`, list the limits for the hours 0 to 23. Each slot has an hour and a kind, and the carrier and terminal of the flight that uses it. A name is 1 to 32 letters, digits, hyphens or underscores. If the schedule is malformed or already over a limit, the server exits with 2.

`--data` is required. A session only begins with `--new`, which creates the folder if it's missing. Leave `--new` out to restart. Everything is in the folder's one file, `session`, which has a checksum and mustn't be edited. Use a local disk, since the lock on the folder may not keep out other machines. A start that's refused changes nothing that was saved.

**An old copy of the folder or its file that's put back after the last save can't be recognized.** The server goes on from that copy, and the slots that were traded since can be sold again.

| If | The server says so, and exits with |
|-|-|
| Without `--new`, the folder is missing or holds no session. Nothing is created | 2 |
| With `--new`, the folder already holds a session, even one that's damaged or in use | 2 |
| Any limit, terminal or slot differs from the schedule that the folder was first started with. Spacing and order don't count | 2 |
| Another server is using the folder, or what's saved can't be read | 1 |
| Something can't be saved, at the start or later, or at a save the `--data` path no longer leads to the folder in use. That request gets no reply | 1 |

## The protocol
A request is one line of words, and the reply is `OK …` or `ERR reason`. A listing is `OK n`, followed by n lines. The server only speaks when asked, so poll `MATCHES`.

| Request | Reply |
|-|-|
| `LOGIN token` | `OK carrier`. This has to be the first line |
| `SLOTS` | Your slots, as `slot hour kind terminal` |
| `OFFER slot first last` | `OK`. You'll give up the slot for one of the same kind, in the hours from first to last |
| `PAIR arrival first last departure first last ground` | `OK`. You'll give up both slots, each for one in its own window, if the new departure is at least `ground` hours (0 to 23) after the new arrival |
| `AMEND slot first last` | `OK`. This replaces the window of your open offer of that slot, which keeps its place |
| `OFFERS` | Your open offers, oldest first, as `slot first last` or a pair's seven values |
| `WITHDRAW slot` | `OK`. Either slot of a pair withdraws both. This also cancels the match that the offer is in |
| `MATCHES` | Each leg of the pending matches that name you, as `id carrier gives gets new-hour` and then `waiting` or `confirmed` |
| `CONFIRM id` | `OK waiting` for the others, `OK committed`, or `OK canceled` and the limit that the match would now break, as in `9 T1 arrival` or `9 runway`. This confirms all of your legs in the match |
| `REFUSE id` | `OK`. This cancels the match |
| `REFUSE mine theirs` | `OK`, whether or not `theirs` exists or is on offer. Your offer of `mine` turns down `theirs` until you withdraw it. This cancels a match that would give you `theirs` for `mine`, and no other. In a pair, only the named slot turns it down. The rejections, in order, are `bad_arguments`, and `not_your_slot` and `no_such_offer` for `mine` |
| `TRADES` | Each leg of your committed matches, as `id carrier gives gets new-hour` |

With the example running, on two connections:

    AF> LOGIN secret-token-of-AF
    OK AF
    AF> OFFER A8 9 10
    OK
    BA> LOGIN secret-token-of-BA
    OK BA
    BA> OFFER A9 8 8
    OK
    BA> MATCHES
    OK 2
    1 BA A9 A8 8 waiting
    1 AF A8 A9 9 waiting
    BA> CONFIRM 1
    OK waiting
    AF> CONFIRM 1
    OK committed

These reasons mean that nothing changed, and you can go on: `bad_arguments`, `not_your_slot`, `already_traded`, `already_offered`, `same_hour`, `wrong_kind`, `no_ground_time`, `no_such_offer` and `no_such_match`. These close the connection: `login_required`, `bad_token`, `too_many_connections`, `unknown_command`, `line_too_long` and `unavailable`. After `unavailable` or no reply, the request may or may not have been carried out, and the listings will tell you which. But requests that are still queued on an old connection can run after those of a new one.

### Matches
**A match reserves no room.** It's only proposed if it fits the limits, but if another commit then takes that room, it's canceled at its last confirmation. At a nearly full airport, most matches may be canceled after everyone has confirmed.

**A match never expires,** so a silent partner holds your offer until you act. You can refuse the match, even after confirming it. If its id keeps changing, refuse the slot by name.

### Pairs
A match with a pair in it is two cycles under one id, one of arrivals and one of departures. Each has two or three slots, and may have single offers as well as pairs. Every pair has a slot in both. The arrivals' legs are listed first, each cycle begins with the match's newest pair, and a carrier in either cycle is shown both. NOTES.md gives the order in which matches are preferred.

With the server started on [example/turnarounds.json](example/turnarounds.json) and a new session, two aircraft change places, and each keeps an hour on the ground:

    AF> PAIR A8 10 10 D9 11 11 1
    OK
    BA> PAIR A10 8 8 D11 9 9 1
    OK
    BA> MATCHES
    OK 4
    1 BA A10 A8 8 waiting
    1 AF A8 A10 10 waiting
    1 BA D11 D9 9 waiting
    1 AF D9 D11 11 waiting
    BA> CONFIRM 1
    OK waiting
    AF> CONFIRM 1
    OK committed
    AF> SLOTS
    OK 2
    A10 10 arrival T1
    D11 11 departure T1

A rejected pair gets the first reason that applies: `bad_arguments`, what `OFFER` would say of the first slot and then of the second, `wrong_kind` unless they're an arrival and then a departure, or `no_ground_time` if no hours that it could move to leave enough.

### Amendments
An amended offer keeps its age and its refusals. For a pair, only the named slot's window changes. If the offer isn't in a match, the exchange looks for one at once:

    AF> OFFER A8 9 9
    OK
    BA> OFFER A10 8 8
    OK
    AF> AMEND A8 9 10
    OK
    AF> MATCHES
    OK 2
    1 AF A8 A10 10 waiting
    1 BA A10 A8 8 waiting

A pending match stands, with its confirmations, if the new window includes the hour that it would give that slot. **Otherwise the amendment cancels the match,** even one that you've confirmed, so that you're never moved outside your window. Its offers stay open, and nothing is refused.

A rejected amendment gets the first reason that applies: `bad_arguments`, `not_your_slot`, `no_such_offer`, `same_hour`, or `no_ground_time` if `PAIR` would say so of the two windows that you'd then have.

## What's proved
The proofs are about calls that return. The server's own code is proved not to panic, short of using up its 2^63 match ids. That doesn't cover Stet's libraries or running out of memory, and it isn't proved that the server answers in time.

**Limits** (src/schedule.stet, src/airport.stet and src/limits.stet)
- From the start and after any trading, the real number of flights in every hour is within the schedule's limits for the runway and for each terminal's arrivals and departures. Reading the JSON is only tested.
- Once it's read, a schedule is refused exactly when it's already over a limit, or has a slot at a terminal that it doesn't list.
- The limit check reports a broken limit in the earliest hour that has one, and none exactly when there isn't one. Which it names, of several in that hour, is only tested.

**Offers, matches and commits** (src/exchange.stet, src/search.stet and src/pair_search.stet)
- A match is committed in full or not at all. Each of its flights moves to the next slot of its cycle, no other slot changes, and every carrier keeps as many slots of each kind as it had. No slot is in two committed cycles.
- If either slot of a pair is traded, both are, in the same commit. Its flights move to hours that are in its windows and leave its ground time.
- A valid offer or pair is always accepted. A carrier can always withdraw its own offer, and never another's. A commit needs an open offer for every slot, and only a new posting opens one, so a withdrawn offer is never part of a later commit.
- A cycle has different carriers and different hours, and gives each offer a slot of the same kind in its window that it hasn't refused. A match is one cycle of single offers, or two that share a pair, in which every pair has both of its slots and its ground time. It fits the limits when it's proposed, and an offer is in one match at a time.
- No match is missed: after every request, the offers that aren't in a match can't make one that fits the limits. Which match is preferred, and which leg comes first, are only tested.
- A match keeps the same legs under its id. Once it has ended, that id is never used again, though the same legs may be proposed under a new one. A carrier can confirm or refuse any pending match that names it, and no other.
- A commit needs each holder's confirmation of that match. The last confirmation commits the match if it fits, and otherwise cancels it and names a limit that it would really break.
- A posting cancels nothing. A withdrawal closes just that offer, or its whole pair, and the match that it's in. A refusal ends just that match, and closes no offer. A commit closes just its own match and offers.
- A valid amendment is always accepted. It changes just the one window that it names, every offer keeps its age and its refusals, and no slot changes hands. It cancels a match that would move the slot's flight outside the new window. Every other match stands, with its confirmations.
- A carrier can always have its own offer turn down a slot by name. That changes no other offer, and cancels just a match that would give the one slot for the other. No other carrier's request can undo it.

**Restarts** (src/session.stet and src/snapshot.stet)
- The exchange gives no reply until all of its trades have been saved, along with an id that's at least as high as any it has used. No save drops or changes a trade. This trusts Stet's file library to make a save whole and durable, and crashes are only tested.
- What's saved reads back with the same schedule, trades and id. A start goes on from just those, with no offers or matches, and gives new matches higher ids. That it accepts all that an earlier run saved, and keeps the order of `SLOTS`, is only tested.
- Before and after a restart, the slots are those of the schedule with every saved trade made in full. The limits still hold, and no slot is in two trades.
- A start only succeeds with the folder's own schedule. It saves nothing until it has the folder's lock, and then only what it read, or a new session. It only begins a session with `--new`, and with `--new` it only saves if the file is missing. The exit codes, and that the lock is kept, are only tested.
- A save only counts once the `--data` path has been checked after it. That the check notices a folder that was moved or replaced is only tested.

**Requests and replies** (src/talk.stet, src/owner.stet and src/commands.stet)
- A request is made for the carrier whose token was accepted on that connection. It's passed to the exchange once at most, and the exchange's reply is sent as it is. Without that reply, a request can only get an `ERR`. This trusts Stet's token check, listener and mailbox. Parsing the line, and the function that joins the mailbox to the exchange, are only tested.
- These rules are proved of the code that carries out a request. That the code around it, which saves and logs, leaves offers and matches alone is only tested.
  - A request only changes another carrier's offer or slot by committing a match that this other carrier had confirmed. It never confirms for another, or touches a match that doesn't name its own carrier.
  - An offer is only opened by its own `OFFER` or `PAIR`, and only closed by its `WITHDRAW` or by being traded. Its window is only changed by its `AMEND`. A pending match is only changed by a `CONFIRM` or `REFUSE` of it, a `REFUSE` of a slot that it would give, a `WITHDRAW` of one of its offers, or an `AMEND` that leaves out the hour that it would give.
  - `OK`, `OK waiting`, `OK committed` and `OK canceled` each mean that this happened. The exchange's `ERR` gives a true reason, and means that nothing changed. `ERR unavailable` isn't from the exchange, and the request may still have been carried out. How the limit after `OK canceled` is spelled is only tested.

**Privacy** (src/view.stet and src/privacy.stet)
- A listing is made from all of the carrier's own slots, its own offers, or the legs of the matches or trades that name it, and from nothing else. Turning those into lines is only tested: that each is shown once, in order and with the right values.
- If a carrier's four listings are the same in two exchanges, so is the reply to any request that it makes, whatever else differs. The exception is a match's last confirmation, which tells whether the match fitted. If it didn't, the reply names only an hour of that match, and the terminal and kind of the flight that would have moved into it.
- That's about one reply. It doesn't cover timing, or what can be worked out from match ids and from which matches are proposed. Rule 8 in NOTES.md lists what a carrier is shown.

## What's only tested
- Against a slow model: that the fewest legs are preferred and then the oldest offers, in matches of every shape, that offers keep their age through the other requests, that a cycle found for an amended offer begins with it, and the exact text of every listing, through restarts too.
- In simulations: that concurrent requests for single offers match some sequential order, and that a pair whose withdrawal or amendment races its commit is traded whole or not at all. They also recount the limits at every step of trading.
- With simulated kills, power cuts and disk failures during a save: that a commit is whole or absent, with pairs too, and that a trade or an id that anyone was shown stands.
- In generated sessions: that each commit is logged once, that the schedule and any one run's log give the slots at its end, and that `SLOTS` and `TRADES` are the same after each restart, line for line.
- With generated bursts of connections: that each carrier can have its 32, whatever the others open. With simulated floods of each kind, and 900 real connections: that a carrier can still sign in.
- By examples and generated lines: parsing, reading the schedule, the warnings, damaged files, folders from before there were pairs or `--new`, a pair's one log line, wrong tokens, timeouts, and when a connection is closed.
- On real sockets: 60 carriers trading 6,000 slots, and a restart. A request then takes about a millisecond, saving adds about 4 ms to a commit on a fast disk, and a start with 3,000 trades takes 0.8 s. With offers built to slow the search, each commit took up to 1.4 s, and other requests wait for it.
- With pairs, on real sockets: with 1,300 slots and 400 offers, half of them pairs, the slowest request took 16 ms, with offers built to slow the search. With 3,000 ordinary pairs, it took 34 ms.
- **The slowest request that's known took 1.4 s,** and is the commit above, among 6,000 single offers that only close in cycles of four. With pairs, the slowest took 1.0 s. That was a single offer among nearly 3,000 pairs that can't match, since they all ask to leave later (test/pairs.stet) or all want more ground time than they have (slow/many_pairs.stet). Other requests wait for these, and a carrier can repeat the offer. Larger schedules weren't timed. The owner accepts that slow commit, and up to 3.6 s for a request among thousands of pairs that were built to slow the search.
- A mix of pairs and single offers that can't match is slow to post: about 37 s for 2,800 slots.
