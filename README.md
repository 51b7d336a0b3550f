# Slot swap exchange
This is a TCP server where airlines swap their hourly takeoff and landing slots at one airport. A carrier offers a slot for one in a window of hours. The exchange looks for a cycle of two or three carriers in which each gets a slot that it wants, and proposes it to them as a match. Once they've all confirmed, it commits the whole match, provided that every hour's runway and terminal limits still hold. An aircraft's landing and takeoff can be offered as a pair, and are then traded together or not at all.

## A first trade
In the project's folder, build the server, give each carrier a token, and begin a trading session:

    stet build
    export TOKENS=AF:secret-token-of-AF,BA:secret-token-of-BA,KL:secret-token-of-KL
    tmp/main --listen 127.0.0.1:7000 --schedule example/schedule.json --data data/first --new

Once it says that it's listening, open two more terminals, one for the carrier AF and one for BA. Connect from each, and log in within a minute:

    nc 127.0.0.1 7000

If you don't have `nc`, this does the same:

    bash -c 'exec 3<>/dev/tcp/127.0.0.1/7000; cat <&3 & trap "kill $!" EXIT; cat >&3'

AF lands in hour 8, in slot A8, and would rather land in hour 9 or 10. BA has slot A9, and wants hour 8. Type what follows `AF>` in AF's terminal, and what follows `BA>` in BA's. The other lines are the server's replies.

    AF> LOGIN secret-token-of-AF
    OK AF
    AF> OFFER A8 9 10
    OK
    BA> LOGIN secret-token-of-BA
    OK BA
    BA> OFFER A9 8 8
    OK
    BA> MATCHES
    OK 2
    1 BA A9 A8 8 waiting
    1 AF A8 A9 9 waiting
    BA> CONFIRM 1
    OK waiting
    AF> CONFIRM 1
    OK committed

AF now holds A9, and BA holds A8. Stop the server with Ctrl-C. To go on with this session, start it again without `--new`. To repeat the example, remove data/first.

## The protocol
A request is one line of words, and the reply is `OK …` or `ERR reason`. A listing is `OK n`, followed by n lines. The server only speaks when asked, so poll `MATCHES`.

| Request | Reply |
|-|-|
| `LOGIN token` | `OK carrier`. This has to be the first line |
| `SLOTS` | Your slots, as `slot hour kind terminal` |
| `OFFER slot first last` | `OK`. You'll give up the slot for one of the same kind, in the hours from first to last |
| `PAIR arrival first last departure first last ground` | `OK`. You'll give up both slots, each for one in its own window, if the new departure is at least `ground` hours (0 to 23) after the new arrival |
| `AMEND slot first last` | `OK`. This replaces the window of your open offer of that slot, which keeps its place |
| `OFFERS` | Your open offers, oldest first, as `slot first last` or a pair's seven values |
| `WITHDRAW slot` | `OK`. Either slot of a pair withdraws both. This also cancels the match that the offer is in |
| `MATCHES` | Each leg of the pending matches that name you, as `id carrier gives gets new-hour` and then `waiting` or `confirmed` |
| `CONFIRM id` | `OK waiting` for the others, `OK committed`, or `OK canceled` and the limit that the match would now break, as in `9 T1 arrival` or `9 runway`. This confirms all of your legs in the match |
| `REFUSE id` | `OK`. This cancels the match |
| `REFUSE mine theirs` | `OK`, whether or not `theirs` exists or is on offer. Your offer of `mine` turns down `theirs` until you withdraw it. This cancels a match that would give you `theirs` for `mine`, and no other. In a pair, only the named slot turns it down. The rejections, in order, are `bad_arguments`, and `not_your_slot` and `no_such_offer` for `mine` |
| `TRADES` | Each leg of your committed matches, as `id carrier gives gets new-hour` |

These reasons mean that nothing changed, and you can go on: `bad_arguments`, `not_your_slot`, `already_traded`, `already_offered`, `same_hour`, `wrong_kind`, `no_ground_time`, `no_such_offer` and `no_such_match`. These close the connection: `login_required`, `bad_token`, `too_many_connections`, `unknown_command`, `line_too_long` and `unavailable`. After `unavailable` or no reply, the request may or may not have been carried out, and the listings will tell you which. But requests that are still queued on an old connection can run after those of a new one.

### Matches
**A match reserves no room.** It's only proposed if it fits the limits, but if another commit then takes that room, it's canceled at its last confirmation. At a nearly full airport, most matches may be canceled after everyone has confirmed.

**A match never expires,** so a silent partner holds your offer until you act. You can refuse the match, even after confirming it. If its id keeps changing, refuse the slot by name.

### Pairs
A match with a pair in it is two cycles under one id, one of arrivals and one of departures. Each has two or three slots, and may have single offers as well as pairs. Every pair has a slot in both. The arrivals' legs are listed first, each cycle begins with the match's newest pair, and a carrier in either cycle is shown both. NOTES.md gives the order in which matches are preferred.

In this example, two aircraft change places, and each keeps an hour on the ground. Stop any earlier server, and begin a new session on [example/turnarounds.json](example/turnarounds.json):

    export TOKENS=AF:secret-token-of-AF,BA:secret-token-of-BA,KL:secret-token-of-KL,LH:secret-token-of-LH
    tmp/main --listen 127.0.0.1:7000 --schedule example/turnarounds.json --data data/pairs --new

Then connect as before:

    AF> LOGIN secret-token-of-AF
    OK AF
    BA> LOGIN secret-token-of-BA
    OK BA
    AF> PAIR A8 10 10 D9 11 11 1
    OK
    BA> PAIR A10 8 8 D11 9 9 1
    OK
    BA> MATCHES
    OK 4
    1 BA A10 A8 8 waiting
    1 AF A8 A10 10 waiting
    1 BA D11 D9 9 waiting
    1 AF D9 D11 11 waiting
    BA> CONFIRM 1
    OK waiting
    AF> CONFIRM 1
    OK committed
    AF> SLOTS
    OK 2
    A10 10 arrival T1
    D11 11 departure T1

A rejected pair gets the first reason that applies: `bad_arguments`, what `OFFER` would say of the first slot and then of the second, `wrong_kind` unless they're an arrival and then a departure, or `no_ground_time` if no hours that it could move to leave enough.

### Amendments
An amended offer keeps its age and its refusals. For a pair, only the named slot's window changes. If the offer isn't in a match, the exchange looks for one at once. To see that, stop any earlier server, and begin another session:

    export TOKENS=AF:secret-token-of-AF,BA:secret-token-of-BA,KL:secret-token-of-KL,LH:secret-token-of-LH
    tmp/main --listen 127.0.0.1:7000 --schedule example/turnarounds.json --data data/amend --new

Then connect as before:

    AF> LOGIN secret-token-of-AF
    OK AF
    BA> LOGIN secret-token-of-BA
    OK BA
    AF> OFFER A8 9 9
    OK
    BA> OFFER A10 8 8
    OK
    AF> AMEND A8 9 10
    OK
    AF> MATCHES
    OK 2
    1 AF A8 A10 10 waiting
    1 BA A10 A8 8 waiting

A pending match stands, with its confirmations, if the new window includes the hour that it would give that slot. **Otherwise the amendment cancels the match,** even one that you've confirmed, so that you're never moved outside your window. Its offers stay open, and nothing is refused.

A rejected amendment gets the first reason that applies: `bad_arguments`, `not_your_slot`, `no_such_offer`, `same_hour`, or `no_ground_time` if `PAIR` would say so of the two windows that you'd then have.

## Running a server
### The schedule
The schedule is JSON, like [example/schedule.json](example/schedule.json). `runway`, and each terminal's `arrivals` and `departures`, list the limits for the hours 0 to 23. Each slot has an hour and a kind, and the carrier and terminal of the flight that uses it. A name is 1 to 32 letters, digits, hyphens or underscores. If the schedule is malformed or already over a limit, the server exits with 2.

### Tokens and connections
`TOKENS` gives each carrier its token. Real ones should be made from 16 random bytes. At the start, a `warning:` line on standard error names each carrier that has a token but no slots, or slots but no token. The connection isn't encrypted, so use a private network or a TLS proxy. A carrier may have 32 connections at once. To have room for them all, keep `ulimit -Hn` above 64 for each carrier.

In a flood, new connections wait their turn in the system's queue. **A flood that overflows that queue can still keep a carrier out,** since the system then drops attempts to connect. On Linux it holds `net.core.somaxconn`, usually 4,096. Send `LOGIN` within half a second of connecting, or a full server may close the connection.

### The data folder
**One data folder is one trading session.** A commit is saved there before any carrier is told of it, so trades outlast a restart, a kill or a power cut. **Open offers, refusals, pending matches and confirmations all end at a restart, and carriers have to post again.** A match id is never used twice in a session, though ids may skip at a restart.

`--data` is required. A session only begins with `--new`, which creates the folder if it's missing. Leave `--new` out to restart. Everything is in the folder's one file, `session`, which has a checksum and mustn't be edited. Use a local disk, since the lock on the folder may not keep out other machines. A start that's refused changes nothing that was saved.

**An old copy of the folder or its file that's put back after the last save can't be recognized.** The server goes on from that copy, and the slots that were traded since can be sold again.

| If | The server says so, and exits with |
|-|-|
| Without `--new`, the folder is missing or holds no session. Nothing is created | 2 |
| With `--new`, the folder already holds a session, even one that's damaged or in use | 2 |
| Any limit, terminal or slot differs from the schedule that the folder was first started with. Spacing and order don't count | 2 |
| Another server is using the folder, or what's saved can't be read | 1 |
| Something can't be saved, at the start or later, or at a save the `--data` path no longer leads to the folder in use. That request gets no reply | 1 |

### The log
Each commit is logged to standard error when it happens, as in `committed "1 BA A10 A8 8, 1 AF A8 A10 10"`. A restart first logs every saved match in the same way, with `standing` as the first word, so the schedule and that run's log give every slot's holder. After a crash, restart before you go by the log. Trading goes on even if the log can't be written or isn't read. But if a pipe's reader falls 1 MB behind, which takes over 8,000 traded slots, lines are dropped, and a line says how many. SIGHUP ends the server at once, so don't leave it attached to a terminal.

## Timings
The exchange carries out one request at a time, so all others wait for a slow one, and a carrier can repeat a slow offer. These times were measured, and aren't guaranteed. No schedule of over 6,000 slots was timed.

| What was timed | It took |
|-|-|
| A request, with 60 carriers trading 6,000 slots | About 1 ms |
| Saving a commit on a fast disk, on that day | About 4 ms |
| A start with 3,000 trades | 0.8 s |
| The slowest request among 3,000 ordinary pairs | 34 ms |
| The slowest among 400 offers built to slow the search, half of them pairs, with 1,300 slots | 16 ms |
| A single offer among nearly 3,000 pairs that can't match, since they all ask to leave later (test/pairs.stet) or want more ground time than they have (slow/many_pairs.stet) | 1.0 s |
| **The slowest request that's known,** a commit among 6,000 single offers that only close in cycles of four (test/load.stet) | 1.4 s |
| **Posting a mix of pairs and single offers that can't match,** for all of 2,800 slots | About 37 s |
| A sign-in behind 900 connections that kept being rejected, with four carriers and 1,024 files | Up to 0.3 s |
| A sign-in behind 4,000 silent connections | Up to 3.5 s |
| A sign-in behind 10,000 silent connections | Up to 8 s |

The owner accepts that slow commit, and up to 3.6 s for a request among thousands of pairs that were built to slow the search.

## What's proved
`stet prove --thorough` proves the following of every call that returns. The proofs trust Stet's libraries for files, tokens, connections and the mailbox. They don't cover parsing a line, reading the schedule or wording a listing.

- **The limits hold.** From the start, through any trading and restarts, every hour's flights are within the schedule's runway and terminal limits. The limit check reports a broken limit in the earliest hour that has one, and none exactly when there isn't one.
- **A trade is whole.** A match is committed in full or not at all, and no other slot changes. Both slots of a pair are traded together. No slot is in two committed cycles, even across restarts.
- **A trade has consent.** A commit needs an open offer and its holder's confirmation for every slot, so a withdrawn offer is never traded. Each flight moves into its window, and each pair gets its ground time. A match keeps its legs, and its id is never used again.
- **Matches are valid, and none is missed.** A match fits the limits when it's proposed, and gives no offer a slot that it has refused. After every request, the offers that aren't in a match can't make one that fits.
- **A request does what it says.** The exchange carries out each valid request that reaches it. Its own `ERR` gives a true reason and changes nothing, but `ERR unavailable` isn't its own. An amendment changes just one window, and keeps every offer's age and refusals. A request only ends a pending match in the ways that the protocol gives.
- **A carrier only acts for itself.** A request is made for the carrier whose token was accepted, at most once. It never confirms for another carrier, or touches a match that doesn't name its own. It only changes another's offer or slot by committing a match that the other had confirmed.
- **No reply comes before its save.** No save drops or changes a trade, and a start goes on from just what was saved, with the folder's own schedule. A session only begins with `--new`, and only if the folder's file is missing.
- **Replies keep the others private.** A listing is made from just the carrier's own slots and offers, or the matches and trades that name it. No other reply tells it more, but for a match's last confirmation, which tells whether the match fitted, and may name the hour, terminal and kind of one of its legs. This doesn't cover timing, match ids or which matches are proposed. Rule 8 in NOTES.md lists what a carrier is shown.

The server's own code is also proved not to panic, short of using up its 2^63 match ids. That doesn't cover Stet's libraries or running out of memory, and it isn't proved that the server answers in time.

## What's only tested
`stet test --thorough --scripts` tests the rest. Without `--thorough`, the scripts get a slower build, which may miss their time limits.

- **A slow model** checks which match is preferred, which leg comes first, that offers keep their age through the other requests, and the exact text and order of every listing, through restarts too.
- **Simulated races** check that concurrent requests for single offers match some sequential order, and that a pair whose withdrawal or amendment races its commit is traded whole or not at all. They also recount the limits at every step. The code that joins the mailbox to the exchange is only tested, as is the rule that saving and logging leave offers and matches alone.
- **Simulated kills, power cuts and disk failures** check that a commit is whole or absent, and that a trade or an id that anyone was shown stands.
- **Generated sessions** check that a start accepts all that an earlier run saved, that `SLOTS` and `TRADES` are then the same line for line, that each commit is logged once, and that the schedule and any one run's log give every slot's holder.
- **Bursts and floods of connections,** one of them on 900 real sockets, check that each carrier can have its 32 connections and can still sign in.
- **Examples** check parsing, reading the schedule, which of an hour's broken limits is named and how it's spelled, the warnings, the exit codes, the folder's lock, a folder that's moved or replaced, damaged files, folders from earlier versions, wrong tokens, timeouts, and when a connection is closed.
- **The scripts in test/** trade 6,000 slots among 60 carriers on real sockets, singly and in pairs, and then restart the server.
