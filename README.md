# Slot swap exchange
A TCP server where airlines swap their hourly takeoff and landing slots at one airport. A carrier offers a slot for one in a window of hours. The exchange finds cycles of two or three carriers in which each gets a slot that it wants. Once they've all confirmed, it commits the whole cycle, provided that every hour's runway and terminal limits still hold.

**One run is one trading session.** Everything is kept in memory, and a restart goes back to the schedule file. Each commit is logged to standard error, so keep that log.

## Running it
    stet build
    TOKENS=AF:secret-token-of-AF,BA:secret-token-of-BA,KL:secret-token-of-KL \
      tmp/main --listen 127.0.0.1:7000 --schedule example/schedule.json

`TOKENS` gives each carrier its token. Real ones should be made from 16 random bytes. The connection isn't encrypted, so use a private network or a TLS proxy.

The schedule is JSON, like [example/schedule.json](example/schedule.json). `runway`, and each terminal's `arrivals` and `departures`, list the limits for the hours 0 to 23. Each slot has an hour and a kind, and the carrier and terminal of the flight that uses it. A name is 1 to 32 letters, digits, hyphens or underscores. If the schedule is malformed or already over a limit, the server exits with 2.

## The protocol
A request is one line of words, and the reply is `OK …` or `ERR reason`. A listing is `OK n`, followed by n lines. The server only speaks when asked, so poll `MATCHES`.

| Request | Reply |
|-|-|
| `LOGIN token` | `OK carrier`. This has to be the first line |
| `SLOTS` | Your slots, as `slot hour kind terminal` |
| `OFFER slot first last` | `OK`. You'll give up the slot for one of the same kind, in the hours from first to last |
| `OFFERS` | Your open offers, as `slot first last` |
| `WITHDRAW slot` | `OK`. This also cancels the match that the offer is in |
| `MATCHES` | Each leg of the pending matches that name you, as `id carrier gives gets new-hour` and then `waiting` or `confirmed` |
| `CONFIRM id` | `OK waiting` for the others, `OK committed`, or `OK canceled` and the limit that the cycle would now break, as in `9 T1 arrival` or `9 runway` |
| `REFUSE id` | `OK`. This cancels the match |
| `TRADES` | Each leg of your committed cycles, as `id carrier gives gets new-hour` |

With the example running, on two connections:

    AF> LOGIN secret-token-of-AF
    OK AF
    AF> OFFER A8 9 10
    OK
    BA> LOGIN secret-token-of-BA
    OK BA
    BA> OFFER A9 8 8
    OK
    BA> MATCHES
    OK 2
    1 BA A9 A8 8 waiting
    1 AF A8 A9 9 waiting
    BA> CONFIRM 1
    OK waiting
    AF> CONFIRM 1
    OK committed

These reasons mean that nothing changed, and you can go on: `bad_arguments`, `not_your_slot`, `already_traded`, `already_offered`, `same_hour`, `no_such_offer` and `no_such_match`. These close the connection: `login_required`, `bad_token`, `unknown_command`, `line_too_long` and `unavailable`. After `unavailable` or no reply, the request may or may not have been carried out, and the listings will tell you which.

## What's proved
These are about the exchange's state, in src/exchange.stet, src/airport.stet and src/limits.stet.
- A cycle is committed in full or not at all. Each of its flights moves to the next slot, no other slot changes, and every carrier keeps as many slots of each kind as it had.
- Every hour's runway and terminal counts are the real numbers of flights, and are within their limits. Trading never changes a limit. Reading the limits from the schedule is only tested.
- The limit check reports a broken limit in the earliest hour that has one, and none exactly when there isn't one. A cycle only fails it if it really would be over a limit.
- No slot is in two committed cycles.
- A carrier can always withdraw its own offer, and never another's. A commit needs an open offer for every slot, and only a new posting opens one, so a withdrawn offer is never part of a later commit.
- A commit needs each holder's confirmation of that match, and gives each a slot of the same kind in its window. A carrier can refuse any pending match that names it, and a match that has ended never comes back.

## What's only checked or tested
The search isn't proved. Each cycle that it finds is checked against its offers as the server runs, and the server would stop sooner than propose one that doesn't suit them.

The rest is only tested:
- Against a slow model: that no possible cycle is left unmatched, that an offer is in one match at a time, that a refused slot isn't proposed again, and that the last confirmation commits.
- In simulations: that concurrent requests match some sequential order, and that the limits hold at every step of trading.
- By examples: signing in, parsing, the wording of replies and the log.
- On real sockets: 60 carriers trading 6,000 slots. A request then takes about a millisecond. With offers built to slow the search, a commit took 0.7 s, and other requests wait for it.
