# Notes

## Open questions about the spec
- **Should trades outlast a restart?** The spec has one task hold the slots and offers, and names no saved data. So one run of the server is one trading session: a restart goes back to the schedule file, and forgets offers, matches and trades. Each commit is logged, so that the operator can write the next schedule from it.
- **May a slot that was received in a trade be traded again?** "No slot appears in two committed cycles" is taken at its word, so it may not.
- **When could a cycle break a runway limit?** Every slot that one carrier gives up is taken by another, so a whole cycle leaves each hour's runway count as it was. What changes is the terminal: a flight keeps its terminal when it moves to another hour. The runway limits are checked all the same, at the start and at each commit.
- **May a takeoff slot be swapped for a landing slot?** No. A flight that gives up a landing slot still has to land.

## Rules that must always hold
1. A cycle is committed in full or not at all. I never give up a slot without getting one.
2. After every commit, each hour's runway count and each terminal's arrivals and departures are within their limits.
3. No slot is in two committed cycles.
4. An offer that I withdrew is never part of a later commit.
5. My slot is only traded if I offered it and confirmed the cycle, and only for a slot in the window that I asked for.
6. If two or three open offers make a cycle that fits the limits, and nobody has refused it, the exchange proposes it or another that uses one of them.
