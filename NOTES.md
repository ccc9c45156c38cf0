# Notes

## What must always hold
1. Nobody agrees to a route that fails their own check, amends an old revision, or competes with one that they've already agreed to (P1).
2. A route is committed only if dispatch, fuel and crew all said yes, and silence can't keep it open for ever (P2).
3. Once a participant has activated or aborted an amendment, no late or repeated message changes that (P3).
4. Nobody flies by an amendment that someone else aborted, or that the coordinator hasn't committed (P4).
5. A participant that said yes keeps its word, and the flight's lock, until the coordinator or a peer tells it the outcome (P5).
6. When the faults stop, every amendment ends up active everywhere or aborted everywhere (P6).
7. The same revision of a flight is the same route for everyone (P7).
8. Past revision 1, nobody flies by a route other than a committed amendment's, which is within the fuel and duty caps, even if it kept the route and changed only the figures (Purpose, R16).
9. A flight is locked only while an amendment is prepared for it (R4, R7).
10. Amendments, caps and first routes are kept exactly as their events gave them (R2, `flight`, `caps`).
11. Each event is answered before the program waits for more input, and a lost answer ends the run.
12. An amendment that any participant has aborted is never committed, then or later (P8).
13. While the participants can reach each other, one consult settles an amendment at all three, unless all three are prepared for it (P9).
14. A run with no `consult` is no slower for there being such an event.
15. Once a `caps` line has been printed, every new vote on that flight goes by those caps, until the next such line for it. No other flight's caps change (P10).
16. A change of caps changes no revision, route, lock or amendment's state, and sends no message (R15).
17. Dispatch calls an amendment `unchanged` only when it repeats the active route and, past revision 1, both of that route's figures (R4, P1).

## Other rules
- A line of only spaces is blank. A CR, a tab or a byte-order mark is a bad byte, so input with CR LF endings is malformed.
- REASON appears only on `state` lines. `already` and `show` print a bare `aborted`.
- If standard input can't be read, the run ends with exit code 1, and if standard output can't be written, with 101. Both say why on standard error.
- Once an answer is lost, no more input is read, and a bad line after it gives 101 and not 2. If the output is a pipe whose reader has left, the run ends quietly with 141 instead.
