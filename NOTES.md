# Notes

## What must always hold
1. Nobody agrees to a route that fails their own check, amends an old revision, or competes with one that they've already agreed to. Dispatch's check fails only when the amendment repeats the active route and, past revision 1, both of that route's figures (P1).
2. A route is committed only if dispatch, fuel and crew all said yes, and silence can't keep it open for ever (P2).
3. Once a participant has activated or aborted an amendment, no late or repeated message changes that (P3).
4. An amendment that anyone has aborted is never committed or flown, then or later (P4, P8).
5. A participant that said yes keeps its word until the coordinator or a peer tells it the outcome. Its flight is locked for just that long (P5, R4, R7).
6. When the faults stop, every amendment ends up active everywhere or aborted everywhere (P6).
7. While the participants can reach each other, one consult settles an amendment at all three, unless all three are prepared for it (P9).
8. The same revision of a flight is the same route for everyone (P7).
9. Past revision 1, nobody flies by a route other than a committed amendment's, which is within the fuel and duty caps, even if it kept the route and changed only the figures (Purpose, P4, R16).
10. Amendments, first routes and caps are kept exactly as their events gave them, so every new vote goes by the caps that were last accepted for its flight (R2, P10).
11. A change of caps changes nothing but that flight's caps, and sends no message (R15, P10).
12. Each event is answered before the program waits for more input, and a lost answer ends the run.

## Other rules
- If standard input can't be read, the run ends with exit code 1, and if standard output can't be written, with 101, even if a bad line follows the lost answer. Both say why on standard error.
- If the output is a pipe whose reader has left, the run ends quietly with 141 instead.
