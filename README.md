# Flight plan amendment commit

A two-phase commit by which dispatch, fuel planning and crew briefing agree on a flight's route, with a driver that plays the network and crashes. SPEC.md describes it.

## Running it
`stet build` writes the program to tmp/main. It reads one event a line, and answers each as it comes. No message moves until you deliver it by its number.

```sh
tmp/main <<END
flight BA1 AA-BB 100 60
propose A1 BA1 1 AA-CC 101 60
deliver 2
deliver 4
END
```

The new route needs more fuel than the cap, so that prints:

```text
flight BA1 1
state coord A1 open
sent 1 coord dispatch prepare A1
sent 2 coord fuel prepare A1
sent 3 coord crew prepare A1
state fuel A1 aborted fuel
sent 4 fuel coord no A1
vote A1 fuel no
state coord A1 aborted vote
sent 5 coord dispatch abort A1
sent 6 coord fuel abort A1
sent 7 coord crew abort A1
```

If the coordinator is down or cut off, `consult crew` has the crew ask its two peers about each amendment that it has prepared. Delivering what follows settles the amendment at all three, unless all three are prepared for it. A peer that hasn't voted yet gives up its vote, so consulting early can abort a good amendment.

After an aircraft or crew swap, `caps BA1 120 60` replaces a flight's fuel and duty caps, and every vote from then on goes by them. It gives `refused unflyable`, and changes neither cap, if one is too low for either of these (R16):
- An amended route that any participant still flies. Amend the flight to figures that fit, on the same route or another, and lower the caps once all three participants are active on that amendment.
- An amendment that fuel planning is prepared for, if it's over the new fuel cap, or that crew briefing is prepared for, if it's over the new duty cap. That doesn't count one that any node has aborted, or that's open while the coordinator is down. It does count one that dispatch is bound to vote down, but hasn't yet. Nothing withdraws an amendment, so dispatch waits for its outcome. If it aborts, give the caps again. If it commits, it's a route to amend as above.

**Votes go by the old caps until new ones are accepted.** So after a refusal, an amendment that's too much for the new aircraft or crew can still be committed, and one that fits them can be voted down. If one cap goes up and the other down, raise the one that goes up, amend, and then lower the other. Say that F is at revision 2, flies R1 on 80 of fuel in 50 minutes, and has to go from caps of 100 and 60 to 70 and 90:
1. `caps F 100 90`
2. `propose B F 2 R1 65 80`, and deliver its messages until all three are active.
3. `caps F 70 90`

Any message can be delivered again, so memory grows with the run. A million amendments, with their twelve million messages, take about 6 seconds and 1.2 GB.

## Limits
- BASE stops at 999,999, so a flight at revision 1,000,000 can't be amended again. Proposing that BASE is malformed, and ends the run.
- N stops at 999,999,999. A later message is still sent, but can't be delivered or dropped.
- `flight` doesn't say what the first route needs, so at revision 1 nothing checks that route against new caps, and an amendment to the same route is `unchanged` whatever its figures.
- A line has no set length, and is held whole before it's checked. So whatever its shape, a line takes about as much memory as it has bytes.

## What's proved
For the whole cluster, after any sequence of events, including consults and changes of caps, with any number of flights and amendments (src/cluster.stet, supported by src/invariants.stet):
- At revision 1, a flight has the route that it was set up with. At each later revision, it has the route, fuel and minutes of a committed amendment of the revision before. Its revision never goes back.
- A committed amendment, even one that keeps the route, is within its flight's present fuel and duty caps, until all three participants have moved on to a later one. The first route isn't checked against any caps.
- An amendment on record has exactly the fields that it was first proposed with. No event removes it, or changes its decision once that's made.
- A flight has the caps of its last accepted `caps` event, or else those that it was set up with. So after a refused `caps`, these promises are about the old caps, and not about the new aircraft or crew.
- A `caps` event changes nothing but that flight's caps, and nothing at all if it's refused. It's refused exactly when the flight isn't set up, or the caps are too low as R16 says. Caps that don't go down are never too low.
- An amendment that's active anywhere is committed at the coordinator, and aborted nowhere (P4).
- A prepared amendment stays prepared, with its lock, until its own commit or abort is delivered to that participant, from the coordinator or a peer (P5).
- Participants with the same revision of a flight have the same route (P7). One that hasn't yet heard of a commit is still on the old revision and route.
- An amendment that any participant has aborted is never committed, then or later (P8). Once it's active or aborted at a participant, no event changes that.

For the rules (src/rules.stet):
- The functions that cast a vote, decide an amendment and follow a decision give exactly the answers of P1, P2 and P3. So dispatch's vote is `unchanged` only if the amendment repeats the active route and, past revision 1, both of its figures.
- Such votes add up to a commit only if, as each was cast, the amendment was within the cap that its voter checks, and amended the revision that its voter had.
- If an amended route needs more than a swap's caps, then an amendment that fits both those and the present caps gets a yes, on the same route or another, from each participant that has the flight unlocked at its BASE.

For a participant (src/participant.stet):
- It prepares a new amendment if P1 says yes by the caps that it has then (P10), and otherwise aborts it for P1's reason. If a peer asks about an amendment that it hasn't seen, it aborts that too.
- It follows a commit or an abort as P3 says, whether the coordinator or a peer sent it. No other message changes the state of an amendment that it knows.
- A message changes a flight's revision and route only if it's the commit of the amendment that holds the lock, and then they become BASE+1 and that amendment's route. No message changes a cap.
- A prepared amendment holds its flight's lock, and every lock belongs to a prepared amendment.
- It answers a prepare with `yes` if it's then prepared, and with `no` if it's aborted, and acks each of the coordinator's decisions that it follows.
- It answers an `ask` with `commit` if it's then active, `abort` if it's aborted and `unsure` if it's prepared. If a peer's decision changes its state, it passes that on to the third participant. It never acks a peer's message.
- Every message that it sends is true of its state. For example, it only sends `yes` while it's prepared. Its tick sends only queries.

For the coordinator (src/coordinator.stet):
- It commits only after a `yes` from each of the three. It adds a participant's first vote on an open amendment to the votes that it holds, and then decides by P2.
- Its restart aborts every open amendment.
- It never changes or forgets an accepted amendment or a recorded decision, even in a crash, and it only sends prepares and decisions that it has recorded.

For the network (src/network.stet):
- Messages are numbered 1, 2, 3 …, and a number stands for the same message until it's dropped.

For the output (src/main.stet):
- Every answer that has been printed is written out before the program reads more input, and before it reports a bad line.

### Where the proofs stop
- They're about what the nodes hold and send. That a line is read correctly, and that an answer says what really happened, is only tested. That includes the numbers on a `caps` line, the word after `refused`, and every `state` and `show` line.
- They don't say that a good amendment gets committed, or that any amendment settles. They'd still hold if messages were never sent, if ticks and consults did nothing, or if the first tick timed out every open amendment.
- The claims for a participant, the coordinator and the network say what each does when it's called. That an event makes the right call, as `restart coord` has to for open amendments to be aborted, is only tested.
- That a crash or a split blocks the right messages is only tested.
- They cover the events that don't panic (see the last section).

## What's only tested
- P6, that every amendment settles once the faults stop, along with the timeouts, retries and queries. src/searches.tests checks that, and checks again P4, P5, P7, P8, P10 and that nobody flies over the caps:
  - in every state that a single amendment can reach without consults
  - in every state that it can reach with them. This search counts two states as one if they differ only in acks, in the votes on a decided amendment, or in messages that can change nothing more.
  - in every such state, with each cap moved at any point between what the amendment needs and one less. That's searched both for a new route and for one that's kept with higher figures.
  - in every state of two amendments of one flight, where the second competes with the first or builds on it. This search has no consults or changes of caps, and delivers no acks or queries until it checks that a state settles.
  - on random runs of two flights with their own routes and caps, with lost, late and repeated messages, crashes, splits, consults and changes of caps.
- P9, that one consult settles an amendment that one or two participants are prepared for. src/searches.tests tries every order of delivery from each state of a single amendment, with the coordinator up and down. It also tries a random order from the middle of random runs, where the coordinator may be cut off.
- That each event does what it should: which are refused or blocked, which messages are sent and in what order, and every line that's printed. The searches and the random runs are compared with a separate model of the spec (src/model.tests), and src/main.tests has the owner's examples.
- Parsing (src/events.tests), and exit codes, including those for input that can't be read and output that can't be written (src/main.tests and test/streams.sh).
- That each event is answered as it comes, over pipes that stay open (test/pipes.sh).
- That a long line takes about as much memory as it has bytes, for each event with long padding, surplus fields or any one field too long (test/long_lines.sh, which is skipped without GNU time).
- Speed on a long run (test/long_run.sh), on a consult about 200,000 amendments (test/long_consults.sh), and on two million `caps` events (test/long_caps.sh).

## What's checked at run time
Messages only name amendments that were accepted and flights that were set up, no node is given the same new flight or amendment twice, and a flight is set up unlocked at revision 1, with no fuel or minutes for its route. A bug that broke one of those would stop the program with a panic.
