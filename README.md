# Flight plan amendment commit

A two-phase commit by which dispatch, fuel planning and crew briefing agree on a flight's route, with a driver that plays the network and crashes. SPEC.md describes it.

## Running it
`stet build` writes the program to tmp/main. It reads one event a line, and answers each as it comes. No message moves until you deliver it by its number.

```sh
tmp/main <<END
flight BA1 AA-BB 100 60
propose A1 BA1 1 AA-CC 101 60
deliver 2
deliver 4
END
```

The new route needs more fuel than the cap, so that prints:

```text
flight BA1 1
state coord A1 open
sent 1 coord dispatch prepare A1
sent 2 coord fuel prepare A1
sent 3 coord crew prepare A1
state fuel A1 aborted fuel
sent 4 fuel coord no A1
vote A1 fuel no
state coord A1 aborted vote
sent 5 coord dispatch abort A1
sent 6 coord fuel abort A1
sent 7 coord crew abort A1
```

Any message can be delivered again, so memory grows with the run. A million amendments, with their twelve million messages, take about 6 seconds and 1.2 GB.

## What's proved
- The vote, decision and decision-receipt functions give exactly the answers of P1, P2 and P3 (src/rules.stet).
- Votes from that vote function never add up to a commit of a route that's over the fuel or duty cap, or whose base isn't the revision that each voter had (src/rules.stet).
- A prepared amendment always holds its flight's lock. No message but its own commit or abort changes its state, and none changes an active or aborted one (src/participant.stet).
- The coordinator never changes or forgets a decision that it has recorded, even in a crash or a restart (src/coordinator.stet).

## What's only tested
- P4 to P7, for the whole cluster. src/promises.tests tries every state that a single amendment can reach, and random runs of competing amendments with lost, late and repeated messages, crashes and splits.
- That the nodes pass the right values to the proved functions, send the right messages and print the right lines. src/model.tests compares random runs with a separate model of the spec, and src/main.tests has the owner's examples.
- Parsing, exit codes, and speed on a long run (src/events.tests and test/).

## What's checked at run time
Messages only name amendments that were accepted and flights that were set up, and no node is given the same new flight or amendment twice. A bug that broke one of those would stop the program with a panic.
