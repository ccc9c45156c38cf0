# Flight plan amendment commit

When an airline changes a flight's route after filing it, dispatch, fuel planning and crew briefing all have to take up the same change, or none of them may. This program is the state machine for that agreement, a two-phase commit. A coordinator asks those three participants to vote on each amendment, and commits it only if all three say yes.

It's for engineers who want to test that agreement. You play the network: you choose which messages arrive, which are lost and which nodes crash, and the program prints what each node does. Nothing is saved between runs. SPEC.md gives every event and answer.

## Running it
`stet build` writes the program to tmp/main. It reads one event a line, and answers each as it comes. No message moves until you deliver it by its number.

This example sets up flight F on route R0, with caps of 100 on its fuel and 60 on its crew's minutes of duty. Amendment A replaces revision 1 of that flight with route R1, which needs 80 of fuel and 50 minutes.

```sh
tmp/main <<END
flight F R0 100 60
propose A F 1 R1 80 50
deliver 1
deliver 2
deliver 3
deliver 4
deliver 5
deliver 6
deliver 7
deliver 8
deliver 9
show crew
END
```

Messages 1 to 3 ask for the votes, 4 to 6 bring them back, and 7 to 9 carry the commit. A participant that has said yes is *prepared*, and keeps the flight locked until it learns the outcome. The amendment is *active* there once the participant flies by it. At the end, A is active at all three, and the crew has revision 2:

```text
flight F 1
state coord A open
sent 1 coord dispatch prepare A
sent 2 coord fuel prepare A
sent 3 coord crew prepare A
state dispatch A prepared
sent 4 dispatch coord yes A
state fuel A prepared
sent 5 fuel coord yes A
state crew A prepared
sent 6 crew coord yes A
vote A dispatch yes
vote A fuel yes
vote A crew yes
state coord A committed
sent 7 coord dispatch commit A
sent 8 coord fuel commit A
sent 9 coord crew commit A
state dispatch A active
sent 10 dispatch coord ack A
state fuel A active
sent 11 fuel coord ack A
state crew A active
sent 12 crew coord ack A
node crew up
flight F 2 R1 -
amendment A active
```

To try faults, use `drop 9` to lose a message, `crash coord` and `restart coord` to stop and start a node, or `split crew` and `heal` to cut one off and bring it back. `tick coord` has the coordinator repeat what hasn't been answered, and its third tick aborts an amendment that still lacks a vote.

### Consulting peers
If the coordinator is down or cut off, `consult crew` has the crew ask its two peers about each amendment that it has prepared. Delivering what follows settles the amendment at all three, unless all three are prepared for it. A peer that hasn't voted yet gives up its vote, so consulting early can abort a good amendment.

### Changing the caps
After an aircraft or crew swap, `caps BA1 120 60` replaces a flight's fuel and duty caps, and every vote from then on goes by them. It gives `refused unflyable`, and changes neither cap, if one is too low for either of these:
- An amended route that any participant still flies. Amend the flight to figures that fit, on the same route or another, and lower the caps once all three participants are active on that amendment.
- An amendment that fuel planning is prepared for, if it's over the new fuel cap, or that crew briefing is prepared for, if it's over the new duty cap. That doesn't count one that any node has aborted, or that's open while the coordinator is down. It does count one that dispatch is bound to vote down, but hasn't yet. Nothing withdraws an amendment, so dispatch waits for its outcome. If it aborts, give the caps again. If it commits, it's a route to amend as above.

**Votes go by the old caps until new ones are accepted.** So after a refusal, an amendment that's too much for the new aircraft or crew can still be committed, and one that fits them can be voted down. If one cap goes up and the other down, raise the one that goes up, amend, and then lower the other. Say that F is at revision 2, flies R1 on 80 of fuel in 50 minutes, as above, and has to go from caps of 100 and 60 to 70 and 90:
1. `caps F 100 90`
2. `propose B F 2 R1 65 80`, and deliver its messages until all three are active.
3. `caps F 70 90`

## Limits
- Names have up to 16 letters or digits, and routes up to 200 letters, digits or hyphens. Caps, fuel and minutes go from 0 to 1,000,000. A line that breaks a limit is malformed, and ends the run with exit code 2. So does one that ends in CR LF.
- An amendment's base revision stops at 999,999, so a flight at revision 1,000,000 can't be amended again.
- Message numbers in events stop at 999,999,999. A later message is still sent, but can't be delivered or dropped.
- `flight` doesn't say what the first route needs, so at revision 1 nothing checks that route against new caps, and an amendment to the same route is `unchanged` whatever its figures.
- A line has no set length, and is held whole before it's checked. So whatever its shape, a line takes about as much memory as it has bytes.
- Any message can be delivered again, so memory grows with the run. A million amendments, with their twelve million messages, take about 6 seconds and 1.2 GB.

## What you can rely on
It's **proved** that, whatever is lost, repeated or crashed, nobody flies by an amendment unless all three agreed to it and it fits the flight's caps, and that the same revision is the same route for everyone. A participant that hasn't yet heard of a commit is still on the old revision.

It's **only tested** that every amendment settles once the faults stop, that a consult settles it without the coordinator, and that the program reads your lines and words its answers correctly.

To check all of it, run `stet prove --thorough` and then `stet test --thorough --scripts`.

### What's proved
These hold after any sequence of events, with any number of flights and amendments. The claims are in src/cluster.stet, and src/promises.stet defines their terms.
- An amendment that's active anywhere was committed, and one that's aborted anywhere never will be. Neither outcome is ever undone.
- A prepared participant keeps its word and its lock until the commit or abort is delivered to it.
- A flight starts on the route that it was set up with. Each later revision has the route, fuel and minutes of a committed amendment, just as it was proposed. Revisions never go back, and participants at the same one have the same route.
- A committed amendment is within its flight's caps until all three participants have moved on from it. Those are the last caps that were accepted, so after a refusal this says nothing about the new aircraft or crew.
- A `caps` event changes only that flight's caps. It's refused, and changes nothing, exactly when the flight is unknown or the caps are too low as described above. Caps that don't go down are never too low.

Each part also has claims about what it does when it's called:
- Votes, decisions and a decision's effect are exactly as SPEC.md gives them. A swap never forces a change of route, since an amendment that brings a flight's figures within both the old and the new caps passes each participant's own check (src/rules.stet).
- A participant votes by the caps that it has at the time, answers as its state requires, and sends nothing that's untrue of that state. It leaves no lock behind (src/participant.stet).
- The coordinator commits only after a yes from all three, never forgets or changes a decision, and aborts every open amendment when it restarts (src/coordinator.stet).
- A message's number stands for the same message until it's dropped (src/network.stet).
- Every answer is written out before the program reads more input or reports a bad line (src/main.stet).

### Where the proofs stop
- They're about what the nodes hold and send. That a line is read correctly, and that an answer says what really happened, is only tested. That includes the numbers on a `caps` line, the word after `refused`, and every `state` and `show` line.
- They don't say that a good amendment gets committed, or that any amendment settles. They'd still hold if messages were never sent, if ticks and consults did nothing, or if the first tick timed out every open amendment.
- That an event makes the right call on a node or the network is proved only as far as the promises above need it. They do need the aborts on `restart coord`, since the caps may have dropped below an open amendment while the coordinator was down, so the proof fails without that call. They don't need `crash coord` to clear the votes, for example, so that's only tested.
- In the same way, the proof needs a coordinator that's down to receive nothing. That messages are blocked by a split, or by a participant that's down, is only tested.
- They cover the events that don't panic. The program checks as it runs that messages only name known amendments and flights, that no node is given the same new one twice, that a flight is set up unlocked at revision 1 and has figures just when it's past that, and that a participant is never handed a message for the coordinator. A bug that broke one of those would stop it.

### What's only tested
- Every answer is compared with a separate, slow model of SPEC.md (src/model.tests), on the searches and random runs below. Those also check agreement, locks and caps after each event, and that everything settles once the faults stop (src/harness.tests).
- The searches visit every state of one amendment, with and without consults and changes of caps, and of two amendments of one flight without either. They try a consult's messages in every order. All but the simplest count similar states as one, as the table in src/searches.tests shows.
- The random runs have two flights, with lost, late and repeated messages, crashes, splits, consults and changes of caps (src/random_runs.tests).
- The owner's examples are in src/*_examples.tests. Bad lines and exit codes are in src/events.tests, src/main.tests and test/streams.sh.
- The other scripts in test/ check that answers come at once over a pipe, that long runs stay fast, and that a long line takes about its own size in memory. That last check is skipped without GNU time.
