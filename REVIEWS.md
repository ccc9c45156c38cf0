# Reviews

## 2027-01-06, at 584439d
No bug found.

### What I tried
- The built program against a model of SPEC.md written for this review, on 3,000 random runs (a million events) that mix amendments, consults, changes of caps, lost and repeated messages, crashes and splits. Every line matched, and every refusal and abort reason came up. P6 and P9 held, and nobody flew by an amendment over the caps.
- 12,788 odd lines, with each field at and past its limits, signs, huge numbers, too few and too many fields, and every byte. All matched the model. The owner's 25 cases pass too.
- Arguments, unreadable input, a full output device, a closed standard error, and the program piped into itself.
- A million flights, 999,999 revisions of one, 500,000 open amendments, 300,000 locks at once, 300,000 restarts, three million repeats of a message and a line of 500 MB. The slowest took about 7 seconds and 1.1 GB.
- Four slips together, in a scratch copy: the `caps` line's two numbers swapped, its two refusals swapped, `active` printed for `prepared`, and a timeout on the first tick. Every claim was still proved, so those things rest on the tests alone.

### For the owner to decide
I ran each of these. They follow SPEC.md, but could hurt a user. The first four come from `refused unflyable`, which the ticket didn't ask for, and which is the open question in NOTES.md.

Cases 1 to 3 each start with `flight F R0 100 60`, `propose A F 1 R1 80 50` and `deliver 1` to `deliver 12`, so that everyone flies R1.

1. **After a refused swap, votes still go by the old aircraft's caps.** `caps F 70 60` gives `refused unflyable`. Then `propose B F 2 R2 95 50` is committed and becomes active everywhere, though the new aircraft holds only 70. The refusal is the only warning, and `show` doesn't print the caps. Should lower caps bind new votes at once, even while the present route is over them?
2. **README.md's advice isn't enough when one cap goes down and the other up.** `caps F 70 90` is refused as a whole. `propose B F 2 R2 65 80` fits the new caps, but is aborted with `duty` by the old one. It takes `caps F 100 90`, then the amendment, and then `caps F 70 90`. Should the cap that isn't too low be set anyway?
3. **A route can't be kept with new figures in one amendment.** Say the smaller aircraft flies R1 on 65. `propose B F 2 R1 65 50` is aborted as `unchanged`, so `caps F 70 60` is still refused. Everyone has to move to some other route first. Should a change of FUEL or MINUTES alone count as a change?
4. **At revision 1,000,000 the caps can never go below what the route needs.** `caps` is refused, and proposing a route that fits ends the run as malformed. You settled that limit before there was a `caps` event. Does it still stand?
5. **The first route is never checked.** `flight F R0 100 60` and then `caps F 0 0` is accepted, and everyone goes on flying R0 with no warning. Should `flight` say what its route needs?
6. **Input that's cut short inside a number is taken as whole.** If `caps F 100 60` ends at `caps F 100 6`, the duty cap becomes 6, since the last line may lack its LF. Should it need one?

## 2027-01-06, second review, at fbae1ae
One minor bug, in memory use. No wrong answer found.

### Bug
1. **A line of many fields takes nine times the memory that README.md says.**
   - Input: `{ printf heal; yes ' a' | head -50000000 | tr -d '\n'; } | tmp/main`, which is one line of 100 MB.
   - Right answer: `line 1: malformed` and exit code 2, in about 100 MB, since README.md's Limits say that "a line takes about as much memory as it has bytes". A line of that size takes 101 MB if it's one word, or `heal` and spaces.
   - What it did: gave that answer, but peaked at 905 MB. A likelier slip, `deliver 1` to `deliver 6000000` joined by spaces and not LFs, is 95 MB and peaked at 292 MB. Both lines are malformed, so the run was ending anyway.

### What I tried
- How the bytes arrive: one at a time, in random pieces, over sockets and non-blocking pipes, with a slow reader, and with the program stopped and continued. Also 1,200 inputs that put a field, a CR, an LF or the end of input around each of eight likely buffer sizes. Each gave the same answer as a plain run.
- A terminal, closed standard input and output, `--help` and an empty argument, and SIGINT, SIGTERM and SIGHUP halfway through a `caps` line, which wasn't carried out.
- Rules 14 and 17 of NOTES.md, against builds from before `consult` (ccb9229) and before `caps` (3ac815b). On 500 random runs of 400 events for each, the output was the same. On amendments, flights and ticks, today's build takes from 1.3% fewer instructions to 0.3% more, and the times were within the noise.
- Large runs of other shapes: 999,999 amendments with the longest names and routes (8 seconds, 1.3 GB), three million idle ticks and consults after 300,000 locks were freed out of order, two million `caps` events over 300,000 locked flights, two million crashes of participants, and 50 million blank lines.
- `caps` while a participant is down and behind, and while the coordinator is down or cut off. Also two rival amendments, and a consult across two flights.

### For the owner to decide
I ran each of these. They follow SPEC.md, but could hurt a user. Cases 1 to 3 start with `flight F R0 100 60`. Cases 2 and 3 bear on the open question in NOTES.md.

1. **The crew can stay on the old route while the others fly the new one.** After `propose A F 1 R1 80 50`, `deliver 1` to `deliver 8` and `drop 9`, dispatch and fuel have R1, and `show crew` gives `flight F 1 R0 A`. It takes a tick or a consult to mend that, and until then the crew votes down a good `propose B F 2 R2 80 50` as `busy`. A two-phase commit can't avoid the lag. Should SPEC.md warn that a locked flight's route may already have been replaced?
2. **A route that's over a refused swap's caps goes on to be committed, though it could still have been aborted.** After `propose A F 1 R1 80 50` and `deliver 2`, only fuel has voted, and `caps F 70 60` gives `refused unflyable`. Delivering the rest makes R1 active everywhere. README.md says to "let that amendment abort", but no event withdraws one, so that takes a timeout, a restart or an early consult. Should dispatch be able to withdraw an open amendment?
3. **An amendment that's bound to fail also holds up a swap.** After `propose A F 1 R0 80 50` and `deliver 2`, `caps F 70 60` is refused, though dispatch will vote A down as `unchanged`. It's accepted after `deliver 1`. That's R16, but README.md says that the refusal is for an amendment "that can still be committed". Which do you mean?
4. **After the coordinator restarts, each tick resends every decision in the run until it's acked again.** After 10,000 settled amendments, `crash coord`, `restart coord` and 1,000 `tick coord` with no deliveries send 30 million messages, and take 1.7 GB. Without the crash, the run takes 14 MB. Should it survive a crash that all three have acked an amendment?
