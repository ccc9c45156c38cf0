# Reviews

## 2027-01-06, at 584439d
No bug found.

### What I tried
- The built program against a model of SPEC.md written for this review, on 3,000 random runs (a million events) that mix amendments, consults, changes of caps, lost and repeated messages, crashes and splits. Every line matched, and every refusal and abort reason came up. P6 and P9 held, and nobody flew by an amendment over the caps.
- 12,788 odd lines, with each field at and past its limits, signs, huge numbers, too few and too many fields, and every byte. All matched the model. The owner's 25 cases pass too.
- Arguments, unreadable input, a full output device, a closed standard error, and the program piped into itself.
- A million flights, 999,999 revisions of one, 500,000 open amendments, 300,000 locks at once, 300,000 restarts, three million repeats of a message and a line of 500 MB. The slowest took about 7 seconds and 1.1 GB.
- Four slips together, in a scratch copy: the `caps` line's two numbers swapped, its two refusals swapped, `active` printed for `prepared`, and a timeout on the first tick. Every claim was still proved, so those things rest on the tests alone.

### For the owner to decide
I ran each of these. They follow SPEC.md, but could hurt a user. The first four come from `refused unflyable`, which the ticket didn't ask for, and which is the open question in NOTES.md.

Cases 1 to 3 each start with `flight F R0 100 60`, `propose A F 1 R1 80 50` and `deliver 1` to `deliver 12`, so that everyone flies R1.

1. **After a refused swap, votes still go by the old aircraft's caps.** `caps F 70 60` gives `refused unflyable`. Then `propose B F 2 R2 95 50` is committed and becomes active everywhere, though the new aircraft holds only 70. The refusal is the only warning, and `show` doesn't print the caps. Should lower caps bind new votes at once, even while the present route is over them?
2. **README.md's advice isn't enough when one cap goes down and the other up.** `caps F 70 90` is refused as a whole. `propose B F 2 R2 65 80` fits the new caps, but is aborted with `duty` by the old one. It takes `caps F 100 90`, then the amendment, and then `caps F 70 90`. Should the cap that isn't too low be set anyway?
3. **A route can't be kept with new figures in one amendment.** Say the smaller aircraft flies R1 on 65. `propose B F 2 R1 65 50` is aborted as `unchanged`, so `caps F 70 60` is still refused. Everyone has to move to some other route first. Should a change of FUEL or MINUTES alone count as a change?
4. **At revision 1,000,000 the caps can never go below what the route needs.** `caps` is refused, and proposing a route that fits ends the run as malformed. You settled that limit before there was a `caps` event. Does it still stand?
5. **The first route is never checked.** `flight F R0 100 60` and then `caps F 0 0` is accepted, and everyone goes on flying R0 with no warning. Should `flight` say what its route needs?
6. **Input that's cut short inside a number is taken as whole.** If `caps F 100 60` ends at `caps F 100 6`, the duty cap becomes 6, since the last line may lack its LF. Should it need one?
