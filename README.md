# Flight plan amendment commit

A two-phase commit by which dispatch, fuel planning and crew briefing agree on a flight's route, with a driver that plays the network and crashes. SPEC.md describes it.
