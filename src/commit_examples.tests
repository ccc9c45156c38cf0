// The owner's examples of proposing, voting and committing.
import server/scenarios
import ./transcripts {
  all_activate, all_prepare, expect_transcript, first_amendment, proposal, votes_commit,
}

test "three yes votes commit, and a commit activates the route" with scenarios {
  expect_transcript("""
    > flight BA1 AA-BB 100 60
    flight BA1 1
    {proposal("A1 BA1 1 AA-CC 100 60", 1)}
    {all_prepare("A1", 1)}
    {votes_commit("A1", 4)}
    > deliver 8
    state fuel A1 active
    sent 10 fuel coord ack A1
    > deliver 10
    acked A1 fuel
    > show fuel
    node fuel up
    flight BA1 2 AA-CC -
    amendment A1 active
    > show coord
    node coord up
    amendment A1 committed yes=3 ack=1
    """)
}

test "a no aborts at once, and a prepare that comes after the abort draws a no" with scenarios {
  expect_transcript("""
    > flight BA1 AA-BB 100 60
    flight BA1 1
    {proposal("A1 BA1 1 AA-CC 101 60", 1)}
    > deliver 2
    state fuel A1 aborted fuel
    sent 4 fuel coord no A1
    > deliver 4
    vote A1 fuel no
    state coord A1 aborted vote
    sent 5 coord dispatch abort A1
    sent 6 coord fuel abort A1
    sent 7 coord crew abort A1
    > deliver 7
    state crew A1 aborted decision
    sent 8 crew coord ack A1
    > deliver 3
    sent 9 crew coord no A1
    > deliver 9
    ignored 9
    """)
}

test "a locked flight is busy, and a wrong base is stale" with scenarios {
  expect_transcript("""
    > flight BA1 AA-BB 100 60
    flight BA1 1
    {proposal("A1 BA1 1 AA-CC 90 50", 1)}
    {proposal("A2 BA1 1 AA-DD 90 50", 4)}
    > deliver 1
    state dispatch A1 prepared
    sent 7 dispatch coord yes A1
    > deliver 4
    state dispatch A2 aborted busy
    sent 8 dispatch coord no A2
    {proposal("A3 BA1 2 AA-DD 1 1", 9)}
    > deliver 10
    state fuel A3 aborted stale
    sent 12 fuel coord no A3
    """)
}

test "a figure that goes up is a change, and so is going back to earlier figures" with scenarios {
  expect_transcript("""
    {first_amendment()}
    {proposal("B F 2 R1 80 50", 13)}
    > deliver 13
    state dispatch B aborted unchanged
    sent 16 dispatch coord no B
    {proposal("C F 2 R1 80 51", 17)}
    {all_prepare("C", 17)}
    {votes_commit("C", 20)}
    {all_activate("C", 23)}
    {proposal("D F 3 R1 80 51", 29)}
    > deliver 29
    state dispatch D aborted unchanged
    sent 32 dispatch coord no D
    {proposal("E F 3 R1 80 50", 33)}
    > deliver 33
    state dispatch E prepared
    sent 36 dispatch coord yes E
    > show dispatch
    node dispatch up
    flight F 3 R1 E
    amendment A active
    amendment B aborted
    amendment C active
    amendment D aborted
    amendment E prepared
    """)
}

test "the first route has no figures, but a later route's zeros are figures" with scenarios {
  expect_transcript("""
    > flight F R0 100 60
    flight F 1
    {proposal("A F 1 R0 80 50", 1)}
    > deliver 1
    state dispatch A aborted unchanged
    sent 4 dispatch coord no A
    {proposal("B F 1 R1 0 0", 5)}
    {all_prepare("B", 5)}
    {votes_commit("B", 8)}
    {all_activate("B", 11)}
    {proposal("C F 2 R1 0 0", 17)}
    > deliver 17
    state dispatch C aborted unchanged
    sent 20 dispatch coord no C
    {proposal("D F 2 R1 1 0", 21)}
    > deliver 21
    state dispatch D prepared
    sent 24 dispatch coord yes D
    > show dispatch
    node dispatch up
    flight F 2 R1 D
    amendment A aborted
    amendment B active
    amendment C aborted
    amendment D prepared
    """)
}

test "an amendment that keeps its route meets the other checks, in the same order" with scenarios {
  expect_transcript("""
    {first_amendment()}
    {proposal("B F 2 R1 101 50", 13)}
    > deliver 13
    state dispatch B prepared
    sent 16 dispatch coord yes B
    > deliver 14
    state fuel B aborted fuel
    sent 17 fuel coord no B
    {proposal("C F 2 R1 65 50", 18)}
    > deliver 18
    state dispatch C aborted busy
    sent 21 dispatch coord no C
    > deliver 17
    vote B fuel no
    state coord B aborted vote
    sent 22 coord dispatch abort B
    sent 23 coord fuel abort B
    sent 24 coord crew abort B
    > deliver 22
    state dispatch B aborted decision
    sent 25 dispatch coord ack B
    {proposal("D F 1 R1 65 50", 26)}
    > deliver 26
    state dispatch D aborted stale
    sent 29 dispatch coord no D
    {proposal("E F 2 R1 80 50", 30)}
    > deliver 30
    state dispatch E aborted unchanged
    sent 33 dispatch coord no E
    > show dispatch
    node dispatch up
    flight F 2 R1 -
    amendment A active
    amendment B aborted
    amendment C aborted
    amendment D aborted
    amendment E aborted
    """)
}

test "refusals don't end the run" with scenarios {
  expect_transcript("""
    > tick fuel
    idle fuel
    > deliver 1
    refused missing
    > propose A1 BA1 1 AA-CC 90 50
    refused unknown
    > flight BA1 AA-BB 100 60
    flight BA1 1
    > flight BA1 AA-BB 100 60
    refused exists
    {proposal("A1 BA1 1 AA-CC 90 50", 1)}
    > propose A1 BA1 1 AA-CC 90 50
    already A1 open
    > propose A1 BA1 1 AA-CC 91 50
    refused conflict
    > crash crew
    crashed crew
    > crash crew
    refused down
    > restart fuel
    refused up
    > drop 1
    dropped 1
    > deliver 1
    refused missing
    """)
}
