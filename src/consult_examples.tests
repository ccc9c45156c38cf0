// The owner's examples of participants that consult their peers.
import server/scenarios
import ./transcripts { all_prepare, expect_transcript, proposal, votes_commit }

test "a peer's commit spreads while the coordinator is down, and only its own is acked"
    with scenarios {
  expect_transcript("""
    > flight BA1 AA-BB 100 60
    flight BA1 1
    {proposal("A1 BA1 1 AA-CC 100 60", 1)}
    {all_prepare("A1", 1)}
    {votes_commit("A1", 4)}
    > deliver 7
    state dispatch A1 active
    sent 10 dispatch coord ack A1
    > crash coord
    crashed coord
    > consult crew
    sent 11 crew dispatch ask A1
    sent 12 crew fuel ask A1
    > deliver 11
    sent 13 dispatch crew commit A1
    > deliver 12
    sent 14 fuel crew unsure A1
    > deliver 14
    waiting crew A1 fuel
    > deliver 13
    state crew A1 active
    sent 15 crew fuel commit A1
    > deliver 15
    state fuel A1 active
    sent 16 fuel dispatch commit A1
    > deliver 16
    ignored 16
    > deliver 14
    ignored 14
    > deliver 13
    ignored 13
    > show fuel
    node fuel up
    flight BA1 2 AA-CC -
    amendment A1 active
    > show crew
    node crew up
    flight BA1 2 AA-CC -
    amendment A1 active
    > restart coord
    restarted coord
    > tick coord
    sent 17 coord dispatch commit A1
    sent 18 coord fuel commit A1
    sent 19 coord crew commit A1
    > deliver 19
    sent 20 crew coord ack A1
    > deliver 20
    acked A1 crew
    > show coord
    node coord up
    amendment A1 committed yes=0 ack=1
    """)
}

test "a participant that's asked before its prepare aborts, and its no reaches the coordinator later"
    with scenarios {
  expect_transcript("""
    > flight BA1 AA-BB 100 60
    flight BA1 1
    {proposal("A1 BA1 1 AA-CC 100 60", 1)}
    > deliver 1
    state dispatch A1 prepared
    sent 4 dispatch coord yes A1
    > deliver 2
    state fuel A1 prepared
    sent 5 fuel coord yes A1
    > deliver 4
    vote A1 dispatch yes
    > deliver 5
    vote A1 fuel yes
    > split coord
    split
    > consult dispatch
    sent 6 dispatch fuel ask A1
    sent 7 dispatch crew ask A1
    > deliver 7
    state crew A1 aborted asked
    sent 8 crew coord no A1
    sent 9 crew dispatch abort A1
    > deliver 7
    sent 10 crew dispatch abort A1
    > deliver 9
    state dispatch A1 aborted peer
    sent 11 dispatch fuel abort A1
    > deliver 11
    state fuel A1 aborted peer
    sent 12 fuel crew abort A1
    > deliver 12
    ignored 12
    > deliver 3
    blocked 3
    > heal
    healed
    > show coord
    node coord up
    amendment A1 open yes=2 ack=0
    > deliver 8
    vote A1 crew no
    state coord A1 aborted vote
    sent 13 coord dispatch abort A1
    sent 14 coord fuel abort A1
    sent 15 coord crew abort A1
    > deliver 14
    sent 16 fuel coord ack A1
    > show fuel
    node fuel up
    flight BA1 1 AA-BB -
    amendment A1 aborted
    > show crew
    node crew up
    flight BA1 1 AA-BB -
    amendment A1 aborted
    """)
}

test "three prepared participants wait for the coordinator" with scenarios {
  expect_transcript("""
    > flight BA1 AA-BB 100 60
    flight BA1 1
    {proposal("A1 BA1 1 AA-CC 100 60", 1)}
    {all_prepare("A1", 1)}
    > deliver 4
    vote A1 dispatch yes
    > deliver 5
    vote A1 fuel yes
    > crash coord
    crashed coord
    > consult fuel
    sent 7 fuel dispatch ask A1
    sent 8 fuel crew ask A1
    > deliver 7
    sent 9 dispatch fuel unsure A1
    > deliver 8
    sent 10 crew fuel unsure A1
    > deliver 9
    waiting fuel A1 dispatch
    > deliver 10
    waiting fuel A1 crew
    > deliver 10
    waiting fuel A1 crew
    > consult dispatch
    sent 11 dispatch fuel ask A1
    sent 12 dispatch crew ask A1
    > show fuel
    node fuel up
    flight BA1 1 AA-BB A1
    amendment A1 prepared
    > restart coord
    restarted coord
    state coord A1 aborted restart
    sent 13 coord dispatch abort A1
    sent 14 coord fuel abort A1
    sent 15 coord crew abort A1
    > deliver 13
    state dispatch A1 aborted decision
    sent 16 dispatch coord ack A1
    > deliver 11
    sent 17 fuel dispatch unsure A1
    > deliver 16
    acked A1 dispatch
    > consult fuel
    sent 18 fuel dispatch ask A1
    sent 19 fuel crew ask A1
    > deliver 17
    ignored 17
    > deliver 19
    sent 20 crew fuel unsure A1
    > deliver 9
    waiting fuel A1 dispatch
    """)
}

test "a peer's no frees the lock, and its abort overtakes the third participant's prepare"
    with scenarios {
  expect_transcript("""
    > flight BA1 AA-BB 100 60
    flight BA1 1
    {proposal("A1 BA1 1 AA-CC 101 60", 1)}
    > deliver 1
    state dispatch A1 prepared
    sent 4 dispatch coord yes A1
    > deliver 2
    state fuel A1 aborted fuel
    sent 5 fuel coord no A1
    > crash coord
    crashed coord
    > consult dispatch
    sent 6 dispatch fuel ask A1
    sent 7 dispatch crew ask A1
    > deliver 6
    sent 8 fuel dispatch abort A1
    > deliver 8
    state dispatch A1 aborted peer
    sent 9 dispatch crew abort A1
    > deliver 9
    state crew A1 aborted peer
    sent 10 crew fuel abort A1
    > deliver 10
    ignored 10
    > deliver 7
    sent 11 crew dispatch abort A1
    > deliver 3
    sent 12 crew coord no A1
    > deliver 1
    sent 13 dispatch coord no A1
    > consult dispatch
    idle dispatch
    > show dispatch
    node dispatch up
    flight BA1 1 AA-BB -
    amendment A1 aborted
    > show crew
    node crew up
    flight BA1 1 AA-BB -
    amendment A1 aborted
    """)
}

test "a consult asks in byte order, and its messages can be blocked or dropped" with scenarios {
  expect_transcript("""
    > consult crew
    idle crew
    > flight BA1 AA-BB 100 60
    flight BA1 1
    > flight BA2 DD-EE 100 60
    flight BA2 1
    {proposal("a1 BA1 1 AA-CC 100 60", 1)}
    {proposal("B2 BA2 1 DD-FF 100 60", 4)}
    > deliver 2
    state fuel a1 prepared
    sent 7 fuel coord yes a1
    > deliver 5
    state fuel B2 prepared
    sent 8 fuel coord yes B2
    > split fuel crew
    split
    > consult fuel
    sent 9 fuel dispatch ask B2
    sent 10 fuel crew ask B2
    sent 11 fuel dispatch ask a1
    sent 12 fuel crew ask a1
    > deliver 9
    blocked 9
    > crash crew
    crashed crew
    > consult crew
    refused down
    > deliver 10
    blocked 10
    > restart crew
    restarted crew
    > drop 12
    dropped 12
    > deliver 12
    refused missing
    > crash fuel
    crashed fuel
    > deliver 10
    state crew B2 aborted asked
    sent 13 crew coord no B2
    sent 14 crew fuel abort B2
    > deliver 14
    blocked 14
    > restart fuel
    restarted fuel
    > deliver 14
    state fuel B2 aborted peer
    sent 15 fuel dispatch abort B2
    > tick fuel
    sent 16 fuel coord query a1
    > show fuel
    node fuel up
    flight BA1 1 AA-BB a1
    flight BA2 1 DD-EE -
    amendment B2 aborted
    amendment a1 prepared
    """)
}

test "a participant that's asked about a later amendment keeps its lock, and can catch up"
    with scenarios {
  expect_transcript("""
    > flight BA1 AA-BB 100 60
    flight BA1 1
    {proposal("A1 BA1 1 AA-CC 100 60", 1)}
    {all_prepare("A1", 1)}
    {votes_commit("A1", 4)}
    > deliver 7
    state dispatch A1 active
    sent 10 dispatch coord ack A1
    > deliver 8
    state fuel A1 active
    sent 11 fuel coord ack A1
    {proposal("A2 BA1 2 AA-DD 90 50", 12)}
    > deliver 12
    state dispatch A2 prepared
    sent 15 dispatch coord yes A2
    > crash coord
    crashed coord
    > consult dispatch
    sent 16 dispatch fuel ask A2
    sent 17 dispatch crew ask A2
    > deliver 17
    state crew A2 aborted asked
    sent 18 crew coord no A2
    sent 19 crew dispatch abort A2
    > show crew
    node crew up
    flight BA1 1 AA-BB A1
    amendment A1 prepared
    amendment A2 aborted
    > consult crew
    sent 20 crew dispatch ask A1
    sent 21 crew fuel ask A1
    > deliver 21
    sent 22 fuel crew commit A1
    > deliver 22
    state crew A1 active
    sent 23 crew dispatch commit A1
    > deliver 19
    state dispatch A2 aborted peer
    sent 24 dispatch fuel abort A2
    > show dispatch
    node dispatch up
    flight BA1 2 AA-CC -
    amendment A1 active
    amendment A2 aborted
    > show crew
    node crew up
    flight BA1 2 AA-CC -
    amendment A1 active
    amendment A2 aborted
    """)
}
