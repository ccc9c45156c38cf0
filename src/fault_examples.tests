// The owner's examples of timeouts, lost messages, crashes and splits.
import server/scenarios
import ./transcripts { expect_transcript, proposal }

test "an amendment times out on the third tick" with scenarios {
  expect_transcript("""
    > flight BA1 AA-BB 100 60
    flight BA1 1
    {proposal("A1 BA1 1 AA-CC 90 50", 1)}
    > tick coord
    sent 4 coord dispatch prepare A1
    sent 5 coord fuel prepare A1
    sent 6 coord crew prepare A1
    > tick coord
    sent 7 coord dispatch prepare A1
    sent 8 coord fuel prepare A1
    sent 9 coord crew prepare A1
    > tick coord
    state coord A1 aborted timeout
    sent 10 coord dispatch abort A1
    sent 11 coord fuel abort A1
    sent 12 coord crew abort A1
    """)
}

test "ticks make up for late prepares and a dropped commit, and repeats are ignored"
    with scenarios {
  expect_transcript("""
    > flight F R0 100 60
    flight F 1
    {proposal("A F 1 R1 80 50", 1)}
    > deliver 2
    state fuel A prepared
    sent 4 fuel coord yes A
    > deliver 4
    vote A fuel yes
    > deliver 4
    ignored 4
    > tick fuel
    sent 5 fuel coord query A
    > deliver 5
    ignored 5
    > tick coord
    sent 6 coord dispatch prepare A
    sent 7 coord crew prepare A
    > deliver 6
    state dispatch A prepared
    sent 8 dispatch coord yes A
    > deliver 7
    state crew A prepared
    sent 9 crew coord yes A
    > deliver 8
    vote A dispatch yes
    > deliver 9
    vote A crew yes
    state coord A committed
    sent 10 coord dispatch commit A
    sent 11 coord fuel commit A
    sent 12 coord crew commit A
    > drop 12
    dropped 12
    > deliver 10
    state dispatch A active
    sent 13 dispatch coord ack A
    > deliver 11
    state fuel A active
    sent 14 fuel coord ack A
    > deliver 13
    acked A dispatch
    > deliver 14
    acked A fuel
    > deliver 14
    ignored 14
    > deliver 1
    ignored 1
    > tick coord
    sent 15 coord crew commit A
    > deliver 15
    state crew A active
    sent 16 crew coord ack A
    > deliver 16
    acked A crew
    > tick coord
    idle coord
    > deliver 5
    sent 17 coord fuel commit A
    > propose A F 1 R1 80 50
    already A committed
    """)
}

test "a participant stays prepared through the coordinator's crash, and is then told to abort"
    with scenarios {
  expect_transcript("""
    > flight BA1 AA-BB 100 60
    flight BA1 1
    {proposal("A1 BA1 1 AA-CC 90 50", 1)}
    > deliver 1
    state dispatch A1 prepared
    sent 4 dispatch coord yes A1
    > crash coord
    crashed coord
    > tick dispatch
    sent 5 dispatch coord query A1
    > deliver 5
    blocked 5
    > show dispatch
    node dispatch up
    flight BA1 1 AA-BB A1
    amendment A1 prepared
    > restart coord
    restarted coord
    state coord A1 aborted restart
    sent 6 coord dispatch abort A1
    sent 7 coord fuel abort A1
    sent 8 coord crew abort A1
    > deliver 4
    ignored 4
    > deliver 5
    sent 9 coord dispatch abort A1
    > deliver 9
    state dispatch A1 aborted decision
    sent 10 dispatch coord ack A1
    """)
}

test "a down coordinator is shown in byte order, and aborts in order of acceptance" with scenarios {
  expect_transcript("""
    > flight F R0 100 60
    flight F 1
    {proposal("b F 1 R1 80 50", 1)}
    {proposal("A2 F 1 R2 80 50", 4)}
    {proposal("A10 F 1 R3 80 50", 7)}
    > deliver 4
    state dispatch A2 prepared
    sent 10 dispatch coord yes A2
    > deliver 10
    vote A2 dispatch yes
    > crash coord
    crashed coord
    > show coord
    node coord down
    amendment A10 open yes=0 ack=0
    amendment A2 open yes=0 ack=0
    amendment b open yes=0 ack=0
    > propose b F 1 R1 80 50
    refused down
    > tick coord
    refused down
    > restart coord
    restarted coord
    state coord b aborted restart
    sent 11 coord dispatch abort b
    sent 12 coord fuel abort b
    sent 13 coord crew abort b
    state coord A2 aborted restart
    sent 14 coord dispatch abort A2
    sent 15 coord fuel abort A2
    sent 16 coord crew abort A2
    state coord A10 aborted restart
    sent 17 coord dispatch abort A10
    sent 18 coord fuel abort A10
    sent 19 coord crew abort A10
    """)
}

test "a split blocks a message until it heals" with scenarios {
  expect_transcript("""
    > flight BA1 AA-BB 100 60
    flight BA1 1
    > split fuel
    split
    {proposal("A1 BA1 1 AA-CC 90 50", 1)}
    > deliver 2
    blocked 2
    > heal
    healed
    > deliver 2
    state fuel A1 prepared
    sent 4 fuel coord yes A1
    > deliver 2
    sent 5 fuel coord yes A1
    """)
}

test "a split replaces the one before, and a blocked message can be dropped" with scenarios {
  expect_transcript("""
    > flight F R0 100 60
    flight F 1
    {proposal("A F 1 R1 80 50", 1)}
    > split coord dispatch fuel
    split
    > deliver 3
    blocked 3
    > deliver 2
    state fuel A prepared
    sent 4 fuel coord yes A
    > split crew coord
    split
    > deliver 3
    state crew A prepared
    sent 5 crew coord yes A
    > deliver 4
    blocked 4
    > drop 4
    dropped 4
    > deliver 4
    refused missing
    > drop 4
    refused missing
    > crash crew
    crashed crew
    > show crew
    node crew down
    flight F 1 R0 A
    amendment A prepared
    """)
}
