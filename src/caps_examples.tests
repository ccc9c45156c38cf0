// The owner's examples of changes of caps.
import server/scenarios
import ./transcripts {
  all_activate, all_prepare, expect_transcript, first_amendment, proposal, votes_commit,
}

test "caps need a flight that's set up, and may stay or go to either limit" with scenarios {
  expect_transcript("""
    > caps BA1 100 60
    refused unknown
    > flight BA1 AA-BB 100 60
    flight BA1 1
    > caps ba1 5 5
    refused unknown
    > caps BA1 100 60
    caps BA1 100 60
    >   caps   BA1 1000000  1000000\u{20}
    caps BA1 1000000 1000000
    > caps BA1 0 1000000
    caps BA1 0 1000000
    > flight BA1 AA-BB 7 7
    refused exists
    {proposal("A1 BA1 1 AA-CC 1 1000000", 1)}
    > deliver 2
    state fuel A1 aborted fuel
    sent 4 fuel coord no A1
    > deliver 3
    state crew A1 prepared
    sent 5 crew coord yes A1
    """)
}

test "new caps change no revision, route, lock or state" with scenarios {
  expect_transcript("""
    > flight BA1 AA-BB 100 60
    flight BA1 1
    {proposal("A1 BA1 1 AA-CC 80 50", 1)}
    {all_prepare("A1", 1)}
    > caps BA1 110 70
    caps BA1 110 70
    > show fuel
    node fuel up
    flight BA1 1 AA-BB A1
    amendment A1 prepared
    {votes_commit("A1", 4)}
    {all_activate("A1", 7)}
    > caps BA1 130 70
    caps BA1 130 70
    > show crew
    node crew up
    flight BA1 2 AA-CC -
    amendment A1 active
    {proposal("A2 BA1 2 AA-DD 130 71", 13)}
    > deliver 14
    state fuel A2 prepared
    sent 16 fuel coord yes A2
    > deliver 15
    state crew A2 aborted duty
    sent 17 crew coord no A2
    """)
}

test "new caps reach nodes that are down or split off, survive a crash, and are for one flight"
    with scenarios {
  expect_transcript("""
    > flight BA1 AA-BB 100 60
    flight BA1 1
    > flight BA2 AA-BB 100 60
    flight BA2 1
    {proposal("A1 BA1 1 AA-CC 150 90", 1)}
    {proposal("B1 BA2 1 AA-CC 150 90", 4)}
    > crash coord
    crashed coord
    > crash fuel
    crashed fuel
    > split crew
    split
    > caps BA1 150 90
    caps BA1 150 90
    > heal
    healed
    > restart fuel
    restarted fuel
    > deliver 2
    state fuel A1 prepared
    sent 7 fuel coord yes A1
    > deliver 3
    state crew A1 prepared
    sent 8 crew coord yes A1
    > deliver 5
    state fuel B1 aborted fuel
    sent 9 fuel coord no B1
    > deliver 6
    state crew B1 aborted duty
    sent 10 crew coord no B1
    """)
}

test "a vote goes by caps that went down after the proposal" with scenarios {
  expect_transcript("""
    > flight BA1 AA-BB 100 60
    flight BA1 1
    {proposal("A1 BA1 1 AA-CC 100 60", 1)}
    > caps BA1 99 59
    caps BA1 99 59
    > deliver 2
    state fuel A1 aborted fuel
    sent 4 fuel coord no A1
    > deliver 3
    state crew A1 aborted duty
    sent 5 crew coord no A1
    > show crew
    node crew up
    flight BA1 1 AA-BB -
    amendment A1 aborted
    """)
}

test "an amendment that was voted down stays aborted, and passes under a new ID once the caps are up"
    with scenarios {
  expect_transcript("""
    > flight BA1 AA-BB 100 60
    flight BA1 1
    {proposal("A1 BA1 1 AA-CC 120 60", 1)}
    > deliver 2
    state fuel A1 aborted fuel
    sent 4 fuel coord no A1
    > deliver 4
    vote A1 fuel no
    state coord A1 aborted vote
    sent 5 coord dispatch abort A1
    sent 6 coord fuel abort A1
    sent 7 coord crew abort A1
    > caps BA1 120 60
    caps BA1 120 60
    > deliver 2
    sent 8 fuel coord no A1
    > propose A1 BA1 1 AA-CC 120 60
    already A1 aborted
    {proposal("A2 BA1 1 AA-CC 120 60", 9)}
    {all_prepare("A2", 9)}
    {votes_commit("A2", 12)}
    {all_activate("A2", 15)}
    > show fuel
    node fuel up
    flight BA1 2 AA-CC -
    amendment A1 aborted
    amendment A2 active
    """)
}

test "caps move between the votes, but not below what fuel has said yes to" with scenarios {
  expect_transcript("""
    > flight F R0 100 60
    flight F 1
    {proposal("A F 1 R1 80 50", 1)}
    > deliver 1
    state dispatch A prepared
    sent 4 dispatch coord yes A
    > caps F 0 0
    caps F 0 0
    > caps F 100 60
    caps F 100 60
    > deliver 2
    state fuel A prepared
    sent 5 fuel coord yes A
    > caps F 80 49
    caps F 80 49
    > caps F 79 60
    refused unflyable
    > deliver 3
    state crew A aborted duty
    sent 6 crew coord no A
    > caps F 79 60
    caps F 79 60
    > show fuel
    node fuel up
    flight F 1 R0 A
    amendment A prepared
    """)
}

test "a coordinator's crash frees the caps from an open amendment, but not a committed one"
    with scenarios {
  expect_transcript("""
    > flight F R0 100 60
    flight F 1
    {proposal("A F 1 R1 80 50", 1)}
    {all_prepare("A", 1)}
    {votes_commit("A", 4)}
    > flight G R0 100 60
    flight G 1
    {proposal("B G 1 R1 80 50", 10)}
    > deliver 12
    state crew B prepared
    sent 13 crew coord yes B
    > caps G 100 49
    refused unflyable
    > crash coord
    crashed coord
    > caps G 100 49
    caps G 100 49
    > caps F 100 49
    refused unflyable
    > caps F 80 50
    caps F 80 50
    > restart coord
    restarted coord
    state coord B aborted restart
    sent 14 coord dispatch abort B
    sent 15 coord fuel abort B
    sent 16 coord crew abort B
    > deliver 13
    ignored 13
    """)
}

test "the caps can drop once all three are active on a route's lower figures" with scenarios {
  expect_transcript("""
    {first_amendment()}
    > caps F 70 60
    refused unflyable
    {proposal("B F 2 R1 65 50", 13)}
    {all_prepare("B", 13)}
    {votes_commit("B", 16)}
    > deliver 19
    state dispatch B active
    sent 22 dispatch coord ack B
    > deliver 20
    state fuel B active
    sent 23 fuel coord ack B
    > caps F 70 60
    refused unflyable
    > deliver 21
    state crew B active
    sent 24 crew coord ack B
    > caps F 64 60
    refused unflyable
    > caps F 70 60
    caps F 70 60
    > show crew
    node crew up
    flight F 3 R1 -
    amendment A active
    amendment B active
    """)
}

test "a peer's commit brings a kept route's new figures, for caps that go both ways"
    with scenarios {
  expect_transcript("""
    {first_amendment()}
    > caps F 70 90
    refused unflyable
    > caps F 100 90
    caps F 100 90
    {proposal("B F 2 R1 65 80", 13)}
    {all_prepare("B", 13)}
    {votes_commit("B", 16)}
    > deliver 20
    state fuel B active
    sent 22 fuel coord ack B
    > crash coord
    crashed coord
    > consult dispatch
    sent 23 dispatch fuel ask B
    sent 24 dispatch crew ask B
    > deliver 23
    sent 25 fuel dispatch commit B
    > deliver 25
    state dispatch B active
    sent 26 dispatch crew commit B
    > deliver 26
    state crew B active
    sent 27 crew fuel commit B
    > caps F 70 90
    caps F 70 90
    > restart coord
    restarted coord
    {proposal("C F 3 R1 65 80", 28)}
    > deliver 28
    state dispatch C aborted unchanged
    sent 31 dispatch coord no C
    > show dispatch
    node dispatch up
    flight F 3 R1 -
    amendment A active
    amendment B active
    amendment C aborted
    """)
}
