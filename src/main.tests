// These tests run the real main on a simulated machine. The transcripts are the owner's examples.
import server/scenarios { CommandResult, run_command }

fn expect_run(input: Str, expected: CommandResult, arguments: Str = "") {
  scenarios.run(main, autostart: false, () => {
    expect run_command(arguments, input: input) == expected
  })
}

// In a transcript, a line that begins with "> " is input, and any other is output.
fn expect_transcript(transcript: Str) {
  var input = "", stdout = ""
  for line in transcript.lines() {
    if line.strip_prefix("> ") is some(event) { input += "{event}\n" } else { stdout += "{line}\n" }
  }

  expect_run(input, CommandResult { stdout })
}

test "three yes votes commit, and a commit activates the route" with scenarios {
  expect_transcript("""
    > flight BA1 AA-BB 100 60
    flight BA1 1
    > propose A1 BA1 1 AA-CC 100 60
    state coord A1 open
    sent 1 coord dispatch prepare A1
    sent 2 coord fuel prepare A1
    sent 3 coord crew prepare A1
    > deliver 1
    state dispatch A1 prepared
    sent 4 dispatch coord yes A1
    > deliver 2
    state fuel A1 prepared
    sent 5 fuel coord yes A1
    > deliver 3
    state crew A1 prepared
    sent 6 crew coord yes A1
    > deliver 4
    vote A1 dispatch yes
    > deliver 5
    vote A1 fuel yes
    > deliver 6
    vote A1 crew yes
    state coord A1 committed
    sent 7 coord dispatch commit A1
    sent 8 coord fuel commit A1
    sent 9 coord crew commit A1
    > deliver 8
    state fuel A1 active
    sent 10 fuel coord ack A1
    > deliver 10
    acked A1 fuel
    > show fuel
    node fuel up
    flight BA1 2 AA-CC -
    amendment A1 active
    > show coord
    node coord up
    amendment A1 committed yes=3 ack=1
    """)
}

test "a no aborts at once, and a prepare that comes after the abort draws a no" with scenarios {
  expect_transcript("""
    > flight BA1 AA-BB 100 60
    flight BA1 1
    > propose A1 BA1 1 AA-CC 101 60
    state coord A1 open
    sent 1 coord dispatch prepare A1
    sent 2 coord fuel prepare A1
    sent 3 coord crew prepare A1
    > deliver 2
    state fuel A1 aborted fuel
    sent 4 fuel coord no A1
    > deliver 4
    vote A1 fuel no
    state coord A1 aborted vote
    sent 5 coord dispatch abort A1
    sent 6 coord fuel abort A1
    sent 7 coord crew abort A1
    > deliver 7
    state crew A1 aborted decision
    sent 8 crew coord ack A1
    > deliver 3
    sent 9 crew coord no A1
    > deliver 9
    ignored 9
    """)
}

test "a participant stays prepared through the coordinator's crash, and is then told to abort"
    with scenarios {
  expect_transcript("""
    > flight BA1 AA-BB 100 60
    flight BA1 1
    > propose A1 BA1 1 AA-CC 90 50
    state coord A1 open
    sent 1 coord dispatch prepare A1
    sent 2 coord fuel prepare A1
    sent 3 coord crew prepare A1
    > deliver 1
    state dispatch A1 prepared
    sent 4 dispatch coord yes A1
    > crash coord
    crashed coord
    > tick dispatch
    sent 5 dispatch coord query A1
    > deliver 5
    blocked 5
    > show dispatch
    node dispatch up
    flight BA1 1 AA-BB A1
    amendment A1 prepared
    > restart coord
    restarted coord
    state coord A1 aborted restart
    sent 6 coord dispatch abort A1
    sent 7 coord fuel abort A1
    sent 8 coord crew abort A1
    > deliver 4
    ignored 4
    > deliver 5
    sent 9 coord dispatch abort A1
    > deliver 9
    state dispatch A1 aborted decision
    sent 10 dispatch coord ack A1
    """)
}

test "an amendment times out on the third tick" with scenarios {
  expect_transcript("""
    > flight BA1 AA-BB 100 60
    flight BA1 1
    > propose A1 BA1 1 AA-CC 90 50
    state coord A1 open
    sent 1 coord dispatch prepare A1
    sent 2 coord fuel prepare A1
    sent 3 coord crew prepare A1
    > tick coord
    sent 4 coord dispatch prepare A1
    sent 5 coord fuel prepare A1
    sent 6 coord crew prepare A1
    > tick coord
    sent 7 coord dispatch prepare A1
    sent 8 coord fuel prepare A1
    sent 9 coord crew prepare A1
    > tick coord
    state coord A1 aborted timeout
    sent 10 coord dispatch abort A1
    sent 11 coord fuel abort A1
    sent 12 coord crew abort A1
    """)
}

test "refusals don't end the run" with scenarios {
  expect_transcript("""
    > tick fuel
    idle fuel
    > deliver 1
    refused missing
    > propose A1 BA1 1 AA-CC 90 50
    refused unknown
    > flight BA1 AA-BB 100 60
    flight BA1 1
    > flight BA1 AA-BB 100 60
    refused exists
    > propose A1 BA1 1 AA-CC 90 50
    state coord A1 open
    sent 1 coord dispatch prepare A1
    sent 2 coord fuel prepare A1
    sent 3 coord crew prepare A1
    > propose A1 BA1 1 AA-CC 90 50
    already A1 open
    > propose A1 BA1 1 AA-CC 91 50
    refused conflict
    > crash crew
    crashed crew
    > crash crew
    refused down
    > restart fuel
    refused up
    > drop 1
    dropped 1
    > deliver 1
    refused missing
    """)
}

test "a split blocks a message until it heals" with scenarios {
  expect_transcript("""
    > flight BA1 AA-BB 100 60
    flight BA1 1
    > split fuel
    split
    > propose A1 BA1 1 AA-CC 90 50
    state coord A1 open
    sent 1 coord dispatch prepare A1
    sent 2 coord fuel prepare A1
    sent 3 coord crew prepare A1
    > deliver 2
    blocked 2
    > heal
    healed
    > deliver 2
    state fuel A1 prepared
    sent 4 fuel coord yes A1
    > deliver 2
    sent 5 fuel coord yes A1
    """)
}

test "a locked flight is busy, and a wrong base is stale" with scenarios {
  expect_transcript("""
    > flight BA1 AA-BB 100 60
    flight BA1 1
    > propose A1 BA1 1 AA-CC 90 50
    state coord A1 open
    sent 1 coord dispatch prepare A1
    sent 2 coord fuel prepare A1
    sent 3 coord crew prepare A1
    > propose A2 BA1 1 AA-DD 90 50
    state coord A2 open
    sent 4 coord dispatch prepare A2
    sent 5 coord fuel prepare A2
    sent 6 coord crew prepare A2
    > deliver 1
    state dispatch A1 prepared
    sent 7 dispatch coord yes A1
    > deliver 4
    state dispatch A2 aborted busy
    sent 8 dispatch coord no A2
    > propose A3 BA1 2 AA-DD 1 1
    state coord A3 open
    sent 9 coord dispatch prepare A3
    sent 10 coord fuel prepare A3
    sent 11 coord crew prepare A3
    > deliver 10
    state fuel A3 aborted stale
    sent 12 fuel coord no A3
    """)
}

test "a peer's commit spreads while the coordinator is down, and only its own is acked"
    with scenarios {
  expect_transcript("""
    > flight BA1 AA-BB 100 60
    flight BA1 1
    > propose A1 BA1 1 AA-CC 100 60
    state coord A1 open
    sent 1 coord dispatch prepare A1
    sent 2 coord fuel prepare A1
    sent 3 coord crew prepare A1
    > deliver 1
    state dispatch A1 prepared
    sent 4 dispatch coord yes A1
    > deliver 2
    state fuel A1 prepared
    sent 5 fuel coord yes A1
    > deliver 3
    state crew A1 prepared
    sent 6 crew coord yes A1
    > deliver 4
    vote A1 dispatch yes
    > deliver 5
    vote A1 fuel yes
    > deliver 6
    vote A1 crew yes
    state coord A1 committed
    sent 7 coord dispatch commit A1
    sent 8 coord fuel commit A1
    sent 9 coord crew commit A1
    > deliver 7
    state dispatch A1 active
    sent 10 dispatch coord ack A1
    > crash coord
    crashed coord
    > consult crew
    sent 11 crew dispatch ask A1
    sent 12 crew fuel ask A1
    > deliver 11
    sent 13 dispatch crew commit A1
    > deliver 12
    sent 14 fuel crew unsure A1
    > deliver 14
    waiting crew A1 fuel
    > deliver 13
    state crew A1 active
    sent 15 crew fuel commit A1
    > deliver 15
    state fuel A1 active
    sent 16 fuel dispatch commit A1
    > deliver 16
    ignored 16
    > deliver 14
    ignored 14
    > deliver 13
    ignored 13
    > show fuel
    node fuel up
    flight BA1 2 AA-CC -
    amendment A1 active
    > show crew
    node crew up
    flight BA1 2 AA-CC -
    amendment A1 active
    > restart coord
    restarted coord
    > tick coord
    sent 17 coord dispatch commit A1
    sent 18 coord fuel commit A1
    sent 19 coord crew commit A1
    > deliver 19
    sent 20 crew coord ack A1
    > deliver 20
    acked A1 crew
    > show coord
    node coord up
    amendment A1 committed yes=0 ack=1
    """)
}

test "a participant that's asked before its prepare aborts, and its no reaches the coordinator later"
    with scenarios {
  expect_transcript("""
    > flight BA1 AA-BB 100 60
    flight BA1 1
    > propose A1 BA1 1 AA-CC 100 60
    state coord A1 open
    sent 1 coord dispatch prepare A1
    sent 2 coord fuel prepare A1
    sent 3 coord crew prepare A1
    > deliver 1
    state dispatch A1 prepared
    sent 4 dispatch coord yes A1
    > deliver 2
    state fuel A1 prepared
    sent 5 fuel coord yes A1
    > deliver 4
    vote A1 dispatch yes
    > deliver 5
    vote A1 fuel yes
    > split coord
    split
    > consult dispatch
    sent 6 dispatch fuel ask A1
    sent 7 dispatch crew ask A1
    > deliver 7
    state crew A1 aborted asked
    sent 8 crew coord no A1
    sent 9 crew dispatch abort A1
    > deliver 7
    sent 10 crew dispatch abort A1
    > deliver 9
    state dispatch A1 aborted peer
    sent 11 dispatch fuel abort A1
    > deliver 11
    state fuel A1 aborted peer
    sent 12 fuel crew abort A1
    > deliver 12
    ignored 12
    > deliver 3
    blocked 3
    > heal
    healed
    > show coord
    node coord up
    amendment A1 open yes=2 ack=0
    > deliver 8
    vote A1 crew no
    state coord A1 aborted vote
    sent 13 coord dispatch abort A1
    sent 14 coord fuel abort A1
    sent 15 coord crew abort A1
    > deliver 14
    sent 16 fuel coord ack A1
    > show fuel
    node fuel up
    flight BA1 1 AA-BB -
    amendment A1 aborted
    > show crew
    node crew up
    flight BA1 1 AA-BB -
    amendment A1 aborted
    """)
}

test "three prepared participants wait for the coordinator" with scenarios {
  expect_transcript("""
    > flight BA1 AA-BB 100 60
    flight BA1 1
    > propose A1 BA1 1 AA-CC 100 60
    state coord A1 open
    sent 1 coord dispatch prepare A1
    sent 2 coord fuel prepare A1
    sent 3 coord crew prepare A1
    > deliver 1
    state dispatch A1 prepared
    sent 4 dispatch coord yes A1
    > deliver 2
    state fuel A1 prepared
    sent 5 fuel coord yes A1
    > deliver 3
    state crew A1 prepared
    sent 6 crew coord yes A1
    > deliver 4
    vote A1 dispatch yes
    > deliver 5
    vote A1 fuel yes
    > crash coord
    crashed coord
    > consult fuel
    sent 7 fuel dispatch ask A1
    sent 8 fuel crew ask A1
    > deliver 7
    sent 9 dispatch fuel unsure A1
    > deliver 8
    sent 10 crew fuel unsure A1
    > deliver 9
    waiting fuel A1 dispatch
    > deliver 10
    waiting fuel A1 crew
    > deliver 10
    waiting fuel A1 crew
    > consult dispatch
    sent 11 dispatch fuel ask A1
    sent 12 dispatch crew ask A1
    > show fuel
    node fuel up
    flight BA1 1 AA-BB A1
    amendment A1 prepared
    > restart coord
    restarted coord
    state coord A1 aborted restart
    sent 13 coord dispatch abort A1
    sent 14 coord fuel abort A1
    sent 15 coord crew abort A1
    > deliver 13
    state dispatch A1 aborted decision
    sent 16 dispatch coord ack A1
    > deliver 11
    sent 17 fuel dispatch unsure A1
    > deliver 16
    acked A1 dispatch
    > consult fuel
    sent 18 fuel dispatch ask A1
    sent 19 fuel crew ask A1
    > deliver 17
    ignored 17
    > deliver 19
    sent 20 crew fuel unsure A1
    > deliver 9
    waiting fuel A1 dispatch
    """)
}

test "a peer's no frees the lock, and its abort overtakes the third participant's prepare"
    with scenarios {
  expect_transcript("""
    > flight BA1 AA-BB 100 60
    flight BA1 1
    > propose A1 BA1 1 AA-CC 101 60
    state coord A1 open
    sent 1 coord dispatch prepare A1
    sent 2 coord fuel prepare A1
    sent 3 coord crew prepare A1
    > deliver 1
    state dispatch A1 prepared
    sent 4 dispatch coord yes A1
    > deliver 2
    state fuel A1 aborted fuel
    sent 5 fuel coord no A1
    > crash coord
    crashed coord
    > consult dispatch
    sent 6 dispatch fuel ask A1
    sent 7 dispatch crew ask A1
    > deliver 6
    sent 8 fuel dispatch abort A1
    > deliver 8
    state dispatch A1 aborted peer
    sent 9 dispatch crew abort A1
    > deliver 9
    state crew A1 aborted peer
    sent 10 crew fuel abort A1
    > deliver 10
    ignored 10
    > deliver 7
    sent 11 crew dispatch abort A1
    > deliver 3
    sent 12 crew coord no A1
    > deliver 1
    sent 13 dispatch coord no A1
    > consult dispatch
    idle dispatch
    > show dispatch
    node dispatch up
    flight BA1 1 AA-BB -
    amendment A1 aborted
    > show crew
    node crew up
    flight BA1 1 AA-BB -
    amendment A1 aborted
    """)
}

test "a consult asks in byte order, and its messages can be blocked or dropped" with scenarios {
  expect_transcript("""
    > consult crew
    idle crew
    > flight BA1 AA-BB 100 60
    flight BA1 1
    > flight BA2 DD-EE 100 60
    flight BA2 1
    > propose a1 BA1 1 AA-CC 100 60
    state coord a1 open
    sent 1 coord dispatch prepare a1
    sent 2 coord fuel prepare a1
    sent 3 coord crew prepare a1
    > propose B2 BA2 1 DD-FF 100 60
    state coord B2 open
    sent 4 coord dispatch prepare B2
    sent 5 coord fuel prepare B2
    sent 6 coord crew prepare B2
    > deliver 2
    state fuel a1 prepared
    sent 7 fuel coord yes a1
    > deliver 5
    state fuel B2 prepared
    sent 8 fuel coord yes B2
    > split fuel crew
    split
    > consult fuel
    sent 9 fuel dispatch ask B2
    sent 10 fuel crew ask B2
    sent 11 fuel dispatch ask a1
    sent 12 fuel crew ask a1
    > deliver 9
    blocked 9
    > crash crew
    crashed crew
    > consult crew
    refused down
    > deliver 10
    blocked 10
    > restart crew
    restarted crew
    > drop 12
    dropped 12
    > deliver 12
    refused missing
    > crash fuel
    crashed fuel
    > deliver 10
    state crew B2 aborted asked
    sent 13 crew coord no B2
    sent 14 crew fuel abort B2
    > deliver 14
    blocked 14
    > restart fuel
    restarted fuel
    > deliver 14
    state fuel B2 aborted peer
    sent 15 fuel dispatch abort B2
    > tick fuel
    sent 16 fuel coord query a1
    > show fuel
    node fuel up
    flight BA1 1 AA-BB a1
    flight BA2 1 DD-EE -
    amendment B2 aborted
    amendment a1 prepared
    """)
}

test "a participant that's asked about a later amendment keeps its lock, and can catch up"
    with scenarios {
  expect_transcript("""
    > flight BA1 AA-BB 100 60
    flight BA1 1
    > propose A1 BA1 1 AA-CC 100 60
    state coord A1 open
    sent 1 coord dispatch prepare A1
    sent 2 coord fuel prepare A1
    sent 3 coord crew prepare A1
    > deliver 1
    state dispatch A1 prepared
    sent 4 dispatch coord yes A1
    > deliver 2
    state fuel A1 prepared
    sent 5 fuel coord yes A1
    > deliver 3
    state crew A1 prepared
    sent 6 crew coord yes A1
    > deliver 4
    vote A1 dispatch yes
    > deliver 5
    vote A1 fuel yes
    > deliver 6
    vote A1 crew yes
    state coord A1 committed
    sent 7 coord dispatch commit A1
    sent 8 coord fuel commit A1
    sent 9 coord crew commit A1
    > deliver 7
    state dispatch A1 active
    sent 10 dispatch coord ack A1
    > deliver 8
    state fuel A1 active
    sent 11 fuel coord ack A1
    > propose A2 BA1 2 AA-DD 90 50
    state coord A2 open
    sent 12 coord dispatch prepare A2
    sent 13 coord fuel prepare A2
    sent 14 coord crew prepare A2
    > deliver 12
    state dispatch A2 prepared
    sent 15 dispatch coord yes A2
    > crash coord
    crashed coord
    > consult dispatch
    sent 16 dispatch fuel ask A2
    sent 17 dispatch crew ask A2
    > deliver 17
    state crew A2 aborted asked
    sent 18 crew coord no A2
    sent 19 crew dispatch abort A2
    > show crew
    node crew up
    flight BA1 1 AA-BB A1
    amendment A1 prepared
    amendment A2 aborted
    > consult crew
    sent 20 crew dispatch ask A1
    sent 21 crew fuel ask A1
    > deliver 21
    sent 22 fuel crew commit A1
    > deliver 22
    state crew A1 active
    sent 23 crew dispatch commit A1
    > deliver 19
    state dispatch A2 aborted peer
    sent 24 dispatch fuel abort A2
    > show dispatch
    node dispatch up
    flight BA1 2 AA-CC -
    amendment A1 active
    amendment A2 aborted
    > show crew
    node crew up
    flight BA1 2 AA-CC -
    amendment A1 active
    amendment A2 aborted
    """)
}

test "a consult needs a participant" with scenarios {
  expect_run("flight BA1 AA-BB 100 60\nconsult fuel\nconsult coord\nheal\n", CommandResult {
    exit_code: 2,
    stdout: "flight BA1 1\nidle fuel\n",
    stderr: "line 3: malformed\n",
  })

  expect_run("heal\n\nconsult\n", CommandResult {
    exit_code: 2,
    stdout: "healed\n",
    stderr: "line 3: missing\n",
  })
}

test "an amendment that was voted down stays aborted, and passes under a new ID once the caps are up"
    with scenarios {
  expect_transcript("""
    > flight BA1 AA-BB 100 60
    flight BA1 1
    > propose A1 BA1 1 AA-CC 120 60
    state coord A1 open
    sent 1 coord dispatch prepare A1
    sent 2 coord fuel prepare A1
    sent 3 coord crew prepare A1
    > deliver 2
    state fuel A1 aborted fuel
    sent 4 fuel coord no A1
    > deliver 4
    vote A1 fuel no
    state coord A1 aborted vote
    sent 5 coord dispatch abort A1
    sent 6 coord fuel abort A1
    sent 7 coord crew abort A1
    > caps BA1 120 60
    caps BA1 120 60
    > deliver 2
    sent 8 fuel coord no A1
    > propose A1 BA1 1 AA-CC 120 60
    already A1 aborted
    > propose A2 BA1 1 AA-CC 120 60
    state coord A2 open
    sent 9 coord dispatch prepare A2
    sent 10 coord fuel prepare A2
    sent 11 coord crew prepare A2
    > deliver 9
    state dispatch A2 prepared
    sent 12 dispatch coord yes A2
    > deliver 10
    state fuel A2 prepared
    sent 13 fuel coord yes A2
    > deliver 11
    state crew A2 prepared
    sent 14 crew coord yes A2
    > deliver 12
    vote A2 dispatch yes
    > deliver 13
    vote A2 fuel yes
    > deliver 14
    vote A2 crew yes
    state coord A2 committed
    sent 15 coord dispatch commit A2
    sent 16 coord fuel commit A2
    sent 17 coord crew commit A2
    > deliver 15
    state dispatch A2 active
    sent 18 dispatch coord ack A2
    > deliver 16
    state fuel A2 active
    sent 19 fuel coord ack A2
    > deliver 17
    state crew A2 active
    sent 20 crew coord ack A2
    > show fuel
    node fuel up
    flight BA1 2 AA-CC -
    amendment A1 aborted
    amendment A2 active
    """)
}

test "a vote goes by caps that went down after the proposal" with scenarios {
  expect_transcript("""
    > flight BA1 AA-BB 100 60
    flight BA1 1
    > propose A1 BA1 1 AA-CC 100 60
    state coord A1 open
    sent 1 coord dispatch prepare A1
    sent 2 coord fuel prepare A1
    sent 3 coord crew prepare A1
    > caps BA1 99 59
    caps BA1 99 59
    > deliver 2
    state fuel A1 aborted fuel
    sent 4 fuel coord no A1
    > deliver 3
    state crew A1 aborted duty
    sent 5 crew coord no A1
    > show crew
    node crew up
    flight BA1 1 AA-BB -
    amendment A1 aborted
    """)
}

test "new caps reach nodes that are down or split off, survive a crash, and are for one flight"
    with scenarios {
  expect_transcript("""
    > flight BA1 AA-BB 100 60
    flight BA1 1
    > flight BA2 AA-BB 100 60
    flight BA2 1
    > propose A1 BA1 1 AA-CC 150 90
    state coord A1 open
    sent 1 coord dispatch prepare A1
    sent 2 coord fuel prepare A1
    sent 3 coord crew prepare A1
    > propose B1 BA2 1 AA-CC 150 90
    state coord B1 open
    sent 4 coord dispatch prepare B1
    sent 5 coord fuel prepare B1
    sent 6 coord crew prepare B1
    > crash coord
    crashed coord
    > crash fuel
    crashed fuel
    > split crew
    split
    > caps BA1 150 90
    caps BA1 150 90
    > heal
    healed
    > restart fuel
    restarted fuel
    > deliver 2
    state fuel A1 prepared
    sent 7 fuel coord yes A1
    > deliver 3
    state crew A1 prepared
    sent 8 crew coord yes A1
    > deliver 5
    state fuel B1 aborted fuel
    sent 9 fuel coord no B1
    > deliver 6
    state crew B1 aborted duty
    sent 10 crew coord no B1
    """)
}

test "new caps change no revision, route, lock or state" with scenarios {
  expect_transcript("""
    > flight BA1 AA-BB 100 60
    flight BA1 1
    > propose A1 BA1 1 AA-CC 80 50
    state coord A1 open
    sent 1 coord dispatch prepare A1
    sent 2 coord fuel prepare A1
    sent 3 coord crew prepare A1
    > deliver 1
    state dispatch A1 prepared
    sent 4 dispatch coord yes A1
    > deliver 2
    state fuel A1 prepared
    sent 5 fuel coord yes A1
    > deliver 3
    state crew A1 prepared
    sent 6 crew coord yes A1
    > caps BA1 110 70
    caps BA1 110 70
    > show fuel
    node fuel up
    flight BA1 1 AA-BB A1
    amendment A1 prepared
    > deliver 4
    vote A1 dispatch yes
    > deliver 5
    vote A1 fuel yes
    > deliver 6
    vote A1 crew yes
    state coord A1 committed
    sent 7 coord dispatch commit A1
    sent 8 coord fuel commit A1
    sent 9 coord crew commit A1
    > deliver 7
    state dispatch A1 active
    sent 10 dispatch coord ack A1
    > deliver 8
    state fuel A1 active
    sent 11 fuel coord ack A1
    > deliver 9
    state crew A1 active
    sent 12 crew coord ack A1
    > caps BA1 130 70
    caps BA1 130 70
    > show crew
    node crew up
    flight BA1 2 AA-CC -
    amendment A1 active
    > propose A2 BA1 2 AA-DD 130 71
    state coord A2 open
    sent 13 coord dispatch prepare A2
    sent 14 coord fuel prepare A2
    sent 15 coord crew prepare A2
    > deliver 14
    state fuel A2 prepared
    sent 16 fuel coord yes A2
    > deliver 15
    state crew A2 aborted duty
    sent 17 crew coord no A2
    """)
}

test "caps need a flight that's set up, and may stay or go to either limit" with scenarios {
  expect_transcript("""
    > caps BA1 100 60
    refused unknown
    > flight BA1 AA-BB 100 60
    flight BA1 1
    > caps ba1 5 5
    refused unknown
    > caps BA1 100 60
    caps BA1 100 60
    >   caps   BA1 1000000  1000000\u{20}
    caps BA1 1000000 1000000
    > caps BA1 0 1000000
    caps BA1 0 1000000
    > flight BA1 AA-BB 7 7
    refused exists
    > propose A1 BA1 1 AA-CC 1 1000000
    state coord A1 open
    sent 1 coord dispatch prepare A1
    sent 2 coord fuel prepare A1
    sent 3 coord crew prepare A1
    > deliver 2
    state fuel A1 aborted fuel
    sent 4 fuel coord no A1
    > deliver 3
    state crew A1 prepared
    sent 5 crew coord yes A1
    """)
}

test "the fields of caps are checked as a flight's are" with scenarios {
  expect_run("flight BA1 AA-BB 100 60\n\ncaps BA1 120\nshow fuel\n", CommandResult {
    exit_code: 2,
    stdout: "flight BA1 1\n",
    stderr: "line 3: missing\n",
  })

  input = "flight BA1 AA-BB 100 60\ncaps BA1 120 60\ncaps BA9 120 1000001\nshow fuel\n"
  expect_run(input, CommandResult {
    exit_code: 2,
    stdout: "flight BA1 1\ncaps BA1 120 60\n",
    stderr: "line 3: malformed\n",
  })
}

// After this, everyone flies R1, on 80 of fuel and in 50 minutes.
const first_amendment = """
  > flight F R0 100 60
  flight F 1
  > propose A F 1 R1 80 50
  state coord A open
  sent 1 coord dispatch prepare A
  sent 2 coord fuel prepare A
  sent 3 coord crew prepare A
  > deliver 1
  state dispatch A prepared
  sent 4 dispatch coord yes A
  > deliver 2
  state fuel A prepared
  sent 5 fuel coord yes A
  > deliver 3
  state crew A prepared
  sent 6 crew coord yes A
  > deliver 4
  vote A dispatch yes
  > deliver 5
  vote A fuel yes
  > deliver 6
  vote A crew yes
  state coord A committed
  sent 7 coord dispatch commit A
  sent 8 coord fuel commit A
  sent 9 coord crew commit A
  > deliver 7
  state dispatch A active
  sent 10 dispatch coord ack A
  > deliver 8
  state fuel A active
  sent 11 fuel coord ack A
  > deliver 9
  state crew A active
  sent 12 crew coord ack A
  > deliver 10
  acked A dispatch
  > deliver 11
  acked A fuel
  > deliver 12
  acked A crew
  """

test "the caps can drop once all three are active on a route's lower figures" with scenarios {
  expect_transcript("""
    {first_amendment}
    > caps F 70 60
    refused unflyable
    > propose B F 2 R1 65 50
    state coord B open
    sent 13 coord dispatch prepare B
    sent 14 coord fuel prepare B
    sent 15 coord crew prepare B
    > deliver 13
    state dispatch B prepared
    sent 16 dispatch coord yes B
    > deliver 14
    state fuel B prepared
    sent 17 fuel coord yes B
    > deliver 15
    state crew B prepared
    sent 18 crew coord yes B
    > deliver 16
    vote B dispatch yes
    > deliver 17
    vote B fuel yes
    > deliver 18
    vote B crew yes
    state coord B committed
    sent 19 coord dispatch commit B
    sent 20 coord fuel commit B
    sent 21 coord crew commit B
    > deliver 19
    state dispatch B active
    sent 22 dispatch coord ack B
    > deliver 20
    state fuel B active
    sent 23 fuel coord ack B
    > caps F 70 60
    refused unflyable
    > deliver 21
    state crew B active
    sent 24 crew coord ack B
    > caps F 64 60
    refused unflyable
    > caps F 70 60
    caps F 70 60
    > show crew
    node crew up
    flight F 3 R1 -
    amendment A active
    amendment B active
    """)
}

test "a figure that goes up is a change, and so is going back to earlier figures" with scenarios {
  expect_transcript("""
    {first_amendment}
    > propose B F 2 R1 80 50
    state coord B open
    sent 13 coord dispatch prepare B
    sent 14 coord fuel prepare B
    sent 15 coord crew prepare B
    > deliver 13
    state dispatch B aborted unchanged
    sent 16 dispatch coord no B
    > propose C F 2 R1 80 51
    state coord C open
    sent 17 coord dispatch prepare C
    sent 18 coord fuel prepare C
    sent 19 coord crew prepare C
    > deliver 17
    state dispatch C prepared
    sent 20 dispatch coord yes C
    > deliver 18
    state fuel C prepared
    sent 21 fuel coord yes C
    > deliver 19
    state crew C prepared
    sent 22 crew coord yes C
    > deliver 20
    vote C dispatch yes
    > deliver 21
    vote C fuel yes
    > deliver 22
    vote C crew yes
    state coord C committed
    sent 23 coord dispatch commit C
    sent 24 coord fuel commit C
    sent 25 coord crew commit C
    > deliver 23
    state dispatch C active
    sent 26 dispatch coord ack C
    > deliver 24
    state fuel C active
    sent 27 fuel coord ack C
    > deliver 25
    state crew C active
    sent 28 crew coord ack C
    > propose D F 3 R1 80 51
    state coord D open
    sent 29 coord dispatch prepare D
    sent 30 coord fuel prepare D
    sent 31 coord crew prepare D
    > deliver 29
    state dispatch D aborted unchanged
    sent 32 dispatch coord no D
    > propose E F 3 R1 80 50
    state coord E open
    sent 33 coord dispatch prepare E
    sent 34 coord fuel prepare E
    sent 35 coord crew prepare E
    > deliver 33
    state dispatch E prepared
    sent 36 dispatch coord yes E
    > show dispatch
    node dispatch up
    flight F 3 R1 E
    amendment A active
    amendment B aborted
    amendment C active
    amendment D aborted
    amendment E prepared
    """)
}

test "the first route has no figures, but a later route's zeros are figures" with scenarios {
  expect_transcript("""
    > flight F R0 100 60
    flight F 1
    > propose A F 1 R0 80 50
    state coord A open
    sent 1 coord dispatch prepare A
    sent 2 coord fuel prepare A
    sent 3 coord crew prepare A
    > deliver 1
    state dispatch A aborted unchanged
    sent 4 dispatch coord no A
    > propose B F 1 R1 0 0
    state coord B open
    sent 5 coord dispatch prepare B
    sent 6 coord fuel prepare B
    sent 7 coord crew prepare B
    > deliver 5
    state dispatch B prepared
    sent 8 dispatch coord yes B
    > deliver 6
    state fuel B prepared
    sent 9 fuel coord yes B
    > deliver 7
    state crew B prepared
    sent 10 crew coord yes B
    > deliver 8
    vote B dispatch yes
    > deliver 9
    vote B fuel yes
    > deliver 10
    vote B crew yes
    state coord B committed
    sent 11 coord dispatch commit B
    sent 12 coord fuel commit B
    sent 13 coord crew commit B
    > deliver 11
    state dispatch B active
    sent 14 dispatch coord ack B
    > deliver 12
    state fuel B active
    sent 15 fuel coord ack B
    > deliver 13
    state crew B active
    sent 16 crew coord ack B
    > propose C F 2 R1 0 0
    state coord C open
    sent 17 coord dispatch prepare C
    sent 18 coord fuel prepare C
    sent 19 coord crew prepare C
    > deliver 17
    state dispatch C aborted unchanged
    sent 20 dispatch coord no C
    > propose D F 2 R1 1 0
    state coord D open
    sent 21 coord dispatch prepare D
    sent 22 coord fuel prepare D
    sent 23 coord crew prepare D
    > deliver 21
    state dispatch D prepared
    sent 24 dispatch coord yes D
    > show dispatch
    node dispatch up
    flight F 2 R1 D
    amendment A aborted
    amendment B active
    amendment C aborted
    amendment D prepared
    """)
}

test "an amendment that keeps its route meets the other checks, in the same order" with scenarios {
  expect_transcript("""
    {first_amendment}
    > propose B F 2 R1 101 50
    state coord B open
    sent 13 coord dispatch prepare B
    sent 14 coord fuel prepare B
    sent 15 coord crew prepare B
    > deliver 13
    state dispatch B prepared
    sent 16 dispatch coord yes B
    > deliver 14
    state fuel B aborted fuel
    sent 17 fuel coord no B
    > propose C F 2 R1 65 50
    state coord C open
    sent 18 coord dispatch prepare C
    sent 19 coord fuel prepare C
    sent 20 coord crew prepare C
    > deliver 18
    state dispatch C aborted busy
    sent 21 dispatch coord no C
    > deliver 17
    vote B fuel no
    state coord B aborted vote
    sent 22 coord dispatch abort B
    sent 23 coord fuel abort B
    sent 24 coord crew abort B
    > deliver 22
    state dispatch B aborted decision
    sent 25 dispatch coord ack B
    > propose D F 1 R1 65 50
    state coord D open
    sent 26 coord dispatch prepare D
    sent 27 coord fuel prepare D
    sent 28 coord crew prepare D
    > deliver 26
    state dispatch D aborted stale
    sent 29 dispatch coord no D
    > propose E F 2 R1 80 50
    state coord E open
    sent 30 coord dispatch prepare E
    sent 31 coord fuel prepare E
    sent 32 coord crew prepare E
    > deliver 30
    state dispatch E aborted unchanged
    sent 33 dispatch coord no E
    > show dispatch
    node dispatch up
    flight F 2 R1 -
    amendment A active
    amendment B aborted
    amendment C aborted
    amendment D aborted
    amendment E aborted
    """)
}

test "a peer's commit brings a kept route's new figures, for caps that go both ways"
    with scenarios {
  expect_transcript("""
    {first_amendment}
    > caps F 70 90
    refused unflyable
    > caps F 100 90
    caps F 100 90
    > propose B F 2 R1 65 80
    state coord B open
    sent 13 coord dispatch prepare B
    sent 14 coord fuel prepare B
    sent 15 coord crew prepare B
    > deliver 13
    state dispatch B prepared
    sent 16 dispatch coord yes B
    > deliver 14
    state fuel B prepared
    sent 17 fuel coord yes B
    > deliver 15
    state crew B prepared
    sent 18 crew coord yes B
    > deliver 16
    vote B dispatch yes
    > deliver 17
    vote B fuel yes
    > deliver 18
    vote B crew yes
    state coord B committed
    sent 19 coord dispatch commit B
    sent 20 coord fuel commit B
    sent 21 coord crew commit B
    > deliver 20
    state fuel B active
    sent 22 fuel coord ack B
    > crash coord
    crashed coord
    > consult dispatch
    sent 23 dispatch fuel ask B
    sent 24 dispatch crew ask B
    > deliver 23
    sent 25 fuel dispatch commit B
    > deliver 25
    state dispatch B active
    sent 26 dispatch crew commit B
    > deliver 26
    state crew B active
    sent 27 crew fuel commit B
    > caps F 70 90
    caps F 70 90
    > restart coord
    restarted coord
    > propose C F 3 R1 65 80
    state coord C open
    sent 28 coord dispatch prepare C
    sent 29 coord fuel prepare C
    sent 30 coord crew prepare C
    > deliver 28
    state dispatch C aborted unchanged
    sent 31 dispatch coord no C
    > show dispatch
    node dispatch up
    flight F 3 R1 -
    amendment A active
    amendment B active
    amendment C aborted
    """)
}

test "empty input prints nothing" with scenarios { expect_run("", CommandResult {}) }

test "a malformed line ends the run, and keeps earlier output" with scenarios {
  input = each("heal\nboom\n", "heal\nboom\nheal\n", "heal\nheal\r\n", "heal\ndeliver\r\nheal\n")
  expect_run(input, CommandResult {
    exit_code: 2,
    stdout: "healed\n",
    stderr: "line 2: malformed\n",
  })
}

test "missing fields are reported with a line number that counts blank lines" with scenarios {
  (input, number) = each(("deliver\n", 1), ("\n  \ndeliver", 3))
  expect_run(input, CommandResult { exit_code: 2, stderr: "line {number}: missing\n" })
}

test "a line of many fields is malformed" with scenarios {
  expect_run("heal\nheal{" a".repeat(200)}\nheal\n", CommandResult {
    exit_code: 2,
    stdout: "healed\n",
    stderr: "line 2: malformed\n",
  })
}

test "too few fields are missing, even if one is too long" with scenarios {
  route = "R".repeat(200)
  expect_run("flight F {route} 100 60\npropose A F 1 {route}{route} 80\n", CommandResult {
    exit_code: 2,
    stdout: "flight F 1\n",
    stderr: "line 2: missing\n",
  })
}

test "a byte-order mark is malformed" with scenarios {
  expect_run("\u{feff}heal\n", CommandResult { exit_code: 2, stderr: "line 1: malformed\n" })
}

test "blank lines are skipped, and the last line needs no LF" with scenarios {
  expect_run("\n heal \n  \ntick  crew", CommandResult { stdout: "healed\nidle crew\n" })
}

test "any argument is refused" with scenarios {
  expect_run("heal\n", CommandResult { exit_code: 2, stderr: "usage\n" }, each("x", "--help", "--"))
}

test "caps move between the votes, but not below what fuel has said yes to" with scenarios {
  expect_transcript("""
    > flight F R0 100 60
    flight F 1
    > propose A F 1 R1 80 50
    state coord A open
    sent 1 coord dispatch prepare A
    sent 2 coord fuel prepare A
    sent 3 coord crew prepare A
    > deliver 1
    state dispatch A prepared
    sent 4 dispatch coord yes A
    > caps F 0 0
    caps F 0 0
    > caps F 100 60
    caps F 100 60
    > deliver 2
    state fuel A prepared
    sent 5 fuel coord yes A
    > caps F 80 49
    caps F 80 49
    > caps F 79 60
    refused unflyable
    > deliver 3
    state crew A aborted duty
    sent 6 crew coord no A
    > caps F 79 60
    caps F 79 60
    > show fuel
    node fuel up
    flight F 1 R0 A
    amendment A prepared
    """)
}

test "a coordinator's crash frees the caps from an open amendment, but not a committed one"
    with scenarios {
  expect_transcript("""
    > flight F R0 100 60
    flight F 1
    > propose A F 1 R1 80 50
    state coord A open
    sent 1 coord dispatch prepare A
    sent 2 coord fuel prepare A
    sent 3 coord crew prepare A
    > deliver 1
    state dispatch A prepared
    sent 4 dispatch coord yes A
    > deliver 2
    state fuel A prepared
    sent 5 fuel coord yes A
    > deliver 3
    state crew A prepared
    sent 6 crew coord yes A
    > deliver 4
    vote A dispatch yes
    > deliver 5
    vote A fuel yes
    > deliver 6
    vote A crew yes
    state coord A committed
    sent 7 coord dispatch commit A
    sent 8 coord fuel commit A
    sent 9 coord crew commit A
    > flight G R0 100 60
    flight G 1
    > propose B G 1 R1 80 50
    state coord B open
    sent 10 coord dispatch prepare B
    sent 11 coord fuel prepare B
    sent 12 coord crew prepare B
    > deliver 12
    state crew B prepared
    sent 13 crew coord yes B
    > caps G 100 49
    refused unflyable
    > crash coord
    crashed coord
    > caps G 100 49
    caps G 100 49
    > caps F 100 49
    refused unflyable
    > caps F 80 50
    caps F 80 50
    > restart coord
    restarted coord
    state coord B aborted restart
    sent 14 coord dispatch abort B
    sent 15 coord fuel abort B
    sent 16 coord crew abort B
    > deliver 13
    ignored 13
    """)
}

test "ticks make up for late prepares and a dropped commit, and repeats are ignored"
    with scenarios {
  expect_transcript("""
    > flight F R0 100 60
    flight F 1
    > propose A F 1 R1 80 50
    state coord A open
    sent 1 coord dispatch prepare A
    sent 2 coord fuel prepare A
    sent 3 coord crew prepare A
    > deliver 2
    state fuel A prepared
    sent 4 fuel coord yes A
    > deliver 4
    vote A fuel yes
    > deliver 4
    ignored 4
    > tick fuel
    sent 5 fuel coord query A
    > deliver 5
    ignored 5
    > tick coord
    sent 6 coord dispatch prepare A
    sent 7 coord crew prepare A
    > deliver 6
    state dispatch A prepared
    sent 8 dispatch coord yes A
    > deliver 7
    state crew A prepared
    sent 9 crew coord yes A
    > deliver 8
    vote A dispatch yes
    > deliver 9
    vote A crew yes
    state coord A committed
    sent 10 coord dispatch commit A
    sent 11 coord fuel commit A
    sent 12 coord crew commit A
    > drop 12
    dropped 12
    > deliver 10
    state dispatch A active
    sent 13 dispatch coord ack A
    > deliver 11
    state fuel A active
    sent 14 fuel coord ack A
    > deliver 13
    acked A dispatch
    > deliver 14
    acked A fuel
    > deliver 14
    ignored 14
    > deliver 1
    ignored 1
    > tick coord
    sent 15 coord crew commit A
    > deliver 15
    state crew A active
    sent 16 crew coord ack A
    > deliver 16
    acked A crew
    > tick coord
    idle coord
    > deliver 5
    sent 17 coord fuel commit A
    > propose A F 1 R1 80 50
    already A committed
    """)
}

test "a down coordinator is shown in byte order, and aborts in order of acceptance" with scenarios {
  expect_transcript("""
    > flight F R0 100 60
    flight F 1
    > propose b F 1 R1 80 50
    state coord b open
    sent 1 coord dispatch prepare b
    sent 2 coord fuel prepare b
    sent 3 coord crew prepare b
    > propose A2 F 1 R2 80 50
    state coord A2 open
    sent 4 coord dispatch prepare A2
    sent 5 coord fuel prepare A2
    sent 6 coord crew prepare A2
    > propose A10 F 1 R3 80 50
    state coord A10 open
    sent 7 coord dispatch prepare A10
    sent 8 coord fuel prepare A10
    sent 9 coord crew prepare A10
    > deliver 4
    state dispatch A2 prepared
    sent 10 dispatch coord yes A2
    > deliver 10
    vote A2 dispatch yes
    > crash coord
    crashed coord
    > show coord
    node coord down
    amendment A10 open yes=0 ack=0
    amendment A2 open yes=0 ack=0
    amendment b open yes=0 ack=0
    > propose b F 1 R1 80 50
    refused down
    > tick coord
    refused down
    > restart coord
    restarted coord
    state coord b aborted restart
    sent 11 coord dispatch abort b
    sent 12 coord fuel abort b
    sent 13 coord crew abort b
    state coord A2 aborted restart
    sent 14 coord dispatch abort A2
    sent 15 coord fuel abort A2
    sent 16 coord crew abort A2
    state coord A10 aborted restart
    sent 17 coord dispatch abort A10
    sent 18 coord fuel abort A10
    sent 19 coord crew abort A10
    """)
}

test "a split replaces the one before, and a blocked message can be dropped" with scenarios {
  expect_transcript("""
    > flight F R0 100 60
    flight F 1
    > propose A F 1 R1 80 50
    state coord A open
    sent 1 coord dispatch prepare A
    sent 2 coord fuel prepare A
    sent 3 coord crew prepare A
    > split coord dispatch fuel
    split
    > deliver 3
    blocked 3
    > deliver 2
    state fuel A prepared
    sent 4 fuel coord yes A
    > split crew coord
    split
    > deliver 3
    state crew A prepared
    sent 5 crew coord yes A
    > deliver 4
    blocked 4
    > drop 4
    dropped 4
    > deliver 4
    refused missing
    > drop 4
    refused missing
    > crash crew
    crashed crew
    > show crew
    node crew down
    flight F 1 R0 A
    amendment A prepared
    """)
}

test "every field may be at its limit, and a BASE past it ends the run" with scenarios {
  name = "aZ09".repeat(4)
  input = """
    flight {name} - 0 0
    propose {name} {name} 999999 {"aZ9-".repeat(50)} 1000000 1000000
    deliver 2
    deliver 999999999
    propose B {name} 1000000 R1 0 0
    heal\n
    """
  stdout = """
    flight {name} 1
    state coord {name} open
    sent 1 coord dispatch prepare {name}
    sent 2 coord fuel prepare {name}
    sent 3 coord crew prepare {name}
    state fuel {name} aborted stale
    sent 4 fuel coord no {name}
    refused missing\n
    """
  expect_run(input, CommandResult { exit_code: 2, stdout, stderr: "line 5: malformed\n" })
}
