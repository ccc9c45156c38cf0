// These tests run the real main on a simulated machine. The transcripts are the owner's examples.
import server/scenarios { CommandResult, run_command }

fn expect_run(input: Str, expected: CommandResult, arguments: Str = "") {
  scenarios.run(main, autostart: false, () => {
    expect run_command(arguments, input: input) == expected
  })
}

// In a transcript, a line that begins with "> " is input, and any other is output.
fn expect_transcript(transcript: Str) {
  var input = "", stdout = ""
  for line in transcript.lines() {
    if line.strip_prefix("> ") is some(event) { input += "{event}\n" } else { stdout += "{line}\n" }
  }

  expect_run(input, CommandResult { stdout })
}

test "three yes votes commit, and a commit activates the route" with scenarios {
  expect_transcript("""
    > flight BA1 AA-BB 100 60
    flight BA1 1
    > propose A1 BA1 1 AA-CC 100 60
    state coord A1 open
    sent 1 coord dispatch prepare A1
    sent 2 coord fuel prepare A1
    sent 3 coord crew prepare A1
    > deliver 1
    state dispatch A1 prepared
    sent 4 dispatch coord yes A1
    > deliver 2
    state fuel A1 prepared
    sent 5 fuel coord yes A1
    > deliver 3
    state crew A1 prepared
    sent 6 crew coord yes A1
    > deliver 4
    vote A1 dispatch yes
    > deliver 5
    vote A1 fuel yes
    > deliver 6
    vote A1 crew yes
    state coord A1 committed
    sent 7 coord dispatch commit A1
    sent 8 coord fuel commit A1
    sent 9 coord crew commit A1
    > deliver 8
    state fuel A1 active
    sent 10 fuel coord ack A1
    > deliver 10
    acked A1 fuel
    > show fuel
    node fuel up
    flight BA1 2 AA-CC -
    amendment A1 active
    > show coord
    node coord up
    amendment A1 committed yes=3 ack=1
    """)
}

test "a no aborts at once, and a prepare that comes after the abort draws a no" with scenarios {
  expect_transcript("""
    > flight BA1 AA-BB 100 60
    flight BA1 1
    > propose A1 BA1 1 AA-CC 101 60
    state coord A1 open
    sent 1 coord dispatch prepare A1
    sent 2 coord fuel prepare A1
    sent 3 coord crew prepare A1
    > deliver 2
    state fuel A1 aborted fuel
    sent 4 fuel coord no A1
    > deliver 4
    vote A1 fuel no
    state coord A1 aborted vote
    sent 5 coord dispatch abort A1
    sent 6 coord fuel abort A1
    sent 7 coord crew abort A1
    > deliver 7
    state crew A1 aborted decision
    sent 8 crew coord ack A1
    > deliver 3
    sent 9 crew coord no A1
    > deliver 9
    ignored 9
    """)
}

test "a participant stays prepared through the coordinator's crash, and is then told to abort"
    with scenarios {
  expect_transcript("""
    > flight BA1 AA-BB 100 60
    flight BA1 1
    > propose A1 BA1 1 AA-CC 90 50
    state coord A1 open
    sent 1 coord dispatch prepare A1
    sent 2 coord fuel prepare A1
    sent 3 coord crew prepare A1
    > deliver 1
    state dispatch A1 prepared
    sent 4 dispatch coord yes A1
    > crash coord
    crashed coord
    > tick dispatch
    sent 5 dispatch coord query A1
    > deliver 5
    blocked 5
    > show dispatch
    node dispatch up
    flight BA1 1 AA-BB A1
    amendment A1 prepared
    > restart coord
    restarted coord
    state coord A1 aborted restart
    sent 6 coord dispatch abort A1
    sent 7 coord fuel abort A1
    sent 8 coord crew abort A1
    > deliver 4
    ignored 4
    > deliver 5
    sent 9 coord dispatch abort A1
    > deliver 9
    state dispatch A1 aborted decision
    sent 10 dispatch coord ack A1
    """)
}

test "an amendment times out on the third tick" with scenarios {
  expect_transcript("""
    > flight BA1 AA-BB 100 60
    flight BA1 1
    > propose A1 BA1 1 AA-CC 90 50
    state coord A1 open
    sent 1 coord dispatch prepare A1
    sent 2 coord fuel prepare A1
    sent 3 coord crew prepare A1
    > tick coord
    sent 4 coord dispatch prepare A1
    sent 5 coord fuel prepare A1
    sent 6 coord crew prepare A1
    > tick coord
    sent 7 coord dispatch prepare A1
    sent 8 coord fuel prepare A1
    sent 9 coord crew prepare A1
    > tick coord
    state coord A1 aborted timeout
    sent 10 coord dispatch abort A1
    sent 11 coord fuel abort A1
    sent 12 coord crew abort A1
    """)
}

test "refusals don't end the run" with scenarios {
  expect_transcript("""
    > tick fuel
    idle fuel
    > deliver 1
    refused missing
    > propose A1 BA1 1 AA-CC 90 50
    refused unknown
    > flight BA1 AA-BB 100 60
    flight BA1 1
    > flight BA1 AA-BB 100 60
    refused exists
    > propose A1 BA1 1 AA-CC 90 50
    state coord A1 open
    sent 1 coord dispatch prepare A1
    sent 2 coord fuel prepare A1
    sent 3 coord crew prepare A1
    > propose A1 BA1 1 AA-CC 90 50
    already A1 open
    > propose A1 BA1 1 AA-CC 91 50
    refused conflict
    > crash crew
    crashed crew
    > crash crew
    refused down
    > restart fuel
    refused up
    > drop 1
    dropped 1
    > deliver 1
    refused missing
    """)
}

test "a split blocks a message until it heals" with scenarios {
  expect_transcript("""
    > flight BA1 AA-BB 100 60
    flight BA1 1
    > split fuel
    split
    > propose A1 BA1 1 AA-CC 90 50
    state coord A1 open
    sent 1 coord dispatch prepare A1
    sent 2 coord fuel prepare A1
    sent 3 coord crew prepare A1
    > deliver 2
    blocked 2
    > heal
    healed
    > deliver 2
    state fuel A1 prepared
    sent 4 fuel coord yes A1
    > deliver 2
    sent 5 fuel coord yes A1
    """)
}

test "a locked flight is busy, and a wrong base is stale" with scenarios {
  expect_transcript("""
    > flight BA1 AA-BB 100 60
    flight BA1 1
    > propose A1 BA1 1 AA-CC 90 50
    state coord A1 open
    sent 1 coord dispatch prepare A1
    sent 2 coord fuel prepare A1
    sent 3 coord crew prepare A1
    > propose A2 BA1 1 AA-DD 90 50
    state coord A2 open
    sent 4 coord dispatch prepare A2
    sent 5 coord fuel prepare A2
    sent 6 coord crew prepare A2
    > deliver 1
    state dispatch A1 prepared
    sent 7 dispatch coord yes A1
    > deliver 4
    state dispatch A2 aborted busy
    sent 8 dispatch coord no A2
    > propose A3 BA1 2 AA-DD 1 1
    state coord A3 open
    sent 9 coord dispatch prepare A3
    sent 10 coord fuel prepare A3
    sent 11 coord crew prepare A3
    > deliver 10
    state fuel A3 aborted stale
    sent 12 fuel coord no A3
    """)
}

test "empty input prints nothing" with scenarios { expect_run("", CommandResult {}) }

test "a malformed line ends the run, and keeps earlier output" with scenarios {
  input = each("heal\nboom\n", "heal\nboom\nheal\n", "heal\nheal\r\n")
  expect_run(input, CommandResult {
    exit_code: 2,
    stdout: "healed\n",
    stderr: "line 2: malformed\n",
  })
}

test "missing fields are reported with a line number that counts blank lines" with scenarios {
  (input, number) = each(("deliver\n", 1), ("\n  \ndeliver", 3))
  expect_run(input, CommandResult { exit_code: 2, stderr: "line {number}: missing\n" })
}

test "a byte-order mark is malformed" with scenarios {
  expect_run("\u{feff}heal\n", CommandResult { exit_code: 2, stderr: "line 1: malformed\n" })
}

test "blank lines are skipped, and the last line needs no LF" with scenarios {
  expect_run("\n heal \n  \ntick  crew", CommandResult { stdout: "healed\nidle crew\n" })
}

test "any argument is refused" with scenarios {
  expect_run("heal\n", CommandResult { exit_code: 2, stderr: "usage\n" }, each("x", "--help", "--"))
}
