// How the program reads its input and ends. The *_examples.tests files have the events' answers.
import server/scenarios { CommandResult }
import ./transcripts { expect_run }

test "empty input prints nothing" with scenarios { expect_run("", CommandResult {}) }

test "blank lines are skipped, and the last line needs no LF" with scenarios {
  expect_run("\n heal \n  \ntick  crew", CommandResult { stdout: "healed\nidle crew\n" })
}

test "any argument is refused" with scenarios {
  expect_run("heal\n", CommandResult { exit_code: 2, stderr: "usage\n" }, each("x", "--help", "--"))
}

test "a malformed line ends the run, and keeps earlier output" with scenarios {
  input = each("heal\nboom\n", "heal\nboom\nheal\n", "heal\nheal\r\n", "heal\ndeliver\r\nheal\n")
  expect_run(input, CommandResult {
    exit_code: 2,
    stdout: "healed\n",
    stderr: "line 2: malformed\n",
  })
}

test "a byte-order mark is malformed" with scenarios {
  expect_run("\u{feff}heal\n", CommandResult { exit_code: 2, stderr: "line 1: malformed\n" })
}

test "a line of many fields is malformed" with scenarios {
  expect_run("heal\nheal{" a".repeat(200)}\nheal\n", CommandResult {
    exit_code: 2,
    stdout: "healed\n",
    stderr: "line 2: malformed\n",
  })
}

test "missing fields are reported with a line number that counts blank lines" with scenarios {
  (input, number) = each(("deliver\n", 1), ("\n  \ndeliver", 3))
  expect_run(input, CommandResult { exit_code: 2, stderr: "line {number}: missing\n" })
}

test "too few fields are missing, even if one is too long" with scenarios {
  route = "R".repeat(200)
  expect_run("flight F {route} 100 60\npropose A F 1 {route}{route} 80\n", CommandResult {
    exit_code: 2,
    stdout: "flight F 1\n",
    stderr: "line 2: missing\n",
  })
}

test "every field may be at its limit, and a BASE past it ends the run" with scenarios {
  name = "aZ09".repeat(4)
  input = """
    flight {name} - 0 0
    propose {name} {name} 999999 {"aZ9-".repeat(50)} 1000000 1000000
    deliver 2
    deliver 999999999
    propose B {name} 1000000 R1 0 0
    heal\n
    """
  stdout = """
    flight {name} 1
    state coord {name} open
    sent 1 coord dispatch prepare {name}
    sent 2 coord fuel prepare {name}
    sent 3 coord crew prepare {name}
    state fuel {name} aborted stale
    sent 4 fuel coord no {name}
    refused missing\n
    """
  expect_run(input, CommandResult { exit_code: 2, stdout, stderr: "line 5: malformed\n" })
}

test "a consult needs a participant" with scenarios {
  expect_run("flight BA1 AA-BB 100 60\nconsult fuel\nconsult coord\nheal\n", CommandResult {
    exit_code: 2,
    stdout: "flight BA1 1\nidle fuel\n",
    stderr: "line 3: malformed\n",
  })

  expect_run("heal\n\nconsult\n", CommandResult {
    exit_code: 2,
    stdout: "healed\n",
    stderr: "line 3: missing\n",
  })
}

test "the fields of caps are checked as a flight's are" with scenarios {
  expect_run("flight BA1 AA-BB 100 60\n\ncaps BA1 120\nshow fuel\n", CommandResult {
    exit_code: 2,
    stdout: "flight BA1 1\n",
    stderr: "line 3: missing\n",
  })

  input = "flight BA1 AA-BB 100 60\ncaps BA1 120 60\ncaps BA9 120 1000001\nshow fuel\n"
  expect_run(input, CommandResult {
    exit_code: 2,
    stdout: "flight BA1 1\ncaps BA1 120 60\n",
    stderr: "line 3: malformed\n",
  })
}
