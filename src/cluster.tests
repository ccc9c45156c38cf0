fn Cluster.run(edit self, line: Str) -> List<Text> {
  @apply(events.parse(line) else panic("the line has an event"))
}

// Messages 1 to 3 are the prepares for A1.
fn with_proposal() -> Cluster {
  var cluster = Cluster()
  _ = cluster.run("flight BA1 AA-BB 100 60")
  _ = cluster.run("propose A1 BA1 1 AA-CC 90 50")
  cluster
}

test "a proposal that differs in any field conflicts, even if its flight is unknown" {
  var cluster = with_proposal()
  fields = each(
    "XX9 1 AA-CC 90 50",
    "BA1 2 AA-CC 90 50",
    "BA1 1 AA-cc 90 50",
    "BA1 1 AA-CC 91 50",
    "BA1 1 AA-CC 90 51",
  )
  expect cluster.run("propose A1 {fields}") == ["refused conflict"]
}

test "a down coordinator refuses even a repeated proposal" {
  var cluster = with_proposal()
  expect cluster.run("crash coord") == ["crashed coord"]
  expect cluster.run("propose A1 BA1 1 AA-CC 90 50") == ["refused down"]
  expect cluster.run("tick coord") == ["refused down"]
  _ = cluster.run("restart coord")
  expect cluster.run("propose A1 BA1 1 AA-CC 90 50") == ["already A1 aborted"]
}

test "a crash clears the votes at once, but only the restart aborts" {
  var cluster = with_proposal()
  for line in ["deliver 1", "deliver 4"] { _ = cluster.run(line) }
  expect cluster.run("show coord") == ["node coord up", "amendment A1 open yes=1 ack=0"]
  _ = cluster.run("crash coord")
  expect cluster.run("show coord") == ["node coord down", "amendment A1 open yes=0 ack=0"]
}

test "flights reach a node that's down and split off, and are shown in byte order" {
  var cluster = Cluster()
  for line in ["crash crew", "split crew"] { _ = cluster.run(line) }
  for name in ["a", "B2", "B10"] { _ = cluster.run("flight {name} R 0 0") }
  expect cluster.run("show crew")
    == ["node crew down", "flight B10 1 R -", "flight B2 1 R -", "flight a 1 R -"]
}

test "a blocked message stays until it's dropped" {
  var cluster = with_proposal()
  _ = cluster.run("crash fuel")
  expect cluster.run("deliver 2") == ["blocked 2"]
  expect cluster.run("restart fuel") == ["restarted fuel"]
  expect cluster.run("deliver 2") == ["state fuel A1 prepared", "sent 4 fuel coord yes A1"]
  expect cluster.run("drop 2") == ["dropped 2"]
  expect cluster.run(each("drop 2", "deliver 2", "drop 5", "deliver 5")) == ["refused missing"]
}
