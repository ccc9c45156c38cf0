fn Cluster.run(edit self, line: Str) -> List<Text> {
  @apply(events.parse(line) else panic("the line has an event"))
}

// Messages 1 to 3 are the prepares for A1.
fn with_proposal() -> Cluster {
  var cluster = Cluster()
  _ = cluster.run("flight BA1 AA-BB 100 60")
  _ = cluster.run("propose A1 BA1 1 AA-CC 90 50")
  cluster
}

test "a proposal that differs in any field conflicts, even if its flight is unknown" {
  var cluster = with_proposal()
  fields = each(
    "XX9 1 AA-CC 90 50",
    "BA1 2 AA-CC 90 50",
    "BA1 1 AA-cc 90 50",
    "BA1 1 AA-CC 91 50",
    "BA1 1 AA-CC 90 51",
  )
  expect cluster.run("propose A1 {fields}") == ["refused conflict"]
}

test "a down coordinator refuses even a repeated proposal" {
  var cluster = with_proposal()
  expect cluster.run("crash coord") == ["crashed coord"]
  expect cluster.run("propose A1 BA1 1 AA-CC 90 50") == ["refused down"]
  expect cluster.run("tick coord") == ["refused down"]
  _ = cluster.run("restart coord")
  expect cluster.run("propose A1 BA1 1 AA-CC 90 50") == ["already A1 aborted"]
}

test "a crash clears the votes at once, but only the restart aborts" {
  var cluster = with_proposal()
  for line in ["deliver 1", "deliver 4"] { _ = cluster.run(line) }
  expect cluster.run("show coord") == ["node coord up", "amendment A1 open yes=1 ack=0"]
  _ = cluster.run("crash coord")
  expect cluster.run("show coord") == ["node coord down", "amendment A1 open yes=0 ack=0"]
}

test "flights reach a node that's down and split off, and are shown in byte order" {
  var cluster = Cluster()
  for line in ["crash crew", "split crew"] { _ = cluster.run(line) }
  for name in ["a", "B2", "B10"] { _ = cluster.run("flight {name} R 0 0") }
  expect cluster.run("show crew")
    == ["node crew down", "flight B10 1 R -", "flight B2 1 R -", "flight a 1 R -"]
}

test "a blocked message stays until it's dropped" {
  var cluster = with_proposal()
  _ = cluster.run("crash fuel")
  expect cluster.run("deliver 2") == ["blocked 2"]
  expect cluster.run("restart fuel") == ["restarted fuel"]
  expect cluster.run("deliver 2") == ["state fuel A1 prepared", "sent 4 fuel coord yes A1"]
  expect cluster.run("drop 2") == ["dropped 2"]
  expect cluster.run(each("drop 2", "deliver 2", "drop 5", "deliver 5")) == ["refused missing"]
}

fn Cluster.deliver_all(edit self, numbers: [Int]) {
  for number in numbers { _ = @run("deliver {number}") }
}

fn Cluster.expect_caps_set(edit self, caps: Str) {
  expect @run("caps BA1 {caps}") == ["caps BA1 {caps}"]
}

fn Cluster.expect_caps_refused(edit self, caps: Str) {
  before = @participants.map(node => node.flights)
  expect @run("caps BA1 {caps}") == ["refused unflyable"]
  expect @participants.map(node => node.flights) == before
}

test "caps can go down to what an agreed route needs, and no further" {
  // From when all three are prepared, through the commit, until all three are active.
  var cluster = with_proposal()
  for number in 1..=each(3..=9) { _ = cluster.run("deliver {number}") }
  for caps in ["89 50", "90 49", "89 1000", "1000 49", "0 0"] { cluster.expect_caps_refused(caps) }
  cluster.expect_caps_set("90 50")
}

test "a yes only holds up the cap that its voter checks" {
  var cluster = with_proposal()
  cluster.deliver_all([1])
  cluster.expect_caps_set("0 0")
  cluster.expect_caps_set("100 60")

  (prepare, checked, unchecked) = each((2, "89 60", "90 0"), (3, "100 49", "0 50"))
  cluster.deliver_all([prepare])
  cluster.expect_caps_refused(checked)
  cluster.expect_caps_set(unchecked)
}

test "a yes holds up the caps while its voter is down or cut off, but not another flight's" {
  var cluster = with_proposal()
  cluster.deliver_all([2])
  _ = cluster.run(each("crash fuel", "split fuel", "split coord"))
  cluster.expect_caps_refused("89 60")

  _ = cluster.run("flight BA2 AA-BB 100 60")
  expect cluster.run("caps BA2 0 0") == ["caps BA2 0 0"]
}

test "a commit holds up the caps while the coordinator is down" {
  var cluster = with_proposal()
  cluster.deliver_all([1, 2, 3, 4, 5, 6])
  _ = cluster.run("crash coord")
  cluster.expect_caps_refused(each("89 50", "90 49"))
}

test "a lost amendment doesn't hold up the caps, even where it's still prepared" {
  var cluster = with_proposal()
  cluster.deliver_all([2, 3])
  loss = each(
    "tick coord\ntick coord\ntick coord",
    "crash coord",
    "crash coord\nrestart coord",
    "consult fuel\ndeliver 6",
  )
  for line in loss.lines() { _ = cluster.run(line) }
  cluster.expect_caps_set("0 0")
  expect cluster.run("show fuel")
    == ["node fuel up", "flight BA1 1 AA-BB A1", "amendment A1 prepared"]
}

test "a route's figures hold up the caps until the last participant has left them" {
  var cluster = with_proposal()
  for number in 1..=9 { _ = cluster.run("deliver {number}") }
  _ = cluster.run("propose A2 BA1 2 {each("AA-DD", "AA-CC")} 70 40")
  for number in 13..=18 { _ = cluster.run("deliver {number}") }

  // Messages 19 to 21 are A2's commits.
  last = each(19, 20, 21)
  cluster.deliver_all([19, 20, 21].filter(number => number != last))
  for caps in ["89 50", "90 49"] { cluster.expect_caps_refused(caps) }

  cluster.deliver_all([last])
  cluster.expect_caps_set("70 40")
  for caps in ["69 40", "70 39"] { cluster.expect_caps_refused(caps) }
}

// Everyone flies R1, on 80 of fuel and in 50 minutes. The next message is 13.
fn with_amended_route() -> Cluster {
  var cluster = Cluster()
  _ = cluster.run("flight BA1 R0 100 60")
  _ = cluster.run("propose A BA1 1 R1 80 50")
  for number in 1..=12 { _ = cluster.run("deliver {number}") }
  cluster
}

test "a flight keeps its route after a swap to a smaller aircraft" {
  var cluster = with_amended_route()
  cluster.expect_caps_refused("70 60")
  _ = cluster.run("propose B BA1 2 R1 65 50")
  expect cluster.run("deliver 13") == ["state dispatch B prepared", "sent 16 dispatch coord yes B"]

  for number in 14..=21 { _ = cluster.run("deliver {number}") }
  cluster.expect_caps_set("70 60")
}

test "votes go by both of the old caps after a refusal" {
  var cluster = with_amended_route()
  cluster.expect_caps_refused("70 90")
  _ = cluster.run("propose B BA1 2 R2 95 80")
  expect cluster.run("deliver 14")[0] == "state fuel B prepared"
  expect cluster.run("deliver 15")[0] == "state crew B aborted duty"
}

test "an amendment that dispatch is bound to vote down holds up the caps until it has" {
  var cluster = Cluster()
  for line in ["flight BA1 R0 100 60", "propose A BA1 1 R0 80 50"] { _ = cluster.run(line) }
  cluster.deliver_all([2])
  cluster.expect_caps_refused("70 60")
  expect cluster.run("deliver 1")[0] == "state dispatch A aborted unchanged"
  cluster.expect_caps_set("70 60")
}
