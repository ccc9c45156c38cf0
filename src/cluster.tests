import ./harness { Run }

// Messages 1 to 3 are the prepares for A1.
fn with_proposal() -> Run { Run("flight BA1 AA-BB 100 60\npropose A1 BA1 1 AA-CC 90 50") }

// Everyone flies R1, on 80 of fuel and in 50 minutes. The next message is 13.
fn with_amended_route() -> Run {
  var run = Run("flight BA1 R0 100 60\npropose A BA1 1 R1 80 50")
  run.deliver_range(1, 12)
  run
}

fn expect_caps_set(edit run: Run, caps: Str) {
  expect run.step("caps BA1 {caps}") == ["caps BA1 {caps}"]
}

fn expect_caps_refused(edit run: Run, caps: Str) {
  before = run.nodes.participants.map(node => node.flights)
  expect run.step("caps BA1 {caps}") == ["refused unflyable"]
  expect run.nodes.participants.map(node => node.flights) == before
}

test "a proposal that differs in any field conflicts, even if its flight is unknown" {
  var run = with_proposal()
  fields = each(
    "XX9 1 AA-CC 90 50",
    "BA1 2 AA-CC 90 50",
    "BA1 1 AA-cc 90 50",
    "BA1 1 AA-CC 91 50",
    "BA1 1 AA-CC 90 51",
  )
  expect run.step("propose A1 {fields}") == ["refused conflict"]
}

test "a down coordinator refuses even a repeated proposal" {
  var run = with_proposal()
  expect run.step("crash coord") == ["crashed coord"]
  expect run.step("propose A1 BA1 1 AA-CC 90 50") == ["refused down"]
  expect run.step("tick coord") == ["refused down"]
  run.step("restart coord")
  expect run.step("propose A1 BA1 1 AA-CC 90 50") == ["already A1 aborted"]
}

test "a crash clears the votes at once, but only the restart aborts" {
  var run = with_proposal()
  run.deliver_all([1, 4])
  expect run.step("show coord") == ["node coord up", "amendment A1 open yes=1 ack=0"]
  run.step("crash coord")
  expect run.step("show coord") == ["node coord down", "amendment A1 open yes=0 ack=0"]
}

test "flights reach a node that's down and split off, and are shown in byte order" {
  var run = Run("crash crew\nsplit crew")
  for name in ["a", "B2", "B10"] { run.step("flight {name} R 0 0") }
  expect run.step("show crew")
    == ["node crew down", "flight B10 1 R -", "flight B2 1 R -", "flight a 1 R -"]
}

test "a blocked message stays until it's dropped" {
  var run = with_proposal()
  run.step("crash fuel")
  expect run.step("deliver 2") == ["blocked 2"]
  expect run.step("restart fuel") == ["restarted fuel"]
  expect run.step("deliver 2") == ["state fuel A1 prepared", "sent 4 fuel coord yes A1"]
  expect run.step("drop 2") == ["dropped 2"]
  expect run.step(each("drop 2", "deliver 2", "drop 5", "deliver 5")) == ["refused missing"]
}

test "caps can go down to what an agreed route needs, and no further" {
  // From when all three are prepared, through the commit, until all three are active.
  var run = with_proposal()
  run.deliver_range(1, each(3..=9))
  for caps in ["89 50", "90 49", "89 1000", "1000 49", "0 0"] {
    expect_caps_refused(edit run, caps)
  }

  expect_caps_set(edit run, "90 50")
}

test "a yes only holds up the cap that its voter checks" {
  var run = with_proposal()
  run.deliver_all([1])
  expect_caps_set(edit run, "0 0")
  expect_caps_set(edit run, "100 60")

  (prepare, checked, unchecked) = each((2, "89 60", "90 0"), (3, "100 49", "0 50"))
  run.deliver_all([prepare])
  expect_caps_refused(edit run, checked)
  expect_caps_set(edit run, unchecked)
}

test "a yes holds up the caps while its voter is down or cut off, but not another flight's" {
  var run = with_proposal()
  run.deliver_all([2])
  run.step(each("crash fuel", "split fuel", "split coord"))
  expect_caps_refused(edit run, "89 60")

  run.step("flight BA2 AA-BB 100 60")
  expect run.step("caps BA2 0 0") == ["caps BA2 0 0"]
}

test "a commit holds up the caps while the coordinator is down" {
  var run = with_proposal()
  run.deliver_range(1, 6)
  run.step("crash coord")
  expect_caps_refused(edit run, each("89 50", "90 49"))
}

test "a lost amendment doesn't hold up the caps, even where it's still prepared" {
  var run = with_proposal()
  run.deliver_all([2, 3])
  loss = each(
    "tick coord\ntick coord\ntick coord",
    "crash coord",
    "crash coord\nrestart coord",
    "consult fuel\ndeliver 6",
  )
  run.play(loss)
  expect_caps_set(edit run, "0 0")
  expect run.step("show fuel") == ["node fuel up", "flight BA1 1 AA-BB A1", "amendment A1 prepared"]
}

test "a route's figures hold up the caps until the last participant has left them" {
  var run = with_proposal()
  run.deliver_range(1, 9)
  run.step("propose A2 BA1 2 {each("AA-DD", "AA-CC")} 70 40")
  run.deliver_range(13, 18)

  // Messages 19 to 21 are A2's commits.
  last = each(19, 20, 21)
  run.deliver_all([19, 20, 21].filter(number => number != last))
  for caps in ["89 50", "90 49"] { expect_caps_refused(edit run, caps) }

  run.deliver_all([last])
  expect_caps_set(edit run, "70 40")
  for caps in ["69 40", "70 39"] { expect_caps_refused(edit run, caps) }
}

test "a flight keeps its route after a swap to a smaller aircraft" {
  var run = with_amended_route()
  expect_caps_refused(edit run, "70 60")
  run.step("propose B BA1 2 R1 65 50")
  expect run.step("deliver 13") == ["state dispatch B prepared", "sent 16 dispatch coord yes B"]

  run.deliver_range(14, 21)
  expect_caps_set(edit run, "70 60")
}

test "votes go by both of the old caps after a refusal" {
  var run = with_amended_route()
  expect_caps_refused(edit run, "70 90")
  run.step("propose B BA1 2 R2 95 80")
  expect run.step("deliver 14")[0] == "state fuel B prepared"
  expect run.step("deliver 15")[0] == "state crew B aborted duty"
}

test "an amendment that dispatch is bound to vote down holds up the caps until it has" {
  var run = Run("flight BA1 R0 100 60\npropose A BA1 1 R0 80 50")
  run.deliver_all([2])
  expect_caps_refused(edit run, "70 60")
  expect run.step("deliver 1")[0] == "state dispatch A aborted unchanged"
  expect_caps_set(edit run, "70 60")
}
