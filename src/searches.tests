// P4 to P10 of SPEC.md, and its Purpose, which are about the whole cluster. P6 and P9 have no
// proof, so they rest on these.
import random
import ./adversary { Adversary }
import ./cluster { Cluster }
import ./events
import ./model { Model }
import ./participant { Participant }
import ./protocol { Caps, Name, Reason, Role }

// A cluster whose safety and answers are checked after every event.
type Run {
  nodes: Cluster = Cluster(),
  model: Model = Model(),
  sent: List<Text> = [],          // Each is "FROM TO KIND ID".
  caps: Map<Name, Caps> = Map(),  // Each flight's, from the last event that wasn't refused.
}

fn Run.step(edit self, line: Str) -> ignorable List<Text> {
  event = events.parse(line) else panic("the line has an event")
  before = copy @nodes.participants
  answers = @nodes.apply(event)
  expect answers == @model.answer(line)
  for answer in answers {
    if answer.starts_with("sent ") { @sent.push(answer.words().list()[2..].join(" ")) }
  }

  arrived = not answers[0].starts_with("refused") and not answers[0].starts_with("blocked")
  delivered: Text? = if event is :deliver(number) and arrived { @sent[number - 1] } else { none }
  match event {
    _ if answers[0].starts_with("refused") => {}
    :flight(name, flight) => @caps[name] = flight.caps
    :caps(name, caps) => @caps[name] = caps
    else => {}
  }

  for at, node in @nodes.participants {
    @expect_agreement(node)
    @expect_still_prepared(before[at], node, delivered)
    @expect_same_routes(node)
    @expect_aborts_stand(before[at], node)
    @expect_within_caps(node)
  }

  answers
}

// P4.
fn Run.expect_agreement(self, node: Participant) {
  for id, state in node.states {
    if state != :active { continue }
    expect @nodes.coord.records[id].decision == :commit
    expect @nodes.participants.all(other => other.states.get(id) != :aborted)
  }
}

// P5.
fn Run.expect_still_prepared(self, before: Participant, after: Participant, delivered: Text?) {
  for id, state in before.states {
    if state != :prepared { continue }
    decisions = ["commit", "abort"].map(kind => " {after.role.name} {kind} {id}")
    if delivered is some(message) and decisions.any(end => message.ends_with(end)) { continue }

    expect after.states[id] == :prepared
    expect after.flights[@nodes.coord.records[id].amendment.flight].lock == id
  }
}

// P7.
fn Run.expect_same_routes(self, node: Participant) {
  for name, flight in node.flights {
    for other in @nodes.participants {
      theirs = other.flights[name]
      expect theirs.revision != flight.revision or theirs.route == flight.route
    }
  }
}

// P8.
fn Run.expect_aborts_stand(self, before: Participant, after: Participant) {
  expect before.states.all((id, state) => state != :aborted or after.states[id] == :aborted)
  for id, state in after.states {
    expect state != :aborted or @nodes.coord.records[id].decision != :commit
  }
}

// P10, and the hazard in SPEC.md's Purpose.
fn Run.expect_within_caps(self, node: Participant) {
  for name, flight in node.flights { expect flight.caps == @caps[name] }

  for id, state in node.states {
    amendment = @nodes.coord.records[id].amendment
    if state != :active or node.flights[amendment.flight].revision > amendment.base + 1 { continue }
    caps = @caps[amendment.flight]
    expect amendment.figures.fuel <= caps.max_fuel and amendment.figures.minutes <= caps.max_minutes
  }
}

fn Run.expect_settled(self, id: Name) {
  expect @nodes.participants.all(node => node.states.get(id) == :active)
    or @nodes.participants.all(node => node.states.get(id) == :aborted)
}

// P6. Every earlier message counts as lost. One tick is enough when all that follows is delivered.
fn Run.expect_recovery(edit self) {
  var delivered_count = @sent.size
  for node in ["coord", "dispatch", "fuel", "crew"] { @step("restart {node}") }
  @step("heal")
  @step("tick coord")
  while delivered_count < @sent.size {
    delivered_count += 1
    @step("deliver {delivered_count}")
  }

  for id, _ in @nodes.coord.records { @expect_settled(id) }
  expect @nodes.participants.all(node => node.flights.all((_, flight) => flight.lock is none))
  expect @step("tick coord") == ["idle coord"]
}

test "random faults never break agreement, and everything settles after them" (seed: u32) {
  var run = Run {}, player = Adversary(seed)
  for _ in 0..400 { player.observe(run.step(player.next_line())) }
  run.expect_recovery()
}

// The amendments that P9 says a consult by this participant will settle.
fn Run.left_to_peers(self, role: Role) -> List<Name> {
  @nodes.participants[Int(role)].prepared.keys().filter(id => {
    @nodes.participants.any(node => node.states.get(id) != :prepared)
  })
}

// Returns the numbers of the messages that the line sends.
fn Run.sent_by(edit self, line: Str) -> List<Int> {
  count = @sent.size
  @step(line)
  List.filled_by(@sent.size - count, at => count + at + 1)
}

// P9, in a random order. The coordinator may be up, down or cut off.
fn Run.expect_consult_settles(edit self, role: Role, edit rng: random.Rng) {
  for node in Role.all { @step("restart {node.name}") }
  @step(["heal", "split coord"][rng.below(2)])
  if rng.below(2) == 0 { @step("crash coord") }

  ids = @left_to_peers(role)
  var pending = @sent_by("consult {role.name}")
  while not pending.is_empty() {
    pending += @sent_by("deliver {pending.swap_remove(rng.below(pending.size))}")
  }

  for id in ids { @expect_settled(id) }
}

test "a consult in the middle of a random run settles all that a peer isn't prepared for" (
  seed: u32,
) {
  var run = Run {}, player = Adversary(seed), rng = random.new(seed)
  for _ in 0..200 {
    player.observe(run.step(player.next_line()))
    role = Role.all[rng.below(3)]
    if run.left_to_peers(role).is_empty() { continue }

    var consulting = copy run
    consulting.expect_consult_settles(role, edit rng)
  }
}

test "the random runs reach every outcome, and amend a flight more than once" {
  var printed = "", highest_revision = 1
  for seed in 0..10 {
    var run = Run {}, player = Adversary(u32(seed))
    for _ in 0..400 {
      answers = run.step(player.next_line())
      player.observe(answers)
      printed += answers.join("\n") + "\n"
    }

    for _, flight in run.nodes.participants[0].flights {
      highest_revision = max(highest_revision, flight.revision)
    }
  }

  expect highest_revision >= 3
  for reason in Reason.all { expect printed.contains("aborted {reason.name}") }
  for answer in ["already", "refused conflict", "blocked", "ignored", "dropped", "waiting"] {
    expect printed.contains(answer)
  }

  expect printed.contains("\ncaps ") and printed.contains("refused unflyable")
}

// Visits each state that some order of moves can reach, and checks that it can settle. Runs with
// the same fingerprint count as one state. Returns how many there were.
fn search(
  take start: Run,
  moves: fn(Run) -> List<Text>,
  fingerprint: fn(Run) -> Text,
  visit: fn(Run, [Text]),
) -> Int {
  var seen = Set.of([fingerprint(start)]), waiting = Deque<Run>()
  waiting.push_back(start)
  while waiting.pop_front() is some(run) {
    for move in moves(run) {
      var next = copy run, answers = List<Text>()
      for line in move.lines() { answers += next.step(line) }
      visit(next, answers)
      if seen.add(fingerprint(next)) { waiting.push_back(next) }
    }

    var recovering = copy run
    recovering.expect_recovery()
  }

  seen.size
}

// All that the future of a run with the one amendment A depends on. Copies of a message act alike.
fn Run.fingerprint(self) -> Text {
  tally = @nodes.coord.tally("A")
  votes = tally.votes.map(vote => vote?.name else "-")
  states = @nodes.participants.map(node => node.states.get("A")?.name else "-")
  decision = @nodes.coord.records["A"].decision?.name else "-"
  "{decision} {votes} {tally.acks} {tally.age} {states} {Set.of(@sent).keys().sorted()}"
}

// Drops, splits and a participant's crashes only keep a message from being delivered, so trying
// every order of these moves covers them too.
fn Run.moves(self) -> List<Text> {
  var moves: List<Text> = ["crash coord\nrestart coord"]
  for node in ["coord", "dispatch", "fuel", "crew"] { moves.push("tick {node}") }
  for at, message in @sent {
    if @sent.find(message) == at { moves.push("deliver {at + 1}") }
  }

  moves
}

test "every state that one amendment can reach is safe, and can settle" {
  set_time_limit(120s)
  var start = Run {}
  start.step("flight F R0 100 60")
  start.step("propose A F 1 R1 {each(100, 101)} 60")

  state_count = search(start, run => run.moves(), run => run.fingerprint(), (_, _) => {})
  expect state_count > 1000  // The search must not stop early.
}

// How far the amendment has got at each node. The votes on a decided one no longer matter.
fn Run.progress(self, id: Name) -> Text {
  states = @nodes.participants.map(node => node.states.get(id)?.name else "-")
  tally = @nodes.coord.tally(id)
  at_coord = @nodes.coord.records[id].decision?.name
    else "{tally.votes.map(vote => vote?.name else "-")} {tally.age}"
  "{id} {states} {at_coord}"
}

// With two amendments there are too many states to tell them all apart. So this leaves out acks and
// queries, which only decide when a decision is sent again, and the votes on a decided amendment.
fn Run.contest_fingerprint(self) -> Text {
  var parts = @nodes.coord.records.keys().map(id => @progress(id))
  for node in @nodes.participants {
    flight = node.flights["F"]
    parts.push("{flight.revision} {flight.route} {flight.lock else "-"}")
  }

  parts.join(" ")
}

// The rival can be proposed at any moment.
fn Run.contest_moves(self, rival: Text) -> List<Text> {
  var moves: List<Text> = ["crash coord\nrestart coord", "tick coord"]
  if not @nodes.coord.records.has("B") { moves.push(rival) }
  for at, message in @sent {
    if @sent.find(message) == at and not message.contains(" ack ") {
      moves.push("deliver {at + 1}")
    }
  }

  moves
}

test "two amendments of one flight are safe in every order, and can settle" {
  set_time_limit(120s)

  // B either competes with A for revision 1, or builds on it.
  base = each(1, 2)
  var start = Run {}, flown = Set<Text>(), reasons = Set<Text>()
  start.step("flight F R0 100 60")
  start.step("propose A F 1 RA 100 60")

  rival = "propose B F {base} RB 100 60"
  _ = search(
    start,
    run => run.contest_moves(rival),
    run => run.contest_fingerprint(),
    (run, answers) => {
      for node in run.nodes.participants {
        flown.add("{node.flights["F"].revision} {node.flights["F"].route}")
      }

      for answer in answers {
        if answer.cut_text(" aborted ").1 is some(reason) { reasons.add(reason) }
      }
    },
  )

  expect flown.keys().sorted() == ["1 R0", "2 RA", "{base + 1} RB"]
  expect reasons.keys().sorted() == ["busy", "decision", "restart", "stale", "timeout", "vote"]
}

// Whether a message about A could still change a state or a vote. An ask can only do so where A has
// no state, since one that draws an answer does no more than a new consult would.
fn Run.can_matter(self, message: Str) -> Bool {
  [_, receiver, kind, _] = message.words().list() else panic("a message has four words")
  role = Role.from_name(receiver)
    else return (kind == "yes" or kind == "no") and @nodes.coord.records["A"].decision is none

  match @nodes.participants[Int(role)].states.get("A") {
    none => kind != "unsure"
    some(:prepared) => kind == "commit" or kind == "abort"
    some(:active | :aborted) => false
  }
}

// With consults there are too many sets of messages to tell them all apart.
fn Run.consult_fingerprint(self) -> Text {
  "{@progress("A")} {Set.of(@sent).keys().filter(message => @can_matter(message)).sorted()}"
}

// P9. Delivers the pending messages, and those that follow from them, in every order. `seen` has
// the points that have been tried already.
fn Run.expect_every_order_settles(self, pending: [Int], is_coord_down: Bool, edit seen: Set<Text>) {
  messages = pending.map(number => @sent[number - 1]).sorted()
  if not seen.add("{@progress("A")} {is_coord_down} {messages}") { return }
  if pending.is_empty() { @expect_settled("A") }

  for number in pending {
    var next = copy self
    following = pending.filter(other => other != number) + next.sent_by("deliver {number}")
    next.expect_every_order_settles(following, is_coord_down, edit seen)
  }
}

fn Run.expect_any_consult_settles(self, edit seen: Set<Text>) {
  if not seen.add(@progress("A")) { return }

  for role in Role.all {
    if @left_to_peers(role).is_empty() { continue }
    for is_coord_down in [false, true] {
      var run = copy self
      if is_coord_down { run.step("crash coord") }
      asks = run.sent_by("consult {role.name}")
      run.expect_every_order_settles(asks, is_coord_down, edit seen)
    }
  }
}

test "with consults, every state of one amendment is safe, and one consult settles it" {
  set_time_limit(120s)
  var start = Run {}, tried = Set<Text>(), reasons = Set<Text>()
  start.step("flight F R0 100 60")
  start.step("propose A F 1 R1 {each(100, 101)} 60")

  state_count = search(
    start,
    run => run.moves() + Role.all.map(role => "consult {role.name}"),
    run => run.consult_fingerprint(),
    (run, answers) => {
      run.expect_any_consult_settles(edit tried)
      for answer in answers {
        if answer.cut_text(" aborted ").1 is some(reason) { reasons.add(reason) }
      }
    },
  )
  expect state_count > 400 and tried.size > 4000  // Neither search may stop early.
  expect reasons.has("asked") and reasons.has("peer")
}

// A is just within the highest of these. Each change is also tried while the coordinator is down.
fn caps_moves() -> List<Text> {
  ["100 60", "99 60", "100 59", "99 59"].flat_map(caps => {
    ["caps F {caps}", "crash coord\ncaps F {caps}\nrestart coord"]
  })
}

fn search_with_caps(take start: Run) {
  var answered = Set<Text>()
  state_count = search(
    start,
    run => run.moves() + Role.all.map(role => "consult {role.name}") + caps_moves(),
    run => "{run.consult_fingerprint()} {run.caps["F"]}",
    (_, answers) => answered.extend(answers),
  )
  expect state_count > 1000  // The search must not stop early.
  for answer in [
    "refused unflyable",
    "state fuel A aborted fuel",
    "state crew A aborted duty",
    "state coord A committed",
  ] {
    expect answered.has(answer)
  }
}

test "whenever the caps change, one amendment is safe in every state, and can settle" {
  set_time_limit(120s)
  var start = Run {}
  start.step("flight F R0 100 60")
  start.step("propose A F 1 R1 100 60")
  search_with_caps(start)
}

test "whenever the caps change, an amendment that keeps its route is as safe as any other" {
  set_time_limit(120s)

  // A takes both figures up, so the caps can move between what the route needs now and will need.
  var start = Run {}
  start.step("flight F R0 100 60")
  start.step("propose Z F 1 R1 99 59")
  for number in 1..=12 { start.step("deliver {number}") }
  start.step("propose A F 2 R1 100 60")
  search_with_caps(start)
}
