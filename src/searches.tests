// Searches of every state that an amendment A of a flight F can reach. The harness checks each
// step. P6 and P9 have no proof, so they rest on these and on the random runs.
import ./harness { Run }
import ./protocol { Name, Role }

// Which of the messages that have been sent tell two states apart. Copies of one act alike.
type Messages = all | those_that_matter | left_out

// The first three columns are the moves that a search adds to those that all of them make. The last
// two are what it keeps in a fingerprint. Only `plain` has few enough states to keep everything.
table Search    | acks_and_queries: Bool | consults: Bool | caps: Bool | tally: Bool | sent: Messages {
  plain         | true                   | false          | false      | true        | :all
  contest       | false                  | false          | false      | false       | :left_out
  with_consults | true                   | true           | false      | false       | :those_that_matter
  with_caps     | true                   | true           | true       | false       | :those_that_matter
}

// Drops, splits and a participant's crashes only keep a message from being delivered, so trying
// every order of these moves covers them too. Acks and queries only decide when a decision is sent
// again.
fn Search.moves(self, run: Run, rival: Text?) -> List<Text> {
  var moves: List<Text> = ["crash coord\nrestart coord", "tick coord"]
  if rival is some(proposal) and not run.nodes.coord.records.has("B") { moves.push(proposal) }
  if @acks_and_queries { moves += Role.all.map(role => "tick {role.name}") }
  for at, message in run.sent {
    if run.sent.find(message) == at and (@acks_and_queries or not message.contains(" ack ")) {
      moves.push("deliver {at + 1}")
    }
  }

  if @consults { moves += Role.all.map(role => "consult {role.name}") }
  if @caps {
    // A is just within the highest of these. Each is also tried while the coordinator is down.
    for caps in ["100 60", "99 60", "100 59", "99 59"] {
      moves += ["caps F {caps}", "crash coord\ncaps F {caps}\nrestart coord"]
    }
  }

  moves
}

// Runs with the same fingerprint count as one state.
fn Search.fingerprint(self, run: Run) -> Text {
  var parts = run.nodes.coord.records.keys().map(id => progress(run, id))
  for node in run.nodes.participants {
    flight = node.flights["F"]
    parts.push("{flight.revision} {flight.route} {flight.lock else "-"} {flight.caps}")
  }

  if @tally {
    tally = run.nodes.coord.tally("A")
    parts.push("{tally.votes.map(vote => vote?.name else "-")} {tally.acks} {tally.age}")
  }

  messages: List<Text> = match @sent {
    :all => Set.of(run.sent).keys()
    :those_that_matter => Set.of(run.sent).keys().filter(message => can_matter(run, message))
    :left_out => []
  }

  "{parts} {messages.sorted()}"
}

// How far the amendment has got at each node. This has no acks, nor the votes on a decided one.
fn progress(run: Run, id: Name) -> Text {
  states = run.nodes.participants.map(node => node.states.get(id)?.name else "-")
  tally = run.nodes.coord.tally(id)
  at_coord = run.nodes.coord.records[id].decision?.name
    else "{tally.votes.map(vote => vote?.name else "-")} {tally.age}"
  "{id} {states} {at_coord}"
}

// Whether a message about A could still change a state or a vote. An ask can only do so where A has
// no state, since one that draws an answer does no more than a new consult would.
fn can_matter(run: Run, message: Str) -> Bool {
  [_, receiver, kind, _] = message.words().list() else panic("a message has four words")
  role = Role.from_name(receiver)
    else return (kind == "yes" or kind == "no") and run.nodes.coord.records["A"].decision is none

  match run.nodes.participants[Int(role)].states.get("A") {
    none => kind != "unsure"
    some(:prepared) => kind == "commit" or kind == "abort"
    some(:active | :aborted) => false
  }
}

data Findings { state_count: Int, answers: Set<Text> }

fn Findings.abort_reasons(self) -> List<Text> {
  var reasons = Set<Text>()
  for answer in @answers {
    if answer.cut_text(" aborted ").1 is some(reason) { reasons.add(reason) }
  }

  reasons.keys().sorted()
}

// Visits each state that some order of moves can reach, and checks that it can settle. `rival`
// proposes an amendment B, and is one more move until it has been made.
fn Search.explore(self, take start: Run, rival: Text?, visit: fn(Run)) -> Findings {
  var seen = Set.of([@fingerprint(start)]), waiting = Deque<Run>(), answers = Set<Text>()
  waiting.push_back(start)
  while waiting.pop_front() is some(run) {
    for move in @moves(run, rival) {
      var next = copy run
      answers.extend(next.play(move))
      visit(next)
      if seen.add(@fingerprint(next)) { waiting.push_back(next) }
    }

    var recovering = copy run
    recovering.expect_recovery()
  }

  Findings { state_count: seen.size, answers }
}

fn proposed(fields: Str) -> Run { Run("flight F R0 100 60\npropose {fields}") }

// P9. Delivers the pending messages, and those that follow from them, in every order. `seen` has
// the points that have been tried already.
fn expect_every_order_settles(run: Run, pending: [Int], is_coord_down: Bool, edit seen: Set<Text>) {
  messages = pending.map(number => run.sent[number - 1]).sorted()
  if not seen.add("{progress(run, "A")} {is_coord_down} {messages}") { return }
  if pending.is_empty() { run.expect_settled("A") }

  for number in pending {
    var next = copy run
    following = pending.filter(other => other != number) + next.sent_by("deliver {number}")
    expect_every_order_settles(next, following, is_coord_down, edit seen)
  }
}

fn expect_any_consult_settles(run: Run, edit seen: Set<Text>) {
  if not seen.add(progress(run, "A")) { return }

  for role in Role.all {
    if run.left_to_peers(role).is_empty() { continue }
    for is_coord_down in [false, true] {
      var next = copy run
      if is_coord_down { next.step("crash coord") }
      asks = next.sent_by("consult {role.name}")
      expect_every_order_settles(next, asks, is_coord_down, edit seen)
    }
  }
}

fn search_with_caps(take start: Run) {
  found = Search.with_caps.explore(start, none, _ => {})
  expect found.state_count > 1000  // The search must not stop early.
  for answer in [
    "refused unflyable",
    "state fuel A aborted fuel",
    "state crew A aborted duty",
    "state coord A committed",
  ] {
    expect found.answers.has(answer)
  }
}

test "every state that one amendment can reach is safe, and can settle" {
  set_time_limit(120s)
  found = Search.plain.explore(proposed("A F 1 R1 {each(100, 101)} 60"), none, _ => {})
  expect found.state_count > 1000  // The search must not stop early.
}

test "two amendments of one flight are safe in every order, and can settle" {
  set_time_limit(120s)

  // B either competes with A for revision 1, or builds on it.
  base = each(1, 2)
  rival = "propose B F {base} RB 100 60"
  var flown = Set<Text>()
  found = Search.contest.explore(proposed("A F 1 RA 100 60"), rival, run => {
    for node in run.nodes.participants {
      flown.add("{node.flights["F"].revision} {node.flights["F"].route}")
    }
  })

  expect flown.keys().sorted() == ["1 R0", "2 RA", "{base + 1} RB"]
  expect found.abort_reasons() == ["busy", "decision", "restart", "stale", "timeout", "vote"]
}

test "with consults, every state of one amendment is safe, and one consult settles it" {
  set_time_limit(120s)
  start = proposed("A F 1 R1 {each(100, 101)} 60")
  var tried = Set<Text>()
  found = Search.with_consults.explore(start, none, run => {
    expect_any_consult_settles(run, edit tried)
  })

  expect found.state_count > 400 and tried.size > 4000  // Neither search may stop early.
  for reason in ["asked", "peer"] { expect found.abort_reasons().has(reason) }
}

test "whenever the caps change, one amendment is safe in every state, and can settle" {
  set_time_limit(120s)
  search_with_caps(proposed("A F 1 R1 100 60"))
}

test "whenever the caps change, an amendment that keeps its route is as safe as any other" {
  set_time_limit(120s)

  // A takes both figures up, so the caps can move between what the route needs now and will need.
  var start = proposed("Z F 1 R1 99 59")
  start.deliver_range(1, 12)
  start.step("propose A F 2 R1 100 60")
  search_with_caps(start)
}
