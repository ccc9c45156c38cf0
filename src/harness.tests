// Drives a cluster by lines of input. After each, it compares the answers with the model's, and
// checks P4, P5, P7, P8, P10 and SPEC.md's Purpose.
import ./cluster { Cluster }
import ./events
import ./model { Model }
import ./participant { Participant }
import ./protocol { Caps, Name, Role }

pub data Run {
  nodes: Cluster = Cluster(),
  model: Model = Model(),
  sent: List<Text> = [],          // Each is "FROM TO KIND ID".
  caps: Map<Name, Caps> = Map(),  // Each flight's, from the last event that wasn't refused.
}

pub fn Run.new(opening: Str = "") -> Run {
  var run = Run {}
  run.play(opening)
  run
}

// Takes any number of lines.
pub fn Run.play(edit self, lines: Str) -> ignorable List<Text> {
  var answers = List<Text>()
  for line in lines.lines() { answers += @step(line) }
  answers
}

pub fn Run.deliver_all(edit self, numbers: [Int]) {
  for number in numbers { @step("deliver {number}") }
}

pub fn Run.deliver_range(edit self, first: Int, last: Int) {
  @deliver_all(List.filled_by(last - first + 1, at => first + at))
}

pub fn Run.step(edit self, line: Str) -> ignorable List<Text> {
  event = events.parse(line) else panic("the line has an event")
  before = copy @nodes.participants
  answers = @nodes.apply(event)
  expect answers == @model.answer(line)
  for answer in answers {
    if answer.starts_with("sent ") { @sent.push(answer.words().list()[2..].join(" ")) }
  }

  arrived = not answers[0].starts_with("refused") and not answers[0].starts_with("blocked")
  delivered: Text? = if event is :deliver(number) and arrived { @sent[number - 1] } else { none }
  match event {
    _ if answers[0].starts_with("refused") => {}
    :flight(name, flight) => @caps[name] = flight.caps
    :caps(name, caps) => @caps[name] = caps
    else => {}
  }

  for at, node in @nodes.participants {
    @expect_agreement(node)
    @expect_still_prepared(before[at], node, delivered)
    @expect_same_routes(node)
    @expect_aborts_stand(before[at], node)
    @expect_within_caps(node)
  }

  answers
}

// The amendments that P9 says a consult by this participant will settle.
pub fn Run.left_to_peers(self, role: Role) -> List<Name> {
  @nodes.participants[Int(role)].prepared.keys().filter(id => {
    @nodes.participants.any(node => node.states.get(id) != :prepared)
  })
}

// Returns the numbers of the messages that the line sends.
pub fn Run.sent_by(edit self, line: Str) -> List<Int> {
  count = @sent.size
  @step(line)
  List.filled_by(@sent.size - count, at => count + at + 1)
}

// P4.
fn Run.expect_agreement(self, node: Participant) {
  for id, state in node.states {
    if state != :active { continue }
    expect @nodes.coord.records[id].decision == :commit
    expect @nodes.participants.all(other => other.states.get(id) != :aborted)
  }
}

// P5.
fn Run.expect_still_prepared(self, before: Participant, after: Participant, delivered: Text?) {
  for id, state in before.states {
    if state != :prepared { continue }
    decisions = ["commit", "abort"].map(kind => " {after.role.name} {kind} {id}")
    if delivered is some(message) and decisions.any(end => message.ends_with(end)) { continue }

    expect after.states[id] == :prepared
    expect after.flights[@nodes.coord.records[id].amendment.flight].lock == id
  }
}

// P7.
fn Run.expect_same_routes(self, node: Participant) {
  for name, flight in node.flights {
    for other in @nodes.participants {
      theirs = other.flights[name]
      expect theirs.revision != flight.revision or theirs.route == flight.route
    }
  }
}

// P8.
fn Run.expect_aborts_stand(self, before: Participant, after: Participant) {
  expect before.states.all((id, state) => state != :aborted or after.states[id] == :aborted)
  for id, state in after.states {
    expect state != :aborted or @nodes.coord.records[id].decision != :commit
  }
}

// P10, and the hazard in SPEC.md's Purpose.
fn Run.expect_within_caps(self, node: Participant) {
  for name, flight in node.flights { expect flight.caps == @caps[name] }

  for id, state in node.states {
    amendment = @nodes.coord.records[id].amendment
    if state != :active or node.flights[amendment.flight].revision > amendment.base + 1 { continue }
    caps = @caps[amendment.flight]
    expect amendment.figures.fuel <= caps.max_fuel and amendment.figures.minutes <= caps.max_minutes
  }
}

pub fn Run.expect_settled(self, id: Name) {
  expect @nodes.participants.all(node => node.states.get(id) == :active)
    or @nodes.participants.all(node => node.states.get(id) == :aborted)
}

// P6. Every earlier message counts as lost. One tick is enough when all that follows is delivered.
pub fn Run.expect_recovery(edit self) {
  var delivered_count = @sent.size
  for node in ["coord", "dispatch", "fuel", "crew"] { @step("restart {node}") }
  @step("heal")
  @step("tick coord")
  while delivered_count < @sent.size {
    delivered_count += 1
    @step("deliver {delivered_count}")
  }

  for id, _ in @nodes.coord.records { @expect_settled(id) }
  expect @nodes.participants.all(node => node.flights.all((_, flight) => flight.lock is none))
  expect @step("tick coord") == ["idle coord"]
}
