// The four nodes and the network between them, stepped one event at a time.
import ./coordinator { Coordinator }
import ./events { Event, MessageNumber }
import ./network { Network }
import ./output
import ./participant { Participant }
import ./protocol { Amendment, Effect, Message, Name, NewFlight, Node, Role }

pub type Cluster {
  pub readonly coord: Coordinator,
  pub readonly participants: [Participant; 3],  // Each is at the position of its Role.
  network: Network,
}
  // P4. An amendment that's active anywhere is committed, and isn't aborted anywhere.
  claim every node in @participants {
    every id, state in node.states {
      if state == :active {
        @coord.records.get(id)?.decision == :commit
          and every other in @participants { other.states.get(id) != :aborted }
      }
    }
  }
  // The rest are why that goes on holding, whichever message is delivered next.
  claim every at, node in @participants { Int(node.role) == at and is_in_step(node, @coord) }
  claim every slot in @network.pool {
    if slot is some(message) { is_safe_to_deliver(message, @coord, @participants) }
  }

// Whether a participant has said yes to the amendment, and hasn't aborted it since.
spec fn has_promised(node: Participant, id: Name) -> Bool {
  node.states.get(id) == :prepared or node.states.get(id) == :active
}

// Whether the two mean the same amendment by an ID, and each yes that's relied on is still good.
spec fn is_in_step(node: Participant, coord: Coordinator) -> Bool {
  (every id, amendment in node.prepared { coord.records.get(id)?.amendment == amendment })
    and every id: Name {
      if coord.relies_on_yes(node.role, id) { has_promised(node, id) }
    }
}

// What's true of a message from when it's sent, however late or often it's delivered. A no, an ack
// or a query can't lead to a commit, so safety doesn't depend on those.
spec fn is_safe_to_deliver(message: Message, coord: Coordinator, nodes: [Participant; 3]) -> Bool {
  match message {
    :request(_, _) => coord.stands_by(message)
    :reply(role, id, :vote(:yes)) =>
      has_promised(nodes[Int(role)], id) or coord.records.get(id)?.decision == :abort
    :reply(_, _, _) => true
  }
}

// An event is refused before it has changed anything.
type Refusal = exists | down | up | conflict | unknown | missing

// The message that this event would get through to its receiver, if there is one.
spec fn Cluster.delivered_by(self, event: Event) -> Message? {
  :deliver(number) = event else return none
  message = try @network.message(number)
  if @network.is_blocked(message) { none } else { message }
}

spec fn stays_prepared(
  before: [Participant; 3],
  after: [Participant; 3],
  delivered: Message?,
) -> Bool {
  every at, node in before {
    every id, amendment in node.prepared {
      (after[at].states.get(id) == :prepared
          and after[at].flights.get(amendment.flight)?.lock == id)
        or delivered == :request(node.role, :decision(id, :commit))
        or delivered == :request(node.role, :decision(id, :abort))
    }
  }
}

pub fn Cluster.new() -> Cluster {
  Cluster {
    coord: Coordinator(),
    participants: [Participant(:dispatch), Participant(:fuel), Participant(:crew)],
    network: Network(),
  }
}

// Returns the lines to print.
pub fn Cluster.apply(edit self, event: Event) -> List<Text> {
  // P5. A prepared amendment stays prepared, with its lock, until its decision is delivered there.
  claim stays_prepared(old @participants, @participants, (old self).delivered_by(event))

  @attempt(event) catch refusal { ["refused {refusal.name}"] }
}

fn Cluster.attempt(edit self, event: Event) -> List<Text> {
  claim stays_prepared(old @participants, @participants, (old self).delivered_by(event))

  match event {
    :flight(name, flight) => [@add_flight(name, flight)]
    :propose(amendment) => @propose(amendment)
    :deliver(number) => @deliver(number)
    :drop(number) => [@drop(number)]
    :tick(node) => @tick(node)
    :crash(node) => [@crash(node)]
    :restart(node) => @restart(node)
    :split(side) => {
      @network.split(side)
      ["split"]
    }
    :heal => {
      @network.heal()
      ["healed"]
    }
    :show(node) => @show(node)
  }
}

fn Cluster.has_flight(self, name: Name) -> Bool {
  @participants.all(node => node.flights.has(name))
}

fn Cluster.add_flight(edit self, name: Name, flight: NewFlight) -> Text {
  claim stays_prepared(old @participants, @participants, none)

  if @has_flight(name) { fail Refusal.exists }

  for edit node in @participants { node.add_flight(name, flight) }
  "flight {name} {flight.revision}"
}

// R2.
fn Cluster.propose(edit self, amendment: Amendment) -> List<Text> {
  if @network.is_down(:coord) { fail Refusal.down }
  if @coord.records.get(amendment.id) is some(record) {
    if record.amendment.value != amendment { fail Refusal.conflict }
    return ["already {amendment.id} {output.coordinator_state(record.decision)}"]
  }

  if not @has_flight(amendment.flight) { fail Refusal.unknown }

  @carry_out(@coord.accept(amendment))
}

// R3.
fn Cluster.deliver(edit self, number: MessageNumber) -> List<Text> {
  claim stays_prepared(old @participants, @participants, (old self).delivered_by(:deliver(number)))

  message = @network.message(number) else fail Refusal.missing
  if @network.is_blocked(message) { return ["blocked {number}"] }

  effects = match message {
    :request(role, request) => @participants[Int(role)].receive(request)
    :reply(role, id, reply) => @coord.receive(role, id, reply)
  }

  if effects.is_empty() { ["ignored {number}"] } else { @carry_out(effects) }
}

fn Cluster.drop(edit self, number: MessageNumber) -> Text {
  if not @network.drop(number) { fail Refusal.missing }
  "dropped {number}"
}

// R9.
fn Cluster.tick(edit self, node: Node) -> List<Text> {
  if @network.is_down(node) { fail Refusal.down }

  effects = match node {
    :coord => @coord.tick()
    :participant(role) => @participants[Int(role)].tick()
  }

  if effects.is_empty() { ["idle {node.name()}"] } else { @carry_out(effects) }
}

fn Cluster.crash(edit self, node: Node) -> Text {
  if @network.is_down(node) { fail Refusal.down }

  @network.take_down(node)
  if node is :coord { @coord.crash() }
  "crashed {node.name()}"
}

// R10.
fn Cluster.restart(edit self, node: Node) -> List<Text> {
  if not @network.is_down(node) { fail Refusal.up }

  @network.bring_up(node)
  var lines: List<Text> = ["restarted {node.name()}"]
  if node is :coord { lines += @carry_out(@coord.restart()) }
  lines
}

fn Cluster.show(self, node: Node) -> List<Text> {
  status = if @network.is_down(node) { "down" } else { "up" }
  details = match node {
    :coord => output.coordinator_lines(@coord)
    :participant(role) => output.participant_lines(@participants[Int(role)])
  }

  ["node {node.name()} {status}"] + details
}

// Puts a node's messages in the pool, and returns a line for each of its effects.
fn Cluster.carry_out(edit self, effects: [Effect]) -> List<Text> {
  proved require every effect in effects {
    if effect is :sent(message) { is_safe_to_deliver(message, @coord, @participants) }
  }

  effects.map(effect => match effect {
    :changed(node, id, change) => output.state_line(node, id, change)
    :voted(id, role, vote) => "vote {id} {role.name} {vote.name}"
    :acked(id, role) => "acked {id} {role.name}"
    :sent(message) => output.sent_line(@network.send(message), message)
  })
}
