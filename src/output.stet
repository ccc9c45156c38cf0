// The wording of every answer. Other modules choose which lines to print, and word none themselves.
import ./coordinator { Coordinator }
import ./events { Refusal }
import ./participant { Participant }
import ./protocol { Caps, Change, Decision, Message, Name, Node, Revision, Role, Vote }

// What came of an event.

pub const split_line = "split"
pub const healed_line = "healed"

pub fn refused_line(refusal: Refusal) -> Text { "refused {refusal.name}" }
pub fn flight_line(name: Name, revision: Revision) -> Text { "flight {name} {revision}" }
pub fn blocked_line(number: Int) -> Text { "blocked {number}" }
pub fn ignored_line(number: Int) -> Text { "ignored {number}" }
pub fn dropped_line(number: Int) -> Text { "dropped {number}" }
pub fn idle_line(node: Node) -> Text { "idle {node.name()}" }
pub fn crashed_line(node: Node) -> Text { "crashed {node.name()}" }
pub fn restarted_line(node: Node) -> Text { "restarted {node.name()}" }

pub fn caps_line(name: Name, caps: Caps) -> Text {
  "caps {name} {caps.max_fuel} {caps.max_minutes}"
}

pub fn already_line(id: Name, decision: Decision?) -> Text {
  "already {id} {coordinator_state(decision)}"
}

// What a node did, with a line for each kind of Effect.

pub fn state_line(node: Node, id: Name, change: Change) -> Text {
  state = match change {
    :open => "open"
    :committed => "committed"
    :prepared => "prepared"
    :active => "active"
    :aborted(reason) => "aborted {reason.name}"
  }

  "state {node.name()} {id} {state}"
}

pub fn vote_line(id: Name, role: Role, vote: Vote) -> Text { "vote {id} {role.name} {vote.name}" }
pub fn acked_line(id: Name, role: Role) -> Text { "acked {id} {role.name}" }

pub fn waiting_line(role: Role, id: Name, peer: Role) -> Text {
  "waiting {role.name} {id} {peer.name}"
}

pub fn sent_line(number: Int, message: Message) -> Text {
  sender = message.sender()
  receiver = message.receiver()
  "sent {number} {sender.name()} {receiver.name()} {kind(message)} {message.id()}"
}

fn kind(message: Message) -> Str {
  match message {
    :request(_, :prepare(_)) => "prepare"
    :request(_, :decision(_, decision)) | :remark(_, _, _, :decision(decision)) => decision.name
    :reply(_, _, :vote(vote)) => vote.name
    :reply(_, _, :ack) => "ack"
    :reply(_, _, :query) => "query"
    :remark(_, _, _, :ask) => "ask"
    :remark(_, _, _, :unsure) => "unsure"
  }
}

// What `show` prints.

pub fn node_line(node: Node, is_down: Bool) -> Text {
  status = if is_down { "down" } else { "up" }
  "node {node.name()} {status}"
}

pub fn coordinator_lines(coord: Coordinator) -> List<Text> {
  coord.records.keys().sorted().map(id => {
    state = coordinator_state(coord.records[id].decision)
    tally = coord.tally(id)
    yes_count = tally.votes.count(vote => vote == :yes)
    ack_count = tally.acks.count(has_acked => has_acked)
    "amendment {id} {state} yes={yes_count} ack={ack_count}"
  })
}

table coordinator_state(decision: Decision?) -> Str {
  none          => "open"
  some(:commit) => "committed"
  some(:abort)  => "aborted"
}

pub fn participant_lines(node: Participant) -> List<Text> {
  var lines = List<Text>()
  for name in node.flights.keys().sorted() {
    flight = node.flights[name]
    lock: Str = if flight.lock is some(id) { id } else { "-" }
    lines.push("flight {name} {flight.revision} {flight.route} {lock}")
  }

  for id in node.states.keys().sorted() { lines.push("amendment {id} {node.states[id].name}") }

  lines
}
