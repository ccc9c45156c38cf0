// The wording of the lines that describe messages and the nodes' states.
import ./coordinator { Coordinator }
import ./participant { Participant }
import ./protocol { Caps, Change, Decision, Message, Name, Node }

pub fn state_line(node: Node, id: Name, change: Change) -> Text {
  state = match change {
    :open => "open"
    :committed => "committed"
    :prepared => "prepared"
    :active => "active"
    :aborted(reason) => "aborted {reason.name}"
  }

  "state {node.name()} {id} {state}"
}

pub fn caps_line(name: Name, caps: Caps) -> Text {
  "caps {name} {caps.max_fuel} {caps.max_minutes}"
}

pub fn sent_line(number: Int, message: Message) -> Text {
  kind_and_id = match message {
    :request(_, :prepare(amendment)) => "prepare {amendment.id}"
    :request(_, :decision(id, decision)) => "{decision.name} {id}"
    :reply(_, id, :vote(vote)) => "{vote.name} {id}"
    :reply(_, id, :ack) => "ack {id}"
    :reply(_, id, :query) => "query {id}"
    :remark(_, _, id, :ask) => "ask {id}"
    :remark(_, _, id, :unsure) => "unsure {id}"
    :remark(_, _, id, :decision(decision)) => "{decision.name} {id}"
  }

  "sent {number} {message.sender().name()} {message.receiver().name()} {kind_and_id}"
}

pub table coordinator_state(decision: Decision?) -> Str {
  none          => "open"
  some(:commit) => "committed"
  some(:abort)  => "aborted"
}

pub fn coordinator_lines(coord: Coordinator) -> List<Text> {
  coord.records.keys().sorted().map(id => {
    state = coordinator_state(coord.records[id].decision)
    tally = coord.tally(id)
    yes_count = tally.votes.count(vote => vote == :yes)
    ack_count = tally.acks.count(has_acked => has_acked)
    "amendment {id} {state} yes={yes_count} ack={ack_count}"
  })
}

pub fn participant_lines(node: Participant) -> List<Text> {
  var lines = List<Text>()
  for name in node.flights.keys().sorted() {
    flight = node.flights[name]
    lock: Str = if flight.lock is some(id) { id } else { "-" }
    lines.push("flight {name} {flight.revision} {flight.route} {lock}")
  }

  for id in node.states.keys().sorted() { lines.push("amendment {id} {node.states[id].name}") }

  lines
}
