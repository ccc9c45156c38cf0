// The facts that carry the cluster's promises from one event to the next. Only proofs use these.
import ./coordinator { Coordinator }
import ./participant { Participant, keeps_flights, keeps_states }
import ./protocol { Effect, Message, Name, Request }

// Whether a participant has said yes to the amendment, and hasn't aborted it since.
spec fn has_promised(node: Participant, id: Name) -> Bool {
  node.states.get(id) == :prepared or node.states.get(id) == :active
}

// Whether the two mean the same amendment by an ID, and each yes that's relied on is still good.
pub spec fn is_in_step(node: Participant, coord: Coordinator) -> Bool {
  (every id, amendment in node.prepared { coord.records.get(id)?.amendment == amendment })
    and every id: Name {
      if coord.relies_on_yes(node.role, id) { has_promised(node, id) }
    }
}

// Whether each amendment that this participant has said yes to is within the cap that it checks.
pub spec fn has_checked_promises(node: Participant, coord: Coordinator) -> Bool {
  every id, state in node.states {
    if state != :aborted {
      coord.records.get(id) is some(record)
        and node.flights.get(record.amendment.flight) is some(flight)
        and (node.role != :fuel or record.amendment.fuel <= flight.fuel_cap)
        and (node.role != :crew or record.amendment.minutes <= flight.duty_cap)
    }
  }
}

// Whether `node` is ahead of `other` on this flight, or level and on the same route, or behind by
// just the amendment that it has prepared.
pub spec fn can_catch_up(node: Participant, other: Participant, name: Name) -> Bool {
  ours = node.flights.get(name) else return true
  theirs = other.flights.get(name) else return false
  if theirs.revision <= ours.revision {
    return theirs.revision < ours.revision or theirs.route == ours.route
  }

  id = ours.lock else return false
  theirs.revision == ours.revision + 1
    and other.states.get(id) == :active
    and node.prepared.get(id)?.route == theirs.route
}

// A commit is the hard case. `other` said yes too, so it has either prepared the same amendment or
// already applied it.
pub proof fn request_keeps_routes(
  before: Participant,
  after: Participant,
  request: Request,
  other: Participant,
  coord: Coordinator,
  name: Name,
) {
  require coord.stands_by(:request(before.role, request))
  require keeps_states(before, after, request) and keeps_flights(before, after, request)
  require if request is :decision(id, :commit) and before.prepared.has(id) {
    after.states.get(id) == :active
  }

  require is_in_step(before, coord)
    and is_in_step(other, coord)
    and has_applied_active(other, coord)
  require can_catch_up(before, other, name) and can_catch_up(other, before, name)
  claim can_catch_up(after, other, name)
  claim can_catch_up(other, after, name)

  if request is :decision(id, :commit) and before.flights.get(name)?.lock == id {
    prove has_promised(other, id)
  }
}

// Whether each amendment that's active here is committed, and has moved its flight past its base.
pub spec fn has_applied_active(node: Participant, coord: Coordinator) -> Bool {
  every id, state in node.states {
    if state == :active {
      coord.records.get(id) is some(record)
        and record.decision == :commit
        and node.flights.get(record.amendment.flight) is some(flight)
        and flight.revision > record.amendment.base
    }
  }
}

// What's true of a message from when it's sent, however late or often it's delivered. A no, an ack
// or a query can't lead to a commit, so safety doesn't depend on those.
pub spec fn is_safe_to_deliver(
  message: Message,
  coord: Coordinator,
  nodes: [Participant; 3],
) -> Bool {
  match message {
    :request(_, _) => coord.stands_by(message)
    :reply(role, id, :vote(:yes)) =>
      has_promised(nodes[Int(role)], id) or coord.records.get(id)?.decision == :abort
    :reply(_, _, _) | :remark(_, _, _, _) => true
  }
}

pub spec fn are_safe_to_send(
  effects: [Effect],
  coord: Coordinator,
  nodes: [Participant; 3],
) -> Bool {
  every effect in effects {
    if effect is :sent(message) { is_safe_to_deliver(message, coord, nodes) }
  }
}
