// The facts that carry the cluster's promises from one event to the next, and the lemmas that keep
// them true. Only proofs use these.
import ./cluster { Cluster }
import ./coordinator { Coordinator, keeps_records }
import ./participant { Participant, has_new_caps, keeps_flights, keeps_states }
import ./promises { clashes_with, is_flyable, is_replaced, is_source, keeps_set_ups }
import ./protocol { Caps, Decision, Effect, Flight, Message, Name, Role }

// Whether the amendment can never be committed. After a veto, the coordinator may still have it
// open and hold the yes of a participant that has since followed a peer's abort.
pub spec fn is_doomed(id: Name, coord: Coordinator, nodes: [Participant; 3]) -> Bool {
  coord.records.get(id)?.decision == :abort or any node in nodes { node.has_vetoed(id) }
}

// Whether the two mean the same amendment by an ID, and each yes that's relied on was given.
pub spec fn is_in_step(node: Participant, coord: Coordinator) -> Bool {
  (every id, amendment in node.prepared { coord.records.get(id)?.amendment == amendment })
    and every id: Name {
      if coord.relies_on_yes(node.role, id) { node.promised.has(id) }
    }
}

// Whether each amendment that this participant has prepared is within the cap that it checks, or
// else can never be committed. A coordinator that's down aborts what's open as it restarts.
pub spec fn has_checked_promises(
  node: Participant,
  coord: Coordinator,
  is_coord_down: Bool,
  nodes: [Participant; 3],
) -> Bool {
  every id, amendment in node.prepared {
    is_doomed(id, coord, nodes)
      or (is_coord_down and coord.records.get(id)?.decision is none)
      or (node.flights.get(amendment.flight) is some(flight)
        and (node.role != :fuel or amendment.figures.fuel <= flight.caps.max_fuel)
        and (node.role != :crew or amendment.figures.minutes <= flight.caps.max_minutes))
  }
}

// Whether `node` is ahead of `other` on this flight, or level and on the same route, or behind by
// just the amendment that it has prepared.
pub spec fn can_catch_up(node: Participant, other: Participant, name: Name) -> Bool {
  ours = node.flights.get(name) else return true
  theirs = other.flights.get(name) else return false
  if theirs.revision <= ours.revision {
    return theirs.revision < ours.revision or theirs.route == ours.route
  }

  id = ours.lock else return false
  theirs.revision == ours.revision + 1
    and other.states.get(id) == :active
    and node.prepared.get(id)?.route == theirs.route
}

// P7.
pub proof fn same_revision_is_same_route(nodes: [Participant; 3]) {
  require every node in nodes {
    every other in nodes {
      every name: Name { can_catch_up(node, other, name) }
    }
  }

  claim every node in nodes {
    every other in nodes {
      every name, ours in node.flights {
        other.flights.get(name) is some(theirs)
          and (theirs.revision != ours.revision or theirs.route == ours.route)
      }
    }
  }
}

// A commit is the hard case. `other` said yes too, so it has either prepared the same amendment or
// already applied it.
pub proof fn message_keeps_routes(
  before: Participant,
  after: Participant,
  id: Name,
  told: Decision?,
  other: Participant,
  coord: Coordinator,
  name: Name,
) {
  require if told == :commit {
    coord.records.get(id)?.decision == :commit and other.states.get(id) != :aborted
  }

  require if told == :abort { other.states.get(id) != :active }
  require keeps_states(before, after, id, told) and keeps_flights(before, after, id, told)
  require if told == :commit and before.prepared.has(id) { after.states.get(id) == :active }

  require is_in_step(before, coord)
    and is_in_step(other, coord)
    and has_applied_active(other, coord)
  require can_catch_up(before, other, name) and can_catch_up(other, before, name)
  claim can_catch_up(after, other, name)
  claim can_catch_up(other, after, name)

  // A commit rests on everyone's yes.
  if told == :commit and before.flights.get(name)?.lock == id { prove other.promised.has(id) }
}

// Whether each amendment that's active here is committed, and has moved its flight past its base.
// Until the next one is active, the flight has its figures.
pub spec fn has_applied_active(node: Participant, coord: Coordinator) -> Bool {
  every id, state in node.states {
    if state == :active {
      coord.records.get(id) is some(record)
        and record.decision == :commit
        and node.flights.get(record.amendment.flight) is some(flight)
        and flight.revision > record.amendment.base
        and (flight.revision > record.amendment.base + 1
          or flight.figures == record.amendment.figures)
    }
  }
}

// What's true of a message from when it's sent, however late or often it's delivered. The other
// kinds can't lead to a commit or undo a yes, so safety doesn't depend on those.
pub spec fn is_safe_to_deliver(
  message: Message,
  coord: Coordinator,
  nodes: [Participant; 3],
) -> Bool {
  match message {
    :request(_, _) => coord.stands_by(message)
    :reply(role, id, :vote(:yes)) => nodes[Int(role)].promised.has(id)
    :remark(_, _, id, :decision(:commit)) => coord.records.get(id)?.decision == :commit
    :remark(_, _, id, :decision(:abort)) => is_doomed(id, coord, nodes)
    :reply(_, _, _) | :remark(_, _, _, _) => true
  }
}

pub spec fn are_safe_to_send(
  effects: [Effect],
  coord: Coordinator,
  nodes: [Participant; 3],
) -> Bool {
  every effect in effects {
    if effect is :sent(message) { is_safe_to_deliver(message, coord, nodes) }
  }
}

spec fn is_over(flight: Flight, caps: Caps) -> Bool {
  flight.figures is some(flown) and not flown.are_within(caps)
}

// So R16 only has to look at each participant's route and lock, and not at the whole history.
pub proof fn clashes_are_flown_or_prepared(cluster: Cluster, name: Name, caps: Caps) {
  require every node in cluster.participants { node.flights.has(name) }

  spec is_flown_over = any node in cluster.participants { is_over(node.flights[name], caps) }

  claim if is_flown_over {
    any id: Name { clashes_with(cluster, id, name, caps) }
  } by {
    prove every node in cluster.participants {
      every id: Name {
        flight = node.flights[name]
        if is_source(cluster.coord, id, name, flight) and is_over(flight, caps) {
          clashes_with(cluster, id, name, caps)
        }
      }
    }
  }

  claim every id: Name {
    if not is_flown_over
        and clashes_with(cluster, id, name, caps)
        and cluster.coord.records[id].decision == :commit {
      every node in cluster.participants { node.flights[name].lock == id }
    }
  } by {
    prove every node in cluster.participants {
      node.promised.has(id) and node.states.get(id) != :aborted
    }

    // A commit that's active anywhere, and not yet replaced, is flown somewhere.
    prove every node in cluster.participants { node.states.get(id) != :active }
  }
}

// Caps that clash with no amendment still cover all that the old ones had to.
pub proof fn new_caps_are_safe(before: Cluster, after: [Participant; 3], name: Name, caps: Caps) {
  require every at, node in before.participants { has_new_caps(node, after[at], name, caps) }
  require every id: Name { not clashes_with(before, id, name, caps) }

  claim every id, record in before.coord.records {
    if record.decision == :commit and not is_replaced(record.amendment.value, after) {
      is_flyable(record.amendment.value, after)
    }
  } by {
    prove not clashes_with(before, id, name, caps)
    prove is_replaced(record.amendment.value, after)
      == is_replaced(record.amendment.value, before.participants)
  }

  claim every node in after {
    has_checked_promises(node, before.coord, before.network.is_down(:coord), after)
  }

  prove every id: Name {
    is_doomed(id, before.coord, after) == is_doomed(id, before.coord, before.participants)
  }

  prove every node in before.participants {
    every id, amendment in node.prepared {
      not clashes_with(before, id, name, caps)
        and before.coord.records.get(id)?.amendment == amendment
        and not is_replaced(amendment.value, before.participants)
    }
  }
}

// A message or a new flight changes no cap, and revives no amendment that's doomed or replaced.
pub proof fn same_caps_stay_met(before: Cluster, after: [Participant; 3]) {
  require keeps_set_ups(before.participants, after)
  require every at, node in before.participants {
    every id: Name {
      if node.has_vetoed(id) { after[at].has_vetoed(id) }
    }
  }

  claim every id: Name {
    if is_doomed(id, before.coord, before.participants) { is_doomed(id, before.coord, after) }
  }

  claim every _, record in before.coord.records {
    if record.decision == :commit and not is_replaced(record.amendment.value, after) {
      is_flyable(record.amendment.value, after)
    }
  }
}

// What a reply has just committed is prepared everywhere and isn't doomed, so it's within the caps.
pub proof fn reply_keeps_caps_met(before: Cluster, after: Coordinator) {
  spec nodes = before.participants

  require not before.network.is_down(:coord)
  require keeps_records(before.coord, after)
  require every node in nodes { is_in_step(node, after) }

  claim every id, record in after.records {
    if record.decision == :commit and not is_replaced(record.amendment.value, nodes) {
      is_flyable(record.amendment.value, nodes)
    }
  } by {
    prove if before.coord.records.get(id)?.decision != :commit {
      not is_doomed(id, before.coord, nodes)
        and every node in nodes { node.prepared.get(id) == record.amendment }
    }

    prove if before.coord.records.get(id)?.decision != :commit {
      nodes[Int(Role.fuel)].prepared.get(id) == record.amendment
        and nodes[Int(Role.crew)].prepared.get(id) == record.amendment
    }

    cases before.coord.records.get(id)?.decision == :commit
  }
}
