// The terms in which cluster.stet states its promises. These say what's promised, so an edit here
// can weaken a claim. What only helps to prove them is in invariants.stet.
import ./cluster { Cluster }
import ./coordinator { Coordinator, keeps_records }
import ./events { Event }
import ./participant { Participant, has_new_caps }
import ./protocol { Amendment, Caps, Flight, Message, Name, Role }

// Whether this amendment is committed, and is the one that gives a flight its revision and route.
pub spec fn is_source(coord: Coordinator, id: Name, name: Name, flight: Flight) -> Bool {
  record = coord.records.get(id) else return false
  record.decision == :commit
    and record.amendment.flight == name
    and record.amendment.base + 1 == flight.revision
    and record.amendment.route == flight.route
    and flight.figures == record.amendment.figures
}

// Whether every participant has moved on to a later revision than this amendment's.
pub spec fn is_replaced(amendment: Amendment, nodes: [Participant; 3]) -> Bool {
  every node in nodes {
    node.flights.get(amendment.flight) is some(flight) and flight.revision > amendment.base + 1
  }
}

// Whether the amendment is within each cap, at the participant that checks it.
pub spec fn is_flyable(amendment: Amendment, nodes: [Participant; 3]) -> Bool {
  at_fuel = nodes[Int(Role.fuel)].flights.get(amendment.flight) else return false
  at_crew = nodes[Int(Role.crew)].flights.get(amendment.flight) else return false
  amendment.figures.fuel <= at_fuel.caps.max_fuel
    and amendment.figures.minutes <= at_crew.caps.max_minutes
}

// The message that this event would get through to its receiver, if there is one.
pub spec fn delivered_by(cluster: Cluster, event: Event) -> Message? {
  :deliver(number) = event else return none
  message = try cluster.network.message(number)
  if cluster.network.is_blocked(message) { none } else { message }
}

// Whether all that was prepared still is, with its lock, unless its own decision was delivered.
pub spec fn stays_prepared(
  before: [Participant; 3],
  after: [Participant; 3],
  delivered: Message?,
) -> Bool {
  every at, node in before {
    every id, amendment in node.prepared {
      (after[at].states.get(id) == :prepared
          and after[at].flights.get(amendment.flight)?.lock == id)
        or (delivered
            is some(:request(role, :decision(decided, _)) | :remark(_, role, decided, :decision(_)))
          and role == node.role
          and decided == id)
    }
  }
}

// Whether every amendment that was active or aborted at a participant still is.
pub spec fn keeps_outcomes(before: [Participant; 3], after: [Participant; 3]) -> Bool {
  every at, node in before {
    every id, state in node.states { state == :prepared or after[at].states.get(id) == state }
  }
}

// Whether the records and decisions all stand, and any new record is just what was proposed.
pub spec fn records_as_proposed(before: Coordinator, after: Coordinator, event: Event) -> Bool {
  keeps_records(before, after) and every id, record in after.records {
    before.records.has(id) or event == :propose(record.amendment.value)
  }
}

// Whether any new flight is just what the event set up.
pub spec fn flights_as_set_up(
  before: [Participant; 3],
  after: [Participant; 3],
  event: Event,
) -> Bool {
  every at, node in after {
    every name, flight in node.flights {
      before[at].flights.has(name)
        or (event is :flight(named, given) and named == name and given == flight)
    }
  }
}

// Whether every flight keeps its caps, and changes its route only by moving to a later revision.
pub spec fn keeps_set_ups(before: [Participant; 3], after: [Participant; 3]) -> Bool {
  every at, node in before {
    every name, was in node.flights {
      after[at].flights.get(name) is some(now)
        and now.caps == was.caps
        and (now.revision > was.revision
          or (now.revision == was.revision and now.route == was.route))
    }
  }
}

// Whether this flight has these caps at every participant, and nothing else has changed.
pub spec fn sets_only_caps(before: Cluster, after: Cluster, name: Name, caps: Caps) -> Bool {
  identical(after.coord, before.coord)
    and identical(after.network, before.network)
    and every at, node in before.participants {
      has_new_caps(node, after.participants[at], name, caps)
    }
}

// Whether an amendment of this flight is over these caps, and is flown or may yet be.
pub spec fn clashes_with(cluster: Cluster, id: Name, name: Name, caps: Caps) -> Bool {
  record = cluster.coord.records.get(id) else return false
  amendment = record.amendment.value
  amendment.flight == name and match record.decision {
    some(:commit) =>
      not is_replaced(amendment, cluster.participants) and not amendment.figures.are_within(caps)
    some(:abort) => false
    none => not cluster.network.is_down(:coord)
      and (every node in cluster.participants { node.states.get(id) != :aborted })
      and ((cluster.participants[Int(Role.fuel)].prepared.has(id)
          and amendment.figures.fuel > caps.max_fuel)
        or (cluster.participants[Int(Role.crew)].prepared.has(id)
          and amendment.figures.minutes > caps.max_minutes))
  }
}

pub spec fn allows_caps(cluster: Cluster, name: Name, caps: Caps) -> Bool {
  (every node in cluster.participants { node.flights.has(name) })
    and every id: Name { not clashes_with(cluster, id, name, caps) }
}
