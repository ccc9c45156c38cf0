// The four nodes and the network between them, stepped one event at a time.
import ./coordinator { Coordinator }
import ./events { Event, MessageNumber, Refusal }
import ./invariants {
  are_safe_to_send, can_catch_up, clashes_are_flown_or_prepared, has_applied_active,
  has_checked_promises, is_in_step, is_doomed, is_safe_to_deliver, same_caps_stay_met,
  message_keeps_routes, new_caps_are_safe, reply_keeps_caps_met, same_revision_is_same_route,
}
import ./network { Network }
import ./output
import ./participant { Participant, has_new_caps }
import ./promises {
  allows_caps, clashes_with, delivered_by, flights_as_set_up, is_flyable, is_replaced, is_source,
  keeps_outcomes, keeps_set_ups, records_as_proposed, sets_only_caps, stays_prepared,
}
import ./protocol { Amendment, Caps, Effect, Message, Name, NewFlight, Node, Role }
import ./rules

pub type Cluster {
  pub readonly coord: Coordinator,
  pub readonly participants: [Participant; 3],  // Each is at the position of its Role.
  pub readonly network: Network,
}
  // P4. An amendment that's active anywhere is committed, and isn't aborted anywhere.
  claim every node in @participants {
    every id, state in node.states {
      if state == :active {
        @coord.records.get(id)?.decision == :commit
          and every other in @participants { other.states.get(id) != :aborted }
      }
    }
  }
  // P7. The same revision of a flight is the same route for everyone.
  claim every node in @participants {
    every other in @participants {
      every name, ours in node.flights {
        other.flights.get(name) is some(theirs)
          and (theirs.revision != ours.revision or theirs.route == ours.route)
      }
    }
  }
  // P8. An amendment that's aborted anywhere isn't committed. `apply` claims that it stays aborted.
  claim every node in @participants {
    every id, state in node.states {
      if state == :aborted { @coord.records.get(id)?.decision != :commit }
    }
  }
  // The hazard in SPEC.md's Purpose. Past revision 1, everyone flies by the route of an amendment
  // that was committed. That stays within fuel planning's and crew briefing's caps, as they stand
  // now, until nobody flies by it any more.
  claim every node in @participants {
    every name, flight in node.flights {
      flight.revision == 1 or any id: Name { is_source(@coord, id, name, flight) }
    }
  }
  claim every _, record in @coord.records {
    if record.decision == :commit and not is_replaced(record.amendment.value, @participants) {
      is_flyable(record.amendment.value, @participants)
    }
  }
  // The rest are why those go on holding, whichever message is delivered next.
  claim every at, node in @participants { Int(node.role) == at and is_in_step(node, @coord) }
  claim every node in @participants {
    every other in @participants {
      every name: Name { can_catch_up(node, other, name) }
    }
  }
  claim every node in @participants { has_applied_active(node, @coord) }
  claim every node in @participants {
    has_checked_promises(node, @coord, @network.is_down(:coord), @participants)
  }
  claim every node in @participants {
    every id, state in node.states {
      if state == :aborted { is_doomed(id, @coord, @participants) }
    }
  }
  claim every slot in @network.pool {
    if slot is some(message) { is_safe_to_deliver(message, @coord, @participants) }
  }

pub fn Cluster.new() -> Cluster {
  Cluster {
    coord: Coordinator(),
    participants: [Participant(:dispatch), Participant(:fuel), Participant(:crew)],
    network: Network(),
  }
}

// Returns the lines to print.
pub fn Cluster.apply(edit self, event: Event) -> List<Text> {
  // P5. A prepared amendment stays prepared, with its lock, until its decision is delivered there.
  claim stays_prepared(old @participants, @participants, delivered_by(old self, event))

  // So P8's "then or later" follows from the type's claim.
  claim keeps_outcomes(old @participants, @participants)

  // So the amendment and the caps that it's checked against are the ones that the events gave.
  claim records_as_proposed(old @coord, @coord, event) by {
    cases event  // Without this, the proof needs the longer search.
  }

  claim flights_as_set_up(old @participants, @participants, event)
  claim event is :caps(_, _) or keeps_set_ups(old @participants, @participants)

  // P10. New caps are set just when their line is printed, and nothing else changes with them.
  claim if event is :caps(name, caps) {
    if result == [output.caps_line(name, caps)] {
      sets_only_caps(old self, self, name, caps)
    } else {
      identical(self, old self)
    }
  }

  // R15 and R16 refuse no more than they have to.
  claim if event is :caps(name, caps) {
    (result == [output.caps_line(name, caps)]) == allows_caps(old self, name, caps)
  }

  match event {
    :flight(name, flight) => [@add_flight(name, flight)]
    :propose(amendment) => @propose(amendment)
    :deliver(number) => @deliver(number)
    :drop(number) => [@drop(number)]
    :tick(node) => @tick(node)
    :crash(node) => [@crash(node)]
    :restart(node) => @restart(node)
    :split(side) => {
      @network.split(side)
      [output.split_line]
    }
    :heal => {
      @network.heal()
      [output.healed_line]
    }
    :show(node) => @show(node)
    :consult(role) => @consult(role)
    :caps(name, caps) => [@set_caps(name, caps)]
  } catch refusal {
    [output.refused_line(refusal)]
  }
}

fn Cluster.has_flight(self, name: Name) -> Bool {
  @participants.all(node => node.flights.has(name))
}

fn Cluster.add_flight(edit self, name: Name, flight: NewFlight) -> Text {
  claim stays_prepared(old @participants, @participants, none)
  claim keeps_outcomes(old @participants, @participants)
  claim flights_as_set_up(old @participants, @participants, :flight(name, flight))
  claim keeps_set_ups(old @participants, @participants)

  if @has_flight(name) { fail Refusal.exists }

  for at, edit node in @participants {
    invariant every i, before in old @participants {
      every other: Name {
        @participants[i].flights.get(other)
          == if i < at and other == name { flight } else { before.flights.get(other) }
      }
    }

    node.add_flight(name, flight)
  }

  proof same_caps_stay_met(old self, @participants)
  output.flight_line(name, flight.revision)
}

// R15.
fn Cluster.set_caps(edit self, name: Name, caps: Caps) -> Text {
  claim if succeeds {
    result == output.caps_line(name, caps) and sets_only_caps(old self, self, name, caps)
  } else {
    identical(self, old self)
  }

  claim succeeds == allows_caps(old self, name, caps)

  // Caps that don't go down are never refused.
  claim if (old self).has_flight(name) and every node in old @participants {
    was = node.flights[name].caps
    was.max_fuel <= caps.max_fuel and was.max_minutes <= caps.max_minutes
  } {
    succeeds
  }

  if not @has_flight(name) { fail Refusal.unknown }
  if @are_too_low(name, caps) { fail Refusal.unflyable }

  for at, edit node in @participants {
    invariant every i, before in old @participants {
      if i < at {
        has_new_caps(before, @participants[i], name, caps)
      } else {
        identical(@participants[i], before)
      }
    }

    node.set_caps(name, caps)
  }

  proof new_caps_are_safe(old self, @participants, name, caps)
  output.caps_line(name, caps)
}

// R16.
fn Cluster.are_too_low(self, name: Name, caps: Caps) -> Bool {
  proved require @has_flight(name)
  claim result == any id: Name { clashes_with(self, id, name, caps) }

  proof clashes_are_flown_or_prepared(self, name, caps)
  @participants.any(node => @holds_up(node, name, caps))
}

// Whether this participant flies a route that's over these caps, or has said yes to one that's over
// the cap that it checks. It can't take back a yes, and nobody else checks its cap.
fn Cluster.holds_up(self, node: Participant, name: Name, caps: Caps) -> Bool {
  flight = node.flights[name]
  if flight.figures is some(flown) and rules.is_over_either_cap(flown, caps) { return true }

  id = flight.lock else return false
  rules.is_over_own_cap(node.role, node.prepared[id].figures, caps) and not @is_lost(id)
}

// R16's "lost": the amendment is aborted somewhere, or will be when the coordinator restarts. The
// proofs' `is_doomed` is just the first half, since it has to stay true through every event, and a
// coordinator doesn't stay down.
fn Cluster.is_lost(self, id: Name) -> Bool {
  match @coord.records[id].decision {
    some(decision) => decision == :abort
    none => @network.is_down(:coord) or @participants.any(node => node.states.get(id) == :aborted)
  }
}

// R2.
fn Cluster.propose(edit self, amendment: Amendment) -> List<Text> {
  claim records_as_proposed(old @coord, @coord, :propose(amendment))

  if @network.is_down(:coord) { fail Refusal.down }
  if @coord.records.get(amendment.id) is some(record) {
    if record.amendment.value != amendment { fail Refusal.conflict }
    return [output.already_line(amendment.id, record.decision)]
  }

  if not @has_flight(amendment.flight) { fail Refusal.unknown }

  @carry_out(@coord.accept(amendment))
}

// R3.
fn Cluster.deliver(edit self, number: MessageNumber) -> List<Text> {
  claim stays_prepared(old @participants, @participants, delivered_by(old self, :deliver(number)))
  claim keeps_outcomes(old @participants, @participants)
  claim flights_as_set_up(old @participants, @participants, :deliver(number))
  claim keeps_set_ups(old @participants, @participants)

  message = @network.message(number) else fail Refusal.missing
  if @network.is_blocked(message) { return [output.blocked_line(number)] }

  effects = match message {
    :reply(role, id, reply) => @coord.receive(role, id, reply)
    :request(role, _) | :remark(_, role, _, _) => @pass_to_participant(role, message)
  }

  if message is :reply(_, _, _) {
    proof reply_keeps_caps_met(old self, @coord)
  }

  if effects.is_empty() { [output.ignored_line(number)] } else { @carry_out(effects) }
}

// This is a function so that it can have claims. Unless it's `inline`, every message is copied as
// it's delivered, and a run takes up to a tenth more instructions.
inline fn Cluster.pass_to_participant(edit self, role: Role, message: Message) -> List<Effect> {
  proved require message.receiver() == :participant(role)
  proved require is_safe_to_deliver(message, @coord, @participants)
  claim stays_prepared(old @participants, @participants, message)
  claim keeps_outcomes(old @participants, @participants)
  claim keeps_set_ups(old @participants, @participants)
  claim are_safe_to_send(result, @coord, @participants)

  spec before = @participants[Int(role)]
  effects = match message {
    :request(_, request) => @participants[Int(role)].receive_from_coordinator(request)
    :remark(sender, _, id, remark) => @participants[Int(role)].receive_from_peer(sender, id, remark)
    :reply(_, _, _) => never
  }

  spec after = @participants[Int(role)]
  spec id = message.id()
  spec told = message.told_decision()

  // An abort here is an earlier one, or follows the sender's, or is a veto that the message drew.
  prove if after.states.get(id) == :aborted { is_doomed(id, @coord, @participants) }

  // What's still prepared has its lock, by Participant's own claims.
  prove every held, amendment in before.prepared {
    (after.prepared.get(held) == amendment and after.flights.get(amendment.flight)?.lock == held)
      or (told is not none and held == id)
  }

  proof same_caps_stay_met(old self, @participants)
  prove has_applied_active(after, @coord)
  prove every other in old @participants {
    every name: Name {
      can_catch_up(after, other, name) and can_catch_up(other, after, name)
    }
  } by {
    message_keeps_routes(before, after, id, told, other, @coord, name)
  }

  proof same_revision_is_same_route(@participants)
  effects
}

fn Cluster.drop(edit self, number: MessageNumber) -> Text {
  if not @network.drop(number) { fail Refusal.missing }
  output.dropped_line(number)
}

// R9.
fn Cluster.tick(edit self, node: Node) -> List<Text> {
  if @network.is_down(node) { fail Refusal.down }

  effects = match node {
    :coord => @coord.tick()
    :participant(role) => @participants[Int(role)].tick()
  }

  if effects.is_empty() { [output.idle_line(node)] } else { @carry_out(effects) }
}

// R11.
fn Cluster.consult(edit self, role: Role) -> List<Text> {
  if @network.is_down(:participant(role)) { fail Refusal.down }

  effects = @participants[Int(role)].consult()
  if effects.is_empty() { [output.idle_line(:participant(role))] } else { @carry_out(effects) }
}

fn Cluster.crash(edit self, node: Node) -> Text {
  if @network.is_down(node) { fail Refusal.down }

  @network.take_down(node)
  if node is :coord { @coord.crash() }
  output.crashed_line(node)
}

// R10.
fn Cluster.restart(edit self, node: Node) -> List<Text> {
  if not @network.is_down(node) { fail Refusal.up }

  @network.bring_up(node)
  var lines: List<Text> = [output.restarted_line(node)]
  if node is :coord { lines += @carry_out(@coord.restart()) }
  lines
}

fn Cluster.show(self, node: Node) -> List<Text> {
  details = match node {
    :coord => output.coordinator_lines(@coord)
    :participant(role) => output.participant_lines(@participants[Int(role)])
  }

  [output.node_line(node, @network.is_down(node))] + details
}

// Puts a node's messages in the pool, and returns a line for each of its effects.
fn Cluster.carry_out(edit self, effects: [Effect]) -> List<Text> {
  proved require are_safe_to_send(effects, @coord, @participants)

  effects.map(effect => match effect {
    :changed(node, id, change) => output.state_line(node, id, change)
    :voted(id, role, vote) => output.vote_line(id, role, vote)
    :acked(id, role) => output.acked_line(id, role)
    :waiting(role, id, peer) => output.waiting_line(role, id, peer)
    :sent(message) => output.sent_line(@network.send(message), message)
  })
}
