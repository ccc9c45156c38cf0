// Dispatch, fuel planning or crew briefing. All of a participant's state survives a crash.
import ./protocol {
  Amendment, Caps, Decision, Effect, Flight, Message, Name, NewFlight, ParticipantState, Reply,
  Request, Role, Change, Reason, Remark,
}
import ./rules

pub type Participant {
  pub readonly role: Role,
  pub readonly flights: Map<Name, Flight> = Map(),
  pub readonly states: Map<Name, ParticipantState> = Map(),

  // A commit only carries an ID, so a prepared amendment is kept until its decision comes.
  pub readonly prepared: Map<Name, Frozen<Amendment>> = Map(),

  // Every amendment that it has ever said yes to, including those that it has aborted since.
  pub readonly promised: ProofOnly<List<Name>> = proof_only([]),
}
  claim every id: Name {
    match @states.get(id) {
      some(:prepared | :active) => @promised.has(id)
      some(:aborted) => true
      none => not @promised.has(id)
    }
  }
  claim every id: Name { @prepared.has(id) == (@states.get(id) == :prepared) }
  // A prepared amendment always holds its flight's lock, and amends the current revision.
  claim every id, amendment in @prepared {
    @flights.get(amendment.flight) is some(flight)
      and flight.lock == id
      and flight.revision == amendment.base
  }
  // A lock always belongs to an amendment that's prepared for that flight, so none is left behind.
  claim every name, flight in @flights {
    if flight.lock is some(id) { @prepared.get(id)?.flight == name }
  }

// Whether this participant's state bears out a message that's sent in its name.
pub spec fn Participant.stands_by(self, message: Message) -> Bool {
  match message {
    :request(_, _) => false
    :reply(sender, id, reply) => sender == @role and match reply {
      :vote(:yes) | :query => @states.get(id) == :prepared
      :vote(:no) => @states.get(id) == :aborted
      :ack => @states.get(id) == :active or @states.get(id) == :aborted
    }
    :remark(sender, _, id, remark) => sender == @role and match remark {
      :ask | :unsure => @states.get(id) == :prepared
      :decision(:commit) => @states.get(id) == :active
      :decision(:abort) => @states.get(id) == :aborted
    }
  }
}

// Whether it has aborted the amendment without ever saying yes, so that it never will.
pub spec fn Participant.has_vetoed(self, id: Name) -> Bool {
  @states.get(id) == :aborted and not @promised.has(id)
}

// The only amendment that a message ever changes is a prepared one whose decision has come. `about`
// is the amendment that the message names, and `told` is the decision that it carries, if any.
pub spec fn keeps_states(
  before: Participant,
  after: Participant,
  about: Name,
  told: Decision?,
) -> Bool {
  every id, state in before.states {
    (after.states.get(id) == state and after.prepared.get(id) == before.prepared.get(id))
      or (state == :prepared and told is not none and about == id)
  }
}

// Only the commit of the amendment that holds a flight's lock changes its revision, its route or
// what that needs. They become that amendment's. No message changes a cap.
pub spec fn keeps_flights(
  before: Participant,
  after: Participant,
  about: Name,
  told: Decision?,
) -> Bool {
  (every name, _ in after.flights { before.flights.has(name) })
    and every name, was in before.flights {
      after.flights.get(name) is some(now)
        and now.caps == was.caps
        and if told == :commit and was.lock == about {
          before.prepared.get(about) is some(amendment)
            and now.revision == amendment.base + 1
            and now.route == amendment.route
            and now.figures == amendment.figures
        } else {
          now == Flight { ..was, lock: now.lock }
        }
    }
}

// A promise is never forgotten, and is only made for an amendment that had no state.
pub spec fn keeps_promises(before: Participant, after: Participant) -> Bool {
  every id, _ in before.states { after.promised.has(id) == before.promised.has(id) }
}

// Whether this flight now has these caps, and nothing else has changed.
pub spec fn has_new_caps(before: Participant, after: Participant, name: Name, caps: Caps) -> Bool {
  was = before.flights.get(name) else return false
  after.role == before.role
    and identical(after.states, before.states)
    and identical(after.prepared, before.prepared)
    and after.promised == before.promised
    and after.flights.get(name) == Flight { ..was, caps }
    and every other: Name {
      other == name or after.flights.get(other) == before.flights.get(other)
    }
}

// What came of a commit or an abort that a participant was given.
type Receipt = followed(Change) | already_followed | not_followed

pub fn Participant.new(role: Role) -> Participant { Participant { role } }

pub fn Participant.add_flight(edit self, name: Name, flight: NewFlight) {
  require not @flights.has(name)

  @flights[name] = flight
}

pub fn Participant.set_caps(edit self, name: Name, caps: Caps) {
  claim has_new_caps(old self, self, name, caps)

  edit flight = @flights.get(name) else panic("a flight that gets new caps has been set up")
  flight.caps = caps
}

// Returns no effects if the request is ignored.
pub fn Participant.receive_from_coordinator(edit self, request: Request) -> List<Effect> {
  claim keeps_states(old self, self, request.id(), request.told_decision())
  claim keeps_flights(old self, self, request.id(), request.told_decision())
  claim keeps_promises(old self, self)
  claim if not (old @states).has(request.id()) and @states.get(request.id()) == :aborted {
    @has_vetoed(request.id())
  }

  // It only learns of the amendment that the request names.
  claim every id, _ in @states { (old @states).has(id) or id == request.id() }
  claim every id, amendment in @prepared {
    (old @prepared).get(id) == amendment or (request == :prepare(amendment) and amendment.id == id)
  }

  // A decision has the effect that P3 gives it.
  claim if request is :decision(id, decision) {
    @states.get(id) == rules.state_after((old @states).get(id), decision)
  }

  // A new amendment is prepared if P1 gives it a yes, and is otherwise aborted for P1's reason.
  claim if request is :prepare(amendment) and not (old @states).has(amendment.id) {
    (old @flights).get(amendment.flight) is some(flight)
      and match rules.vote(@role, flight, amendment.value) {
        :yes => @prepared.get(amendment.id) == amendment
        :no(reason) => @states.get(amendment.id) == :aborted
          and result.first() == :changed(:participant(@role), amendment.id, :aborted(reason))
      }
  }

  // Every reply is true of the state that the request has left.
  claim every effect in result {
    if effect is :sent(message) { @stands_by(message) }
  }

  // A prepare is answered with a vote unless it's active, and a followed decision with an ack.
  claim match request {
    :prepare(amendment) => match @states.get(amendment.id) {
      some(:prepared) => result.last() == :sent(:reply(@role, amendment.id, :vote(:yes)))
      some(:aborted) => result.last() == :sent(:reply(@role, amendment.id, :vote(:no)))
      else => result.is_empty()
    }
    :decision(id, decision) => (result.last() == :sent(:reply(@role, id, :ack)))
      == (@states.get(id) == if decision == :commit { :active } else { :aborted })
  }

  match request {
    :prepare(amendment) => @answer_prepare(amendment)
    :decision(id, decision) => @follow_coordinator(id, decision)
  }
}

// Returns no effects if the remark is ignored.
pub fn Participant.receive_from_peer(
  edit self,
  sender: Role,
  id: Name,
  remark: Remark,
) -> List<Effect> {
  claim keeps_states(old self, self, id, remark.told_decision())
  claim keeps_flights(old self, self, id, remark.told_decision())

  // It only learns of the amendment that the remark names, and promises nothing.
  claim every other, _ in @states { (old @states).has(other) or other == id }
  claim every other, amendment in @prepared { (old @prepared).get(other) == amendment }
  claim @promised == old @promised

  // A peer's decision has the effect that P3 gives it, and an ask aborts what has no state.
  spec before = (old @states).get(id)
  claim @states.get(id) == match remark {
    :decision(decision) => rules.state_after(before, decision)
    :ask => if before is none { :aborted } else { before }
    :unsure => before
  }

  // All that it says is true of the state that the remark has left, and none of it is an ack.
  claim every effect in result {
    if effect is :sent(message) { @stands_by(message) and message is not :reply(_, _, :ack) }
  }

  // An ask is answered, and a decision that's news goes on to the third participant.
  claim if remark == :ask {
    result.last() is some(:sent(:remark(_, receiver, about, answer)))
      and receiver == sender
      and about == id
      and answer != :ask
  }

  claim if remark is :decision(_) and @states.get(id) != before {
    result.last() is some(:sent(:remark(_, third, about, passed)))
      and third != @role
      and third != sender
      and about == id
      and passed == remark
  }

  match remark {
    :ask => @answer_ask(sender, id)
    :decision(decision) => @follow_peer(sender, id, decision)
    :unsure => if @prepared.has(id) { [:waiting(@role, id, sender)] } else { [] }
  }
}

// Asks the coordinator about each prepared amendment (R9).
pub fn Participant.tick(self) -> List<Effect> {
  claim every effect in result { effect is :sent(:reply(_, _, :query)) }
  claim every effect in result { effect is :sent(message) and @stands_by(message) }

  @prepared.keys().sorted().map(id => @send_to_coordinator(id, :query))
}

// Asks both peers about each prepared amendment (R11).
pub fn Participant.consult(self) -> List<Effect> {
  claim every effect in result { effect is :sent(message) and @stands_by(message) }

  peers = Role.all.filter(role => role != @role)
  @prepared.keys().sorted().flat_map(id => peers.map(peer => @send_to_peer(peer, id, :ask)))
}

// R4.
fn Participant.answer_prepare(edit self, amendment: Frozen<Amendment>) -> List<Effect> {
  match @states.get(amendment.id) {
    some(:prepared) => [@send_to_coordinator(amendment.id, :vote(:yes))]
    some(:aborted) => [@send_to_coordinator(amendment.id, :vote(:no))]
    some(:active) => []
    none => @vote_on(amendment)
  }
}

fn Participant.vote_on(edit self, amendment: Frozen<Amendment>) -> List<Effect> {
  proved require not @states.has(amendment.id)

  id = amendment.id
  edit flight = @flights.get(amendment.flight) else panic("a proposed flight has been set up")
  if rules.vote(@role, flight, amendment.value) is :no(reason) { return @refuse(id, reason) }

  flight.lock = id
  @states[id] = :prepared
  @prepared[id] = amendment
  @promised = proof_only(@promised + [id])
  [@changed(id, :prepared), @send_to_coordinator(id, :vote(:yes))]
}

// R12.
fn Participant.answer_ask(edit self, asker: Role, id: Name) -> List<Effect> {
  match @states.get(id) {
    some(:active) => [@send_to_peer(asker, id, :decision(:commit))]
    some(:aborted) => [@send_to_peer(asker, id, :decision(:abort))]
    some(:prepared) => [@send_to_peer(asker, id, :unsure)]
    none => @refuse(id, :asked) + [@send_to_peer(asker, id, :decision(:abort))]
  }
}

// R7.
fn Participant.follow_coordinator(edit self, id: Name, decision: Decision) -> List<Effect> {
  match @follow(id, decision, :decision) {
    :followed(change) => [@changed(id, change), @send_to_coordinator(id, :ack)]
    :already_followed => [@send_to_coordinator(id, :ack)]
    :not_followed => []
  }
}

// R13.
fn Participant.follow_peer(edit self, sender: Role, id: Name, decision: Decision) -> List<Effect> {
  match @follow(id, decision, :peer) {
    :followed(change) => [
      @changed(id, change),
      @send_to_peer(@other_peer(sender), id, :decision(decision)),
    ]
    :already_followed | :not_followed => []
  }
}

// Gives a decision its effect, whoever sent it. `reason` is the one to report for an abort.
// It's `inline` so that no Receipt is built at run time.
inline fn Participant.follow(edit self, id: Name, decision: Decision, reason: Reason) -> Receipt {
  before: ParticipantState? = @states.get(id)
  after = rules.state_after(before, decision) else return :not_followed
  change: Change = match (decision, after) {
    (:commit, :active) => :active
    (:abort, :aborted) => :aborted(reason)
    else => return :not_followed
  }

  if before == after { return :already_followed }

  @settle(id, after)
  :followed(change)
}

// Votes no on an amendment that has no state, so that it can never get this participant's yes.
fn Participant.refuse(edit self, id: Name, reason: Reason) -> List<Effect> {
  proved require not @states.has(id)

  @states[id] = :aborted
  [@changed(id, :aborted(reason)), @send_to_coordinator(id, :vote(:no))]
}

// Records an outcome. A prepared amendment frees its lock, and amends its flight if it's active.
fn Participant.settle(edit self, id: Name, outcome: ParticipantState) {
  proved require outcome == :aborted or (outcome == :active and @prepared.has(id))

  @states[id] = outcome
  if @prepared.swap_remove(id) is some(amendment) {
    edit flight = @flights.get(amendment.flight) else panic("a prepared flight has been set up")
    flight.lock = none
    if outcome == :active {
      flight.route = amendment.route
      (flight.revision, flight.figures) = (u32(amendment.base + 1), amendment.figures)
    }
  }
}

fn Participant.other_peer(self, peer: Role) -> Role {
  Role.all.first_where(role => role != @role and role != peer)
    else panic("there are three participants")
}

fn Participant.changed(self, id: Name, change: Change) -> Effect {
  :changed(:participant(@role), id, change)
}

fn Participant.send_to_coordinator(self, id: Name, reply: Reply) -> Effect {
  :sent(:reply(@role, id, reply))
}

fn Participant.send_to_peer(self, peer: Role, id: Name, remark: Remark) -> Effect {
  :sent(:remark(@role, peer, id, remark))
}
