// Dispatch, fuel planning or crew briefing. All of a participant's state survives a crash.
import ./protocol {
  Amendment, Decision, Effect, Flight, Name, ParticipantState, Reply, Request, Role, Change,
}
import ./rules

pub type Participant {
  pub readonly role: Role,
  pub readonly flights: Map<Name, Flight> = Map(),
  pub readonly states: Map<Name, ParticipantState> = Map(),

  // A commit only carries an ID, so a prepared amendment is kept until its decision comes.
  prepared: Map<Name, Frozen<Amendment>> = Map(),
}
  claim every id: Name { @prepared.has(id) == (@states.get(id) == :prepared) }
  // A prepared amendment always holds its flight's lock.
  claim every id, amendment in @prepared { @flights.get(amendment.flight)?.lock == id }

pub fn Participant.new(role: Role) -> Participant { Participant { role } }

pub fn Participant.add_flight(edit self, name: Name, flight: Flight) {
  require not @flights.has(name)

  @flights[name] = flight
}

// Returns no effects if the request is ignored.
pub fn Participant.receive(edit self, request: Request) -> List<Effect> {
  // The only state that ever changes is that of a prepared amendment whose decision has come.
  claim every id, before in old @states {
    @states.get(id) == before
      or (before == :prepared and request is :decision(decided, _) and decided == id)
  }

  match request {
    :prepare(amendment) => @receive_prepare(amendment)
    :decision(id, decision) => @receive_decision(id, decision)
  }
}

// Asks the coordinator about each prepared amendment (R9).
pub fn Participant.tick(self) -> List<Effect> {
  @prepared.keys().sorted().map(id => @send(id, :query))
}

// R4.
fn Participant.receive_prepare(edit self, amendment: Frozen<Amendment>) -> List<Effect> {
  match @states.get(amendment.id) {
    some(:prepared) => [@send(amendment.id, :vote(:yes))]
    some(:aborted) => [@send(amendment.id, :vote(:no))]
    some(:active) => []
    none => @vote_on(amendment)
  }
}

fn Participant.vote_on(edit self, amendment: Frozen<Amendment>) -> List<Effect> {
  proved require not @states.has(amendment.id)

  id = amendment.id
  edit flight = @flights.get(amendment.flight) else panic("a proposed flight has been set up")
  if rules.vote(@role, flight, amendment.value) is :no(reason) {
    @states[id] = :aborted
    return [@changed(id, :aborted(reason)), @send(id, :vote(:no))]
  }

  flight.lock = id
  @states[id] = :prepared
  @prepared[id] = amendment
  [@changed(id, :prepared), @send(id, :vote(:yes))]
}

// R7.
fn Participant.receive_decision(edit self, id: Name, decision: Decision) -> List<Effect> {
  before: ParticipantState? = @states.get(id)
  after = rules.state_after(before, decision) else return []
  change: Change = match (decision, after) {
    (:commit, :active) => :active
    (:abort, :aborted) => :aborted(:decision)
    else => return []  // A decision that wasn't followed isn't acknowledged.
  }

  if before == after { return [@send(id, :ack)] }

  @states[id] = after
  if @prepared.swap_remove(id) is some(amendment) {
    edit flight = @flights.get(amendment.flight) else panic("a prepared flight has been set up")
    flight.lock = none
    if after == :active {
      flight.revision = amendment.base + 1
      flight.route = amendment.route
    }
  }

  [@changed(id, change), @send(id, :ack)]
}

fn Participant.changed(self, id: Name, change: Change) -> Effect {
  :changed(:participant(@role), id, change)
}

fn Participant.send(self, id: Name, reply: Reply) -> Effect { :sent(:reply(@role, id, reply)) }
