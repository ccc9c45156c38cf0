// The coordinator, which collects the votes on each amendment and decides it.
import sorted { SortedSet }
import ./protocol { Amendment, Change, Decision, Effect, Name, Reason, Reply, Role, Vote }
import ./rules

// An amendment's place in the order of acceptance, which is its position in `records`.
type Position = Int

// What survives a crash. An amendment with no decision is open.
pub data Record { amendment: Frozen<Amendment>, decision: Decision? = none }

// What a crash clears. Each participant's vote and ack is at the position of its Role.
pub data Tally { votes: rules.Votes = [none; 3], acks: [Bool; 3] = [false; 3], age: Size = 0 }

pub type Coordinator {
  pub readonly records: Map<Name, Record> = Map(),

  // An amendment that isn't here has an empty tally.
  tallies: Map<Position, Tally> = Map(),

  // These two save ticks and restarts from visiting the whole history. An amendment is unsettled
  // until all three acks are in memory.
  unsettled: SortedSet<Position> = SortedSet(),
  first_since_restart: Position = 0,
}

pub fn Coordinator.new() -> Coordinator { Coordinator {} }

// Whether every decision that was made before still stands.
spec fn keeps_decisions(before: Coordinator, after: Coordinator) -> Bool {
  every id, record in before.records {
    record.decision is none or after.records.get(id)?.decision == record.decision
  }
}

pub fn Coordinator.tally(self, id: Name) -> Tally { @tallies.get(@position(id)) else Tally {} }

// Opens a new amendment (R2).
pub fn Coordinator.accept(edit self, amendment: Amendment) -> List<Effect> {
  require not @records.has(amendment.id)
  claim keeps_decisions(old self, self)

  record = Record { amendment: Frozen.of(amendment) }
  _ = @unsettled.add(@records.size)
  @records[amendment.id] = record
  record.announce(:open)
}

// Returns no effects if the reply is ignored (R5, R8).
pub fn Coordinator.receive(edit self, sender: Role, id: Name, reply: Reply) -> List<Effect> {
  claim keeps_decisions(old self, self)

  match reply {
    :vote(vote) => @receive_vote(sender, id, vote)
    :ack => @receive_ack(sender, id)
    :query => if @records[id].decision is none { [] } else { [@records[id].send_to(sender)] }
  }
}

// Ages the open amendments, and repeats every request that hasn't been answered (R9).
pub fn Coordinator.tick(edit self) -> List<Effect> {
  claim keeps_decisions(old self, self)

  var effects = List<Effect>()
  for position in @unsettled.keys() { effects += @tick_amendment(position) }
  effects
}

// Forgets all votes, acks and ages (R1).
pub fn Coordinator.crash(edit self) {
  claim keeps_decisions(old self, self)

  for position, _ in @tallies { _ = @unsettled.add(position) }
  @tallies = Map()
}

// Aborts every open amendment (R10).
pub fn Coordinator.restart(edit self) -> List<Effect> {
  claim keeps_decisions(old self, self)

  var effects = List<Effect>()
  for position in @first_since_restart..@records.size {
    edit record = @records.value_at(position)
    if record.decision is none { effects += record.abort(:restart) }
  }

  @first_since_restart = @records.size
  effects
}

fn Coordinator.position(self, id: Name) -> Position {
  @records.position(id) else panic("the amendment has been accepted")
}

fn Coordinator.receive_vote(edit self, sender: Role, id: Name, vote: Vote) -> List<Effect> {
  position = @position(id)
  edit record = @records.value_at(position)
  if record.decision is not none { return [] }

  edit tally = @tallies.get_or_insert(position, Tally {})
  if tally.votes[Int(sender)] is not none { return [] }

  tally.votes[Int(sender)] = vote
  [Effect.voted(id, sender, vote)] + record.decide(tally)
}

fn Coordinator.receive_ack(edit self, sender: Role, id: Name) -> List<Effect> {
  position = @position(id)
  edit tally = @tallies.get_or_insert(position, Tally {})
  if tally.acks[Int(sender)] { return [] }

  tally.acks[Int(sender)] = true
  if tally.acks.all(has_acked => has_acked) { _ = @unsettled.remove(position) }
  [:acked(id, sender)]
}

fn Coordinator.tick_amendment(edit self, position: Position) -> List<Effect> {
  edit record = @records.value_at(position)
  edit tally = @tallies.get_or_insert(position, Tally {})
  if record.decision is not none { return record.send_where(role => not tally.acks[Int(role)]) }

  tally.age += 1
  announcement = record.decide(tally)
  if record.decision is not none { return announcement }
  record.send_where(role => tally.votes[Int(role)] is none)
}

// Applies R6 to an open amendment. Returns no effects if it stays open.
fn Record.decide(edit self, tally: Tally) -> List<Effect> {
  match rules.decide(tally.votes, tally.age) {
    some(:commit) => @commit()
    some(:abort) => @abort(if tally.votes.has(:no) { :vote } else { :timeout })
    none => []
  }
}

fn Record.commit(edit self) -> List<Effect> {
  @decision = :commit
  @announce(:committed)
}

fn Record.abort(edit self, reason: Reason) -> List<Effect> {
  @decision = :abort
  @announce(:aborted(reason))
}

// Reports the new state, and then tells all three participants.
fn Record.announce(self, change: Change) -> List<Effect> {
  [Effect.changed(:coord, @amendment.id, change)] + @send_where(_ => true)
}

fn Record.send_where(self, is_recipient: fn(Role) -> Bool) -> List<Effect> {
  Role.all.filter(is_recipient).map(role => @send_to(role))
}

// Sends the decision if there is one, and otherwise the prepare. Every request is made here, so
// none can announce a decision that hasn't been recorded.
fn Record.send_to(self, role: Role) -> Effect {
  match @decision {
    some(decision) => :sent(:request(role, :decision(@amendment.id, decision)))
    none => :sent(:request(role, :prepare(@amendment)))
  }
}
