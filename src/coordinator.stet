// The coordinator, which collects the votes on each amendment and decides it.
import sorted { SortedSet }
import ./protocol { Amendment, Change, Decision, Effect, Message, Name, Reason, Reply, Role, Vote }
import ./rules

// An amendment's place in the order of acceptance, which is its position in `records`.
type Position = Int

// What survives a crash. An amendment with no decision is open.
pub data Record { amendment: Frozen<Amendment>, decision: Decision? = none }

// What a crash clears. Each participant's vote and ack is at the position of its Role.
pub data Tally { votes: rules.Votes = [none; 3], acks: [Bool; 3] = [false; 3], age: Size = 0 }

pub type Coordinator {
  pub readonly records: Map<Name, Record> = Map(),

  // An amendment that isn't here has an empty tally.
  tallies: Map<Position, Tally> = Map(),

  // These two save ticks and restarts from visiting the whole history. An amendment is unsettled
  // until all three acks are in memory.
  unsettled: SortedSet<Position> = SortedSet(),
  first_since_restart: Position = 0,
}
  claim every id, record in @records { record.amendment.id == id }
  // A new amendment can't inherit a tally.
  claim every position, _ in @tallies { 0 <= position < @records.size }
  claim 0 <= @first_since_restart <= @records.size
  claim every position in 0..@first_since_restart {
    @records.value_at(position).decision is not none
  }
  claim every pub method { keeps_records(old self, self) }
  claim every pub method except [accept] {
    every id, _ in @records { (old @records).has(id) }
  }
  // So an amendment is committed only if a yes has come from each of the three.
  claim every pub method except [receive] { gains_no_yes(old self, self) }

// Whether every amendment that was accepted, and every decision that was made, still stands.
pub spec fn keeps_records(before: Coordinator, after: Coordinator) -> Bool {
  every id, record in before.records {
    after.records.get(id) is some(kept)
      and kept.amendment == record.amendment
      and (record.decision is none or kept.decision == record.decision)
  }
}

pub spec fn Coordinator.held_tally(self, id: Name) -> Tally {
  position = @records.position(id) else return Tally {}
  @tallies.get(position) else Tally {}
}

// Whether the coordinator relies on a yes from this participant: it holds that vote on an open
// amendment, or it has committed the amendment.
pub spec fn Coordinator.relies_on_yes(self, role: Role, id: Name) -> Bool {
  match @records.get(id)?.decision {
    some(decision) => decision == :commit
    none => @held_tally(id).votes[Int(role)] == :yes
  }
}

spec fn gains_no_yes(before: Coordinator, after: Coordinator) -> Bool {
  every role: Role {
    every id: Name {
      if after.relies_on_yes(role, id) { before.relies_on_yes(role, id) }
    }
  }
}

// Whether the records bear out a message that's sent in the coordinator's name.
pub spec fn Coordinator.stands_by(self, message: Message) -> Bool {
  match message {
    :request(_, :prepare(amendment)) => @records.get(amendment.id)?.amendment == amendment
    :request(_, :decision(id, decision)) => @records.get(id)?.decision == decision
    :reply(_, _, _) | :remark(_, _, _, _) => false
  }
}

spec fn Coordinator.stands_by_all(self, effects: [Effect]) -> Bool {
  every effect in effects {
    if effect is :sent(message) { @stands_by(message) }
  }
}

pub fn Coordinator.new() -> Coordinator { Coordinator {} }

pub fn Coordinator.tally(self, id: Name) -> Tally { @tallies.get(@position(id)) else Tally {} }

// Opens a new amendment (R2).
pub fn Coordinator.accept(edit self, amendment: Amendment) -> List<Effect> {
  require not @records.has(amendment.id)
  claim @records.get(amendment.id)?.amendment.value == amendment
  claim every id, _ in @records { (old @records).has(id) or id == amendment.id }
  claim @stands_by_all(result)

  record = Record { amendment: Frozen.of(amendment) }
  _ = @unsettled.add(@records.size)
  @records[amendment.id] = record
  record.announce(:open)
}

// Returns no effects if the reply is ignored (R5, R8).
pub fn Coordinator.receive(edit self, sender: Role, id: Name, reply: Reply) -> List<Effect> {
  // A participant's first vote on an open amendment is added to the tally, and P2 decides from
  // that.
  claim if reply is :vote(vote) and (old @records)[id].decision is none {
    held = (old self).held_tally(id)
    tally = @held_tally(id)
    if held.votes[Int(sender)] is none {
      tally.votes[Int(sender)] == vote
        and (every role: Role {
          role == sender or tally.votes[Int(role)] == held.votes[Int(role)]
        })
        and tally.age == held.age
        and @records[id].decision == rules.decide(tally.votes, tally.age)
    }
  }

  // The only yes that it gains is the one that has just come.
  claim every role: Role {
    every other: Name {
      if @relies_on_yes(role, other) {
        (old self).relies_on_yes(role, other)
          or (role == sender and other == id and reply == :vote(:yes))
      }
    }
  }

  claim @stands_by_all(result)

  match reply {
    :vote(vote) => @receive_vote(sender, id, vote)
    :ack => @receive_ack(sender, id)
    :query => if @records[id].decision is none { [] } else { [@records[id].send_to(sender)] }
  }
}

// Ages the open amendments, and repeats every request that hasn't been answered (R9).
pub fn Coordinator.tick(edit self) -> List<Effect> {
  claim @stands_by_all(result)

  var effects = List<Effect>()
  for position in @unsettled.keys() { effects += @tick_amendment(position) }
  effects
}

// Forgets all votes, acks and ages (R1).
pub fn Coordinator.crash(edit self) {
  for position, _ in @tallies { _ = @unsettled.add(position) }
  @tallies = Map()
}

// Aborts every open amendment (R10).
pub fn Coordinator.restart(edit self) -> List<Effect> {
  claim every id, record in old @records {
    if record.decision is none { @records.get(id)?.decision == :abort }
  }

  claim @stands_by_all(result)

  var effects = List<Effect>()
  for position in @first_since_restart..@records.size {
    edit record = @records.value_at(position)
    if record.decision is none { effects += record.abort(:restart) }
  }

  @first_since_restart = @records.size
  effects
}

fn Coordinator.position(self, id: Name) -> Position {
  @records.position(id) else panic("the amendment has been accepted")
}

fn Coordinator.receive_vote(edit self, sender: Role, id: Name, vote: Vote) -> List<Effect> {
  position = @position(id)
  edit record = @records.value_at(position)
  if record.decision is not none { return [] }

  edit tally = @tallies.get_or_insert(position, Tally {})
  if tally.votes[Int(sender)] is not none { return [] }

  tally.votes[Int(sender)] = vote
  [Effect.voted(id, sender, vote)] + record.decide(tally)
}

fn Coordinator.receive_ack(edit self, sender: Role, id: Name) -> List<Effect> {
  position = @position(id)
  edit tally = @tallies.get_or_insert(position, Tally {})
  if tally.acks[Int(sender)] { return [] }

  tally.acks[Int(sender)] = true
  if tally.acks.all(has_acked => has_acked) { _ = @unsettled.remove(position) }
  [:acked(id, sender)]
}

fn Coordinator.tick_amendment(edit self, position: Position) -> List<Effect> {
  edit record = @records.value_at(position)
  edit tally = @tallies.get_or_insert(position, Tally {})
  if record.decision is not none { return record.send_where(role => not tally.acks[Int(role)]) }

  tally.age += 1
  announcement = record.decide(tally)
  if record.decision is not none { return announcement }
  record.send_where(role => tally.votes[Int(role)] is none)
}

// Applies R6 to an open amendment. Returns no effects if it stays open.
fn Record.decide(edit self, tally: Tally) -> List<Effect> {
  match rules.decide(tally.votes, tally.age) {
    some(:commit) => @commit()
    some(:abort) => @abort(if tally.votes.has(:no) { :vote } else { :timeout })
    none => []
  }
}

fn Record.commit(edit self) -> List<Effect> {
  @decision = :commit
  @announce(:committed)
}

fn Record.abort(edit self, reason: Reason) -> List<Effect> {
  @decision = :abort
  @announce(:aborted(reason))
}

// Reports the new state, and then tells all three participants.
fn Record.announce(self, change: Change) -> List<Effect> {
  [Effect.changed(:coord, @amendment.id, change)] + @send_where(_ => true)
}

fn Record.send_where(self, is_recipient: fn(Role) -> Bool) -> List<Effect> {
  Role.all.filter(is_recipient).map(role => @send_to(role))
}

// Sends the decision if there is one, and otherwise the prepare. Every request is made here, so
// none can announce a decision that hasn't been recorded.
fn Record.send_to(self, role: Role) -> Effect {
  match @decision {
    some(decision) => :sent(:request(role, :decision(@amendment.id, decision)))
    none => :sent(:request(role, :prepare(@amendment)))
  }
}
