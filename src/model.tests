// A slow, literal reading of SPEC.md for well-formed lines. It shares no code with the program.

const participants: List<Text> = ["dispatch", "fuel", "crew"]

data Proposal { flight: Text, base: Int, route: Text, fuel: Int, minutes: Int }
data Plan { revision: Int, route: Text, fuel_cap: Int, duty_cap: Int }
data Packet { sender: Text, receiver: Text, kind: Text, id: Text }

// In each pair, the node comes first.
pub type Model {
  proposals: Map<Text, Proposal> = Map(),
  plans: Map<(Text, Text), Plan> = Map(),
  states: Map<(Text, Text), Text> = Map(),
  votes: Map<(Text, Text), Text> = Map(),
  acks: Set<(Text, Text)> = Set(),
  ages: Map<Text, Int> = Map(),
  pool: Map<Int, Packet> = Map(),
  sent_count: Int = 0,
  down: Set<Text> = Set(),
  side: List<Text> = [],
  printed: List<Text> = [],
}

pub fn Model.new() -> Model { Model {} }

fn number(field: Str) -> Int { field.to_int() else panic("the line is well formed") }

pub fn Model.answer(edit self, line: Str) -> List<Text> {
  words = line.words().map(word => "{word}")
  match words {
    ["flight", name, route, fuel, duty] =>
      @flight(name, Plan { revision: 1, route, fuel_cap: number(fuel), duty_cap: number(duty) })
    ["caps", name, fuel, duty] => @caps(name, number(fuel), number(duty))
    ["propose", id, flight, base, route, fuel, minutes] => @propose(id, Proposal {
      flight,
      base: number(base),
      route,
      fuel: number(fuel),
      minutes: number(minutes),
    })
    ["deliver" | "drop", n] if not @pool.has(number(n)) => @say("refused missing")
    ["deliver", n] => @deliver(number(n))
    ["drop", n] => {
      @pool.swap_remove(number(n))
      @say("dropped {n}")
    }
    ["tick" | "crash" | "consult", node] if @down.has(node) => @say("refused down")
    ["tick", node] => @tick(node)
    ["consult", node] => @consult(node)
    ["crash", node] => @crash(node)
    ["restart", node] => @restart(node)
    ["split", ..] => {
      @side = words[1..]
      @say("split")
    }
    ["heal"] => {
      @side = []
      @say("healed")
    }
    ["show", node] => @show(node)
    else => panic("the line is well formed")
  }

  replace(edit @printed, [])
}

fn Model.say(edit self, line: Str) { @printed.push(line) }
fn Model.state(self, node: Text, id: Text) -> Text { @states.get((node, id)) else "" }

fn Model.become(edit self, node: Text, id: Text, state: Text, reason: Str = "") {
  @states[(node, id)] = state
  @say("state {node} {id} {state} {reason}".trim())
}

fn Model.send(edit self, sender: Text, receiver: Text, kind: Text, id: Text) {
  @sent_count += 1
  @pool[@sent_count] = Packet { sender, receiver, kind, id }
  @say("sent {@sent_count} {sender} {receiver} {kind} {id}")
}

fn Model.lock(self, node: Text, flight: Text) -> Text {
  for id, proposal in @proposals {
    if proposal.flight == flight and @state(node, id) == "prepared" { return id }
  }

  "-"
}

fn Model.vote_count(self, id: Text, kind: Text) -> Int {
  participants.count(node => @votes.get((node, id)) == kind)
}

fn Model.flight(edit self, name: Text, plan: Plan) {
  if @plans.has(("crew", name)) { return @say("refused exists") }
  for node in participants { @plans[(node, name)] = plan }
  @say("flight {name} 1")
}

fn Model.caps(edit self, name: Text, fuel_cap: Int, duty_cap: Int) {
  if not @plans.has(("crew", name)) { return @say("refused unknown") }
  for id, proposal in @proposals {
    if proposal.flight != name { continue }
    if (proposal.fuel > fuel_cap and @is_binding(id, "fuel"))
        or (proposal.minutes > duty_cap and @is_binding(id, "crew")) {
      return @say("refused unflyable")
    }
  }

  for node in participants {
    edit plan = @plans[(node, name)]
    plan.fuel_cap = fuel_cap
    plan.duty_cap = duty_cap
  }

  @say("caps {name} {fuel_cap} {duty_cap}")
}

// Whether the cap that `checker` checks has to cover this amendment.
fn Model.is_binding(self, id: Text, checker: Text) -> Bool {
  proposal = @proposals[id]
  is_flown = participants.any(node => {
    @state(node, id) == "active" and @plans[(node, proposal.flight)].revision == proposal.base + 1
  })

  is_lost = (participants + ["coord"]).any(node => @state(node, id) == "aborted")
    or (@state("coord", id) == "open" and @down.has("coord"))
  is_flown or (@state(checker, id) == "prepared" and not is_lost)
}

fn Model.propose(edit self, id: Text, proposal: Proposal) {
  if @down.has("coord") { return @say("refused down") }
  if @proposals.get(id) == proposal { return @say("already {id} {@state("coord", id)}") }
  if @proposals.has(id) { return @say("refused conflict") }
  if not @plans.has(("crew", proposal.flight)) { return @say("refused unknown") }
  @proposals[id] = proposal
  @ages[id] = 0
  @become("coord", id, "open")
  for node in participants { @send("coord", node, "prepare", id) }
}

fn Model.deliver(edit self, n: Int) {
  Packet { sender, receiver, kind, id } = copy @pool[n]
  if @down.has(receiver) or @side.has(sender) != @side.has(receiver) { return @say("blocked {n}") }

  match (kind, @state(receiver, id)) {
    _ if sender != "coord" and receiver != "coord" => @deliver_from_peer(sender, receiver, kind, id)
    ("prepare", "prepared") => @send(receiver, "coord", "yes", id)
    ("prepare", "aborted") => @send(receiver, "coord", "no", id)
    ("prepare", "") => @vote(receiver, id)
    ("yes" | "no", "open") if not @votes.has((sender, id)) => {
      @votes[(sender, id)] = kind
      @say("vote {id} {sender} {kind}")
      @decide(id)
    }
    ("commit", "prepared") => {
      @activate(receiver, id)
      @send(receiver, "coord", "ack", id)
    }
    ("abort", "prepared" | "") => {
      @become(receiver, id, "aborted", "decision")
      @send(receiver, "coord", "ack", id)
    }
    ("commit", "active") | ("abort", "aborted") => @send(receiver, "coord", "ack", id)
    ("ack", _) => if @acks.add((sender, id)) { @say("acked {id} {sender}") }
    ("query", "committed" | "aborted") => @send_decision(sender, id)
    else => {}
  }

  if @printed.is_empty() { @say("ignored {n}") }
}

fn Model.deliver_from_peer(edit self, sender: Text, receiver: Text, kind: Text, id: Text) {
  third = participants.filter(node => node != sender and node != receiver)[0]
  match (kind, @state(receiver, id)) {
    ("ask", "active") => @send(receiver, sender, "commit", id)
    ("ask", "aborted") => @send(receiver, sender, "abort", id)
    ("ask", "prepared") => @send(receiver, sender, "unsure", id)
    ("ask", "") => {
      @become(receiver, id, "aborted", "asked")
      @send(receiver, "coord", "no", id)
      @send(receiver, sender, "abort", id)
    }
    ("commit", "prepared") => {
      @activate(receiver, id)
      @send(receiver, third, "commit", id)
    }
    ("abort", "prepared" | "") => {
      @become(receiver, id, "aborted", "peer")
      @send(receiver, third, "abort", id)
    }
    ("unsure", "prepared") => @say("waiting {receiver} {id} {sender}")
    else => {}
  }
}

fn Model.activate(edit self, node: Text, id: Text) {
  edit plan = @plans[(node, @proposals[id].flight)]
  plan.revision = @proposals[id].base + 1
  plan.route = @proposals[id].route
  @become(node, id, "active")
}

fn Model.vote(edit self, node: Text, id: Text) {
  proposal = @proposals[id]
  plan = @plans[(node, proposal.flight)]
  checks = [
    ("busy", @lock(node, proposal.flight) != "-"),
    ("stale", proposal.base != plan.revision),
    ("unchanged", node == "dispatch" and @is_unchanged(proposal)),
    ("fuel", node == "fuel" and proposal.fuel > plan.fuel_cap),
    ("duty", node == "crew" and proposal.minutes > plan.duty_cap),
  ]
  if checks.first_where(((_, has_failed)) => has_failed) is some((reason, _)) {
    @become(node, id, "aborted", reason)
    @send(node, "coord", "no", id)
  } else {
    @become(node, id, "prepared")
    @send(node, "coord", "yes", id)
  }
}

fn Model.is_unchanged(self, proposal: Proposal) -> Bool {
  plan = @plans[("dispatch", proposal.flight)]
  if plan.revision == 1 { return proposal.route == plan.route }

  @proposals.any((id, earlier) => {
    @state("dispatch", id) == "active"
      and earlier == Proposal { ..proposal, base: plan.revision - 1 }
  })
}

fn Model.decide(edit self, id: Text) {
  if @vote_count(id, "no") > 0 { return @conclude(id, "aborted", "vote") }
  if @vote_count(id, "yes") == 3 { return @conclude(id, "committed") }
  if @ages[id] >= 3 { @conclude(id, "aborted", "timeout") }
}

fn Model.conclude(edit self, id: Text, state: Text, reason: Str = "") {
  @become("coord", id, state, reason)
  for node in participants { @send_decision(node, id) }
}

fn Model.send_decision(edit self, node: Text, id: Text) {
  @send("coord", node, if @state("coord", id) == "committed" { "commit" } else { "abort" }, id)
}

fn Model.tick(edit self, node: Text) {
  if node == "coord" {
    for id in @proposals.keys() { @tick_coordinator(id) }
  } else {
    for id in @proposals.keys().sorted() {
      if @state(node, id) == "prepared" { @send(node, "coord", "query", id) }
    }
  }

  if @printed.is_empty() { @say("idle {node}") }
}

fn Model.tick_coordinator(edit self, id: Text) {
  if @state("coord", id) == "open" {
    @ages[id] += 1
    @decide(id)
    if @state("coord", id) != "open" { return }
    for node in participants {
      if not @votes.has((node, id)) { @send("coord", node, "prepare", id) }
    }
  } else {
    for node in participants {
      if not @acks.has((node, id)) { @send_decision(node, id) }
    }
  }
}

fn Model.consult(edit self, node: Text) {
  for id in @proposals.keys().sorted() {
    for peer in participants {
      if @state(node, id) == "prepared" and peer != node { @send(node, peer, "ask", id) }
    }
  }

  if @printed.is_empty() { @say("idle {node}") }
}

fn Model.crash(edit self, node: Text) {
  @down.add(node)
  if node == "coord" {
    @votes.clear()
    @acks.clear()
    @ages.clear()
  }

  @say("crashed {node}")
}

fn Model.restart(edit self, node: Text) {
  if not @down.has(node) { return @say("refused up") }
  @down.swap_remove(node)
  @say("restarted {node}")
  for id in @proposals.keys() {
    if @state(node, id) == "open" { @conclude(id, "aborted", "restart") }
  }
}

fn Model.show(edit self, node: Text) {
  @say("node {node} {if @down.has(node) { "down" } else { "up" }}")
  for (holder, name) in @plans.keys().sorted() {
    plan = @plans[(holder, name)]
    if holder == node {
      @say("flight {name} {plan.revision} {plan.route} {@lock(node, name)}")
    }
  }

  for id in @proposals.keys().sorted() {
    state = @state(node, id)
    if node == "coord" {
      ack_count = participants.count(sender => @acks.has((sender, id)))
      @say("amendment {id} {state} yes={@vote_count(id, "yes")} ack={ack_count}")
    } else if state != "" {
      @say("amendment {id} {state}")
    }
  }
}
