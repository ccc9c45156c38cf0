import ./protocol { Figures }

fn amendment(id: Name) -> Amendment {
  Amendment {
    id,
    flight: "BA1",
    base: 1,
    route: "AA-CC",
    figures: Figures { fuel: 90, minutes: 50 },
  }
}

fn with_open(ids: [Name]) -> Coordinator {
  var coord = Coordinator()
  for id in ids { _ = coord.accept(amendment(id)) }
  coord
}

fn became(id: Name, change: Change) -> List<Effect> { [:changed(:coord, id, change)] }

fn prepares(id: Name, roles: [Role]) -> List<Effect> {
  roles.map(role => Effect.sent(:request(role, :prepare(Frozen.of(amendment(id))))))
}

fn decisions(id: Name, decision: Decision, roles: [Role]) -> List<Effect> {
  roles.map(role => Effect.sent(:request(role, :decision(id, decision))))
}

test "a new amendment goes to all three" {
  var coord = Coordinator()
  expect coord.accept(amendment("A")) == became("A", :open) + prepares("A", Role.all)
}

test "the third yes commits, and a repeated one doesn't count" {
  var coord = with_open(["A"])
  expect coord.receive(:crew, "A", :vote(:yes)) == [:voted("A", :crew, :yes)]
  expect coord.receive(:crew, "A", :vote(:yes)).is_empty()
  expect coord.receive(:fuel, "A", :vote(:yes)) == [:voted("A", :fuel, :yes)]
  expect coord.receive(:fuel, "A", :query).is_empty()
  expect coord.receive(:dispatch, "A", :vote(:yes))[1..]
    == became("A", :committed) + decisions("A", :commit, Role.all)
  expect coord.receive(:fuel, "A", :query) == decisions("A", :commit, [:fuel])
}

test "one no aborts at once, and later votes are ignored" {
  var coord = with_open(["A"])
  expect coord.receive(:fuel, "A", :vote(:no))[1..]
    == became("A", :aborted(:vote)) + decisions("A", :abort, Role.all)
  expect coord.receive(:crew, "A", :vote(:yes)).is_empty()
}

test "ticks chase missing votes, time out on the third, and then chase missing acks" {
  var coord = with_open(["A"])
  _ = coord.receive(:fuel, "A", :vote(:yes))
  for _ in 0..2 { expect coord.tick() == prepares("A", [:dispatch, :crew]) }
  expect coord.tick() == became("A", :aborted(:timeout)) + decisions("A", :abort, Role.all)
  expect coord.receive(:crew, "A", :ack) == [:acked("A", :crew)]
  expect coord.receive(:crew, "A", :ack).is_empty()
  expect coord.tick() == decisions("A", :abort, [:dispatch, :fuel])
}

test "a crash forgets the acks, so a settled decision is sent again" {
  var coord = with_open(["A"])
  for role in Role.all { _ = coord.receive(role, "A", :vote(:yes)) }
  for role in Role.all { _ = coord.receive(role, "A", :ack) }
  expect coord.tick().is_empty()
  coord.crash()
  expect coord.tally("A") == Tally {}
  expect coord.restart().is_empty()
  expect coord.tick() == decisions("A", :commit, Role.all)
}

fn aborted_by_restart(id: Name) -> List<Effect> {
  became(id, :aborted(:restart)) + decisions(id, :abort, Role.all)
}

test "each restart aborts what's open, in order of acceptance" {
  var coord = with_open(["Z", "A"])
  coord.crash()
  expect coord.restart() == aborted_by_restart("Z") + aborted_by_restart("A")
  _ = coord.accept(amendment("M"))
  coord.crash()
  expect coord.restart() == aborted_by_restart("M")
}
