import ./protocol { Figures }

const filed = Flight { route: "AA-BB", caps: Caps { max_fuel: 100, max_minutes: 60 } }

const amended = Flight {
  ..filed,
  revision: 2,
  route: "AA-CC",
  figures: Figures { fuel: 100, minutes: 60 },
}

fn fuel_planner() -> Participant {
  var planner = Participant(:fuel)
  planner.add_flight("BA1", filed)
  planner.add_flight("BA2", filed)
  planner
}

fn prepare(id: Name, flight: Name = "BA1", fuel: protocol.Amount = 100) -> Request {
  :prepare(Frozen.of(Amendment {
    id,
    flight,
    base: 1,
    route: "AA-CC",
    figures: Figures { fuel, minutes: 60 },
  }))
}

fn became(id: Name, change: Change) -> Effect { :changed(:participant(:fuel), id, change) }
fn replied(id: Name, reply: Reply) -> Effect { :sent(:reply(:fuel, id, reply)) }
fn told(peer: Role, id: Name, remark: Remark) -> Effect { :sent(:remark(:fuel, peer, id, remark)) }

test "a yes takes the lock, and is repeated on request" {
  var planner = fuel_planner()
  expect planner.receive_from_coordinator(prepare("A1"))
    == [became("A1", :prepared), replied("A1", :vote(:yes))]
  expect planner.receive_from_coordinator(prepare("A1")) == [replied("A1", :vote(:yes))]
  expect planner.flights["BA1"] == Flight { ..filed, lock: "A1" }
}

test "a no takes no lock, is repeated on request, and can't be committed" {
  var planner = fuel_planner()
  thirsty = prepare("A1", fuel: 101)
  expect planner.receive_from_coordinator(thirsty)
    == [became("A1", :aborted(:fuel)), replied("A1", :vote(:no))]
  expect planner.receive_from_coordinator(thirsty) == [replied("A1", :vote(:no))]
  expect planner.receive_from_coordinator(:decision("A1", :commit)).is_empty()
  expect planner.receive_from_coordinator(:decision("A1", :abort)) == [replied("A1", :ack)]
  expect planner.flights["BA1"] == filed
}

test "a commit amends the flight once, and nothing undoes it" {
  var planner = fuel_planner()
  _ = planner.receive_from_coordinator(prepare("A1"))
  expect planner.receive_from_coordinator(:decision("A1", :commit))
    == [became("A1", :active), replied("A1", :ack)]
  expect planner.receive_from_coordinator(:decision("A1", :commit)) == [replied("A1", :ack)]
  expect planner.receive_from_coordinator(:decision("A1", :abort)).is_empty()
  expect planner.receive_from_coordinator(prepare("A1")).is_empty()
  expect planner.flights["BA1"] == amended
}

test "an abort frees its own lock, and no other" {
  var planner = fuel_planner()
  _ = planner.receive_from_coordinator(prepare("A1"))
  expect planner.receive_from_coordinator(prepare("A2"))
    == [became("A2", :aborted(:busy)), replied("A2", :vote(:no))]
  _ = planner.receive_from_coordinator(:decision("A2", :abort))
  expect planner.flights["BA1"].lock == "A1"
  _ = planner.receive_from_coordinator(:decision("A1", :abort))
  expect planner.flights["BA1"] == filed
}

test "an abort that overtakes its prepare is remembered, but a commit isn't" {
  var planner = fuel_planner()
  expect planner.receive_from_coordinator(:decision("A1", :commit)).is_empty()
  expect planner.receive_from_coordinator(:decision("A1", :abort))
    == [became("A1", :aborted(:decision)), replied("A1", :ack)]
  expect planner.receive_from_coordinator(prepare("A1")) == [replied("A1", :vote(:no))]
  expect planner.flights["BA1"] == filed
}

test "a tick queries what's still prepared, in byte order" {
  var planner = fuel_planner()
  _ = planner.receive_from_coordinator(prepare("a"))
  _ = planner.receive_from_coordinator(prepare("B", "BA2"))
  expect planner.tick() == [replied("B", :query), replied("a", :query)]
  _ = planner.receive_from_coordinator(:decision("B", each(Decision.all)))
  expect planner.tick() == [replied("a", :query)]
}

test "an ask is answered from the state that it finds" {
  var planner = fuel_planner()
  _ = planner.receive_from_coordinator(prepare("A1"))
  expect planner.receive_from_peer(:crew, "A1", :ask) == [told(:crew, "A1", :unsure)]

  decision = each(Decision.all)
  _ = planner.receive_from_coordinator(:decision("A1", decision))
  expect planner.receive_from_peer(:crew, "A1", :ask) == [told(:crew, "A1", :decision(decision))]
}

test "an ask that overtakes its prepare gives up the vote for good, and frees no lock" {
  var planner = fuel_planner()
  _ = planner.receive_from_coordinator(prepare("A1"))
  abort = told(:dispatch, "A2", :decision(:abort))
  expect planner.receive_from_peer(:dispatch, "A2", :ask)
    == [became("A2", :aborted(:asked)), replied("A2", :vote(:no)), abort]
  expect planner.receive_from_peer(:dispatch, "A2", :ask) == [abort]
  expect planner.flights["BA1"].lock == "A1"

  _ = planner.receive_from_coordinator(:decision("A1", :abort))
  expect planner.receive_from_coordinator(prepare("A2")) == [replied("A2", :vote(:no))]
}

test "a peer's commit amends the flight, and goes on to the third participant once, with no ack" {
  (sender, third) = each((Role.dispatch, Role.crew), (Role.crew, Role.dispatch))
  var planner = fuel_planner()
  expect planner.receive_from_peer(sender, "A1", :decision(:commit)).is_empty()
  _ = planner.receive_from_coordinator(prepare("A1"))
  expect planner.receive_from_peer(sender, "A1", :decision(:commit))
    == [became("A1", :active), told(third, "A1", :decision(:commit))]
  expect planner.receive_from_peer(sender, "A1", :decision(each(Decision.all))).is_empty()
  expect planner.flights["BA1"] == amended
  expect planner.receive_from_coordinator(:decision("A1", :commit)) == [replied("A1", :ack)]
}

test "a peer's abort frees its own lock and no other, and goes on even if it's the first news" {
  var planner = fuel_planner()
  _ = planner.receive_from_coordinator(prepare("A1"))
  expect planner.receive_from_peer(:crew, "A2", :decision(:abort))
    == [became("A2", :aborted(:peer)), told(:dispatch, "A2", :decision(:abort))]
  expect planner.flights["BA1"].lock == "A1"
  expect planner.receive_from_peer(:dispatch, "A1", :decision(:abort))
    == [became("A1", :aborted(:peer)), told(:crew, "A1", :decision(:abort))]
  expect planner.receive_from_peer(:crew, "A1", :decision(each(Decision.all))).is_empty()
  expect planner.flights["BA1"] == filed
}

test "an unsure peer is reported each time, but only while the amendment is prepared" {
  var planner = fuel_planner()
  expect planner.receive_from_peer(:crew, "A1", :unsure).is_empty()
  _ = planner.receive_from_coordinator(prepare("A1"))
  for _ in 0..2 {
    expect planner.receive_from_peer(:crew, "A1", :unsure) == [:waiting(:fuel, "A1", :crew)]
  }

  _ = planner.receive_from_coordinator(:decision("A1", each(Decision.all)))
  expect planner.receive_from_peer(:crew, "A1", :unsure).is_empty()
}
