const filed = Flight { route: "AA-BB", fuel_cap: 100, duty_cap: 60 }

fn fuel_planner() -> Participant {
  var planner = Participant(:fuel)
  planner.add_flight("BA1", filed)
  planner.add_flight("BA2", filed)
  planner
}

fn prepare(id: Name, flight: Name = "BA1", fuel: protocol.Amount = 100) -> Request {
  :prepare(Frozen.of(Amendment { id, flight, base: 1, route: "AA-CC", fuel, minutes: 60 }))
}

fn became(id: Name, change: Change) -> Effect { :changed(:participant(:fuel), id, change) }
fn replied(id: Name, reply: Reply) -> Effect { :sent(:reply(:fuel, id, reply)) }

test "a yes takes the lock, and is repeated on request" {
  var planner = fuel_planner()
  expect planner.receive(prepare("A1")) == [became("A1", :prepared), replied("A1", :vote(:yes))]
  expect planner.receive(prepare("A1")) == [replied("A1", :vote(:yes))]
  expect planner.flights["BA1"] == Flight { ..filed, lock: "A1" }
}

test "a no takes no lock, is repeated on request, and can't be committed" {
  var planner = fuel_planner()
  thirsty = prepare("A1", fuel: 101)
  expect planner.receive(thirsty) == [became("A1", :aborted(:fuel)), replied("A1", :vote(:no))]
  expect planner.receive(thirsty) == [replied("A1", :vote(:no))]
  expect planner.receive(:decision("A1", :commit)).is_empty()
  expect planner.receive(:decision("A1", :abort)) == [replied("A1", :ack)]
  expect planner.flights["BA1"] == filed
}

test "a commit amends the flight once, and nothing undoes it" {
  var planner = fuel_planner()
  _ = planner.receive(prepare("A1"))
  expect planner.receive(:decision("A1", :commit)) == [became("A1", :active), replied("A1", :ack)]
  expect planner.receive(:decision("A1", :commit)) == [replied("A1", :ack)]
  expect planner.receive(:decision("A1", :abort)).is_empty()
  expect planner.receive(prepare("A1")).is_empty()
  expect planner.flights["BA1"] == Flight { ..filed, revision: 2, route: "AA-CC" }
}

test "an abort frees its own lock, and no other" {
  var planner = fuel_planner()
  _ = planner.receive(prepare("A1"))
  expect planner.receive(prepare("A2"))
    == [became("A2", :aborted(:busy)), replied("A2", :vote(:no))]
  _ = planner.receive(:decision("A2", :abort))
  expect planner.flights["BA1"].lock == "A1"
  _ = planner.receive(:decision("A1", :abort))
  expect planner.flights["BA1"] == filed
}

test "an abort that overtakes its prepare is remembered, but a commit isn't" {
  var planner = fuel_planner()
  expect planner.receive(:decision("A1", :commit)).is_empty()
  expect planner.receive(:decision("A1", :abort))
    == [became("A1", :aborted(:decision)), replied("A1", :ack)]
  expect planner.receive(prepare("A1")) == [replied("A1", :vote(:no))]
  expect planner.flights["BA1"] == filed
}

test "a tick queries what's still prepared, in byte order" {
  var planner = fuel_planner()
  _ = planner.receive(prepare("a"))
  _ = planner.receive(prepare("B", "BA2"))
  expect planner.tick() == [replied("B", :query), replied("a", :query)]
  _ = planner.receive(:decision("B", each(Decision.all)))
  expect planner.tick() == [replied("a", :query)]
}
