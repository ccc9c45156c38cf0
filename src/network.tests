const to_fuel = Message.request(:fuel, :decision("A1", :commit))
const from_fuel = Message.reply(:fuel, "A1", :ack)

test "messages are numbered from 1, and a dropped number isn't used again" {
  var network = Network()
  expect network.send(to_fuel) == 1
  expect network.message(1) == to_fuel
  expect network.drop(1)
  expect network.send(from_fuel) == 2

  missing = each(0, 1, 3)
  expect network.message(missing) is none
  expect not network.drop(missing)
}

test "a down node can't receive, but what it sent still arrives" {
  var network = Network()
  network.take_down(:participant(:fuel))
  expect network.is_blocked(to_fuel) and not network.is_blocked(from_fuel)
  network.bring_up(:participant(:fuel))
  expect not network.is_blocked(to_fuel)
}

test "a split blocks both directions until it's replaced or healed" {
  message = each(to_fuel, from_fuel)
  var network = Network()
  network.split([:participant(:fuel)])
  expect network.is_blocked(message)
  network.split([:participant(:fuel), :coord])
  expect not network.is_blocked(message)
  network.split([:coord])
  expect network.is_blocked(message)
  network.heal()
  expect not network.is_blocked(message)
}

test "a message between participants is blocked by its own two ends, and not by the coordinator" {
  ask = Message.remark(:fuel, :crew, "A1", :ask)
  var network = Network()
  network.take_down(:coord)
  network.take_down(:participant(:fuel))
  network.split([:participant(:fuel), :participant(:crew)])
  expect not network.is_blocked(ask)
  network.split([:participant(each(:fuel, :crew))])
  expect network.is_blocked(ask)
  network.heal()
  network.take_down(:participant(:crew))
  expect network.is_blocked(ask)
}
