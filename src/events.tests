test parse {
  ""                      => none
  "   "                   => none
  "  heal "               => :heal
  "deliver   999999999"   => :deliver(999_999_999)
  "drop 1"                => :drop(1)
  "tick coord"            => :tick(:coord)
  "crash dispatch"        => :crash(:participant(:dispatch))
  "restart fuel"          => :restart(:participant(:fuel))
  "show crew"             => :show(:participant(:crew))
  "consult fuel"          => :consult(:fuel)
  "caps b 0 1000000"      => :caps("b", Caps { max_fuel: 0, max_minutes: 1_000_000 })
  "split crew coord fuel" => :split([:participant(:crew), :coord, :participant(:fuel)])
}

test "a flight starts unlocked, at revision 1" {
  expect parse("flight b - 0 1000000") == :flight("b", Flight {
    revision: 1,
    route: "-",
    figures: none,
    lock: none,
    caps: Caps { max_fuel: 0, max_minutes: 1_000_000 },
  })
}

test "every field of a proposal may be at its limit" {
  id = "aZ09".repeat(4)
  flight = "F".repeat(16)
  route = "aZ9-".repeat(50)
  expect parse("propose {id} {flight} 999999 {route} 1000000 0") == :propose(Amendment {
    id,
    flight,
    base: 999_999,
    route,
    figures: Figures { fuel: 1_000_000, minutes: 0 },
  })
}

test "too few fields are missing, even if those that are there are bad" {
  line = each(
    "flight F R 1",
    "propose ! F 0 R 1",
    "deliver",
    "drop ",
    "tick",
    "crash",
    "restart",
    "split",
    "show",
    "consult",
    "caps ! 01",
  )
  expect parse(line) fails :missing
}

test "a bad byte is malformed, even on a line that's blank or too short" {
  start = each("", "deliver", "heal")
  byte: u8 = each(0, 9, 13, 31, 127, 255)
  expect parse(concat([start, [byte]])) fails :malformed
}

test "an unknown word or node, a surplus field and a repeated node are malformed" {
  line = each(
    "boom",
    "Heal",
    "tick Coord",
    "heal now",
    "deliver 1 2",
    "flight F R 1 1 1",
    "caps F 1 1 1",
    "propose A F 1 R 1 1 1",
    "split fuel crew fuel",
    "split coord dispatch fuel crew",
  )
  expect parse(line) fails :malformed
}

test "only one participant can consult, and the coordinator can't" {
  expect parse(each("consult coord", "consult fuel crew")) fails :malformed
}

test "a number is plain digits within its range" {
  line = each(
    "deliver 0",
    "deliver 01",
    "deliver +1",
    "deliver 1_0",
    "drop 1000000000",
    "drop 18446744073709551617",
    "flight F R 00 1",
    "flight F R -0 1",
    "flight F R 1000001 1",
    "flight F R 1 1000001",
    "caps F 01 1",
    "caps F 1 +1",
    "caps F 1000001 1",
    "caps F 1 1000001",
    "propose A F 0 R 1 1",
    "propose A F 1000000 R 1 1",
    "propose A F 1 R 1000001 1",
    "propose A F 1 R 1 1000001",
  )
  expect parse(line) fails :malformed
}

test "a name or a route that's too long, or has another character, is malformed" {
  name = each("A-1", "A".repeat(17))
  route = each("A_B", "A".repeat(201))
  expect parse("flight {name} R 1 1") fails :malformed
  expect parse("caps {name} 1 1") fails :malformed
  expect parse("flight F {route} 1 1") fails :malformed
  expect parse("propose {name} F 1 R 1 1") fails :malformed
  expect parse("propose A {name} 1 R 1 1") fails :malformed
  expect parse("propose A F 1 {route} 1 1") fails :malformed
}
