const flight = Flight { route: "AA-BB", caps: Caps { max_fuel: 100, max_minutes: 60 } }

const at_caps = Amendment {
  id: "A1",
  flight: "BA1",
  base: 1,
  route: "AA-CC",
  figures: Figures { fuel: 100, minutes: 60 },
}

const bad_for_all = Amendment {
  ..at_caps,
  route: "AA-BB",
  figures: Figures { fuel: 101, minutes: 61 },
}

test "an amendment that's exactly at the caps gets a yes" {
  expect vote(each(Role.all), flight, at_caps) == :yes
}

test "each role makes its own check" {
  expect vote(:dispatch, flight, bad_for_all) == :no(:unchanged)
  expect vote(:fuel, flight, bad_for_all) == :no(:fuel)
  expect vote(:crew, flight, bad_for_all) == :no(:duty)
}

test "past revision 1, a route is unchanged only with both of its figures" {
  amended = Flight {
    ..flight,
    revision: 2,
    route: "AA-CC",
    figures: Figures { fuel: 100, minutes: 60 },
  }

  repeat = Amendment { ..at_caps, base: 2 }
  expect vote(:dispatch, amended, repeat) == :no(:unchanged)
  expect vote(:dispatch, amended, Amendment { ..repeat, route: "AA-DD" }) == :yes

  (fuel, minutes) = each((99, 60), (101, 60), (100, 59), (100, 61))
  figures = Figures { fuel: u32(fuel), minutes: u32(minutes) }
  expect vote(:dispatch, amended, Amendment { ..repeat, figures }) == :yes
}

test "busy comes before stale, and stale before the role's check" {
  role = each(Role.all)
  stale = Amendment { ..bad_for_all, base: 2 }
  expect vote(role, Flight { ..flight, lock: "A2" }, stale) == :no(:busy)
  expect vote(role, flight, stale) == :no(:stale)
}

test "an amendment's own lock doesn't make the flight busy" {
  expect vote(each(Role.all), Flight { ..flight, lock: "A1" }, at_caps) == :yes
}

test decide {
  [:yes, :yes, :yes], 0 => :commit
  [:yes, :yes, :yes], 3 => :commit
  [none, :no, none], 0  => :abort
  [:yes, :yes, none], 2 => none
  [:yes, :yes, none], 3 => :abort
}

test state_after {
  :prepared, :commit => :active
  :prepared, :abort  => :aborted
  none, :commit      => none
  none, :abort       => :aborted
  :active, :abort    => :active
  :aborted, :commit  => :aborted
}
