// Makes up input for a run: competing amendments, and a network that reorders, repeats and loses
// messages between crashes, splits, consults and changes of caps. It watches the answers, so that
// runs get as far as commits.
import random

const nodes: List<Text> = ["coord", "dispatch", "fuel", "crew"]
const flights: List<Text> = ["f", "G"]
const max_amount = 1_000_000
const cap_choices: List<Int> = [0, 1, 60, 100, max_amount]

data Caps { fuel: Int = 0, duty: Int = 0 }
data Proposal { id: Text, flight: Text, base: Int, route: Text, fuel: Int, minutes: Int }

fn Proposal.line(self) -> Text {
  "propose {@id} {@flight} {@base} {@route} {@fuel} {@minutes}"
}

pub type Adversary {
  rng: random.Rng,
  calm_percent: Int,     // How many steps just move the protocol on. It varies from run to run.
  consult_percent: Int,  // A third of the runs have no consults.
  caps_percent: Int,     // A third have no changes of caps.
  sent_count: Int = 0,
  undelivered: List<Int> = [],
  caps: Map<Text, Caps> = Map(),  // Those that each flight has now.
  proposals: List<Proposal> = [],
  committed: List<Text> = [],
}

pub fn Adversary.new(seed: u32) -> Adversary {
  var rng = random.new(seed)
  calm_percent = 30 + rng.below(60)
  consult_percent = 5 * rng.below(3)
  caps_percent = 5 * rng.below(3)
  Adversary { rng, calm_percent, consult_percent, caps_percent }
}

fn amount(field: Str) -> Int { field.to_int() else panic("a cap is a number") }

pub fn Adversary.observe(edit self, answers: [Text]) {
  for answer in answers {
    match answer.words().list() {
      ["sent", ..] => {
        @sent_count += 1
        @undelivered.push(@sent_count)
      }
      ["state", "coord", id, "committed"] => @committed.push(id)
      ["caps", flight, fuel, duty] => @caps[flight] = Caps {
        fuel: amount(fuel),
        duty: amount(duty),
      }
      else => {}
    }
  }
}

pub fn Adversary.next_line(edit self) -> Text {
  if @rng.below(100) < @consult_percent { return "consult {@one_of(nodes[1..])}" }
  if @rng.below(100) < @caps_percent { return @new_caps() }
  if @rng.below(100) >= @calm_percent { return @disturbance() }
  if @undelivered.is_empty() { return @new_proposal() }
  "deliver {@undelivered.swap_remove(@rng.below(@undelivered.size))}"
}

fn Adversary.disturbance(edit self) -> Text {
  match @rng.below(50) {
    0..=5 => @new_flight()
    6 => @new_proposal()
    7 if not @proposals.is_empty() => @repeated_proposal()
    8..=9 => "drop {@any_number()}"
    10..=15 => "tick {@one_of(nodes)}"
    16..=17 => "crash {@one_of(nodes)}"
    18..=33 => "restart {@one_of(nodes)}"
    34 => @split()
    35..=39 => "heal"
    40..=43 => "show {@one_of(nodes)}"
    else => "deliver {@any_number()}"
  }
}

fn Adversary.one_of(edit self, choices: [Text]) -> Text { choices[@rng.below(choices.size)] }

// This includes one number that hasn't been sent yet.
fn Adversary.any_number(edit self) -> Int { 1 + @rng.below(@sent_count + 1) }

fn Adversary.any_route(edit self) -> Text { "R{@rng.below(8)}" }
fn Adversary.any_cap(edit self) -> Int { cap_choices[@rng.below(cap_choices.size)] }

fn Adversary.seldom_above(edit self, number: Int) -> Int {
  if @rng.below(10) == 0 { number + 1 } else { number }
}

// Mostly the cap itself, and sometimes one over it or anything up to it.
fn Adversary.amount_near(edit self, cap: Int) -> Int {
  if @rng.below(4) == 0 { @rng.below(cap + 1) } else { min(@seldom_above(cap), max_amount) }
}

// A flight that's already set up is offered again with other values, which mustn't replace its own.
fn Adversary.new_flight(edit self) -> Text {
  flight = @one_of(flights)
  caps = Caps { fuel: @any_cap(), duty: @any_cap() }
  if not @caps.has(flight) { @caps[flight] = caps }
  "flight {flight} {@any_route()} {caps.fuel} {caps.duty}"
}

// Each cap is often just at or just under what one of the latest proposals needs.
fn Adversary.new_caps(edit self) -> Text {
  recent = copy @proposals.last_items(4)
  if recent.is_empty() { return "caps {@one_of(flights)} {@any_cap()} {@any_cap()}" }

  proposal = recent[@rng.below(recent.size)]
  "caps {proposal.flight} {@cap_near(proposal.fuel)} {@cap_near(proposal.minutes)}"
}

fn Adversary.cap_near(edit self, need: Int) -> Int {
  if @rng.below(2) == 0 { @any_cap() } else { max(need - @rng.below(2), 0) }
}

// An ID begins with its flight's name, which is how that flight's commits are counted.
fn Adversary.new_proposal(edit self) -> Text {
  flight = @one_of(flights)
  caps = @caps.get(flight) else Caps {}
  var proposal = Proposal {
    id: "{flight}{@proposals.size}",
    flight,
    base: @seldom_above(1 + @committed.count(id => id.starts_with(flight))),
    route: @any_route(),
    fuel: @amount_near(caps.fuel),
    minutes: @amount_near(caps.duty),
  }

  // Each of the route and its two figures is often the same as in the flight's latest commit.
  latest_id = @committed.last_where(id => id.starts_with(flight))
  if @proposals.first_where(earlier => earlier.id == latest_id) is some(latest) {
    if @rng.below(2) == 0 { proposal.route = latest.route }
    if @rng.below(3) == 0 { proposal.fuel = latest.fuel }
    if @rng.below(3) == 0 { proposal.minutes = latest.minutes }
  }

  @proposals.push(proposal)
  proposal.line()
}

// An earlier proposal, which half the time has one field changed.
fn Adversary.repeated_proposal(edit self) -> Text {
  var proposal = copy @proposals[@rng.below(@proposals.size)]
  match @rng.below(10) {
    0 => proposal.flight += "2"
    1 => proposal.base += 1
    2 => proposal.route += "2"
    3 => proposal.fuel = (proposal.fuel + 1) % max_amount
    4 => proposal.minutes = (proposal.minutes + 1) % max_amount
    else => {}
  }

  proposal.line()
}

fn Adversary.split(edit self) -> Text {
  var shuffled = copy nodes
  @rng.shuffle(edit shuffled)
  "split {shuffled[..1 + @rng.below(3)].join(" ")}"
}
