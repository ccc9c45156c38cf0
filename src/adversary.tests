// Makes up input for a run: competing amendments, and a network that reorders, repeats and loses
// messages between crashes and splits. It watches the answers, so that runs get as far as commits.
import random

const nodes: List<Text> = ["coord", "dispatch", "fuel", "crew"]
const flights: List<Text> = ["f", "G"]

pub type Adversary {
  rng: random.Rng,
  calm_percent: Int,  // How many steps just move the protocol on. It varies from run to run.
  sent_count: Int = 0,
  undelivered: List<Int> = [],
  proposals: List<Text> = [],
  committed: List<Text> = [],
}

pub fn Adversary.new(seed: u32) -> Adversary {
  var rng = random.new(seed)
  calm_percent = 30 + rng.below(60)
  Adversary { rng, calm_percent }
}

pub fn Adversary.observe(edit self, answers: [Text]) {
  for answer in answers {
    match answer.words().list() {
      ["sent", ..] => {
        @sent_count += 1
        @undelivered.push(@sent_count)
      }
      ["state", "coord", id, "committed"] => @committed.push(id)
      else => {}
    }
  }
}

pub fn Adversary.next_line(edit self) -> Text {
  if @rng.below(100) >= @calm_percent { return @disturbance() }
  if @undelivered.is_empty() { return @new_proposal() }
  "deliver {@undelivered.swap_remove(@rng.below(@undelivered.size))}"
}

fn Adversary.disturbance(edit self) -> Text {
  match @rng.below(50) {
    0..=5 => "flight {@one_of(flights)} R0 100 60"
    6 => @new_proposal()
    7 if not @proposals.is_empty() => "{@one_of(@proposals)}{@one_of(["", "0"])}"
    8..=9 => "drop {@any_number()}"
    10..=15 => "tick {@one_of(nodes)}"
    16..=17 => "crash {@one_of(nodes)}"
    18..=33 => "restart {@one_of(nodes)}"
    34 => @split()
    35..=39 => "heal"
    40..=43 => "show {@one_of(nodes)}"
    else => "deliver {@any_number()}"
  }
}

fn Adversary.one_of(edit self, choices: [Text]) -> Text { choices[@rng.below(choices.size)] }

// This includes one number that hasn't been sent yet.
fn Adversary.any_number(edit self) -> Int { 1 + @rng.below(@sent_count + 1) }

fn Adversary.seldom_above(edit self, number: Int) -> Int {
  if @rng.below(10) == 0 { number + 1 } else { number }
}

// An ID begins with its flight's name, which is how that flight's commits are counted.
fn Adversary.new_proposal(edit self) -> Text {
  flight = @one_of(flights)
  base = @seldom_above(1 + @committed.count(id => id.starts_with(flight)))
  needs = "{@seldom_above(100)} {@seldom_above(60)}"
  line = "propose {flight}{@proposals.size} {flight} {base} R{@rng.below(8)} {needs}"
  @proposals.push(line)
  line
}

fn Adversary.split(edit self) -> Text {
  var shuffled = copy nodes
  @rng.shuffle(edit shuffled)
  "split {shuffled[..1 + @rng.below(3)].join(" ")}"
}
