// The terms that the coordinator and the participants share.

// The participants, in the order that the coordinator sends to them.
pub type Role = dispatch | fuel | crew

pub type Name = Text where 1 <= it.size <= 16 and it.bytes.all(b => is_alphanumeric(b))

pub const max_route_size = 200

pub type Route = Text
  where 1 <= it.size <= max_route_size and it.bytes.all(b => is_alphanumeric(b) or b == '-')

// These two are 32 bits to keep a Flight small.
pub type Amount = u32 where it <= 1_000_000
pub type Revision = u32 where 1 <= it <= 1_000_000

pub type Base = Int where 1 <= it <= 999_999

fn is_alphanumeric(byte: u8) -> Bool { byte.is_letter() or byte.is_digit() }

// What a route needs, and the most that a flight's aircraft and crew allow.
pub data Figures { fuel: Amount, minutes: Amount }
pub data Caps { max_fuel: Amount, max_minutes: Amount }

pub spec fn Figures.are_within(self, caps: Caps) -> Bool {
  @fuel <= caps.max_fuel and @minutes <= caps.max_minutes
}

pub data Amendment { id: Name, flight: Name, base: Base, route: Route, figures: Figures }

// One participant's copy of a flight. `lock` is the ID of the amendment that's prepared for it.
// Figures come from an amendment, so the first route has none.
pub data Flight {
  revision: Revision = 1,
  route: Route,
  figures: Figures? = none,
  lock: Name? = none,
  caps: Caps,
} where (figures is none) == (revision == 1)

// A flight as it's set up.
pub type NewFlight = Flight where it.revision == 1 and it.lock is none

pub type Vote = yes | no
pub type Decision = commit | abort
pub type ParticipantState = prepared | active | aborted

// Why a node aborted an amendment.
pub type Reason =
  | busy
  | stale
  | unchanged
  | fuel
  | duty
  | decision
  | vote
  | timeout
  | restart
  | asked
  | peer

// A state that a node has just moved an amendment to.
pub type Change = open | committed | prepared | active | aborted(Reason)

pub type Node = coord | participant(Role)

pub fn Node.name(self) -> Str {
  match self {
    :coord => "coord"
    :participant(role) => role.name
  }
}

pub fn Node.from_name(name: Str) -> Node? {
  if name == "coord" { :coord } else { :participant(try Role.from_name(name)) }
}

// A prepare is sent many times, so its copies share one Amendment.
pub type Request = prepare(Frozen<Amendment>) | decision(Name, Decision)
pub type Reply = vote(Vote) | ack | query

// What one participant says to another about an amendment.
pub type Remark = ask | unsure | decision(Decision)

// A request or a reply has the coordinator at one end, so it only names the participant at the
// other.
pub type Message =
  | request(Role, Request)
  | reply(Role, Name, Reply)
  | remark(sender: Role, receiver: Role, Name, Remark)

// What a node did in one step. Nodes return these in order, for the driver to send and print.
pub type Effect =
  | changed(Node, Name, Change)
  | voted(Name, Role, Vote)
  | acked(Name, Role)
  | waiting(Role, Name, peer: Role)
  | sent(Message)

// The amendment that a request is about.
pub fn Request.id(self) -> read Name {
  match self {
    :prepare(amendment) => amendment.id
    :decision(id, _) => id
  }
}

pub spec fn Request.told_decision(self) -> Decision? {
  if self is :decision(_, decision) { decision } else { none }
}

pub spec fn Remark.told_decision(self) -> Decision? {
  if self is :decision(decision) { decision } else { none }
}

pub fn Message.id(self) -> read Name {
  match self {
    :request(_, request) => request.id()
    :reply(_, id, _) | :remark(_, _, id, _) => id
  }
}

pub spec fn Message.told_decision(self) -> Decision? {
  match self {
    :request(_, request) => request.told_decision()
    :remark(_, _, _, remark) => remark.told_decision()
    :reply(_, _, _) => none
  }
}

pub fn Message.sender(self) -> Node {
  match self {
    :request(_, _) => :coord
    :reply(role, _, _) | :remark(role, _, _, _) => :participant(role)
  }
}

pub fn Message.receiver(self) -> Node {
  match self {
    :request(role, _) | :remark(_, role, _, _) => :participant(role)
    :reply(_, _, _) => :coord
  }
}
