// The driver's events, and how each is read from a line of input.
import ./protocol {
  Amendment, Amount, Base, Caps, Figures, Flight, Name, NewFlight, Node, Role, Route,
}

const max_field_size = protocol.max_route_size  // No other field can be as long as a route.

pub type MessageNumber = Int where 1 <= it <= 999_999_999

pub type Event =
  | flight(Name, NewFlight)
  | propose(Amendment)
  | deliver(MessageNumber)
  | drop(MessageNumber)
  | tick(Node)
  | crash(Node)
  | restart(Node)
  | split(List<Node>)
  | heal
  | show(Node)
  | consult(Role)
  | caps(Name, Caps)

pub type BadLine = missing | malformed

// An event is refused before it has changed anything.
pub type Refusal = exists | down | up | conflict | unknown | missing | unflyable

// The word that begins an event, and how many fields follow it.
table Word | min_fields: Int | max_fields: Int {
  flight   | 4               | 4
  propose  | 6               | 6
  deliver  | 1               | 1
  drop     | 1               | 1
  tick     | 1               | 1
  crash    | 1               | 1
  restart  | 1               | 1
  split    | 1               | 3
  heal     | 0               | 0
  show     | 1               | 1
  consult  | 1               | 1
  caps     | 3               | 3
}

// Takes a line without its LF. Returns none if it's blank.
pub fn parse(line: [u8]) -> Event? {
  if not line.all(byte => 32 <= byte <= 126) { fail BadLine.malformed }

  text = line.utf8() else panic("printable ASCII is UTF-8")
  var words = text.words()
  word = Word.from_name(try words.next()) else fail BadLine.malformed
  var fields = List<Str>()
  while words.next() is some(field) {
    if fields.size == word.max_fields { fail BadLine.malformed }
    fields.push(field)
  }

  if fields.size < word.min_fields { fail BadLine.missing }

  // A name or a route is copied before its type checks it, so a huge one mustn't get that far.
  if fields.any(field => field.size > max_field_size) { fail BadLine.malformed }

  parse_fields(word, fields) else fail BadLine.malformed
}

fn parse_fields(word: Word, fields: [Str]) -> Event? {
  require fields.size >= word.min_fields

  match word {
    :flight => :flight(try Name.of(fields[0]), Flight {
      route: try Route.of(fields[1]),
      caps: try parse_caps(fields[2], fields[3]),
    })
    :propose => :propose(Amendment {
      id: try Name.of(fields[0]),
      flight: try Name.of(fields[1]),
      base: try Base.of(try parse_number(fields[2])),
      route: try Route.of(fields[3]),
      figures: Figures { fuel: try parse_amount(fields[4]), minutes: try parse_amount(fields[5]) },
    })
    :deliver => :deliver(try MessageNumber.of(try parse_number(fields[0])))
    :drop => :drop(try MessageNumber.of(try parse_number(fields[0])))
    :tick => :tick(try Node.from_name(fields[0]))
    :crash => :crash(try Node.from_name(fields[0]))
    :restart => :restart(try Node.from_name(fields[0]))
    :split => :split(try parse_side(fields))
    :heal => :heal
    :show => :show(try Node.from_name(fields[0]))
    :consult => :consult(try Role.from_name(fields[0]))
    :caps => :caps(try Name.of(fields[0]), try parse_caps(fields[1], fields[2]))
  }
}

fn parse_caps(fuel: Str, duty: Str) -> Caps? {
  Caps { max_fuel: try parse_amount(fuel), max_minutes: try parse_amount(duty) }
}

fn parse_amount(field: Str) -> Amount? { Amount.of(try parse_number(field)) }

// Nearly every line has a number, so this is `inline` for speed.
inline fn parse_number(field: Str) -> u64? {
  if field.size > 1 and field.starts_with("0") { return none }
  field.to_u64()
}

fn parse_side(fields: [Str]) -> List<Node>? {
  var side = List<Node>()
  for field in fields {
    node = try Node.from_name(field)
    if side.has(node) { return none }
    side.push(node)
  }

  side
}
