// The simulated network: the pool of messages, and which nodes can be reached.
import ./protocol { Message, Node }

pub type Network {
  // Message N is at N - 1, and is none once it has been dropped.
  pub readonly pool: List<Message?> = [],
  down: Set<Node> = Set(),

  // One side of the split. It's empty if there's none, which puts every node on the other.
  side: List<Node> = [],
}
  // Crashes and splits lose no messages.
  claim every pub method except [send, drop] { @pool == old @pool }

pub fn Network.new() -> Network { Network {} }

// Returns the message's number.
pub fn Network.send(edit self, take message: Message) -> Int {
  claim result == (old @pool).size + 1
  claim every number: Size {
    @message(number) == if number == result { old message } else { (old self).message(number) }
  }

  @pool.push(message)
  @pool.size
}

// Returns none if the message was never sent, or has been dropped.
pub fn Network.message(self, number: Size) -> Message? { try @pool.get(number - 1) }

// Returns false if there's no such message.
pub fn Network.drop(edit self, number: Size) -> Bool {
  claim result == ((old self).message(number) is not none)
  claim @pool.size == (old @pool).size
  claim every other: Size {
    @message(other) == if other == number { none } else { (old self).message(other) }
  }

  edit slot = @pool.get(number - 1) else return false
  slot.take() is not none
}

// R3. It doesn't matter whether the sender is down.
pub fn Network.is_blocked(self, message: Message) -> Bool {
  receiver = message.receiver()
  @is_down(receiver) or @side.has(message.sender()) != @side.has(receiver)
}

pub fn Network.is_down(self, node: Node) -> Bool { @down.has(node) }
pub fn Network.take_down(edit self, node: Node) { @down.add(node) }
pub fn Network.bring_up(edit self, node: Node) { @down.swap_remove(node) }

pub fn Network.split(edit self, side: [Node]) { @side = side }
pub fn Network.heal(edit self) { @side.clear() }
