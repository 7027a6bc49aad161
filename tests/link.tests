// The tests' one harness. It carries each message from a sender to a receiver as a line of JSON.
import json { Json }
import treestream { Message, Receiver, Sender, Tree }
import ./helpers { stand_in, usual_fill, written }

// A message as it was written, and as it was read back.
pub data Trip<T: Owned> { line: Text, message: Message<T> }

// Checks that a message is written as one line, and is read back the same.
pub fn round_trip<T: Json + Owned + Copy + Equal>(message: Message<T>) -> ignorable Trip<T> {
  line = json.encode_deep(message)
  arrived = json.decode<Message<T>>(line)
  expect arrived == message and not line.contains("\n")
  Trip { line, message: arrived }
}

// Flushes the sender, and has the receiver apply the message, if there is one.
pub fn deliver<T: Json + Owned + Copy + Equal>(
  edit sender: Sender<T>,
  edit receiver: Receiver<T>,
  limit: Size? = none,
) -> ignorable Trip<T>? {
  trip: Trip<T>? = if sender.flush(limit) is some(message) { round_trip(message) } else { none }
  if trip is some(arrived) { receiver.apply(arrived.message) }
  expect sender.is_complete() == receiver.is_complete()
  trip
}

// Both ends of a stream of text, and the lines that have passed between them.
pub data Link { sender: Sender<Text>, receiver: Receiver<Text>, sent: List<Text> = [] }

// Nothing has been flushed yet.
pub fn Link.new(take page: List<Tree<Text>>) -> Link {
  Link { sender: Sender.new(page), receiver: Receiver.new() }
}

// The outline has been delivered, if it's ready.
pub fn Link.start(take page: List<Tree<Text>>) -> Link {
  var link = Link.new(page)
  link.deliver()
  link
}

pub fn Link.shown(self) -> Text { written(@receiver.view()) }
pub fn Link.is_complete(self) -> Bool { @sender.is_complete() and @receiver.is_complete() }
pub fn Link.has_sent(self, value: Str) -> Bool { @sent.any(line => line.contains("\"{value}\"")) }

pub fn Link.deliver(edit self, limit: Size? = none) -> ignorable Message<Text>? {
  Trip { line, message } = try deliver(edit @sender, edit @receiver, limit)
  @sent.push(line)
  message
}

// Delivers a message, which there has to be, and returns what's then shown.
pub fn Link.advance(edit self, limit: Size) -> Text {
  expect @deliver(limit) is not none
  @shown()
}

// Gives each of these holes its usual fill, as in `pile_up("b a")`, and delivers nothing.
pub fn Link.pile_up(edit self, names: Str) {
  for name in names.words() { @sender.fill(name, usual_fill(name)) }
}

// Each of these makes a call of the sender's, and then delivers. To make the call alone, use
// `link.sender`.

// Returns what's then shown.
pub fn Link.fill(edit self, name: Str, take trees: List<Tree<Text>>) -> ignorable Text {
  @sender.fill(name, trees)
  @deliver()
  @shown()
}

pub fn Link.finish(edit self, name: Str) -> ignorable Text { @fill(name, usual_fill(name)) }

pub fn Link.fail_hole(edit self, name: Str) -> List<Text> {
  dropped = @sender.fail_hole(name, stand_in)
  @deliver()
  dropped
}

pub fn Link.give_up(edit self) -> List<Text> {
  dropped = @sender.give_up(stand_in)
  @deliver()
  dropped
}
