// A law about a sender and a receiver together. This file is only here for its proofs.
import ./treestream { MessageError, Receiver, Sender, Tree }

pub type Step = fill(name: Text, trees: List<Tree<Text>>) | deliver

// Whatever the tree, the fills and their order, the receiver accepts every message. So no message
// refers to a place that the receiver hasn't been given, or that's already filled in.
pub fn send(take page: List<Tree<Text>>, steps: [Step]) fails MessageError {
  claim succeeds

  var sender = Sender.new(page) catch _ { return }
  var receiver = Receiver<Text>.new()
  for step in steps {
    // Both ends always agree on which places have been given, and which are awaited.
    invariant are_in_step(sender, receiver)

    match step {
      :fill(name, trees) => sender.fill(name, trees) catch _ {}
      :deliver => deliver(edit sender, edit receiver)
    }
  }
}

fn deliver(edit sender: Sender<Text>, edit receiver: Receiver<Text>) fails MessageError {
  proved require are_in_step(sender, receiver)
  claim succeeds and are_in_step(sender, receiver)

  // The receiver is complete once the last hole is filled, and no sooner.
  claim receiver.is_complete() == sender.unfilled_holes().is_empty()

  if sender.flush() is some(message) { receiver.apply(message) }
}

spec fn are_in_step(sender: Sender<Text>, receiver: Receiver<Text>) -> Bool {
  sender.next_number == receiver.next_number
    and sender.place_count() == receiver.place_count()
    and every place in 0..sender.place_count() { sender.awaits(place) == receiver.awaits(place) }
}
