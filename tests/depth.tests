// Fills that become due together share a message, so the order of the fills decides how deep a
// message is. That mustn't decide whether the tree arrives.
import treestream { Node, Receiver, Sender, Tree }

// A value of 512 bytes, so that a recursion would run out of stack on a tree that's quick to test.
data Reply { cells: [Int; 64] }

fn reply(n: Int) -> Reply { Reply { cells: [n; 64] } }

fn deliver(edit sender: Sender<Reply>, edit receiver: Receiver<Reply>) {
  if sender.flush() is some(message) { receiver.apply(message) }
}

test "a thread that's deeper than the stack arrives, whether its post comes first or last" {
  depth = 100_000
  is_post_last = each(false, true)
  var sender = Sender<Reply>.new([:in_order([:hole("post"), :hole("0")])])
  var receiver = Receiver<Reply>.new()
  if not is_post_last { sender.fill("post", []) }
  for n in 0..depth {
    sender.fill("{n}", [:node(reply(n), [:boundary([], [:hole("{n + 1}")])])])
    deliver(edit sender, edit receiver)
  }

  sender.fill("{depth}", [])
  if is_post_last { sender.fill("post", []) }
  deliver(edit sender, edit receiver)
  expect receiver.is_complete()

  var level = receiver.view()
  for n in 0..depth {
    node = level.pop() else panic("the thread is cut short")
    expect node.value == reply(n) and level.is_empty()
    level = take node.children
  }

  expect level.is_empty()
}
