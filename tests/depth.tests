// Fills that become due together share a message, so the order of the fills decides how deep a
// message is. That mustn't decide whether the tree arrives.
import json
import treestream { Message, Node, Receiver, Sender }
import ./helpers { slow, written }

// A value of 512 bytes, so that a recursion would run out of stack on a tree that's quick to test.
data Reply { cells: [Int; 64] }

fn reply(n: Int) -> Reply { Reply { cells: [n; 64] } }

fn deliver(edit sender: Sender<Reply>, edit receiver: Receiver<Reply>) {
  if sender.flush() is some(message) { receiver.apply(message) }
}

test "a thread that's deeper than the stack arrives, whether its post comes first or last" {
  depth = 100_000
  is_post_last = each(false, true)
  var sender = Sender<Reply>.new([:in_order([:hole("post"), :hole("0")])])
  var receiver = Receiver<Reply>.new()
  if not is_post_last { sender.fill("post", []) }
  for n in 0..depth {
    sender.fill("{n}", [:node(reply(n), [:boundary([], [:hole("{n + 1}")])])])
    deliver(edit sender, edit receiver)
  }

  sender.fill("{depth}", [])
  if is_post_last { sender.fill("post", []) }
  deliver(edit sender, edit receiver)
  expect receiver.is_complete()

  var level = receiver.view()
  for n in 0..depth {
    node = level.pop() else panic("the thread is cut short")
    expect node.value == reply(n) and level.is_empty()
    level = take node.children
  }

  expect level.is_empty()
}

fn deliver_as_json(edit sender: Sender<Text>, edit receiver: Receiver<Text>) {
  message = sender.flush() else return
  receiver.apply(json.decode<Message<Text>>(json.encode_deep(message)))
}

test "a thread of 300 replies arrives as JSON, whether its post comes first or last" {
  is_post_last = each(false, true)
  var sender = Sender<Text>.new([:in_order([slow("post"), slow("0")])])
  var receiver = Receiver<Text>.new()
  if not is_post_last { sender.fill("post", [:leaf("post")]) }
  for n in 0..300 {
    sender.fill("{n}", [:node("reply", [slow("{n + 1}")])])
    deliver_as_json(edit sender, edit receiver)
  }

  sender.fill("300", [:leaf("end")])
  if is_post_last { sender.fill("post", [:leaf("post")]) }
  deliver_as_json(edit sender, edit receiver)
  expect receiver.is_complete()
  expect written(receiver.view()) == "post {"reply(".repeat(300)}end{")".repeat(300)}"
}
