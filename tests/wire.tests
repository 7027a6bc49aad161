import json { Json }
import treestream { Message, Node, Receiver, Sender, Tree }
import ./helpers { slow }

// A receiver in another language depends on this shape.
test "a message is written as JSON" {
  var sender = Sender<Text>.new([:node("page", [slow("a")])])
  outline = sender.flush() else panic("no hole is uncovered")
  expect json.encode_deep(outline)
    == `{"number":0,"fill_ins":[{"place":0,"content":[`
      + `{"node":["page",[{"placeholder":[1,[{"value":"wait","children":[]}]]}]]}]}]}`
}

// The outline of a boundary that's inside this many nodes.
fn nested_outline(depth: Int) -> Message<Text> {
  var tree = slow("a")
  for _ in 0..depth { tree = :node("reply", [tree]) }
  var sender = Sender.new([tree])
  sender.flush() else panic("no hole is uncovered")
}

test "a message is too deep for JSON only past 240 nodes, and one that's written can be read" {
  for depth in 0..=300 {
    message = nested_outline(depth)
    line = json.encode_deep(message) catch _ {
      expect depth > 240
      continue
    }

    expect json.decode<Message<Text>>(line) == message
  }

  expect json.encode_deep(nested_outline(300)) fails TooDeep { .. }
}

type Cell = label(Text) | amount(Int)

Cell is Json

test "a tree of the user's own values arrives through JSON" {
  var sender = Sender<Cell>.new([:in_order([:leaf(:label("total")), :hole("sum")])])
  var receiver = Receiver<Cell>.new()
  deliver(edit sender, edit receiver)
  sender.fill("sum", [:leaf(:amount(42))])
  deliver(edit sender, edit receiver)
  expect receiver.view()
    == [Node<Cell> { value: :label("total") }, Node<Cell> { value: :amount(42) }]
}

fn deliver(edit sender: Sender<Cell>, edit receiver: Receiver<Cell>) {
  message = sender.flush() else return
  receiver.apply(json.decode<Message<Cell>>(json.encode_deep(message)))
}

test "any message is either applied, or refused with nothing changed" (
  messages: List<Message<Text>>,
) {
  var sender = Sender<Text>.new([slow("a"), slow("b"), slow("c")])
  var receiver = Receiver<Text>.new()
  receiver.apply(sender.flush() else panic("no hole is uncovered"))
  for message in messages {
    view = receiver.view()
    number = receiver.next_number

    // With the right number, the message gets as far as the other checks.
    receiver.apply(Message { ..message, number }) catch _ {
      expect receiver.view() == view and receiver.next_number == number
    }
  }
}
