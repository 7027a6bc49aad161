import json { Json }
import treestream { Message, Node, Receiver, Sender, Tree }
import ./helpers { chain, json_levels, nested_outline, row, slow, written }
import ./link { Link, deliver, round_trip }

// A receiver in another language depends on this shape.
test "a message is written as JSON" {
  expect Link.start([:node("page", [slow("a")])]).sent[0]
    == `{"number":0,"fill_ins":[{"place":0,"content":[`
      + `{"node":["page",[{"placeholder":[1,[{"value":"wait","children":[]}]]}]]}]}]}`
}

fn outline_text(content: Str) -> Text {
  `{"number":0,"fill_ins":[{"place":0,"content":` + content + "}]}"
}

test "content over 16 levels deep is written as a flat list, with each node after its children" {
  fallback: List<Node<Text>> = [Node { value: "f", children: [Node { value: "g" }] }]
  inner: List<Tree<Text>> = [:node("p", [:leaf("a"), :boundary(fallback, [:hole("b")])])]
  expect not json.encode_deep(nested_outline<Text>(12, "r", inner)).contains("flat")
  expect json.encode_deep(nested_outline<Text>(13, "r", inner)) == outline_text(
    `{"flat":[{"node":["a",0]},`
      + `{"placeholder":[1,[{"value":"g","child_count":0},{"value":"f","child_count":1}]]},`
      + `{"node":["p",2]}`
      + `,{"node":["r",1]}`.repeat(13)
      + "]}"
  )
}

test "a fallback counts toward the 16 levels that are written in the nested form" {
  (depth, is_flat) = each((14, false), (15, true))
  outline = nested_outline<Text>(depth, "r", [slow("a")])
  expect round_trip(outline).line.contains("flat") == is_flat
}

test "a notice's depth decides the form of its own message, and not the outline's" {
  (depth, is_flat, levels) = each((16, false, 52), (17, true, 7))
  var link = Link.start([:section([Node { value: "wait" }], chain(depth), [:hole("a")])])
  expect not link.sent[0].contains("flat")

  expect link.fail_hole("a").is_empty()
  expect link.sent[1].contains("flat") == is_flat and json_levels(link.sent[1]) == levels
  expect link.is_complete() and link.receiver.view() == chain(depth)
}

test "a message of any depth can be written, and read back" {
  for depth in 0..=300 {
    round_trip(nested_outline<Text>(depth, "reply", [slow("a")]))
  }
}

test "content is read in either form, whatever its depth" {
  depth = each(0, 1, 240)
  nested = `[{"node":["r",`.repeat(depth) + "[]" + "]}]".repeat(depth)
  flat =
    `{"flat":[` + List.filled_by(depth, n => `{"node":["r",` + "{min(n, 1)}]}").join(",") + "]}"
  expect json.decode<Message<Text>>(outline_text(each(nested, flat)))
    == nested_outline<Text>(depth, "r", [])
}

test "an earlier sender's line, with 100 levels in the nested form, is still applied" {
  line = outline_text(`[{"node":["r",`.repeat(100) + "[]" + "]}]".repeat(100))
  var receiver = Receiver<Text>.new()
  receiver.apply(json.decode<Message<Text>>(line))
  expect receiver.is_complete()
  expect written(receiver.view()) == "{"r(".repeat(99)}r{")".repeat(99)}"
}

test "a flat list whose node counts children that aren't there is refused" {
  content = each(
    `{"flat":[{"node":["a",0]},{"node":["b",2]}]}`,
    `{"flat":[{"node":["a",0]},{"placeholder":[1,[{"value":"f","child_count":1}]]}]}`,
  )
  _ = json.decode<Message<Text>>(outline_text(content)) catch e {
    expect "{e}" == `"fill_ins[0]": has a node with fewer children than it counts`
    return
  }

  expect false
}

type Cell = label(Text) | amount(Int)

Cell is Json

test "a tree of the user's own values arrives through JSON" {
  var sender = Sender<Cell>.new([:in_order([:leaf(:label("total")), :hole("sum")])])
  var receiver = Receiver<Cell>.new()
  deliver(edit sender, edit receiver)
  sender.fill("sum", [:leaf(:amount(42))])
  deliver(edit sender, edit receiver)
  expect receiver.view()
    == [Node<Cell> { value: :label("total") }, Node<Cell> { value: :amount(42) }]
}

test "any message is either applied, or refused with nothing changed" (
  messages: List<Message<Text>>,
) {
  var receiver = Link.start([slow("a"), slow("b"), slow("c")]).receiver
  expect receiver.next_number == 1
  for message in messages {
    view = receiver.view()
    number = receiver.next_number

    // With the right number, the message gets as far as the other checks.
    receiver.apply(Message { ..message, number }) catch _ {
      expect receiver.view() == view and receiver.next_number == number
    }
  }
}

test "a receiver refuses a second sender's outline, but accepts a later message that fits" {
  var first = Link.start([row("a"), row("b")]), second = Link.new([row("a"), row("b")])
  first.finish("a")
  outline = second.deliver() else panic("no hole is uncovered")
  second.fill("a", [:leaf("X")])
  second.sender.fill("b", [:leaf("Y")])
  last = second.deliver() else panic("no hole is left")

  expect first.receiver.apply(outline) fails :out_of_sequence(2, 0)
  first.receiver.apply(last)
  expect first.receiver.is_complete() and first.shown() == "A Y"
}
