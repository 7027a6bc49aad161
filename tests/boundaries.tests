import treestream { FillIn, Message, Node, Sender, Tree }
import ./helpers { row, slow, waiting }
import ./link { Link }

test "the outline comes first, and then a fill-in for each boundary" {
  var sender = Sender<Text>.new([:node("page", [slow("a")])])
  expect sender.flush() == Message<Text> {
    number: 0,
    fill_ins: [
      FillIn { place: 0, content: [:node("page", [:placeholder(1, [Node { value: "wait" }])])] },
    ],
  }

  expect sender.flush() is none

  sender.fill("a", [:leaf("a")])
  expect not sender.is_complete()
  expect sender.flush()
    == Message<Text> { number: 1, fill_ins: [FillIn { place: 1, content: [:node("a", [])] }] }
  expect sender.is_complete() and sender.flush() is none
}

test "a fallback is shown whole, and in its own order" {
  cells: List<Node<Text>> = [
    Node { value: "x" },
    Node { value: "y", children: [Node { value: "z" }] },
  ]
  fallback: List<Node<Text>> = [Node { value: "head" }, Node { value: "row", children: cells }]
  table: Tree<Text> = :boundary(fallback, [:hole("a")])
  middle = each(table, :in_order([table]), :together([table]))
  var link = Link.start([:node("page", [:leaf("top"), middle, :leaf("end")])])
  expect link.shown() == "page(top head row(x y(z)) end)"
  expect link.finish("a") == "page(top A end)"
}

test "a boundary can have no fallback" {
  var link = Link.start([:leaf("top"), :boundary([], [:hole("a")]), :leaf("end")])
  expect link.shown() == "top end" and not link.receiver.is_complete()
  expect link.finish("a") == "top A end"
}

test "an empty tree still has an outline" {
  var link = Link.start([])
  expect link.shown() == "" and link.receiver.is_complete()
}

test "a hole outside every boundary holds back the outline" {
  var link = Link.new([:node("page", [:hole("title"), slow("a"), slow("b")])])
  expect link.finish("a") == ""
  expect link.finish("title") == "page(TITLE A wait)"
}

test "a fill's uncovered hole holds its boundary back, and a covered one doesn't" {
  var link = Link.new([slow("post")])
  expect link.fill("post", [:node("post", [:hole("author"), slow("replies")])]) == "wait"
  expect link.sender.unfilled_holes() == ["author", "replies"]
  expect link.finish("author") == "post(AUTHOR wait)"
  expect link.fill("replies", []) == "post(AUTHOR)" and link.receiver.is_complete()
}

test "an inner boundary that's ready first is sent with the outer one, and without its fallback" {
  var sender = Sender<Text>.new([waiting([:hole("outer"), slow("inner")])])
  _ = sender.flush()
  sender.fill("inner", [:leaf("inner")])
  expect sender.flush() is none

  sender.fill("outer", [])
  expect sender.flush()?.fill_ins == [FillIn { place: 1, content: [:node("inner", [])] }]
}

test "fills between two flushes share a message" {
  var link = Link.start([slow("a"), slow("b"), slow("c")])
  expect link.shown() == "wait wait wait"
  link.sender.fill("c", [:leaf("C")])
  expect link.finish("a") == "A wait C" and link.receiver.next_number == 2
}

test "a fill that's refused changes nothing" {
  var link = Link.new([slow("a"), slow("b"), slow("c")])
  expect link.finish("a") == "A wait wait"
  expect link.finish("z") fails :unknown_hole("z")
  expect link.sender.fill("a", []) fails :already_filled("a")
  expect link.sender.fill("b", [:hole("new"), slow("a")]) fails :duplicate_name("a")
  expect link.sender.fill("b", [:hole("new"), slow("b")]) fails :duplicate_name("b")
  expect link.sender.fill("b", [:hole("new"), slow("c")]) fails :duplicate_name("c")
  expect link.sender.fill("b", [:hole("new"), slow("new")]) fails :duplicate_name("new")
  expect link.sender.unfilled_holes() == ["b", "c"] and link.sender.flush() is none
  expect link.fill("b", [:leaf("B"), slow("new")]) == "A B wait wait"
}

expect Sender<Text>.new([:hole("a"), slow("a")]) fails :duplicate_name("a")

test "a fill of an unknown or filled hole is refused for that, even if it also reuses a name" {
  var link = Link.new([row("a")])
  expect link.finish("b") fails :unknown_hole("b")
  link.fill("a", [:hole("b")])
  expect link.sender.fill("a", [:hole("b")]) fails :already_filled("a")
  expect link.sender.fill("z", [:hole("b")]) fails :unknown_hole("z")
  expect link.finish("b") == "B" and link.is_complete()
}

test "a hole's name can be empty, and names that differ in case are different" {
  var link = Link.new([:hole(""), :hole("a"), :hole("A")])
  link.sender.fill("A", [:leaf("3")])
  link.sender.fill("", [:leaf("1")])
  expect link.sender.flush() is none and link.sender.unfilled_holes() == ["a"]
  expect link.fill("a", [:leaf("2")]) == "1 2 3" and link.is_complete()
}
