import treestream { Node }
import ./helpers { Link, slow, waiting }

test "a stand-in of any number of trees fills a hole that fails" {
  var link = Link.new([waiting([:hole("a"), :hole("b"), :leaf("end")])])
  cells: List<Node<Text>> = [Node { value: "x" }, Node { value: "y" }]
  expect link.sender.fail_hole("a", [Node { value: "row", children: cells }, Node { value: "z" }])
    .is_empty()
  expect link.shown() == "wait"

  expect link.sender.fail_hole("b", []).is_empty()
  expect link.shown() == "row(x y) z end" and link.receiver.is_complete()
}

test "failing an unknown, filled or failed hole is refused, and changes nothing" {
  var link = Link.new([slow("a"), slow("b"), slow("c")])
  expect link.sender.fail_hole("a", [Node { value: "?" }]).is_empty()
  expect link.finish("b") == "? b wait"

  expect link.sender.fail_hole("z", []) fails :unknown_hole("z")
  expect link.sender.fail_hole("a", []) fails :already_filled("a")
  expect link.sender.fail_hole("b", []) fails :already_filled("b")
  expect link.sender.fill("a", []) fails :already_filled("a")
  expect link.sender.flush() is none
  expect ["a", "b", "c", "z"].filter(name => link.sender.is_wanted(name)) == ["c"]
}
