// Which of the holes in a group hold back what's around the group.
import treestream { FillIn, Node, Tree }
import ./helpers { usual_fill, waiting }
import ./link { Link }

const a_and_b: List<Tree<Text>> = [:hole("a"), :hole("b")]

// Fills a hole, and says whether the flush after it gives no message.
fn sends_nothing(edit link: Link, name: Str, take trees: List<Tree<Text>>) -> Bool {
  link.sender.fill(name, trees)
  link.sender.flush() is none
}

test "an all-together group covers nothing, and nor does an ordered group that's its child" {
  group: Tree<Text> = each(
    :together(a_and_b),
    :together([:in_order(a_and_b)]),
    :together([:in_order([:in_order(a_and_b)])]),
  )
  (first, last) = each(("a", "b"), ("b", "a"))
  var link = Link.start([waiting([:leaf("Price"), group])])
  expect link.shown() == "wait"
  expect sends_nothing(edit link, first, usual_fill(first))
  expect link.finish(last) == "Price A B"
}

test "the first tree that fills an ordered group's first hole takes over as the first child" {
  var link = Link.start([waiting([:in_order([:hole("p1"), :leaf("footer")])])])
  expect link.shown() == "wait"
  expect sends_nothing(edit link, "p1", [:hole("p2")])
  expect link.fill("p2", [:leaf("r1"), :hole("p3")]) == "r1"
  expect link.fill("p3", [:leaf("r2")]) == "r1 r2 footer"
}

test "an ordered group covers every child but the first" {
  var link = Link.start([waiting([:in_order([:hole("a"), :hole("b"), :hole("c")])])])
  expect link.shown() == "wait"
  expect sends_nothing(edit link, "b", [:leaf("B")])
  expect link.fill("a", [:leaf("A")]) == "A B"
  expect link.fill("c", [:leaf("C")]) == "A B C"
}

test "a first child that's filled with no trees leaves nothing to wait for" {
  var link = Link.start([waiting([:in_order(a_and_b)])])
  expect link.shown() == "wait"
  expect link.fill("a", []) == ""
  expect link.fill("b", [:leaf("B")]) == "B"
}

test "a first child that's an empty group leaves nothing to wait for" {
  empty: Tree<Text> = each(:in_order([]), :together([]))
  var link = Link.start([waiting([:in_order([empty, :hole("b")])])])
  expect link.shown() == ""
  expect link.fill("b", [:leaf("B")]) == "B"
}

fn a_with_a_boundary_around_b() -> Link {
  Link.start([waiting([:together([:hole("a"), :boundary([Node { value: "(b)" }], [:hole("b")])])])])
}

test "a boundary in an all-together group still covers its hole" {
  var link = a_with_a_boundary_around_b()
  expect link.shown() == "wait"
  expect link.fill("a", [:leaf("A")]) == "(b)"
  expect link.fill("b", [:leaf("B")]) == "A B"
}

test "a boundary in an all-together group sends no fallback if its hole is filled first" {
  var link = a_with_a_boundary_around_b()
  expect link.shown() == "wait"
  expect sends_nothing(edit link, "b", [:leaf("B")])

  link.sender.fill("a", [:leaf("A")])
  expect link.sender.flush()?.fill_ins
    == [FillIn { place: 1, content: [:node("A", []), :node("B", [])] }]
}

test "a boundary covers its hole even if its fallback isn't shown" {
  var link = Link.start([waiting([:leaf("Price"), :together([:hole("a")])])])
  expect link.shown() == "wait"
  expect link.fill("a", [:boundary([Node { value: "(b)" }], [:hole("b")])]) == "Price"
  expect link.fill("b", [:leaf("B")]) == "Price B"
}

test "a node that's a group's child waits for the uncovered holes in its own groups" {
  var link =
    Link.start([:in_order([:leaf("top"), :node("card", [:together(a_and_b)]), :leaf("footer")])])
  expect link.shown() == "top"
  expect sends_nothing(edit link, "a", [:leaf("A")])
  expect link.fill("b", [:leaf("B")]) == "top card(A B) footer"
}

test "an ordered group in a node covers its later children, even in an all-together group" {
  var link = Link.start([waiting([:together([:node("list", [:in_order(a_and_b)])])])])
  expect link.shown() == "wait"
  expect link.fill("a", [:leaf("A")]) == "list(A)"
  expect link.fill("b", [:leaf("B")]) == "list(A B)"
}

test "the outline waits for an ordered group's first child" {
  var link = Link.new([:leaf("title"), :in_order(a_and_b)])
  expect link.sender.flush() is none
  expect link.fill("a", [:leaf("A")]) == "title A"
  expect link.fill("b", [:leaf("B")]) == "title A B"
}

test "the outline doesn't wait for a group in a boundary with an empty fallback" {
  var link = Link.start([:leaf("title"), :boundary([], [:in_order(a_and_b)])])
  expect link.shown() == "title"
  expect link.fill("a", [:leaf("A")]) == "title A"
  expect link.fill("b", [:leaf("B")]) == "title A B"
}

test "a boundary waits for a hole under 200,000 nodes, each of which is a group's child" {
  depth = 200_000
  var link = Link.start([waiting([:hole("0")])])
  expect link.shown() == "wait"
  for n in 0..depth {
    card: Tree<Text> = :node("card", [:hole("{n + 1}")])
    group: Tree<Text> = if n % 2 == 0 { :together([card]) } else { :in_order([card]) }
    expect sends_nothing(edit link, "{n}", [group])
  }

  link.sender.fill("{depth}", [])
  link.receiver.apply(link.sender.flush() else panic("no hole is left"))
  expect link.receiver.is_complete()
}
