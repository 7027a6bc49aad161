import treestream { Node, Tree }
import ./helpers { row, section }
import ./link { Link }

fn offer() -> Link {
  Link.start([:leaf("title"), section(1, [:hole("a"), :hole("b"), :leaf("Buy"), row("c")])])
}

test "an uncovered hole fails its section at once, and drops the other holes in it" {
  var link = offer()
  expect link.shown() == "title wait1"
  expect link.fail_hole("a") == ["b", "c"]
  expect link.shown() == "title sorry1" and link.is_complete()
  expect link.sent[1] == `{"number":1,"fill_ins":[{"place":1,"content":[{"node":["sorry1",[]]}]}]}`
}

test "nothing of a failed section's content is sent, even if it was filled" {
  var link = offer()
  link.finish("b")
  expect link.fail_hole("a") == ["c"]
  expect link.shown() == "title sorry1" and link.is_complete()
  expect not link.has_sent("B") and not link.has_sent("Buy") and not link.has_sent("?")
}

test "a dropped hole takes one late answer, whose holes are dropped too" {
  var link = offer()
  _ = link.fail_hole("a")
  expect not ["a", "b", "c"].any(name => link.sender.is_wanted(name))

  expect link.fill("b", [:hole("c")]) fails :duplicate_name("c")
  link.fill("b", [:hole("d")])
  expect not link.sender.is_wanted("d") and link.is_complete()
  link.finish("d")
  expect link.fail_hole("c").is_empty()

  name = each("a", "b", "c", "d")
  expect link.sender.fill(name, []) fails :already_filled(_)
  expect link.sender.fail_hole(name, []) fails :already_filled(_)
  expect link.fail_hole("z") fails :unknown_hole("z")
  expect link.sender.flush() is none
  expect link.sent.size == 2 and link.is_complete()
}

test "a late fill's names are checked and taken as usual" {
  var link = Link.start([section(1, [:hole("a"), :hole("b"), :hole("c")]), row("z")])
  _ = link.fail_hole("a")
  expect link.fill("b", [:hole("d"), :hole("z")]) fails :duplicate_name("z")
  expect link.fill("b", [:hole("d"), :hole("d")]) fails :duplicate_name("d")
  expect link.finish("d") fails :unknown_hole("d")

  link.fill("b", [section(2, [:hole("d"), :hole("e")])])
  expect link.fill(each("c", "z"), [:hole("d")]) fails :duplicate_name("d")
  expect link.fail_hole("d").is_empty()
  link.finish("e")
  expect link.sender.unfilled_holes() == ["z"] and link.shown() == "sorry1 (z)"
}

test "a failure doesn't spread past a boundary with no notice" {
  var link = offer()
  expect link.fail_hole("c").is_empty() and link.sent.size == 1
  link.finish("a")
  link.finish("b")
  expect link.shown() == "title A B Buy ?"
}

test "a failed section waits for its turn, and an empty notice removes it" {
  is_empty = each(false, true)
  notice: List<Node<Text>> = if is_empty { [] } else { [Node { value: "sorry2" }] }
  second: Tree<Text> = :section([Node { value: "wait2" }], notice, [:hole("b"), :hole("c")])
  var link = Link.start([:in_order([section(1, [:hole("a")]), second, :leaf("footer")])])
  expect link.shown() == "wait1 wait2"
  expect link.fail_hole("b") == ["c"] and link.sent.size == 1

  link.finish("a")
  expect link.shown() == if is_empty { "A footer" } else { "A sorry2 footer" }
  expect link.is_complete()
}

test "a failed section waits for the rest of an all-together group" {
  var link =
    Link.start([:together([section(1, [:hole("a"), :hole("b")]), section(2, [:hole("c")])])])
  expect link.shown() == "wait1 wait2"
  expect link.fail_hole("a") == ["b"] and link.sent.size == 1
  expect link.sender.is_wanted("c")

  link.finish("c")
  expect link.shown() == "sorry1 C" and link.sent.size == 2
}

test "a list fails its section only until it has a first row" {
  list = Link.start([section(1, [:in_order([:hole("a"), :leaf("footer")])])])
  var link = copy list
  expect link.fail_hole("a").is_empty() and link.shown() == "sorry1"

  link = copy list
  link.fill("a", [:hole("b")])
  expect link.fail_hole("b").is_empty() and link.shown() == "sorry1"

  link = copy list
  link.fill("a", [:leaf("row"), :hole("b")])
  expect link.shown() == "row"
  expect link.fail_hole("b").is_empty() and link.shown() == "row ? footer"
}

test "once a list's first child is filled with no trees, a later failure only gets its stand-in" {
  is_empty = each(true, false)
  stand_in: List<Node<Text>> = if is_empty { [] } else { [Node { value: "?" }] }
  list: Tree<Text> = :in_order([:hole("a"), :hole("b")])
  var link = Link.start([:section([Node { value: "wait" }], [Node { value: "sorry" }], [list])])
  is_fill_first = each(true, false)
  if is_fill_first { expect link.fill("a", []) == "" }
  expect link.sender.fail_hole("b", stand_in).is_empty()
  link.deliver()
  if not is_fill_first { link.fill("a", []) }
  expect link.is_complete() and link.receiver.view() == stand_in and not link.has_sent("sorry")
}

fn nested() -> Link {
  Link.start([section(1, [:hole("a"), section(2, [:hole("b"), :hole("c")])])])
}

test "a failed section waits for its surroundings, and is sent without its fallback" {
  var link = nested()
  expect link.fail_hole("b") == ["c"] and link.sent.size == 1
  link.finish("a")
  expect link.shown() == "A sorry2" and not link.has_sent("wait2")
}

test "of two nested sections that fail, only the outer notice is sent" {
  var link = nested()
  if each(true, false) {
    expect link.fail_hole("b") == ["c"]
    expect link.fail_hole("a").is_empty()
  } else {
    expect link.fail_hole("a") == ["b", "c"]
    expect link.fail_hole("b").is_empty()
  }

  expect link.shown() == "sorry1" and link.is_complete() and not link.has_sent("sorry2")
}

test "a covered hole gets its stand-in, even before its section is revealed" {
  var link = Link.start([section(1, [:in_order([:hole("a"), :hole("b")])])])
  expect link.fail_hole("b").is_empty() and link.sent.size == 1
  link.finish("a")
  expect link.shown() == "A ?"
}

test "an ordered group in an all-together group doesn't cover a failure" {
  var link = Link.start([section(1, [:together([:in_order([:hole("a"), :hole("b")])])])])
  expect link.fail_hole("b") == ["a"] and link.shown() == "sorry1"
}

test "dropped holes are named oldest first, including those that came from fills" {
  var link = Link.start([section(1, [:hole("a"), section(2, [:hole("b")]), :hole("c")]), row("z")])
  link.fill("a", [section(3, [:hole("d")]), :hole("e"), row("f")])
  expect link.fail_hole("e") == ["b", "c", "d", "f"]
  expect link.sender.unfilled_holes() == ["z"] and link.shown() == "sorry1 (z)"
}
