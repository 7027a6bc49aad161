import treestream { Node, Tree }
import ./watch { Watch, plain, section }

fn offer() -> Watch {
  Watch.new([:leaf("title"), section(1, [:hole("a"), :hole("b"), :leaf("Buy"), plain("c")])])
}

test "an uncovered hole fails its section at once, and drops the other holes in it" {
  var page = offer()
  expect page.shown() == "title wait1"
  expect page.fail_hole("a") == ["b", "c"]
  expect page.shown() == "title sorry1" and page.is_complete()
  expect page.sent[1] == `{"number":1,"fill_ins":[{"place":1,"content":[{"node":["sorry1",[]]}]}]}`
}

test "nothing of a failed section's content is sent, even if it was filled" {
  var page = offer()
  page.finish("b")
  expect page.fail_hole("a") == ["c"]
  expect page.shown() == "title sorry1" and page.is_complete()
  expect not page.has_sent("B") and not page.has_sent("Buy") and not page.has_sent("?")
}

test "a dropped hole takes one late answer, whose holes are dropped too" {
  var page = offer()
  _ = page.fail_hole("a")
  expect not ["a", "b", "c"].any(name => page.sender.is_wanted(name))

  expect page.fill("b", [:hole("c")]) fails :duplicate_name("c")
  page.fill("b", [:hole("d")])
  expect not page.sender.is_wanted("d") and page.is_complete()
  page.finish("d")
  expect page.fail_hole("c").is_empty()

  name = each("a", "b", "c", "d")
  expect page.sender.fill(name, []) fails :already_filled(_)
  expect page.sender.fail_hole(name, []) fails :already_filled(_)
  expect page.fail_hole("z") fails :unknown_hole("z")
  expect page.sender.flush() is none
  expect page.sent.size == 2 and page.is_complete()
}

test "a late fill's names are checked and taken as usual" {
  var page = Watch.new([section(1, [:hole("a"), :hole("b"), :hole("c")]), plain("z")])
  _ = page.fail_hole("a")
  expect page.fill("b", [:hole("d"), :hole("z")]) fails :duplicate_name("z")
  expect page.fill("b", [:hole("d"), :hole("d")]) fails :duplicate_name("d")
  expect page.finish("d") fails :unknown_hole("d")

  page.fill("b", [section(2, [:hole("d"), :hole("e")])])
  expect page.fill(each("c", "z"), [:hole("d")]) fails :duplicate_name("d")
  expect page.fail_hole("d").is_empty()
  page.finish("e")
  expect page.sender.unfilled_holes() == ["z"] and page.shown() == "sorry1 (z)"
}

test "a failure doesn't spread past a boundary with no notice" {
  var page = offer()
  expect page.fail_hole("c").is_empty() and page.sent.size == 1
  page.finish("a")
  page.finish("b")
  expect page.shown() == "title A B Buy ?"
}

test "a failed section waits for its turn, and an empty notice removes it" {
  is_empty = each(false, true)
  notice: List<Node<Text>> = if is_empty { [] } else { [Node { value: "sorry2" }] }
  second: Tree<Text> = :section([Node { value: "wait2" }], notice, [:hole("b"), :hole("c")])
  var page = Watch.new([:in_order([section(1, [:hole("a")]), second, :leaf("footer")])])
  expect page.shown() == "wait1 wait2"
  expect page.fail_hole("b") == ["c"] and page.sent.size == 1

  page.finish("a")
  expect page.shown() == if is_empty { "A footer" } else { "A sorry2 footer" }
  expect page.is_complete()
}

test "a failed section waits for the rest of an all-together group" {
  var page =
    Watch.new([:together([section(1, [:hole("a"), :hole("b")]), section(2, [:hole("c")])])])
  expect page.shown() == "wait1 wait2"
  expect page.fail_hole("a") == ["b"] and page.sent.size == 1
  expect page.sender.is_wanted("c")

  page.finish("c")
  expect page.shown() == "sorry1 C" and page.sent.size == 2
}

test "a list fails its section only until it has a first row" {
  list = Watch.new([section(1, [:in_order([:hole("a"), :leaf("footer")])])])
  var page = copy list
  expect page.fail_hole("a").is_empty() and page.shown() == "sorry1"

  page = copy list
  page.fill("a", [:hole("b")])
  expect page.fail_hole("b").is_empty() and page.shown() == "sorry1"

  page = copy list
  page.fill("a", [:leaf("row"), :hole("b")])
  expect page.shown() == "row"
  expect page.fail_hole("b").is_empty() and page.shown() == "row ? footer"
}

fn nested() -> Watch {
  Watch.new([section(1, [:hole("a"), section(2, [:hole("b"), :hole("c")])])])
}

test "a failed section waits for its surroundings, and is sent without its fallback" {
  var page = nested()
  expect page.fail_hole("b") == ["c"] and page.sent.size == 1
  page.finish("a")
  expect page.shown() == "A sorry2" and not page.has_sent("wait2")
}

test "of two nested sections that fail, only the outer notice is sent" {
  var page = nested()
  if each(true, false) {
    expect page.fail_hole("b") == ["c"]
    expect page.fail_hole("a").is_empty()
  } else {
    expect page.fail_hole("a") == ["b", "c"]
    expect page.fail_hole("b").is_empty()
  }

  expect page.shown() == "sorry1" and page.is_complete() and not page.has_sent("sorry2")
}

test "a covered hole gets its stand-in, even before its section is revealed" {
  var page = Watch.new([section(1, [:in_order([:hole("a"), :hole("b")])])])
  expect page.fail_hole("b").is_empty() and page.sent.size == 1
  page.finish("a")
  expect page.shown() == "A ?"
}

test "an ordered group in an all-together group doesn't cover a failure" {
  var page = Watch.new([section(1, [:together([:in_order([:hole("a"), :hole("b")])])])])
  expect page.fail_hole("b") == ["a"] and page.shown() == "sorry1"
}

test "dropped holes are named oldest first, including those that came from fills" {
  var page = Watch.new([section(1, [:hole("a"), section(2, [:hole("b")]), :hole("c")]), plain("z")])
  page.fill("a", [section(3, [:hole("d")]), :hole("e"), plain("f")])
  expect page.fail_hole("e") == ["b", "c", "d", "f"]
  expect page.sender.unfilled_holes() == ["z"] and page.shown() == "sorry1 (z)"
}
