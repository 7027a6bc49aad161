import ./helpers { row, section }
import ./link { Link }

test "giving up ends the stream, and leaves each hole open to one late answer" {
  var link = Link.start([
    :hole("a"),
    section(1, [:hole("b"), :hole("c")]),
    row("d"),
    section(2, [:hole("e")]),
  ])
  link.finish("e")
  expect link.sent.is_empty()
  expect link.give_up() == ["a", "b", "c", "d"]
  expect link.shown() == "? sorry1 ? E" and link.sent.size == 1 and link.is_complete()

  link.finish("a")
  link.finish("b")
  expect link.sender.fill("a", []) fails :already_filled("a")
  expect link.give_up().is_empty()
  expect link.sent.size == 1 and link.is_complete()
}

test "giving up keeps what was shown" {
  var link =
    Link.start([section(1, [:in_order([:hole("a"), :hole("b"), section(2, [:hole("c")])])])])
  link.finish("a")
  expect link.shown() == "A wait2"
  expect link.give_up() == ["b", "c"]
  expect link.shown() == "A ? sorry2" and link.is_complete()
}

test "giving up doesn't name or reopen a hole that failed or was dropped earlier" {
  var link = Link.start([section(1, [:hole("a"), :hole("b"), :hole("c")]), row("d")])
  expect link.fail_hole("a") == ["b", "c"]
  link.finish("b")
  expect link.give_up() == ["d"]
  expect link.sender.fill(each("a", "b"), []) fails :already_filled(_)
  link.finish("c")
  expect link.shown() == "sorry1 ?"
}

test "giving up on an empty page names nothing, and its outline still has to be flushed" {
  var link = Link.new([])
  expect link.sender.give_up([]).is_empty() and not link.sender.is_complete()
  link.deliver(limit: 1)
  expect link.sent == [`{"number":0,"fill_ins":[{"place":0,"content":[]}]}`]
  expect link.is_complete() and link.sender.flush() is none
}
