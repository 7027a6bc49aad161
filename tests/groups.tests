import ./helpers { slow, waiting }
import ./link { Link }

test "an ordered group's child waits for the earlier ones, and not for the later ones" {
  var link = Link.new([:in_order([slow("a"), slow("b"), slow("c")])])
  expect link.finish("b") == "wait wait wait"
  expect link.finish("a") == "A B wait"
  expect link.finish("c") == "A B C"
}

test "an all-together group's children come in one message" {
  var link = Link.start([:together([slow("a"), slow("b"), waiting([:leaf("ready")])])])
  expect link.shown() == "wait wait wait"
  expect link.finish("a") == "wait wait wait"
  expect link.finish("b") == "A B ready" and link.receiver.next_number == 2
}

test "a child that isn't a boundary waits its turn too, and shows nothing until then" {
  var link = Link.start([
    :node("list", [:in_order([:leaf("top"), :node("row", [:hole("a")]), :leaf("end")])]),
  ])
  expect link.shown() == "list(top)"
  expect link.finish("a") == "list(top row(A) end)"
}

test "a boundary deeper inside a child doesn't hold the group back" {
  var link = Link.new([:in_order([:node("post", [slow("replies")]), slow("b")])])
  expect link.finish("b") == "post(wait) B"
}

test "a group inside an ordered group counts as one child" {
  var link = Link.new([
    :in_order([:together([slow("a"), slow("b")]), :in_order([slow("c"), slow("d")]), :leaf("end")]),
  ])
  expect link.finish("c") == "wait wait wait wait"
  expect link.finish("a") == "wait wait wait wait"
  expect link.finish("b") == "A B C wait"
  expect link.finish("d") == "A B C D end"
}

test "an ordered group inside an all-together group appears all at once" {
  var link = Link.new([:together([slow("a"), :in_order([slow("b"), slow("c")])])])
  expect link.finish("a") == "wait wait wait"
  expect link.finish("b") == "wait wait wait"
  expect link.finish("c") == "A B C"
}

test "an empty group neither holds up a later child nor lets it jump ahead" {
  var link =
    Link.start([:in_order([:together([]), :leaf("top"), slow("a"), :in_order([]), :leaf("end")])])
  expect link.shown() == "top wait"
  expect link.finish("a") == "top A end"
}

test "the trees that fill a hole in an ordered group take their turns before the next child" {
  var link = Link.new([:in_order([:hole("page 1"), :leaf("total")])])
  expect link.fill("page 1", [:leaf("A"), slow("b"), :hole("page 2")]) == "A wait"
  expect link.fill("page 2", [:leaf("C"), :hole("page 3")]) == "A wait"
  expect link.finish("b") == "A B C"
  expect link.fill("page 3", []) == "A B C total"
}

test "the trees that fill a hole in an all-together group hold it back" {
  var link = Link.new([:together([slow("a"), :hole("more")])])
  expect link.finish("a") == ""
  expect link.fill("more", [slow("b"), :leaf("C")]) == "wait"
  expect link.finish("b") == "A B C" and link.receiver.next_number == 2
}

test "a long list can pile up behind a slow first child" {
  count = 100_000
  var link = Link.start([:in_order([slow("first"), :hole("0")])])
  expect link.shown() == "wait"
  for n in 0..count { link.sender.fill("{n}", [:leaf("row"), :hole("{n + 1}")]) }
  expect link.fill("{count}", []) == "wait"
  expect link.finish("first") == "FIRST" + " row".repeat(count)
}

test "a long list can be filled by asking which hole is left" {
  count = 200_000
  var link = Link.new([:in_order([:hole("0")])]), page = 0
  while link.sender.unfilled_holes().first() is some(name) {
    page += 1
    link.sender.fill(
      name,
      if page < count { [:leaf("row"), :hole("{page}")] } else { [:leaf("end")] },
    )
  }

  link.deliver()
  expect link.shown() == "row ".repeat(count - 1) + "end"
}
