import ./helpers { Link, slow, waiting }

test "an ordered group's child waits for the earlier ones, and not for the later ones" {
  var link = Link.new([:in_order([slow("a"), slow("b"), slow("c")])])
  expect link.finish("b") == "wait wait wait"
  expect link.finish("a") == "a b wait"
  expect link.finish("c") == "a b c"
}

test "an all-together group's children come in one message" {
  var link = Link.new([:together([slow("a"), slow("b"), waiting([:leaf("ready")])])])
  expect link.shown() == "wait wait wait"
  expect link.finish("a") == "wait wait wait"
  expect link.finish("b") == "a b ready" and link.receiver.next_number == 2
}

test "a child that isn't a boundary waits its turn too, and shows nothing until then" {
  var link =
    Link.new([:node("list", [:in_order([:leaf("top"), :node("row", [:hole("a")]), :leaf("end")])])])
  expect link.shown() == "list(top)"
  expect link.finish("a") == "list(top row(a) end)"
}

test "a boundary deeper inside a child doesn't hold the group back" {
  var link = Link.new([:in_order([:node("post", [slow("replies")]), slow("b")])])
  expect link.finish("b") == "post(wait) b"
}

test "a group inside an ordered group counts as one child" {
  var link = Link.new([
    :in_order([:together([slow("a"), slow("b")]), :in_order([slow("c"), slow("d")]), :leaf("end")]),
  ])
  expect link.finish("c") == "wait wait wait wait"
  expect link.finish("a") == "wait wait wait wait"
  expect link.finish("b") == "a b c wait"
  expect link.finish("d") == "a b c d end"
}

test "an ordered group inside an all-together group appears all at once" {
  var link = Link.new([:together([slow("a"), :in_order([slow("b"), slow("c")])])])
  expect link.finish("a") == "wait wait wait"
  expect link.finish("b") == "wait wait wait"
  expect link.finish("c") == "a b c"
}

test "an empty group neither holds up a later child nor lets it jump ahead" {
  var link =
    Link.new([:in_order([:together([]), :leaf("top"), slow("a"), :in_order([]), :leaf("end")])])
  expect link.shown() == "top wait"
  expect link.finish("a") == "top a end"
}

test "the trees that fill a hole in an ordered group take their turns before the next child" {
  var link = Link.new([:in_order([:hole("page 1"), :leaf("total")])])
  expect link.fill("page 1", [:leaf("a"), slow("b"), :hole("page 2")]) == "a wait"
  expect link.fill("page 2", [:leaf("c"), :hole("page 3")]) == "a wait"
  expect link.finish("b") == "a b c"
  expect link.fill("page 3", []) == "a b c total"
}

test "the trees that fill a hole in an all-together group hold it back" {
  var link = Link.new([:together([slow("a"), :hole("more")])])
  expect link.finish("a") == ""
  expect link.fill("more", [slow("b"), :leaf("c")]) == "wait"
  expect link.finish("b") == "a b c" and link.receiver.next_number == 2
}

test "a long list can pile up behind a slow first child" {
  count = 100_000
  var link = Link.new([:in_order([slow("first"), :hole("0")])])
  expect link.shown() == "wait"
  for n in 0..count { link.sender.fill("{n}", [:leaf("row"), :hole("{n + 1}")]) }
  expect link.fill("{count}", []) == "wait"
  expect link.finish("first") == "first" + " row".repeat(count)
}

test "a long list can be filled by asking which hole is left" {
  count = 200_000
  var link = Link.new([:in_order([:hole("0")])]), page = 0
  while link.sender.unfilled_holes().first() is some(name) {
    page += 1
    link.sender.fill(
      name,
      if page < count { [:leaf("row"), :hole("{page}")] } else { [:leaf("end")] },
    )
  }

  expect link.shown() == "row ".repeat(count - 1) + "end"
}
