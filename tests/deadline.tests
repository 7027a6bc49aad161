import ./watch { Watch, plain, section }

test "giving up ends the stream, and leaves each hole open to one late answer" {
  var page = Watch.new([
    :hole("a"),
    section(1, [:hole("b"), :hole("c")]),
    plain("d"),
    section(2, [:hole("e")]),
  ])
  page.finish("e")
  expect page.sent.is_empty()
  expect page.give_up() == ["a", "b", "c", "d"]
  expect page.shown() == "? sorry1 ? E" and page.sent.size == 1 and page.is_complete()

  page.finish("a")
  page.finish("b")
  expect page.sender.fill("a", []) fails :already_filled("a")
  expect page.give_up().is_empty()
  expect page.sent.size == 1 and page.is_complete()
}

test "giving up keeps what was shown" {
  var page =
    Watch.new([section(1, [:in_order([:hole("a"), :hole("b"), section(2, [:hole("c")])])])])
  page.finish("a")
  expect page.shown() == "A wait2"
  expect page.give_up() == ["b", "c"]
  expect page.shown() == "A ? sorry2" and page.is_complete()
}

test "giving up doesn't name or reopen a hole that failed or was dropped earlier" {
  var page = Watch.new([section(1, [:hole("a"), :hole("b"), :hole("c")]), plain("d")])
  expect page.fail_hole("a") == ["b", "c"]
  page.finish("b")
  expect page.give_up() == ["d"]
  expect page.sender.fill(each("a", "b"), []) fails :already_filled(_)
  page.finish("c")
  expect page.shown() == "sorry1 ?"
}
