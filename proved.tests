// The laws about order are about runs that end complete, so these show that there are some.
const page: List<Tree<Text>> = [
  :in_order([:boundary([Node { value: "wait" }], [:hole("a")]), :hole("b")]),
]

fn fill(name: Str) -> Step { :fill(name, [:leaf(name)]) }

test "two orders end in the same complete tree" {
  steps: List<Step> =
    each([fill("a"), :deliver, fill("b")], [fill("b"), :deliver, fill("b"), fill("z"), fill("a")])
  expect send(page, steps) == Ending {
    view: [Node { value: "a" }, Node { value: "b" }],
    unfilled: [],
    has_started: true,
    is_sent: true,
    is_received: true,
  }
}

test "a run that leaves a hole isn't complete" {
  expect send(page, [fill("b")]) == Ending {
    view: [Node { value: "wait" }],
    unfilled: ["a"],
    has_started: true,
    is_sent: false,
    is_received: false,
  }
}
