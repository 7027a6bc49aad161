// The laws about order are about runs that end complete, so these show that there are some.
const page: List<Tree<Text>> = [
  :in_order([:boundary([Node { value: "wait" }], [:hole("a")]), :hole("b")]),
]

fn fill(name: Str) -> Step { :fill(name, [:leaf(name)]) }

test "two orders end in the same complete tree" {
  steps: List<Step> =
    each([fill("a"), :deliver, fill("b")], [fill("b"), :deliver, fill("b"), fill("z"), fill("a")])
  expect send(page, steps) == Ending {
    view: [Node { value: "a" }, Node { value: "b" }],
    unfilled: [],
    has_started: true,
    is_sent: true,
    is_received: true,
  }
}

test "a run that leaves a hole isn't complete" {
  expect send(page, [fill("b")]) == Ending {
    view: [Node { value: "wait" }],
    unfilled: ["a"],
    has_started: true,
    is_sent: false,
    is_received: false,
  }
}

test "runs with a failure end complete, with or without a late answer, and so does giving up" {
  offer: List<Tree<Text>> = [:section([], [Node { value: "sorry" }], [:hole("a"), :hole("b")])]
  steps: List<Step> = each(
    [:fail_hole("a", [])],
    [:fail_hole("a", []), :deliver, fill("b")],
    [fill("b"), :deliver, :fail_hole("a", [])],
    [fill("b"), :give_up([]), fill("a")],
  )
  ending = send(offer, steps)
  expect ending.view == [Node { value: "sorry" }] and ending.is_sent and ending.is_received
}

test "a run with limits ends complete, as it does with a plain flush" {
  steps: List<Step> = [:deliver, fill("b"), fill("a")]
  ending = send(page, steps + [:deliver_some(each(0, 1))], limit: 1)
  expect ending == send(page, steps) and ending.is_sent and ending.is_received
}
