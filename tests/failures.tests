import treestream { Node, Receiver, Sender }
import ./generator { random_script }
import ./helpers { slow, waiting }
import ./link { Link }
import ./runner { Run, try_every_order, try_random_order }

test "a stand-in of any number of trees fills a hole that fails" {
  var link = Link.new([waiting([:hole("a"), :hole("b"), :leaf("end")])])
  cells: List<Node<Text>> = [Node { value: "x" }, Node { value: "y" }]
  expect link.sender.fail_hole("a", [Node { value: "row", children: cells }, Node { value: "z" }])
    .is_empty()
  link.deliver()
  expect link.shown() == "wait"

  expect link.sender.fail_hole("b", []).is_empty()
  link.deliver()
  expect link.shown() == "row(x y) z end" and link.receiver.is_complete()
}

test "failing an unknown, filled or failed hole is refused, and changes nothing" {
  var link = Link.new([slow("a"), slow("b"), slow("c")])
  expect link.sender.fail_hole("a", [Node { value: "?" }]).is_empty()
  expect link.finish("b") == "? B wait"

  expect link.sender.fail_hole("z", []) fails :unknown_hole("z")
  expect link.sender.fail_hole("a", []) fails :already_filled("a")
  expect link.sender.fail_hole("b", []) fails :already_filled("b")
  expect link.sender.fill("a", []) fails :already_filled("a")
  expect link.sender.flush() is none
  expect ["a", "b", "c", "z"].filter(name => link.sender.is_wanted(name)) == ["c"]
}

unique type Coupon { code: Int }

test "only giving up needs values that can be copied" {
  var sender = Sender<Coupon>.new([
    :hole("a"),
    :section([], [Node { value: Coupon { code: 1 } }], [:hole("b"), :hole("c")]),
  ])
  expect sender.fail_hole("a", [Node { value: Coupon { code: 2 } }]).is_empty()
  expect sender.fail_hole("b", []) == ["c"] and not sender.is_wanted("c")
  sender.fill("c", [:leaf(Coupon { code: 3 })])

  var receiver = Receiver<Coupon>.new()
  message = sender.flush() else panic("the outline is due")
  expect message.fill_ins[0].content is [:node(a, _), :node(b, _)] and a.code == 2 and b.code == 1
  receiver.apply(message)
  expect receiver.is_complete()
}

test "every order of fills and failures, and giving up at any point, shows what the model does" {
  for seed in 0..1000 {
    script = random_script(u32(seed), 5, has_failures: true)
    try_every_order(Run.new(script), gives_up: true)
  }
}

test "many fills, failures and late answers in a random order show what the model does" (
  seed: u32,
  order: u32,
) {
  try_random_order(random_script(seed, 80, has_failures: true), order, gives_up: true)
}

test "failures with deep content, fallbacks, notices and stand-ins show what the model does" (
  seed: u32,
  order: u32,
) {
  try_random_order(
    random_script(seed, 12, max_chain: 20, has_failures: true),
    order,
    gives_up: true,
  )
}
