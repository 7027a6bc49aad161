fn text(value: Str) -> Piece<Text> { :node(value, []) }
fn placeholder(place: Place) -> Piece<Text> { :placeholder(place, [Node { value: "wait" }]) }

fn message(number: Size, fill_ins: [(Place, List<Piece<Text>>)]) -> Message<Text> {
  Message { number, fill_ins: fill_ins.map(((place, content)) => FillIn { place, content }) }
}

fn page(children: [Str]) -> List<Node<Text>> {
  [Node { value: "page", children: children.map(value => Node<Text> { value }) }]
}

fn with_outline() -> Receiver<Text> {
  var receiver = Receiver<Text>.new()
  receiver.apply(message(0, [(root, [:node("page", [placeholder(1), placeholder(2)])])]))
  receiver
}

test "nothing is shown before the outline" {
  receiver = Receiver<Text>.new()
  expect receiver.view().is_empty() and not receiver.is_complete()
}

test "a fill-in replaces its placeholder with any number of pieces" {
  var receiver = with_outline()
  expect receiver.view() == page(["wait", "wait"])

  receiver.apply(message(1, [(2, [text("a"), placeholder(3), text("c")])]))
  expect receiver.view() == page(["wait", "a", "wait", "c"]) and not receiver.is_complete()

  receiver.apply(message(2, [(3, [text("b")]), (1, [])]))
  expect receiver.view() == page(["a", "b", "c"]) and receiver.is_complete()
}

// Returns why a receiver that has the outline refuses a message, and checks that it's unchanged.
fn refusal(take bad: Message<Text>) -> MessageError? {
  var receiver = with_outline()
  receiver.apply(bad) catch e {
    expect receiver == with_outline()
    return e
  }

  none
}

test "a message that's repeated or early is refused" {
  expect refusal(message(0, [(1, [])])) == :out_of_sequence(1, 0)
  expect refusal(message(2, [(1, [])])) == :out_of_sequence(1, 2)
}

test "a place has to be given by an earlier message" {
  expect refusal(message(1, [(1, []), (3, [])])) == :unknown_place(3)
  expect refusal(message(1, [(1, [placeholder(3)]), (3, [])])) == :unknown_place(3)
}

test "a place is filled in only once" {
  expect refusal(message(1, [(1, []), (root, [])])) == :already_filled(root)
  expect refusal(message(1, [(1, []), (1, [])])) == :already_filled(1)
}

test "a new place can't be inside itself, repeat another or skip a number" {
  place = each(0, 1, 2, 4, 1 << 50)
  expect refusal(message(1, [(1, [:node("a", [placeholder(place)])])])) == :misnumbered_place(place)
  expect refusal(message(1, [(1, [placeholder(3)]), (2, [placeholder(3)])]))
    == :misnumbered_place(3)
}

test "messages can nest a tree deeper than the stack" {
  depth = 200_000
  var receiver = Receiver<Text>.new()
  for n in 0..depth {
    receiver.apply(message(n, [(n, [:node("reply", [placeholder(n + 1)])])]))
  }

  var level = receiver.view(), levels = 0
  while level.pop() is some(node) {
    level = take node.children
    levels += 1
  }

  expect levels == depth + 1
}

test "a single message can nest a tree deeper than the stack" {
  var piece = placeholder(1)
  for _ in 0..2_000_000 { piece = :node("", [piece]) }
  var receiver = Receiver<Text>.new()
  receiver.apply(Message { number: 0, fill_ins: [FillIn { place: root, content: [piece] }] })
  receiver.apply(message(1, [(1, [])]))
  expect receiver.is_complete()
}

expect "{MessageError.unknown_place(3)}" == "place 3 hasn't been given yet"
expect "{MessageError.already_filled(3)}" == "place 3 is filled in twice"
expect "{MessageError.misnumbered_place(3)}" == "new place 3 doesn't have the next unused number"
expect "{MessageError.out_of_sequence(1, 3)}" == "expected message 1, but got message 3"
