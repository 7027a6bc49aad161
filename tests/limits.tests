import random
import treestream { Node, Piece, Tree }
import ./generator { Script, random_script }
import ./helpers { row, stand_in, waiting }
import ./link { Link }
import ./runner { Run }

fn rows(names: Str) -> List<Tree<Text>> { names.words().map(name => row(name)) }

fn five_filled_rows() -> Link {
  var link = Link.start(rows("a b c d e"))
  link.pile_up("d b e a c")
  link
}

test "a limit takes what has been due longest, and the last message completes the stream" {
  var link = five_filled_rows()
  expect link.sender.unfilled_holes().is_empty()
  for at, view in ["(a) B (c) D (e)", "A B (c) D E", "A B C D E"] {
    expect not link.sender.is_complete() and not link.receiver.is_complete()
    expect link.deliver(limit: 2)?.number == at + 1
    expect link.shown() == view
  }

  expect link.sender.is_complete() and link.receiver.is_complete()
  expect link.sender.flush(limit: 2) is none
}

test "a limit of 0 sends nothing, and a plain flush sends what a limit has left" {
  var link = five_filled_rows()
  expect link.sender.flush(limit: 0) is none
  expect link.deliver(limit: 1)?.number == 1
  expect link.shown() == "(a) (b) (c) D (e)"

  rest = link.deliver() else panic("four rows are left")
  expect rest.number == 2 and rest.fill_ins.size == 4 and link.shown() == "A B C D E"
}

test "a limit that everything fits in gives the plain message" {
  var limited = five_filled_rows(), unlimited = five_filled_rows()
  plain = unlimited.deliver() else panic("five rows are due")
  expect limited.deliver(limit: each(5, 1000)) == plain
}

test "an ordered group's backlog is sent in order" {
  var link = Link.start([:in_order(rows("a b c"))])
  link.pile_up("c b")
  expect link.sender.flush(limit: 1) is none

  link.pile_up("a")
  for view in ["A (b) (c)", "A B (c)", "A B C"] { expect link.advance(limit: 1) == view }
}

test "a limit can't part rows whose placeholders haven't been sent" {
  bare: List<Tree<Text>> = [:hole("a"), :hole("b"), :hole("c")]
  var link = Link.start([waiting([:in_order(each(bare, bare[..1] + rows("b c")))])])
  link.pile_up("c b a")
  expect link.deliver(limit: 1)?.fill_ins.size == 1
  expect link.shown() == "A B C" and link.is_complete()
}

test "a fill-in that had to wait carries all that's ready by the time it's sent" {
  var link = Link.start(rows("a b c"))
  link.pile_up("a")
  link.sender.fill("b", [:leaf("B"), row("x")])
  expect link.advance(limit: 1) == "A (b) (c)"

  link.pile_up("c x")
  content: List<Piece<Text>> = [:node("B", []), :node("X", [])]
  message = link.deliver(limit: 1) else panic("two rows are left")
  expect message.fill_ins.map(fill_in => fill_in.content) == [content]
  expect link.shown() == "A B X (c)"
  expect link.advance(limit: 1) == "A B X C" and link.sender.is_complete()
}

test "the outline is one fill-in, and a limit of 0 holds it back too" {
  var link = Link.new(rows("a b c"))
  link.pile_up("a b")
  expect link.sender.flush(limit: 0) is none
  expect link.deliver(limit: 1)?.number == 0
  expect link.shown() == "A B (c)"
  expect link.sender.flush(limit: 1) is none
}

test "after giving up, the stream isn't complete until its last fill-in is flushed" {
  section: Tree<Text> = :section([Node { value: "wait" }], [Node { value: "sorry" }], [:hole("b")])
  var link = Link.start([row("a"), section, row("c")])
  expect link.sender.give_up(stand_in) == ["a", "b", "c"]
  expect link.advance(limit: 2) == "? sorry (c)" and not link.sender.is_complete()

  link.pile_up("c")
  expect link.advance(limit: 2) == "? sorry ?" and link.sender.is_complete()
}

test "a message stops short of an all-together group that doesn't fit, and nothing overtakes it" {
  var link = Link.start([row("a"), :together(rows("b c")), row("d")])
  link.pile_up("a b c d")
  var roomier = copy link
  expect roomier.advance(limit: 3) == "A B C (d)"
  for view in ["A (b) (c) (d)", "A B C (d)", "A B C D"] { expect link.advance(limit: 2) == view }
}

test "an all-together group that's larger than the limit goes whole and alone" {
  var link = Link.start([:together([row("a"), :hole("b"), :in_order(rows("c d"))]), row("e")])
  link.pile_up("b")
  link.deliver()
  link.pile_up("a c d e")
  expect link.sender.flush(limit: 0) is none
  expect link.advance(limit: each(1, 2, 3)) == "A B C D (e)"
  expect link.advance(limit: 1) == "A B C D E"
}

test "a limit parts all-together groups that become due at once, and a group from what's in it" {
  var link = Link.start([:in_order([:together(rows("a b")), :together(rows("c d"))])])
  link.pile_up("d c")
  link.sender.fill("b", [row("x")])
  link.pile_up("a")
  expect link.advance(limit: 1) == "A (x) (c) (d)"

  link.pile_up("x")
  for view in ["A (x) C D", "A X C D"] { expect link.advance(limit: 1) == view }
}

fn try_limits(script: Script, order: u32) {
  var run = Run.new(script), rng = random.new(order)
  while not run.unfilled.is_empty() {
    match rng.below(24) {
      0..=5 => _ = run.deliver_some(rng.below(3))
      6 => run.drain(edit rng)
      7 if not run.dropped.is_empty() => run.answer_late(rng.below(run.dropped.size))
      8 => {
        // The stand-in is empty, since the model can't tell copies of a value apart.
        var ended = copy run
        ended.give_up([])
        ended.drain(edit rng)
      }
      else => run.answer(rng.below(run.unfilled.size))
    }
  }

  run.drain(edit rng)
}

test "flushes with limits take from the front, keep the groups' rules, and end as a plain one does" {
  may_have_together = each(true, false)
  for seed in 0..500 {
    script = random_script(
      u32(seed),
      40,
      has_failures: seed % 3 == 0,
      may_have_together: may_have_together,
    )
    try_limits(script, u32(seed))
  }
}

test "flushes with limits keep their rules in a drawn tree and order" (seed: u32, order: u32) {
  try_limits(random_script(seed, 40, has_failures: seed % 3 == 0), order)
}
