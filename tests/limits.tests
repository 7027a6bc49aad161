import treestream { Message, Node, Piece, Tree }
import ./helpers { Link, written }
import ./watch { plain, stand_in }

fn rows(names: Str) -> List<Tree<Text>> { names.words().map(name => plain(name)) }

// Starts a page, and delivers its outline.
fn start(take page: List<Tree<Text>>) -> Link {
  var link = Link.new(page)
  _ = link.shown()
  link
}

// Fills the hole a with the leaf "A", and so on, and flushes nothing.
fn fill(edit link: Link, names: Str) {
  for name in names.words() { link.sender.fill(name, [:leaf(name.upper_ascii())]) }
}

// Delivers a message, which there has to be, and returns it.
fn deliver(edit link: Link, limit: Size?) -> Message<Text> {
  message = link.sender.flush(limit) else panic("nothing was flushed")
  link.receiver.apply(message)
  expect link.sender.is_complete() == link.receiver.is_complete()
  message
}

fn shown(link: Link) -> Text { written(link.receiver.view()) }

fn shown_after(edit link: Link, limit: Size) -> Text {
  _ = deliver(edit link, limit)
  shown(link)
}

fn five_filled_rows() -> Link {
  var link = start(rows("a b c d e"))
  fill(edit link, "d b e a c")
  link
}

test "a limit takes what has been due longest, and the last message completes the stream" {
  var link = five_filled_rows()
  expect link.sender.unfilled_holes().is_empty()
  for at, view in ["(a) B (c) D (e)", "A B (c) D E", "A B C D E"] {
    expect not link.sender.is_complete() and not link.receiver.is_complete()
    expect deliver(edit link, 2).number == at + 1
    expect shown(link) == view
  }

  expect link.sender.is_complete() and link.receiver.is_complete()
  expect link.sender.flush(limit: 2) is none
}

test "a limit of 0 sends nothing, and a plain flush sends what a limit has left" {
  var link = five_filled_rows()
  expect link.sender.flush(limit: 0) is none
  expect deliver(edit link, 1).number == 1
  expect shown(link) == "(a) (b) (c) D (e)"

  rest = deliver(edit link, none)
  expect rest.number == 2 and rest.fill_ins.size == 4 and shown(link) == "A B C D E"
}

test "a limit that everything fits in gives the plain message" {
  var limited = five_filled_rows(), unlimited = five_filled_rows()
  expect deliver(edit limited, each(5, 1000)) == deliver(edit unlimited, none)
}

test "an ordered group's backlog is sent in order" {
  var link = start([:in_order(rows("a b c"))])
  fill(edit link, "c b")
  expect link.sender.flush(limit: 1) is none

  fill(edit link, "a")
  for view in ["A (b) (c)", "A B (c)", "A B C"] { expect shown_after(edit link, 1) == view }
}

test "a fill-in that had to wait carries all that's ready by the time it's sent" {
  var link = start(rows("a b c"))
  fill(edit link, "a")
  link.sender.fill("b", [:leaf("B"), plain("x")])
  expect shown_after(edit link, 1) == "A (b) (c)"

  fill(edit link, "c x")
  content: List<Piece<Text>> = [:node("B", []), :node("X", [])]
  expect deliver(edit link, 1).fill_ins.map(fill_in => fill_in.content) == [content]
  expect shown(link) == "A B X (c)"
  expect shown_after(edit link, 1) == "A B X C" and link.sender.is_complete()
}

test "the outline is one fill-in, and a limit of 0 holds it back too" {
  var link = Link.new(rows("a b c"))
  fill(edit link, "a b")
  expect link.sender.flush(limit: 0) is none
  expect deliver(edit link, 1).number == 0
  expect shown(link) == "A B (c)"
  expect link.sender.flush(limit: 1) is none
}

test "after giving up, the stream isn't complete until its last fill-in is flushed" {
  section: Tree<Text> = :section([Node { value: "wait" }], [Node { value: "sorry" }], [:hole("b")])
  var link = start([plain("a"), section, plain("c")])
  expect link.sender.give_up(stand_in) == ["a", "b", "c"]
  expect shown_after(edit link, 2) == "? sorry (c)" and not link.sender.is_complete()

  fill(edit link, "c")
  expect shown_after(edit link, 2) == "? sorry ?" and link.sender.is_complete()
}

test "a message stops short of an all-together group that doesn't fit, and nothing overtakes it" {
  var link = start([plain("a"), :together(rows("b c")), plain("d")])
  fill(edit link, "a b c d")
  var roomier = copy link
  expect shown_after(edit roomier, 3) == "A B C (d)"
  for view in ["A (b) (c) (d)", "A B C (d)", "A B C D"] { expect shown_after(edit link, 2) == view }
}

test "an all-together group that's larger than the limit goes whole and alone" {
  var link = start([:together([plain("a"), :hole("b"), :in_order(rows("c d"))]), plain("e")])
  fill(edit link, "b")
  _ = link.shown()
  fill(edit link, "a c d e")
  expect link.sender.flush(limit: 0) is none
  expect shown_after(edit link, each(1, 2, 3)) == "A B C D (e)"
  expect shown_after(edit link, 1) == "A B C D E"
}

test "a limit parts all-together groups that become due at once, and a group from what's in it" {
  var link = start([:in_order([:together(rows("a b")), :together(rows("c d"))])])
  fill(edit link, "d c")
  link.sender.fill("b", [plain("x")])
  fill(edit link, "a")
  expect shown_after(edit link, 1) == "A (x) (c) (d)"

  fill(edit link, "x")
  for view in ["A (x) C D", "A X C D"] { expect shown_after(edit link, 1) == view }
}
