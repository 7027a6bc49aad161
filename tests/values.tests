// A value shares the 256 levels that Stet writes and reads with the nested content around it, and
// its type decides how many of those each level of its JSON takes. The order of the fills decides
// how much content that is, so these try every amount. The limits here are README.md's.
import format
import json { Json }
import treestream { Message, Node, Receiver, Sender, Tree }
import ./helpers { json_levels, nested_outline }
import ./link { deliver }

// Reads a value from JSON that has `levels` of `open` and `close` around `core`.
fn nested<T: Json + Owned>(levels: Int, open: Str, core: Str, close: Str) -> T {
  text = open.repeat(levels) + core + close.repeat(levels)
  expect json_levels(text) == levels
  json.decode<T>(text)
}

fn expect_arrives<T: Json + Owned + Copy + Equal>(take page: Tree<T>, shown: Node<T>) {
  var sender = Sender.new([page]), receiver = Receiver<T>.new()
  deliver(edit sender, edit receiver)
  expect receiver.view() == [shown]
}

// Sends such a value under each number of nodes: as content, as a fallback, and inside a fallback.
fn expect_arrives_anywhere<T: Json + Owned + Copy + Equal>(
  levels: Int,
  open: Str,
  core: Str,
  close: Str,
) {
  (value, plain) = (nested<T>(levels, open, core, close), nested<T>(1, open, core, close))
  var shown = Node { value }
  var content: Tree<T> = :leaf(value), fallback: Tree<T> = :boundary([shown], [:hole("a")])
  for _ in 0..=300 {
    expect_arrives(content, shown)
    expect_arrives(fallback, shown)
    expect_arrives(:boundary([shown], [:hole("a")]), shown)

    shown = Node { value: plain, children: [shown] }
    content = :node(plain, [content])
    fallback = :node(plain, [fallback])
  }
}

data Record is Json { next: Box<Record>? = none }

type Named = end | next(Named)
Named is Json

type Lists = end(Int) | next(List<Lists>)
Lists is Json { tag = :untagged }

data Step<T: Owned> { next: Box<T>? = none }

type Untagged = end(Int) | step(Step<Untagged>)
Untagged is Json { tag = :untagged }

type Tagged = step(Step<Tagged>)
Tagged is Json { tag = :member("type") }

data Flattened is Json { body: format.Flat<Body> }
type Body = step(Step<Flattened>)
Body is Json { tag = :member("type") }

type Keyed = end(Int) | members(Map<Text, Keyed>)
Keyed is Json { tag = :untagged }

data Open is Json { rest: json.Unknown }

// Each of these takes at most two of Stet's levels for a level of JSON.
fn expect_usual_types_arrive(levels: Int) {
  expect_arrives_anywhere<Record>(levels, `{"next":`, "null", "}")
  expect_arrives_anywhere<Named>(levels, `{"next":`, `"end"`, "}")
  expect_arrives_anywhere<Lists>(levels, "[", "1", "]")
  expect_arrives_anywhere<Untagged>(levels, `{"next":`, "1", "}")
  expect_arrives_anywhere<Tagged>(levels, `{"type":"step","next":`, "null", "}")
  expect_arrives_anywhere<Flattened>(levels, `{"type":"step","next":`, "null", "}")
  expect_arrives_anywhere<Keyed>(levels, `{"next":`, "1", "}")
  expect_arrives_anywhere<Open>(levels, `{"next":`, "1", "}")
  expect_arrives_anywhere<json.RawJson>(levels, "[", "1", "]")
  expect_arrives_anywhere<json.Tree>(levels, "[", "1", "]")
  expect_arrives_anywhere<json.Tree>(levels, `{"next":`, "1", "}")
}

test "a value of 100 levels of JSON arrives wherever it is, if its type stacks no tags" {
  expect_usual_types_arrive(100)
}

// This takes four for each, which is the most that a type can. Stet allows one object no more than
// two tags, and doesn't let an untagged variant hold another.
type Stacked = end(Int) | typed(Typed)
Stacked is Json { tag = :untagged }

type Typed = outer(Subtyped)
Typed is Json { tag = :member("type") }

type Subtyped = inner(Step<Stacked>)
Subtyped is Json { tag = :member("subtype") }

const stacked_level = `{"type":"outer","subtype":"inner","next":`

test "a value of 59 levels of JSON arrives wherever it is, whatever its type" {
  expect_arrives_anywhere<Stacked>(59, stacked_level, "1", "}")
  expect_usual_types_arrive(59)
}

// So no form of message could have room for 100 levels of every type.
test "Stet can't write 64 levels of stacked tags, even by themselves" {
  deepest = nested<Stacked>(63, stacked_level, "1", "}")
  deeper: Stacked = :typed(:outer(:inner(Step { next: Box.of(deepest) })))
  expect json.encode_deep(deeper) fails TooDeep { .. }
}

data Quote is Json { text: Node<Int> }

test "a value made of nodes is read back, unless it's far past the limit and can't be written" {
  depth = each(0, 15, 16, 99, 100, 300)
  var text = Node<Int> { value: 1 }
  for count in 1..=300 {
    message =
      nested_outline<Quote>(depth, Quote { text: Node { value: 0 } }, [:leaf(Quote { text })])
    text = Node { value: count + 1, children: [text] }
    line = json.encode_deep(message) catch _ {
      // Each node is two levels of JSON, so this is well over what README.md promises.
      expect count > 140
      continue
    }

    expect json.decode<Message<Quote>>(line) == message
  }

  expect json.encode_deep(nested_outline(1, Quote { text }, [])) fails TooDeep { .. }
}

test "a document of 101 levels is written but can't be read, and the stream can't go on" {
  var sender = Sender<json.Tree>.new([:in_order([:hole("a"), :hole("b")])])
  sender.fill("a", [:leaf(:list([nested<json.Tree>(100, "[", "1", "]")]))])
  line = json.encode_deep(sender.flush() else panic("the first child is ready"))
  expect json.decode<Message<json.Tree>>(line) fails json.Error { .. }

  var receiver = Receiver<json.Tree>.new()
  sender.fill("b", [:leaf(:null)])
  expect receiver.apply(sender.flush() else panic("no hole is left")) fails :out_of_sequence(0, 1)
}
