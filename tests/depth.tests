// Fills that become due together share a message, so the order of the fills decides how deep a
// message is. That mustn't decide whether the tree arrives.
import json { Json }
import treestream { Node, Receiver, Sender, Tree }
import ./helpers { json_levels, slow }
import ./link { Link, deliver }

// A value of 512 bytes, so that a recursion would run out of stack on a tree that's quick to test.
data Reply { cells: [Int; 64] }

fn reply(n: Int) -> Reply { Reply { cells: [n; 64] } }

// This thread is too large to write as JSON in a quick test.
fn hand_over(edit sender: Sender<Reply>, edit receiver: Receiver<Reply>) {
  if sender.flush() is some(message) { receiver.apply(message) }
}

test "a thread that's deeper than the stack arrives, whether its post comes first or last" {
  depth = 100_000
  is_post_last = each(false, true)
  var sender = Sender<Reply>.new([:in_order([:hole("post"), :hole("0")])])
  var receiver = Receiver<Reply>.new()
  if not is_post_last { sender.fill("post", []) }
  for n in 0..depth {
    sender.fill("{n}", [:node(reply(n), [:boundary([], [:hole("{n + 1}")])])])
    hand_over(edit sender, edit receiver)
  }

  sender.fill("{depth}", [])
  if is_post_last { sender.fill("post", []) }
  hand_over(edit sender, edit receiver)
  expect receiver.is_complete()

  var level = receiver.view()
  for n in 0..depth {
    node = level.pop() else panic("the thread is cut short")
    expect node.value == reply(n) and level.is_empty()
    level = take node.children
  }

  expect level.is_empty()
}

test "a thread of 300 replies arrives as JSON, whether its post comes first or last" {
  is_post_last = each(false, true)
  var link = Link.new([:in_order([slow("post"), slow("0")])])
  if not is_post_last { link.pile_up("post") }
  for n in 0..300 { link.fill("{n}", [:node("reply", [slow("{n + 1}")])]) }

  link.sender.fill("300", [:leaf("end")])
  if is_post_last { link.pile_up("post") }
  link.deliver()
  expect link.is_complete()
  expect link.shown() == "POST {"reply(".repeat(300)}end{")".repeat(300)}"
}

// A post, and then replies that are each inside the last.
type Thread<T: Owned> { length: Int, post: T, reply: T, last_reply: T }

fn text_thread(length: Int) -> Thread<Text> {
  Thread { length, post: "P", reply: "r", last_reply: "r" }
}

type Arrival<T: Owned> { tree: List<Node<T>>, last_line: Text }

// Delivers the outline, and then a message after each fill, until both ends are complete.
fn Thread.send<T: Json + Owned + Copy + Equal>(self, is_post_last: Bool) -> Arrival<T> {
  var fills = List<(Text, Tree<T>)>()
  for n in 1..@length {
    fills.push(("{n}", :node(@reply, [:boundary([], [:hole("{n + 1}")])])))
  }

  fills.push(("{@length}", :leaf(@last_reply)))
  fills.insert(if is_post_last { fills.size } else { 0 }, ("post", :leaf(@post)))

  page: Tree<T> = :in_order([:boundary([], [:hole("post")]), :boundary([], [:hole("1")])])
  var sender = Sender.new([page]), receiver = Receiver<T>.new()
  var last = deliver(edit sender, edit receiver) else panic("no hole is uncovered")
  for (name, tree) in fills {
    sender.fill(name, [tree])
    if deliver(edit sender, edit receiver) is some(trip) { last = trip }
  }

  expect sender.is_complete() and receiver.is_complete()
  Arrival { tree: receiver.view(), last_line: last.line }
}

const nested_post = `{"number":1,"fill_ins":[{"place":1,"content":[{"node":["P",[]]}]},`

test "a thread of 16 replies whose post comes last is nested, in 52 levels of JSON" {
  line = text_thread(16).send(is_post_last: true).last_line
  replies = `[{"node":["r",`.repeat(16) + "[]" + "]}]".repeat(16)
  expect line == nested_post + `{"place":2,"content":` + replies + "}]}"
  expect json_levels(line) == 52
}

test "a longer one is flat, in 7 levels, and ends as it does when its post comes first" {
  thread = text_thread(each(17, 63, 100, 300))
  arrival = thread.send(is_post_last: true)
  expect json_levels(arrival.last_line) == 7
  replies = `{"flat":[{"node":["r",0]}` + `,{"node":["r",1]}`.repeat(thread.length - 1) + "]}"
  expect arrival.last_line == nested_post + `{"place":2,"content":` + replies + "}]}"
  expect arrival.tree == thread.send(is_post_last: false).tree
}

type Expr = literal(Int) | negation(Negation)
data Negation { of: List<Expr> }

Expr is Json

test "a thread that ends in 80 negations arrives, whether its post comes first or last" {
  var last_reply: Expr = :literal(2)
  for _ in 0..80 { last_reply = :negation(Negation { of: [last_reply] }) }
  length = each(16, 17, 100)
  thread = Thread<Expr> { length, post: :literal(0), reply: :literal(1), last_reply }

  var replies = Node { value: last_reply }
  for _ in 1..length { replies = Node { value: thread.reply, children: [replies] } }
  expect thread.send(is_post_last: each(false, true)).tree == [Node { value: thread.post }, replies]
}
