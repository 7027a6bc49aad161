// A shop's page is sent while its queries are still running, each in a task of its own. The
// messages travel as JSON, and the receiver's copy is printed after each of them. One query fails,
// and one misses the deadline.
import json
import queue
import tasks
import treestream { Message, Node, Receiver, Sender, Tree, holes_in }

const time_allowed = 1s

fn loading(name: Str) -> Tree<Text> {
  :boundary([Node { value: "(loading {name})" }], [:hole(name)])
}

fn page() -> List<Tree<Text>> {
  // A price without the stock would invite an order that can't be met.
  offer: Tree<Text> = :together([loading("price"), loading("stock")])

  // In order, so that the text doesn't jump while someone reads it.
  reviews: Tree<Text> = :in_order([loading("top review"), :hole("others"), :leaf("That's all.")])

  // If either query fails, the notice replaces all of this, including the button.
  delivery: Tree<Text> = :section(
    fallback: [Node { value: "(loading delivery)" }],
    notice: [Node { value: "Sorry, we can't quote for delivery." }],
    content: [:hole("postage"), :hole("date"), :leaf("Book delivery")],
  )

  [
    :node("Copper kettle", [
      offer,
      delivery,
      :node("Reviews", [reviews]),
      loading("similar kettles"),
    ]),
  ]
}

// Stands in for a database. Returns how long a hole's query takes, and what it finds, or none if it
// fails.
fn query(name: Str) -> (Duration, List<Tree<Text>>?) {
  match name {
    "price" => (50ms, [:leaf("$48")])
    "others" => (100ms, [:leaf("Bo: It whistles."), :leaf("Cy: Heavy.")])
    "stock" => (300ms, [:leaf("3 in stock")])
    "top review" => (600ms, [:node("Ann: Boils fast.", [loading("replies")])])
    "replies" => (300ms, [:leaf("Shop: Thank you!")])
    "postage" => (200ms, none)
    "date" => (400ms, [:leaf("Arrives on Friday")])
    "similar kettles" => (30s, [:leaf("Steel kettle")])
    else => panic("every hole has a query")
  }
}

data Answer { name: Text, trees: List<Tree<Text>>? }

// The queries' tasks put their answers here, so that one task owns the sender and its messages
// stay in order.
shared port Answers = queue.Queue<Answer> { handle }

fn answers(take request: queue.Request<Answer>) -> queue.Response<Answer> {
  Answers.handle(request)
}

// Runs the queries for these trees' holes, and then for the holes in their answers.
fn run_queries(trees: [Tree<Text>]) {
  _ = tasks.map(holes_in(trees), name => {
    (delay, found) = query(name)
    if tasks.sleep(delay) is :woke and queue.put(answers, Answer { name, trees: found }) {
      // allow(may-not-terminate): each answer's holes are further down the page.
      if found is some(inner) { run_queries(inner) }
    }
  })
}

fn serve(take trees: List<Tree<Text>>, send: fn(Str) fails json.Error | treestream.MessageError) {
  var sender = Sender.new(trees)
  stand_in: List<Node<Text>> = [Node { value: "(not available)" }]
  deadline = Clock.monotonic() + time_allowed
  loop {
    if sender.flush() is some(message) { send(json.encode_deep(message)) }
    if sender.is_complete() { return }
    match tasks.limit_waits(deadline - Clock.monotonic(), () => queue.pop(answers)) {
      :ok(Answer { name, trees: some(found) }) => sender.fill(name, found)
      :ok(Answer { name, trees: none }) => report_dropped(sender.fail_hole(name, stand_in))
      :not_yet | :done => report_dropped(sender.give_up(stand_in))
    }
  }
}

// A server could cancel these queries. Here they run on, and the date's answer comes late.
fn report_dropped(names: [Text]) {
  for name in names { Console.print("--- no longer wanted: {name}") }
}

fn receive(edit receiver: Receiver<Text>, line: Str) {
  message = json.decode<Message<Text>>(line)
  Console.print("--- message {message.number}")
  receiver.apply(message)
  print(receiver.view(), 0)
}

fn print(nodes: [Node<Text>], depth: Int) {
  for node in nodes {
    Console.print("{"  ".repeat(depth)}{node.value}")
    print(node.children, depth + 1)
  }
}

fn main() {
  var receiver = Receiver<Text>.new()
  with Answers = queue.Queue<Answer>.new(16) {
    // The queries that are still running at the deadline are canceled.
    _ = tasks.all(
      () => serve(page(), line => receive(edit receiver, line)),
      () => tasks.limit_waits(time_allowed, () => run_queries(page())),
    )
  }
}
