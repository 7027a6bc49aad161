// A shop's page is sent while its queries are still running, each in a task of its own. The
// messages travel as JSON, and the receiver's copy is printed after each of them.
import json
import queue
import tasks
import treestream { Message, Node, Receiver, Sender, Tree, holes_in }

fn loading(name: Str) -> Tree<Text> {
  :boundary([Node { value: "(loading {name})" }], [:hole(name)])
}

fn page() -> List<Tree<Text>> {
  // A price without the stock would invite an order that can't be met.
  offer: Tree<Text> = :together([loading("price"), loading("stock")])

  // In order, so that the text doesn't jump while someone reads it.
  reviews: Tree<Text> = :in_order([loading("top review"), :hole("others"), :leaf("That's all.")])

  [:node("Copper kettle", [offer, :node("Reviews", [reviews])])]
}

// Stands in for a database. Returns how long a hole's query takes, and what it finds.
fn query(name: Str) -> (Duration, List<Tree<Text>>) {
  match name {
    "price" => (50ms, [:leaf("$48")])
    "others" => (100ms, [:leaf("Bo: It whistles."), :leaf("Cy: Heavy.")])
    "stock" => (300ms, [:leaf("3 in stock")])
    "top review" => (600ms, [:node("Ann: Boils fast.", [loading("replies")])])
    "replies" => (300ms, [:leaf("Shop: Thank you!")])
    else => panic("every hole has a query")
  }
}

data Answer { name: Text, trees: List<Tree<Text>> }

// The queries' tasks put their answers here, so that one task owns the sender and its messages
// stay in order.
shared port Answers = queue.Queue<Answer> { handle }

fn answers(take request: queue.Request<Answer>) -> queue.Response<Answer> {
  Answers.handle(request)
}

// Runs the queries for these trees' holes, and then for the holes in their answers.
fn run_queries(trees: [Tree<Text>]) {
  _ = tasks.map(holes_in(trees), name => {
    (delay, found) = query(name)
    if tasks.sleep(delay) is :woke and queue.put(answers, Answer { name, trees: found }) {
      // allow(may-not-terminate): each answer's holes are further down the page.
      run_queries(found)
    }
  })
}

fn serve(take trees: List<Tree<Text>>, send: fn(Str) fails json.Error | treestream.MessageError) {
  var sender = Sender.new(trees)
  loop {
    if sender.flush() is some(message) { send(json.encode_deep(message)) }
    if sender.is_complete() { return }
    :ok(answer) = queue.pop(answers) else fail NoAnswer {}
    sender.fill(answer.name, answer.trees)
  }
}

fn receive(edit receiver: Receiver<Text>, line: Str) {
  message = json.decode<Message<Text>>(line)
  Console.print("--- message {message.number}")
  receiver.apply(message)
  print(receiver.view(), 0)
}

fn print(nodes: [Node<Text>], depth: Int) {
  for node in nodes {
    Console.print("{"  ".repeat(depth)}{node.value}")
    print(node.children, depth + 1)
  }
}

fn main() {
  var receiver = Receiver<Text>.new()
  with Answers = queue.Queue<Answer>.new(16) {
    _ = tasks.all(
      () => serve(page(), line => receive(edit receiver, line)),
      () => run_queries(page()),
    )
  }
}
