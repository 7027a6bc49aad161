// Sends random trees, and compares the receiver with the model after every message. The messages
// travel as JSON, one to a line, as a server would send them.
import json
import random
import treestream { Message, Node, Receiver, Sender, Tree, holes_in }
import ./model { Model }

// A page, and what each of its holes will be filled with.
type Script { page: List<Tree<Text>>, fills: Map<Text, List<Tree<Text>>> }

type Generator {
  rng: random.Rng,
  max_holes: Int,
  // Some trees, and some nodes of temporary content, go inside a chain of up to this many nodes.
  max_chain: Int,
  hole_count: Int = 0,
  value_count: Int = 0,
}

fn random_script(seed: u32, max_holes: Int, max_chain: Int = 0) -> Script {
  var generator = Generator { rng: random.new(seed), max_holes, max_chain }
  var script = Script { page: [generator.tree(4), generator.tree(3)], fills: Map() }
  while script.fills.size < generator.hole_count {
    script.fills.put("hole {script.fills.size + 1}", generator.trees(2))
  }

  script
}

fn Generator.trees(edit self, depth: Int) -> List<Tree<Text>> {
  count = @rng.below(4)
  List.filled_by(count, _ => {
    var tree = @tree(depth)
    for _ in 0..@chain_length() { tree = :node(@value(), [tree]) }
    tree
  })
}

fn Generator.chain_length(edit self) -> Int {
  if @max_chain > 0 and @rng.below(8) == 0 { @rng.below(@max_chain + 1) } else { 0 }
}

const endings: List<Text> = ["", "", "", " \"quoted\"", "\n", "\\", " é🌳"]

// Every value is different, so that one in the wrong place is noticed. Some need escapes in JSON.
fn Generator.value(edit self) -> Text {
  @value_count += 1
  "{@value_count}{endings[@rng.below(endings.size)]}"
}

fn Generator.tree(edit self, depth: Int) -> Tree<Text> {
  value = @value()
  match @rng.below(if depth == 0 { 3 } else { 9 }) {
    0 | 1 if @hole_count < @max_holes => {
      @hole_count += 1
      :hole("hole {@hole_count}")
    }
    0..=2 => :leaf(value)
    3 => :node(value, @trees(depth - 1))
    4 | 5 => :boundary(@fallback(2), @trees(depth - 1))
    6 | 7 => :in_order(@trees(depth - 1))
    else => :together(@trees(depth - 1))
  }
}

// Temporary content of up to three nodes, each of which may have children.
fn Generator.fallback(edit self, depth: Int) -> List<Node<Text>> {
  count = if depth == 0 { 0 } else { @rng.below(4) }
  List.filled_by(count, _ => {
    value = "wait {@value()}"
    var node = Node { value, children: @fallback(depth - 1) }
    for _ in 0..@chain_length() { node = Node { value: @value(), children: [node] } }
    node
  })
}

type Run { sender: Sender<Text>, receiver: Receiver<Text>, model: Model, unfilled: List<Text> }

fn Run.new(script: Script) -> Run {
  Run {
    sender: Sender.new(script.page),
    receiver: Receiver.new(),
    model: Model {},
    unfilled: holes_in(script.page),
  }
}

fn Run.fill(edit self, script: Script, choice: Int) {
  name = @unfilled.remove(choice)
  @sender.fill(name, script.fills[name])
  @model.fills[name] = script.fills[name]
  @unfilled.append(holes_in(script.fills[name]))
  expect @sender.unfilled_holes() == @unfilled
}

fn Run.deliver(edit self, script: Script) {
  if @sender.flush() is some(message) {
    line = json.encode_deep(message)
    arrived = json.decode<Message<Text>>(line)
    expect arrived == message and not line.contains("\n")
    @receiver.apply(arrived)
  }

  expect @sender.flush() is none
  expect @receiver.view() == @model.view(script.page)
  expect @sender.is_complete() == @unfilled.is_empty()
  expect @receiver.is_complete() == @unfilled.is_empty()
  if @unfilled.is_empty() {
    expect @receiver.view() == Model { fills: script.fills }.complete(script.page)
  }
}

fn try_every_order(script: Script, take run: Run) {
  run.deliver(script)
  for choice in 0..run.unfilled.size {
    var next = copy run
    next.fill(script, choice)
    try_every_order(script, next)
  }
}

test "every order of filling up to five holes shows what the model does" {
  for seed in 0..1000 {
    script = random_script(u32(seed), 5)
    try_every_order(script, Run.new(script))
  }
}

test "so does a random order of many holes, with some fills sharing a message" (
  seed: u32,
  order: u32,
) {
  try_random_order(random_script(seed, 80), order)
}

test "so does a random order in a tree that's deeper than JSON can nest" (seed: u32, order: u32) {
  try_random_order(random_script(seed, 8, max_chain: 300), order)
}

fn try_random_order(script: Script, order: u32) {
  var run = Run.new(script), rng = random.new(order)
  while not run.unfilled.is_empty() {
    if rng.below(3) > 0 { run.deliver(script) }
    run.fill(script, rng.below(run.unfilled.size))
  }

  run.deliver(script)
}
