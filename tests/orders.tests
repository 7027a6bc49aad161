// Sends random trees, and compares the receiver with the model after every message. The messages
// travel as JSON, one to a line, as a server would send them.
import random
import treestream { FillIn, Message, Node, Piece, Place, Receiver, Sender, Tree, holes_in }
import ./helpers { json_levels }
import ./link { deliver }
import ./model { Model }

// A page, and the fill or the stand-in for each of its holes.
type Script { page: List<Tree<Text>>, answers: Model, may_have_together: Bool }

type Generator {
  rng: random.Rng,
  max_holes: Int,
  // Some trees, and some nodes of temporary content, go inside a chain of up to this many nodes.
  max_chain: Int,
  has_failures: Bool,
  may_have_together: Bool,
  hole_count: Int = 0,
  value_count: Int = 0,
}

fn random_script(
  seed: u32,
  max_holes: Int,
  max_chain: Int = 0,
  has_failures: Bool = false,
  may_have_together: Bool = true,
) -> Script {
  var generator = Generator {
    rng: random.new(seed),
    max_holes,
    max_chain,
    has_failures,
    may_have_together,
  }

  first = if has_failures and seed % 2 == 0 { generator.section(3) } else { generator.tree(4) }
  var script = Script { page: [first, generator.tree(3)], answers: Model {}, may_have_together }
  var count = 0
  while count < generator.hole_count {
    count += 1
    if has_failures and generator.rng.below(3) == 0 {
      script.answers.stand_ins.put("hole {count}", generator.finished(2))
    } else {
      script.answers.fills.put("hole {count}", generator.trees(2))
    }
  }

  script
}

fn Generator.trees(edit self, depth: Int) -> List<Tree<Text>> {
  count = @rng.below(4)
  List.filled_by(count, _ => {
    var tree = @tree(depth)
    for _ in 0..@chain_length() { tree = :node(@value(), [tree]) }
    tree
  })
}

fn Generator.chain_length(edit self) -> Int {
  if @max_chain > 0 and @rng.below(8) == 0 { @rng.below(@max_chain + 1) } else { 0 }
}

const endings: List<Text> = ["", "", "", " \"quoted\"", "\n", "\\", " é🌳"]

// Every value is different, so that one in the wrong place is noticed. Some need escapes in JSON.
fn Generator.value(edit self) -> Text {
  @value_count += 1
  "{@value_count}{endings[@rng.below(endings.size)]}"
}

fn Generator.tree(edit self, depth: Int) -> Tree<Text> {
  value = @value()
  match @rng.below(if depth == 0 { 3 } else { 9 }) {
    0 | 1 if @hole_count < @max_holes => {
      @hole_count += 1
      :hole("hole {@hole_count}")
    }
    0..=2 => :leaf(value)
    3 => :node(value, @trees(depth - 1))
    4 | 5 if @has_failures and @rng.below(4) > 0 => @section(depth - 1)
    4 | 5 => :boundary(@finished(2), @trees(depth - 1))
    8 if @may_have_together => :together(@trees(depth - 1))
    else => :in_order(@trees(depth - 1))
  }
}

fn Generator.section(edit self, depth: Int) -> Tree<Text> {
  :section(@finished(2), @finished(2), @trees(depth))
}

// A fallback, a notice or a stand-in of up to three nodes, each of which may have children.
fn Generator.finished(edit self, depth: Int) -> List<Node<Text>> {
  count = if depth == 0 { 0 } else { @rng.below(4) }
  List.filled_by(count, _ => {
    value = "wait {@value()}"
    var node = Node { value, children: @finished(depth - 1) }
    for _ in 0..@chain_length() { node = Node { value: @value(), children: [node] } }
    node
  })
}

type Run {
  script: Frozen<Script>,
  // The tree that the receiver has to end with.
  ending: List<Node<Text>>,
  sender: Sender<Text>,
  receiver: Receiver<Text>,
  model: Model,
  unfilled: List<Text>,
  // The dropped holes that haven't had their late answer.
  dropped: List<Text> = [],
  // Every value that has been sent, other than in a fallback.
  sent: List<Text> = [],
  // The places that the last flush left waiting.
  waiting: List<Place> = [],
}

fn Run.new(script: Script) -> Run {
  Run {
    script: Frozen.of(script),
    ending: script.answers.complete(script.page),
    sender: Sender.new(script.page),
    receiver: Receiver.new(),
    model: Model {},
    unfilled: holes_in(script.page),
  }
}

// Gives a hole its answer from the script, and returns the names that the sender drops.
fn Run.tell_sender(edit self, name: Str) -> List<Text> {
  if @script.answers.stand_ins.get(name) is some(stand_in) {
    return @sender.fail_hole(name, stand_in)
  }

  @sender.fill(name, @script.answers.fills[name])
  []
}

fn Script.holes_from(self, name: Str) -> List<Text> {
  if @answers.fills.get(name) is some(trees) { holes_in(trees) } else { [] }
}

// Fills or fails one of the unfilled holes, as the script says.
fn Run.answer(edit self, choice: Int) {
  name = @unfilled.remove(choice)
  match @script.answers.stand_ins.get(name) {
    some(stand_in) => @model.stand_ins[name] = stand_in
    none => @model.fills[name] = @script.answers.fills[name]
  }

  wanted = Set.of(@model.wanted(@script.page))
  dropped = @tell_sender(name)
  expect dropped == @unfilled.filter(other => not wanted.has(other))
  @dropped.append(dropped)
  @unfilled = @unfilled.filter(other => wanted.has(other)) + @script.holes_from(name)
  expect @sender.unfilled_holes() == @unfilled
  expect @unfilled.all(other => @sender.is_wanted(other))
  expect not @sender.is_wanted(name) and not @dropped.any(other => @sender.is_wanted(other))
}

fn Run.answer_late(edit self, choice: Int) {
  name = @dropped.remove(choice)
  expect @tell_sender(name).is_empty()
  expect @tell_sender(name) fails :already_filled(_)
  @dropped.append(@script.holes_from(name))
  expect @sender.unfilled_holes() == @unfilled
}

fn Run.give_up(edit self, stand_in: [Node<Text>]) {
  expect @sender.give_up(stand_in) == @unfilled
  for name in @unfilled { @model.stand_ins[name] = stand_in }
  @dropped.append(replace(edit @unfilled, []))
  @ending = @model.complete(@script.page)
}

// Delivers all that's due, and compares the receiver with the model.
fn Run.deliver(edit self) {
  _ = @receive()
  expect @sender.flush() is none
  expect @receiver.view() == @model.view(@script.page)
  expect @sender.is_complete() == @unfilled.is_empty()
  expect @receiver.is_complete() == @unfilled.is_empty()
  if @unfilled.is_empty() {
    expect @receiver.view() == @ending

    // Nothing was sent in vain or taken back, and no fallback is left.
    var shown = List<Text>()
    list_shown(@receiver.view(), edit shown)
    expect @sent.sorted() == shown.sorted()
  }
}

// Delivers one flush, and notes the values in its message.
fn Run.receive(edit self, limit: Size? = none) -> Message<Text>? {
  trip = try deliver(edit @sender, edit @receiver, limit)

  // The values here are text, and add no levels.
  expect json_levels(trip.line) <= 52
  for fill_in in trip.message.fill_ins { list_sent(fill_in.content, edit @sent) }
  trip.message
}

fn list_sent(pieces: [Piece<Text>], edit values: List<Text>) {
  for piece in pieces {
    :node(value, children) = piece else continue
    values.push(value)
    list_sent(children, edit values)
  }
}

fn list_shown(nodes: [Node<Text>], edit values: List<Text>) {
  for node in nodes {
    values.push(node.value)
    list_shown(node.children, edit values)
  }
}

// Ends a run early, and then gives every late answer.
fn try_giving_up(take run: Run) {
  run.give_up([Node { value: "too", children: [Node { value: "slow" }] }])
  run.deliver()
  while not run.dropped.is_empty() { run.answer_late(0) }
  expect run.sender.flush() is none and run.sender.is_complete()
}

fn try_every_order(take run: Run, gives_up: Bool = false) {
  run.deliver()
  if gives_up { try_giving_up(run) }
  for choice in 0..run.unfilled.size {
    var next = copy run
    next.answer(choice)
    try_every_order(next, gives_up)
  }
}

test "every order of filling up to five holes shows what the model does" {
  for seed in 0..1000 {
    script = random_script(u32(seed), 5)
    try_every_order(Run.new(script))
  }
}

test "so does a random order of many holes, with some fills sharing a message" (
  seed: u32,
  order: u32,
) {
  try_random_order(random_script(seed, 80), order)
}

test "so does a random order in a tree that's deeper than JSON can nest" (seed: u32, order: u32) {
  try_random_order(random_script(seed, 8, max_chain: 300), order)
}

test "so does every order of fills and failures, and giving up at any point" {
  for seed in 0..1000 {
    script = random_script(u32(seed), 5, has_failures: true)
    try_every_order(Run.new(script), gives_up: true)
  }
}

test "so does a random order of many fills, failures and late answers" (seed: u32, order: u32) {
  try_random_order(random_script(seed, 80, has_failures: true), order, gives_up: true)
}

test "and of those in a tree whose content, fallbacks, notices and stand-ins are deep" (
  seed: u32,
  order: u32,
) {
  try_random_order(
    random_script(seed, 12, max_chain: 20, has_failures: true),
    order,
    gives_up: true,
  )
}

fn try_random_order(script: Script, order: u32, gives_up: Bool = false) {
  var run = Run.new(script), rng = random.new(order)
  while not run.unfilled.is_empty() {
    if rng.below(3) > 0 { run.deliver() }
    if gives_up and rng.below(8) == 0 { try_giving_up(run) }
    run.answer(rng.below(run.unfilled.size))
    while not run.dropped.is_empty() and rng.below(2) == 0 {
      run.answer_late(rng.below(run.dropped.size))
    }
  }

  run.deliver()
}

// The fill-ins that a flush would return now.
fn Run.peek(self, limit: Size? = none) -> List<FillIn<Text>> {
  var sender = copy @sender
  message = sender.flush(limit) else return []
  message.fill_ins
}

// Delivers a flush with a limit, and returns whether there was a message.
fn Run.deliver_some(edit self, limit: Size) -> Bool {
  due = @peek()
  expect due.map(fill_in => fill_in.place).first_items(@waiting.size) == @waiting
  first_batch = @peek(1).size
  message = @receive(limit) else {
    expect (limit == 0 or due.is_empty()) and @peek() == due
    return false
  }

  count = message.fill_ins.size
  expect limit > 0 and message.fill_ins == due.first_items(count)
  if @script.may_have_together {
    expect count <= limit or count == first_batch
    expect count == due.size or count + @peek(1).size > limit
  } else {
    expect count == min(limit, due.size)
  }

  @waiting = due[count..].map(fill_in => fill_in.place)
  expect @model.keeps_groups(@script.page, Set.of(@sent))
  is_last = @unfilled.is_empty() and @waiting.is_empty()
  expect @sender.is_complete() == is_last and @receiver.is_complete() == is_last
  true
}

// Flushes with limits until none is returned, which has to leave a plain flush nothing to do.
fn Run.drain(edit self, edit rng: random.Rng) {
  while @deliver_some(1 + rng.below(3)) {}
  expect @peek().is_empty()
  @deliver()
}

fn try_limits(script: Script, order: u32) {
  var run = Run.new(script), rng = random.new(order)
  while not run.unfilled.is_empty() {
    match rng.below(24) {
      0..=5 => _ = run.deliver_some(rng.below(3))
      6 => run.drain(edit rng)
      7 if not run.dropped.is_empty() => run.answer_late(rng.below(run.dropped.size))
      8 => {
        // The stand-in is empty, since the model can't tell copies of a value apart.
        var ended = copy run
        ended.give_up([])
        ended.drain(edit rng)
      }
      else => run.answer(rng.below(run.unfilled.size))
    }
  }

  run.drain(edit rng)
}

test "flushes with limits take from the front, keep the groups' rules, and end as a plain one does" {
  may_have_together = each(true, false)
  for seed in 0..500 {
    script = random_script(
      u32(seed),
      40,
      has_failures: seed % 3 == 0,
      may_have_together: may_have_together,
    )
    try_limits(script, u32(seed))
  }
}

test "so do flushes with limits in a drawn tree and order" (seed: u32, order: u32) {
  try_limits(random_script(seed, 40, has_failures: seed % 3 == 0), order)
}

test "the model notices a group that's split or out of order" {
  children: List<Tree<Text>> = [:leaf("a"), :boundary([], [:leaf("b")])]
  (a, b) = (each(true, false), each(true, false))
  sent = Set<Text>.of([if a { "a" } else { "" }, if b { "b" } else { "" }])
  model = Model {}
  expect model.keeps_groups([:together(children)], sent) == (a == b)
  expect model.keeps_groups([:in_order(children)], sent) == (a or not b)
}
