// Gives a script's answers to a sender, and checks each call and each message against the model.
import random
import treestream { FillIn, Message, Node, Piece, Place, Receiver, Sender, holes_in }
import ./generator { Script }
import ./helpers { json_levels }
import ./link { deliver }
import ./model { Model }

pub data Run {
  script: Frozen<Script>,
  // The tree that the receiver has to end with.
  ending: List<Node<Text>>,
  sender: Sender<Text>,
  receiver: Receiver<Text>,
  model: Model,
  unfilled: List<Text>,
  // The dropped holes that haven't had their late answer.
  dropped: List<Text> = [],
  // Every value that has been sent, other than in a fallback.
  sent: List<Text> = [],
  // The places that the last flush left waiting.
  waiting: List<Place> = [],
}

pub fn Run.new(script: Script) -> Run {
  Run {
    script: Frozen.of(script),
    ending: script.answers.complete(script.page),
    sender: Sender.new(script.page),
    receiver: Receiver.new(),
    model: Model {},
    unfilled: holes_in(script.page),
  }
}

// Gives a hole its answer from the script, and returns the names that the sender drops.
fn Run.tell_sender(edit self, name: Str) -> List<Text> {
  if @script.answers.stand_ins.get(name) is some(stand_in) {
    return @sender.fail_hole(name, stand_in)
  }

  @sender.fill(name, @script.answers.fills[name])
  []
}

// Fills or fails one of the unfilled holes, as the script says.
pub fn Run.answer(edit self, choice: Int) {
  name = @unfilled.remove(choice)
  match @script.answers.stand_ins.get(name) {
    some(stand_in) => @model.stand_ins[name] = stand_in
    none => @model.fills[name] = @script.answers.fills[name]
  }

  wanted = Set.of(@model.wanted(@script.page))
  dropped = @tell_sender(name)
  expect dropped == @unfilled.filter(other => not wanted.has(other))
  @dropped.append(dropped)
  @unfilled = @unfilled.filter(other => wanted.has(other)) + @script.holes_from(name)
  expect @sender.unfilled_holes() == @unfilled
  expect @unfilled.all(other => @sender.is_wanted(other))
  expect not @sender.is_wanted(name) and not @dropped.any(other => @sender.is_wanted(other))
}

pub fn Run.answer_late(edit self, choice: Int) {
  name = @dropped.remove(choice)
  expect @tell_sender(name).is_empty()
  expect @tell_sender(name) fails :already_filled(_)
  @dropped.append(@script.holes_from(name))
  expect @sender.unfilled_holes() == @unfilled
}

pub fn Run.give_up(edit self, stand_in: [Node<Text>]) {
  expect @sender.give_up(stand_in) == @unfilled
  for name in @unfilled { @model.stand_ins[name] = stand_in }
  @dropped.append(replace(edit @unfilled, []))
  @ending = @model.complete(@script.page)
}

// Delivers all that's due, and compares the receiver with the model.
fn Run.deliver(edit self) {
  _ = @receive()
  expect @sender.flush() is none
  expect @receiver.view() == @model.view(@script.page)
  expect @sender.is_complete() == @unfilled.is_empty()
  expect @receiver.is_complete() == @unfilled.is_empty()
  if @unfilled.is_empty() {
    expect @receiver.view() == @ending

    // Nothing was sent in vain or taken back, and no fallback is left.
    var shown = List<Text>()
    list_shown(@receiver.view(), edit shown)
    expect @sent.sorted() == shown.sorted()
  }
}

// Delivers one flush, and notes the values in its message.
fn Run.receive(edit self, limit: Size? = none) -> Message<Text>? {
  trip = try deliver(edit @sender, edit @receiver, limit)

  // The values here are text, and add no levels.
  expect json_levels(trip.line) <= 52
  for fill_in in trip.message.fill_ins { list_sent(fill_in.content, edit @sent) }
  trip.message
}

// The fill-ins that a flush would return now.
fn Run.peek(self, limit: Size? = none) -> List<FillIn<Text>> {
  var sender = copy @sender
  message = sender.flush(limit) else return []
  message.fill_ins
}

// Delivers a flush with a limit, and returns whether there was a message.
pub fn Run.deliver_some(edit self, limit: Size) -> Bool {
  due = @peek()
  expect due.map(fill_in => fill_in.place).first_items(@waiting.size) == @waiting
  first_batch = @peek(1).size
  message = @receive(limit) else {
    expect (limit == 0 or due.is_empty()) and @peek() == due
    return false
  }

  count = message.fill_ins.size
  expect limit > 0 and message.fill_ins == due.first_items(count)
  if @script.may_have_together {
    expect count <= limit or count == first_batch
    expect count == due.size or count + @peek(1).size > limit
  } else {
    expect count == min(limit, due.size)
  }

  @waiting = due[count..].map(fill_in => fill_in.place)
  expect @model.keeps_groups(@script.page, Set.of(@sent))
  is_last = @unfilled.is_empty() and @waiting.is_empty()
  expect @sender.is_complete() == is_last and @receiver.is_complete() == is_last
  true
}

// Flushes with limits until none is returned, which has to leave a plain flush nothing to do.
pub fn Run.drain(edit self, edit rng: random.Rng) {
  while @deliver_some(1 + rng.below(3)) {}
  expect @peek().is_empty()
  @deliver()
}

fn list_sent(pieces: [Piece<Text>], edit values: List<Text>) {
  for piece in pieces {
    :node(value, children) = piece else continue
    values.push(value)
    list_sent(children, edit values)
  }
}

fn list_shown(nodes: [Node<Text>], edit values: List<Text>) {
  for node in nodes {
    values.push(node.value)
    list_shown(node.children, edit values)
  }
}

// Ends a run early, and then gives every late answer.
fn try_giving_up(take run: Run) {
  run.give_up([Node { value: "too", children: [Node { value: "slow" }] }])
  run.deliver()
  while not run.dropped.is_empty() { run.answer_late(0) }
  expect run.sender.flush() is none and run.sender.is_complete()
}

pub fn try_every_order(take run: Run, gives_up: Bool = false) {
  run.deliver()
  if gives_up { try_giving_up(run) }
  for choice in 0..run.unfilled.size {
    var next = copy run
    next.answer(choice)
    try_every_order(next, gives_up)
  }
}

pub fn try_random_order(script: Script, order: u32, gives_up: Bool = false) {
  var run = Run.new(script), rng = random.new(order)
  while not run.unfilled.is_empty() {
    if rng.below(3) > 0 { run.deliver() }
    if gives_up and rng.below(8) == 0 { try_giving_up(run) }
    run.answer(rng.below(run.unfilled.size))
    while not run.dropped.is_empty() and rng.below(2) == 0 {
      run.answer_late(rng.below(run.dropped.size))
    }
  }

  run.deliver()
}
