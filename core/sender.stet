// Holds the parts of a tree that haven't been sent, and turns them into messages when they're due.

part proofs/sender

import ./message {
  FillIn, Message, Piece, Place, are_distinct, counts_up, new_places, placeholders, root, targets,
}
import ./schedule { GateId, HoleId, Schedule, open_gates_have_no_holes, root_gate, root_hole }
import ./tree { Node, Tree, hole_names, holes_in }

pub type Sender<T: Owned> {
  schedule: Schedule,
  // Every name that has been used. A filled hole stays, so that its name can't be used again.
  holes: Map<Text, Hole>,
  // What holes were filled with, and what goes in the places that the receiver awaits. Content
  // moves out of these as it's sent.
  fills: Map<HoleId, List<Held<T>>>,
  awaited: Map<Place, List<Held<T>>>,
  pub readonly next_number: Size,
}
  claim every place: Place { @awaited.has(place) == @schedule.is_pending(place) }
  // Every hole holds back the gate of the nearest boundary around it.
  claim every place, content in @awaited {
    @schedule.place_gates.get(place) is some(gate)
      and are_behind(content, gate, @schedule.hole_gates())
  }
  claim every hole, fill in @fills {
    @schedule.hole_gates().get(hole) is some(gate)
      and are_behind(fill, gate, @schedule.hole_gates())
  }
  claim every _, hole in @holes { hole.is_entered(@schedule.hole_gates()) }
  // Every hole but the root has a name.
  claim @holes.size + 1 == @schedule.hole_gates().size
  claim every i, entry in @holes.entry_list() { entry.value.id == i + 1 }
  claim every pub method {
    if (old self).is_started() { @is_started() }
  }

// A hole, and the spot where the trees that fill it will stand.
type Hole { id: HoleId, spot: Spot }

// Where a tree stands, which decides what it waits for.
type Spot =
  // In the content of the boundary that has this gate.
  | inside(GateId)
  // Among an ordered group's children, whose chain of gates grows just before `end`.
  | in_order(end: GateId)
  // Among the children that share this gate.
  | together(GateId)

// A tree whose holes and boundaries have been entered in the schedule.
type Held<T: Owned> =
  | node(value: T, children: List<Held<T>>)
  | hole(HoleId)
  | boundary(gate: GateId, fallback: List<Node<T>>, content: List<Held<T>>)
  | group(List<Held<T>>)

// Why a tree or a fill was refused. Each case has the hole's name.
pub type HoleError =
  | unknown_hole(Text)
  | already_filled(Text)
  // Another hole has or had this name. If names could be reused, a repeated fill would land in the
  // wrong hole, and the order of the fills could decide which tree arrives.
  | duplicate_name(Text)

pub HoleError is Shown {
  fn text(self) -> Text {
    match self {
      :unknown_hole(name) => "there is no hole named \"{name}\""
      :already_filled(name) => "the hole \"{name}\" is already filled"
      :duplicate_name(name) => "two holes are named \"{name}\""
    }
  }
}

// Starts on a tree, which can have any number of roots. Its outline comes from `flush`, once no
// hole is left uncovered.
pub fn Sender.new(take trees: List<Tree<T>>) -> Sender<T> fails HoleError {
  claim if succeeds {
    result.next_number == 0 and result.place_count() == 1 and result.awaits(root)
  }

  claim if succeeds { result.is_started() }
  claim succeeds == are_distinct(hole_names(old trees))

  var awaited = Map<Place, List<Held<T>>>()
  awaited[root] = [:hole(root_hole)]
  var sender = Sender<T> {
    schedule: Schedule.new(),
    holes: Map(),
    fills: Map(),
    awaited,
    next_number: 0,
  }

  sender.fill_hole(Hole { id: root_hole, spot: :inside(root_gate) }, trees)
  sender
}

// Replaces a hole with any number of trees, which may have further holes. If it fails, nothing has
// changed.
pub fn Sender.fill(edit self, name: Str, take trees: List<Tree<T>>) fails HoleError {
  claim if fails { identical(self, old self) }
  claim @has_sent_as_much_as(old self)
  claim succeeds
    == ((old self).is_unfilled(name) and are_distinct((old @holes).keys() + hole_names(old trees)))

  hole = @holes.get(name) else fail :unknown_hole(name)
  if @schedule.is_filled(hole.id) { fail :already_filled(name) }
  @fill_hole(hole, trees)
}

// Returns one message with everything that can now be revealed, or none if nothing can.
pub fn Sender.flush(edit self) -> Message<T>? {
  claim if result is some(message) {
    @has_just_sent(message, old self)
  } else {
    @has_sent_as_much_as(old self)
  }

  claim if @is_started() and @unfilled_holes().is_empty() { @is_complete() }

  due = @schedule.take_due()
  if due.is_empty() { return none }

  var contents = List<List<Held<T>>>()
  for at, place in due {
    invariant contents.size == at
    invariant every i in 0..at { identical((old @awaited).get(due[i]), some(contents[i])) }
    invariant every other, content in @awaited {
      identical((old @awaited).get(other), some(content))
    }

    invariant every other: Place {
      @awaited.has(other) == ((old @awaited).has(other) and not due[..at].has(other))
    }

    contents.push(@awaited.swap_remove(place) else panic("a place is due only once"))
  }

  spec before = self
  prove every content in contents {
    every item in content { item.is_ready(@schedule) }
  }

  var fill_ins = List<FillIn<T>>()
  for at, held in take contents {
    invariant targets(fill_ins) == due[..at]
    invariant @has_given(new_places(fill_ins), before)
    invariant @schedule.has_holes_of(before.schedule)
    invariant if before.schedule.is_all_open() { @place_count() == before.place_count() }

    fill_ins.push(FillIn { place: due[at], content: @release(held) })
  }

  number = @next_number
  @next_number += 1
  proof names_cover_holes(self)

  prove @awaited.is_empty() or @awaits(@awaited.keys()[0])
  Message { number, fill_ins }
}

// Whether every hole has been filled, and `flush` has returned the last message.
pub fn Sender.is_complete(self) -> Bool { @awaited.is_empty() }

// Returns the names of the holes that are still to be filled, oldest first.
pub fn Sender.unfilled_holes(self) -> List<Text> {
  claim result.is_empty()
    == every entry in @holes.entry_list() { @schedule.is_filled(entry.value.id) }

  @holes.filter_map((name, hole) => if @schedule.is_filled(hole.id) { none } else { name })
}

fn Sender.fill_hole(edit self, hole: Hole, take trees: List<Tree<T>>) fails HoleError {
  proved require hole.is_entered(@schedule.hole_gates())
  claim if fails { identical(self, old self) }
  claim @has_sent_as_much_as(old self)
  claim succeeds == are_distinct((old @holes).keys() + hole_names(old trees))
  claim if succeeds and (hole.id == root_hole or (old self).is_started()) { @is_started() }

  @check_names(trees)
  @fills[hole.id] = @hold_all(trees, hole.spot)

  // This comes last, so that the gate can't open before the new holes are counted.
  @schedule.fill(hole.id)
}

fn Sender.check_names(self, trees: [Tree<T>]) fails HoleError {
  claim succeeds == are_distinct(@holes.keys() + hole_names(trees))

  var new_names = Set<Text>()
  for at, name in holes_in(trees) {
    invariant new_names.keys() == hole_names(trees)[..at]
    invariant are_distinct(@holes.keys() + new_names.keys())

    if @holes.has(name) or not new_names.add(name) { fail :duplicate_name(name) }
  }
}

fn Sender.hold_all(edit self, take trees: List<Tree<T>>, spot: Spot) -> List<Held<T>> {
  proved require are_distinct(@holes.keys() + hole_names(trees))
  claim @has_added(hole_names(old trees), old self)
  claim every item in result { item.fits(spot, @schedule.hole_gates()) }

  var held = List<Held<T>>()
  for at, tree in take trees {
    invariant @has_added(hole_names((old trees)[..at]), old self)
    invariant every item in held { item.fits(spot, @schedule.hole_gates()) }

    prove hole_names(old trees)
      == hole_names((old trees)[..at]) + tree.names() + hole_names((old trees)[at + 1..])

    // allow(deep-input): it goes only as deep as the tree that the caller built.
    held.push(@hold(tree, spot))
  }

  held
}

// Enters a tree's holes, boundaries and groups in the schedule.
fn Sender.hold(edit self, take tree: Tree<T>, spot: Spot) -> Held<T> {
  proved require are_distinct(@holes.keys() + tree.names())
  claim @has_added((old tree).names(), old self)
  claim result.fits(spot, @schedule.hole_gates())
  claim terminates

  gate = match spot {
    :inside(outer) => if tree.covers_holes() { @schedule.add_gate(outer) } else { outer }
    :in_order(end) => @schedule.insert_gate(end)
    :together(shared) => shared
  }

  match take tree {
    :leaf(value) => spot.wrap(gate, Held.node(value, []))
    :node(value, children) => spot.wrap(gate, Held.node(value, @hold_all(children, :inside(gate))))
    :hole(name) => {
      id = @schedule.add_hole(gate)

      // In an ordered group, the fill's trees get a chain of their own, between the hole's gate and
      // the next child's.
      fill_spot = if spot is :in_order(end) { :in_order(@schedule.insert_gate(end)) } else { spot }
      @holes[name] = Hole { id, spot: fill_spot }
      spot.wrap(gate, Held<T>.hole(id))
    }
    :boundary(fallback, content) => :boundary(gate, fallback, @hold_all(content, :inside(gate)))
    :together(children) => :group(@hold_all(children, :together(gate)))

    // Children that appear all at once are in order too.
    :in_order(children) => {
      :group(@hold_all(children, if spot is :together(_) { spot } else { :in_order(gate) }))
    }
  }
}

// A node or a hole that's a group's child gets a boundary, with no temporary content.
fn Spot.wrap<T: Owned>(self, gate: GateId, take held: Held<T>) -> Held<T> {
  if self is :inside(_) { held } else { :boundary(gate, [], [held]) }
}

// Turns what was behind an open gate into pieces. A boundary in it becomes a placeholder if its own
// gate is closed, and otherwise is sent as just its content.
fn Sender.release(edit self, take held: List<Held<T>>) -> List<Piece<T>> {
  proved require every item in held { item.is_ready(@schedule) }
  claim @has_given(placeholders(result), old self)
  claim @schedule.has_holes_of(old @schedule) and identical(@holes, old @holes)
  claim if (old @schedule).is_all_open() { @place_count() == (old self).place_count() }

  // Only nodes recurse, since a list that grows by a fill at a time nests a hole for each fill.
  var pieces = List<Piece<T>>(), stack = List<Held<T>>()
  push_reversed(edit stack, held)
  while stack.pop() is some(next) {
    invariant @has_given(placeholders(pieces), old self)
    invariant @schedule.has_holes_of(old @schedule)
    invariant if (old @schedule).is_all_open() { @place_count() == (old self).place_count() }
    invariant every item in stack { item.is_ready(old @schedule) }

    proof open_gates_have_no_holes(@schedule)
    proof parts_are_ready(next, old @schedule)
    match take next {
      // allow(may-not-terminate): each call uses up one of the nodes that are held.
      :node(value, children) => pieces.push(:node(value, @release(children)))
      :group(children) => push_reversed(edit stack, children)
      :hole(hole) => push_reversed(edit stack, @take_fill(hole))
      :boundary(gate, fallback, content) => if @schedule.is_open(gate) {
        push_reversed(edit stack, content)
      } else {
        place = @schedule.add_place(gate)
        @awaited[place] = content
        pieces.push(:placeholder(place, fallback))
      }
    }
  }

  pieces
}

fn Sender.take_fill(edit self, hole: HoleId) -> List<Held<T>> {
  // No boundary is revealed while it has an uncovered hole.
  proved require hole < @schedule.hole_gates().size and @schedule.is_filled(hole)
  claim are_behind(result, @schedule.hole_gates()[hole], @schedule.hole_gates())

  @fills.swap_remove(hole) else panic("a fill is kept until it's sent, which is only once")
}

// Adds items to a stack, so that the first of them is on top.
fn push_reversed<Item: Owned>(edit stack: List<Item>, take items: List<Item>) {
  claim identical(stack, old stack + (old items).reversed())

  items.reverse()
  stack.append(items)
}

// The claims above are written in these terms.

// Every place below this number is the root, or has been given in a message.
pub spec fn Sender.place_count(self) -> Int { @schedule.place_count }

// The place has been given, and its fill-in hasn't been sent.
pub spec fn Sender.awaits(self, place: Place) -> Bool { @awaited.has(place) }

pub spec fn Sender.has_sent_as_much_as(self, before: Sender<T>) -> Bool { @has_given([], before) }

// The message fills in only places that were given before it and still awaited, each of them once.
pub spec fn Sender.has_just_sent(self, message: Message<T>, before: Sender<T>) -> Bool {
  filled = targets(message.fill_ins)
  given = new_places(message.fill_ins)
  message.number == before.next_number
    and @next_number == before.next_number + 1
    and are_distinct(filled)
    and (every place in filled { place < before.place_count() and before.awaits(place) })
    and counts_up(given, before.place_count())
    and @place_count() == before.place_count() + given.size
    and every place in 0..@place_count() {
      @awaits(place)
        == (place >= before.place_count() or (before.awaits(place) and not filled.has(place)))
    }
}

// The root has its tree, as it does from the moment that `new` returns.
pub spec fn Sender.is_started(self) -> Bool { @schedule.is_filled(root_hole) }

pub spec fn Sender.is_unfilled(self, name: Str) -> Bool {
  @holes.get(name) is some(hole) and not @schedule.is_filled(hole.id)
}
