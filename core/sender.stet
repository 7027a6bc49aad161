// Takes a tree and the fills for its holes, and makes the messages that reveal it.

part proofs/sender

import ./backlog { Backlog, empty_only_when_filled }
import ./future { Future }
import ./layout { Dropped, HoleError, Layout, leaves_no_hole, present_is_allowed }
import ./message { Message, Place, are_distinct, count_one_more, new_places, root, targets }
import ./rules { drafts, has_no_hole, page_view }
import ./schedule { HoleId, Schedule }
import ./tree { Fills, Node, Tree, hole_names, holes_in, trees_of }

pub type Sender<T: Owned> {
  schedule: Schedule,
  layout: Layout<T>,
  backlog: Backlog<T>,
  dropped: Dropped = Map(),
  pub readonly next_number: Size,
}
  claim @layout.matches(@schedule) and @backlog.matches(@schedule)
  // The fills that the backlog keeps are the ones that the layout was given.
  claim every future: Future<T> {
    if @layout.allows(future, @schedule) { @backlog.has_fills_of(future, @schedule.hole_gates()) }
  }

// Starts on a tree, which can have any number of roots. Its outline comes from `flush`, once no
// hole is left uncovered.
pub fn Sender.new(take trees: List<Tree<T>>) -> Sender<T> fails HoleError {
  claim if succeeds {
    result.next_number == 0 and result.place_count() == 1 and result.awaits(root)
  }

  claim if succeeds {
    identical(result.page(), old trees)
      and result.names() == hole_names(old trees)
      and result.fills().is_empty()
  }

  claim succeeds == are_distinct(hole_names(old trees))
  claim never panics except ["deep recursion"]
  claim terminates

  var schedule = Schedule.new(), backlog = Backlog<T>.new(schedule)
  spec before = schedule
  (layout, fill) = Layout.start(edit schedule, trees)
  backlog.keep(fill, schedule, proof_only(before))
  Sender { schedule, layout, backlog, next_number: 0 }
}

// Replaces a hole with any number of trees, which may have further holes. If it fails, nothing has
// changed. A dropped hole takes one late answer, which is ignored.
pub fn Sender.fill(edit self, name: Str, take trees: List<Tree<T>>) fails HoleError {
  claim if fails { identical(self, old self) }
  claim @has_sent_as_much_as(old self) and carries_on(self, old self)
  claim succeeds
    == ((old self).is_unfilled(name) and are_distinct((old self).names() + hole_names(old trees)))
  claim if succeeds {
    @names() == (old self).names() + hole_names(old trees)
      and identical(@fills(), (old self).fills().with_entry(name, old trees))
  }

  claim never panics except ["deep recursion"]
  claim terminates

  if @dropped.has(name) { return @answer_late(name, trees) }

  spec before = @schedule
  fill = @layout.fill(edit @schedule, name, trees, @dropped)
  @backlog.keep(fill, @schedule, proof_only(before))
}

fn Sender.answer_late(edit self, name: Str, trees: [Tree<T>]) fails HoleError {
  if @dropped[name] is :has_come { fail :already_filled(name) }
  @layout.check_names(trees, @dropped)
  @dropped[name] = :has_come
  for inner in holes_in(trees) { @dropped[inner] = :may_come }
}

// Says that a hole's work has failed. If the nearest boundary around it is a section, and it's
// uncovered there, that fails. Otherwise the stand-in fills the hole. Returns the names of the
// holes that this drops, oldest first. If it's refused, nothing has changed.
pub fn Sender.fail_hole(edit self, name: Str, take stand_in: List<Node<T>>) -> List<Text>
    fails HoleError {
  if @dropped.has(name) {
    @answer_late(name, [])
    return []
  }

  _ = @layout.unfilled_hole(@schedule, name)
  lost: List<HoleId> = match @layout.section_that_needs(name) {
    some(section) => @schedule.fail_section(section)
    none => []
  }

  @fill(name, trees_of(stand_in))

  // A dropped hole is filled with nothing, so that it holds nothing back.
  var names = List<Text>()
  for hole in lost {
    if @schedule.is_filled(hole) { continue }
    other = @layout.name_of(hole)
    @fill(other, [])
    @dropped[other] = :may_come
    names.push(other)
  }

  names
}

// Gives up on all the unfilled holes, as if each had failed with this stand-in, so that the next
// flush is the last. Returns their names, oldest first. They all count as dropped.
pub fn Sender.give_up<T: Owned + Copy>(edit self, stand_in: [Node<T>]) -> List<Text> {
  names = @unfilled_holes()

  // Sections fail first, so that the stand-in is copied only to where it will be shown.
  for name in names {
    if @layout.section_that_needs(name) is not none { @abandon(name, []) }
  }

  for name in names { @abandon(name, stand_in) }

  names
}

// Fails a hole, unless it's already dropped, and leaves it open to a late answer.
fn Sender.abandon<T: Owned + Copy>(edit self, name: Str, stand_in: [Node<T>]) {
  if not @is_wanted(name) { return }
  _ = @fail_hole(name, copy stand_in) catch _ { panic("a hole that's wanted can fail") }
  @dropped[name] = :may_come
}

// Returns one message with everything that can now be revealed, or none if nothing can.
pub fn Sender.flush(edit self) -> Message<T>? {
  claim if result is some(message) {
    @has_just_sent(message, old self) and not message.fill_ins.is_empty()
  } else {
    @has_sent_as_much_as(old self)
  }

  claim @names() == (old self).names() and identical(@fills(), (old self).fills())
  claim carries_on(self, old self) and @is_flushed()
  claim every future: Future<T> {
    if result is some(message) and allows(self, future) {
      every fill_in in message.fill_ins { future.fills_in(fill_in) }
    }
  }

  claim @is_complete() == @unfilled_holes().is_empty()

  // The order of the fills decides how deep a message is, so no depth may use up the stack.
  claim never panics except [count_one_more]
  claim terminates

  fill_ins = @backlog.take_due(edit @schedule)

  // While a hole is unfilled, some place is still waiting for it.
  proof empty_only_when_filled(@backlog, @schedule)
  if fill_ins.is_empty() { return none }

  number = @next_number
  count_one_more(edit @next_number)
  Message { number, fill_ins }
}

// Whether every hole has been filled, and `flush` has returned the last message.
pub fn Sender.is_complete(self) -> Bool {
  claim result == every place in 0..@place_count() { not @awaits(place) }
  claim if result { @unfilled_holes().is_empty() }

  proof empty_only_when_filled(@backlog, @schedule)
  @backlog.is_empty()
}

// Returns the names of the holes that are still to be filled, oldest first.
pub fn Sender.unfilled_holes(self) -> List<Text> {
  claim result == @names().filter(name => not @fills().has(name))
  claim never panics

  @layout.unfilled_holes(@schedule)
}

// Whether `unfilled_holes` would list this name. It takes one lookup.
pub fn Sender.is_wanted(self, name: Str) -> Bool { @layout.is_wanted(@schedule, name) }

// The claims above are written in these terms.

// Every place below this number is the root, or has been given in a message.
pub spec fn Sender.place_count(self) -> Int { @schedule.place_count }

// The place has been given, and its fill-in hasn't been sent.
pub spec fn Sender.awaits(self, place: Place) -> Bool { @schedule.is_pending(place) }

pub spec fn Sender.has_sent_as_much_as(self, before: Sender<T>) -> Bool {
  @next_number == before.next_number and @schedule.has_places_of(before.schedule)
}

pub spec fn Sender.has_just_sent(self, message: Message<T>, before: Sender<T>) -> Bool {
  filled = targets(message.fill_ins)
  message.number == before.next_number
    and @next_number == before.next_number + 1
    and @schedule.has_just_sent(filled, new_places(message.fill_ins), before.schedule)
}

// The names of all the holes, filled or not, oldest first.
pub spec fn Sender.names(self) -> [Text] { @layout.names() }

// Nothing has become due since the last flush.
pub spec fn Sender.is_flushed(self) -> Bool { @schedule.has_nothing_due() }

// The page, and the fills that have been accepted, as the caller gave them.
pub spec fn Sender.page(self) -> [Tree<T>] { @layout.page }
pub spec fn Sender.fills(self) -> Fills<T> { @layout.fills }

pub spec fn Sender.is_unfilled(self, name: Str) -> Bool {
  @names().has(name) and not @fills().has(name)
}

// This future has the sender's fills and perhaps more, and its places show what they were given
// for.
pub spec fn allows<T: Owned>(sender: Sender<T>, future: Future<T>) -> Bool {
  sender.layout.allows(future, sender.schedule)
    and future.keeps_open(sender.schedule.opened())
    and sender.backlog.has_places_of(future)
}

// Whatever was true of every future before is still true of them.
pub spec fn carries_on<T: Owned>(sender: Sender<T>, before: Sender<T>) -> Bool {
  identical(sender.page(), before.page()) and every future: Future<T> {
    if allows(sender, future) { allows(before, future) }
  }
}
