// Takes a tree and the answers for its holes, and makes the messages that reveal it.
// The README.md in this folder says how its layout, schedule and backlog fit together.

part state, proofs/sender

import ./backlog { Backlog, empty_only_when_filled }
import ./dropped { Dropped }
import ./future { Future }
import ./layout {
  HoleError, Layout, Ledger, all_are_dropped, can_still_fail, failure_settles, fill_settles,
  has_the_given_tree, ids_stand_for_names, present_is_allowed, present_is_settled,
}
import ./message { Message, Place, are_distinct, count_one_more, new_places, root, targets }
import ./rules { drafts, page_view, wants }
import ./schedule { HoleId, Schedule, takes_front }
import ./tree { Answer, Answers, Node, Tree, failure, hole_names, holes_in, trees_of }

pub type Sender<T: Owned> { state: State<T>, pub readonly next_number: Size }
  claim @state.ledger().is_settled()

// Starts on a tree, which can have any number of roots. Its outline comes from `flush`, once no
// hole is left uncovered.
pub fn Sender.new(take trees: List<Tree<T>>) -> Sender<T> fails HoleError {
  claim if succeeds {
    result.next_number == 0 and result.place_count() == 1 and result.awaits(root)
  }

  claim if succeeds {
    identical(result.page(), old trees)
      and result.names() == hole_names(old trees)
      and stands_for(result, SpecMap())
      and result.has_dropped_nothing()
      and every name: Text {
        result.is_taken(name) == result.names().has(name)
          and result.can_answer(name) == result.is_taken(name)
      }
  }

  claim succeeds == are_distinct(hole_names(old trees))
  claim never panics except ["deep recursion"]
  claim terminates

  var schedule = Schedule.new(), backlog = Backlog<T>.new(schedule)
  spec before = schedule
  (layout, fill) = Layout.start(edit schedule, trees)
  backlog.keep(fill, schedule, proof_only(before))
  Sender { state: State { schedule, layout, backlog }, next_number: 0 }
}

// Replaces a hole with any number of trees, which may have further holes. If it fails, nothing has
// changed. A dropped hole takes one late answer, which is ignored.
pub fn Sender.fill(edit self, name: Str, take trees: List<Tree<T>>) fails HoleError {
  claim if fails { identical(self, old self) }
  claim @has_sent_as_much_as(old self) and carries_on(self, old self)
  claim succeeds == ((old self).can_answer(name) and (old self).has_room_for(hole_names(old trees)))
  claim if succeeds {
    has_answered(self, name, Answer { trees: old trees }, old self)
  }

  claim if (old self).has_dropped_nothing() { @has_dropped_nothing() }
  claim never panics except ["deep recursion"]
  claim terminates

  @state.fill(name, trees)
}

// Says that a hole's work has failed. If the nearest boundary around it is a section, and it's
// uncovered there, that fails. Otherwise the stand-in fills the hole. Returns the names of the
// holes that this drops, oldest first. If it's refused, nothing has changed.
pub fn Sender.fail_hole(edit self, name: Str, take stand_in: List<Node<T>>) -> List<Text>
    fails HoleError {
  claim if fails { identical(self, old self) }
  claim @has_sent_as_much_as(old self) and carries_on(self, old self)
  claim succeeds == (old self).can_answer(name)
  claim if succeeds { has_answered(self, name, failure(old stand_in), old self) }
  claim if succeeds {
    every other: Text {
      result.has(other)
        == (other != name and (old self).is_unfilled(other) and not @is_unfilled(other))
    }
  }

  claim never panics except ["deep recursion"]
  claim terminates

  @state.fail_hole(name, stand_in)
}

// Gives up on all the unfilled holes, as if each had failed with this stand-in, so that all that's
// left is due. Returns their names, oldest first. They all count as dropped.
pub fn Sender.give_up<T: Owned + Copy>(edit self, stand_in: [Node<T>]) -> List<Text> {
  claim @has_sent_as_much_as(old self) and carries_on(self, old self)
  claim result == (old self).unfilled_holes() and every name: Text { not @is_unfilled(name) }
  claim @has_given_up(stand_in, old self)
  claim never panics except ["deep recursion"]
  claim terminates

  names = @unfilled_holes()

  // Sections fail first, so that the stand-in is copied only to where it will be shown.
  for name in names {
    invariant @state.ledger().is_settled() and @state.follows(old @state)
    invariant @state.has_given_up(failure(stand_in), old @state)

    if @state.layout.section_that_needs(name) is not none { @state.abandon(name, []) }
  }

  for at, name in names {
    invariant @state.has_given_up(failure(stand_in), old @state)
    invariant every done in names[..at] { not @state.layout.is_unfilled(done) }

    @state.abandon(name, stand_in)
  }

  names
}

// Returns one message with everything that can now be revealed, or none if nothing can.
//
// With a limit, it has at most that many fill-ins, oldest first, and the rest wait. An all-together
// group is never split, so one that's larger than the limit gets a message of its own. A limit of 0
// returns none.
pub fn Sender.flush(edit self, limit: Size? = none) -> Message<T>? {
  claim if result is some(message) {
    @has_just_sent(message, old self) and not message.fill_ins.is_empty()
  } else {
    @has_sent_as_much_as(old self)
  }

  claim @has_answers_of(old self)
  claim carries_on(self, old self)
  claim if limit is none { @is_flushed() }
  claim (result is none) == (limit == 0 or (old self).is_flushed())
  claim if limit == 0 { identical(self, old self) }
  claim if result is some(message) {
    takes_front(targets(message.fill_ins), @due(), (old self).due(), limit)
  } else {
    @due() == (old self).due()
  }

  claim every future: Future<T> {
    if result is some(message) and allows(self, future) {
      every fill_in in message.fill_ins { future.fills_in(fill_in) }
    }
  }

  claim if limit != 0 {
    @is_complete() == (@is_flushed() and @unfilled_holes().is_empty())
  }

  // The order of the fills decides how deep a message is, so no depth may use up the stack.
  claim never panics except [count_one_more]
  claim terminates

  if limit == 0 { return none }
  proof all_are_dropped(@state.layout, @state.schedule)
  fill_ins = @state.backlog.take_due(edit @state.schedule, limit)

  // While a hole is unfilled, some place is still waiting for it.
  proof empty_only_when_filled(@state.backlog, @state.schedule)
  if fill_ins.is_empty() { return none }

  number = @next_number
  count_one_more(edit @next_number)
  Message { number, fill_ins }
}

// Whether every hole has been filled or dropped, and `flush` has returned the last message.
pub fn Sender.is_complete(self) -> Bool {
  claim result == every place in 0..@place_count() { not @awaits(place) }
  claim if result { @unfilled_holes().is_empty() }

  proof empty_only_when_filled(@state.backlog, @state.schedule)
  @state.backlog.is_empty()
}

// Returns the names of the holes that are still to be filled, oldest first.
pub fn Sender.unfilled_holes(self) -> List<Text> {
  claim result == @names().filter(name => @is_unfilled(name))
  claim never panics

  @state.layout.unfilled_holes(@state.schedule)
}

// Whether `unfilled_holes` would list this name. It takes one lookup.
pub fn Sender.is_wanted(self, name: Str) -> Bool {
  claim result == @is_unfilled(name)
  claim never panics

  @state.layout.is_wanted(@state.schedule, name)
}

// The claims above are written in these terms.

// Every place below this number is the root, or has been given in a message.
pub spec fn Sender.place_count(self) -> Int { @state.schedule.place_count }

// The place has been given, and its fill-in hasn't been sent.
pub spec fn Sender.awaits(self, place: Place) -> Bool { @state.schedule.is_pending(place) }

pub spec fn Sender.has_sent_as_much_as(self, before: Sender<T>) -> Bool {
  @next_number == before.next_number and @state.schedule.has_places_of(before.state.schedule)
}

pub spec fn Sender.has_just_sent(self, message: Message<T>, before: Sender<T>) -> Bool {
  filled = targets(message.fill_ins)
  message.number == before.next_number
    and @next_number == before.next_number + 1
    and @state.schedule.has_just_sent(filled, new_places(message.fill_ins), before.state.schedule)
}

// The names of all the holes, filled or not, oldest first. Those in late fills are left out.
pub spec fn Sender.names(self) -> [Text] { @state.layout.names() }

// The places that a plain flush would fill in, in its order, in batches that can't be split.
pub spec fn Sender.due(self) -> [[Place]] { @state.schedule.batches() }

// Nothing is due.
pub spec fn Sender.is_flushed(self) -> Bool { @state.schedule.has_nothing_due() }

// The page, as the caller gave it.
pub spec fn Sender.page(self) -> [Tree<T>] { @state.layout.page }

// The sender has these fills and failures, apart from what's in the sections that have failed.
pub spec fn stands_for<T: Owned>(sender: Sender<T>, given: Answers<T>) -> Bool {
  sender.state.ledger().stands_for(given)
}

pub spec fn Sender.is_unfilled(self, name: Str) -> Bool { @state.layout.is_unfilled(name) }
pub spec fn Sender.is_taken(self, name: Str) -> Bool { @state.is_taken(name) }
pub spec fn Sender.can_answer(self, name: Str) -> Bool { @state.can_answer(name) }
pub spec fn Sender.has_dropped_nothing(self) -> Bool { @state.dropped.answers.is_empty() }

pub spec fn Sender.has_room_for(self, names: [Text]) -> Bool {
  are_distinct(names) and every name in names { not @is_taken(name) }
}

pub spec fn Sender.has_answers_of(self, other: Sender<T>) -> Bool {
  identical(@state.ledger(), other.state.ledger())
    and identical(@state.dropped, other.state.dropped)
}

// Since `before`, a hole has had its answer. If that was late, it has only taken its holes' names.
pub spec fn has_answered<T: Owned>(
  sender: Sender<T>,
  name: Str,
  answer: Answer<T>,
  before: Sender<T>,
) -> Bool {
  sender.state.has_answered(name, hole_names(answer.trees), before.state)
    and if before.is_unfilled(name) {
      sender.names() == before.names() + hole_names(answer.trees) and every given: Answers<T> {
        if stands_for(before, given) { stands_for(sender, given.with_entry(name, answer)) }
      }
    } else {
      identical(sender.state.ledger(), before.state.ledger())
    }
}

pub spec fn Sender.has_given_up(self, stand_in: [Node<T>], before: Sender<T>) -> Bool {
  @state.has_given_up(failure(stand_in), before.state)
}

// This future has the sender's answers and perhaps more, and its places show what they were given
// for.
pub spec fn allows<T: Owned>(sender: Sender<T>, future: Future<T>) -> Bool {
  sender.state.allows(future)
}

// Whatever was true of every future before is still true of them.
pub spec fn carries_on<T: Owned>(sender: Sender<T>, before: Sender<T>) -> Bool {
  identical(sender.page(), before.page()) and every future: Future<T> {
    if allows(sender, future) { allows(before, future) }
  }
}
