// The laws about a sender and a receiver together. This file is only here for its proofs.
import ./core/future { Future }
import ./core/message { are_distinct, count_one_more, root }
import ./core/receiver { shows }
import ./core/rules {
  can_reveal, content_of, drafts, has_no_hole, is_among, no_hole_shows_all, only_used_fills_matter,
  page_view, shapes, shapes_lose_nothing,
}
import ./core/sender { allows, last_fill_leaves_no_hole, present, present_keeps_rules }
import ./core/tree { Fills, hole_names }
import ./treestream { HoleError, MessageError, Node, Place, Receiver, Sender, Tree }

pub type Step = fill(name: Text, trees: List<Tree<Text>>) | deliver

pub data Ending {
  view: List<Node<Text>>,
  unfilled: List<Text>,
  has_started: Bool,
  is_sent: Bool,
  is_received: Bool,
}

// Takes any steps in any order, and then delivers what's ready.
pub fn send(take page: List<Tree<Text>>, steps: [Step]) -> Ending fails HoleError | MessageError {
  spec made = progress(old page, steps)

  // The receiver accepts every message. So none refers to a place that it hasn't been given, or
  // that's already filled in.
  claim succeeds == are_distinct(hole_names(old page))

  // It shows just what the rules say of this page and these fills: no more, and no less.
  claim if succeeds {
    shapes(result.view) == page_view(drafts(old page, made.fills))
  }

  // No message is sent while the page has an uncovered hole, even one that would show nothing.
  claim if succeeds {
    result.has_started == can_reveal(drafts(old page, made.fills))
  }

  // The sender knows which holes are left.
  claim if succeeds {
    result.unfilled == made.names.filter(name => not made.fills.has(name))
  }

  // Both ends are complete once the last hole is filled, and no sooner.
  claim if succeeds {
    result.is_sent == made.is_finished() and result.is_received == made.is_finished()
  }

  claim if succeeds and made.is_finished() { has_no_hole(drafts(old page, made.fills)) }
  claim never panics except [count_one_more, "deep recursion"]
  claim terminates

  var sender = Sender.new(page), receiver = Receiver<Text>.new()
  for at, step in steps {
    // Both ends agree at every step, and not only at the last.
    invariant are_in_step(sender, receiver) and sends_outline_first(sender)
    invariant sender.page() == old page and has_made(sender, progress(old page, steps[..at]))

    match step {
      :fill(name, trees) => sender.fill(name, trees) catch _ {}
      :deliver => deliver(edit sender, edit receiver)
    }
  }

  deliver(edit sender, edit receiver)

  // The ends agree about every future that the sender allows, and the present is one of those.
  proof present_keeps_rules(sender)
  proof if made.is_finished() { last_fill_leaves_no_hole(sender) }
  prove shows(receiver, present(sender))
  Ending {
    view: receiver.view(),
    unfilled: sender.unfilled_holes(),
    has_started: sender.next_number > 0,
    is_sent: sender.is_complete(),
    is_received: receiver.is_complete(),
  }
}

// Whatever order the holes are filled in, the receiver ends with the same complete tree: the page,
// with each hole's fill in its place.
pub proof fn ends_with_the_complete_tree(
  page: List<Tree<Text>>,
  fills: Fills<Text>,
  steps: [Step],
) {
  require only_use(steps, fills)
  claim if send(page, steps) returns ending and ending.is_received {
    shapes(ending.view) == content_of(drafts(page, fills))
  }

  made = progress(page, steps)
  accepts_only_what_it_is_given(page, fills, steps)
  if has_no_hole(drafts(page, made.fills)) {
    no_hole_shows_all(drafts(page, made.fills))
    only_used_fills_matter(page, made.fills, fills)
  }
}

// The same, in words that take nothing from core/rules.stet.
pub proof fn any_two_orders_agree(
  page: List<Tree<Text>>,
  fills: Fills<Text>,
  a: [Step],
  b: [Step],
) {
  require only_use(a, fills) and only_use(b, fills)
  claim if send(page, a) returns one
      and send(page, b) returns other
      and one.is_received
      and other.is_received {
    one.view == other.view
  }

  // One run ends with the complete tree.
  ends_with_the_complete_tree(page, fills, a)

  // So does the other.
  ends_with_the_complete_tree(page, fills, b)
  if send(page, a) returns one and send(page, b) returns other {
    shapes_lose_nothing(one.view, other.view)
  }
}

// The steps may make these fills in any order, repeat them, and deliver at any time.
pub spec fn only_use(steps: [Step], fills: Fills<Text>) -> Bool {
  every step in steps {
    if step is :fill(name, trees) { fills.get(name) == trees }
  }
}

proof fn accepts_only_what_it_is_given(page: [Tree<Text>], fills: Fills<Text>, steps: [Step]) {
  require only_use(steps, fills)
  claim is_among(progress(page, steps).fills, fills)

  if steps.size > 0 {
    accepts_only_what_it_is_given(page, fills, steps[..steps.size - 1])
  }
}

fn deliver(edit sender: Sender<Text>, edit receiver: Receiver<Text>) fails MessageError {
  proved require are_in_step(sender, receiver)
  claim succeeds and are_in_step(sender, receiver) and sender.is_flushed()
  claim if sends_outline_first(old sender) { sends_outline_first(sender) }
  claim sender.page() == (old sender).page() and sender.names() == (old sender).names()
  claim identical(sender.fills(), (old sender).fills())
  claim sender.is_complete() == sender.unfilled_holes().is_empty()
  claim receiver.is_complete() == sender.is_complete()
  claim never panics except [count_one_more]

  if sender.flush() is some(message) { receiver.apply(message) }
}

// The names of all the holes so far, and the fills that have been accepted.
pub spec data Progress { names: List<Text>, fills: Fills<Text> }

// A fill is accepted if its hole is there and unfilled, and its own holes have new names.
pub spec fn progress(page: [Tree<Text>], steps: [Step]) -> Progress {
  claim hole_names(page).is_prefix_of(result.names)

  last = steps.last() else return Progress { names: hole_names(page), fills: SpecMap() }
  before = progress(page, steps[..steps.size - 1])
  :fill(name, trees) = last else return before
  names = before.names + hole_names(trees)
  if not before.names.has(name) or before.fills.has(name) or not are_distinct(names) {
    return before
  }

  Progress { names, fills: before.fills.with_entry(name, trees) }
}

pub spec fn Progress.is_finished(self) -> Bool {
  every name in @names { @fills.has(name) }
}

spec fn has_made(sender: Sender<Text>, made: Progress) -> Bool {
  sender.names() == made.names and identical(sender.fills(), made.fills)
}

spec fn sends_outline_first(sender: Sender<Text>) -> Bool {
  if sender.next_number == 0 {
    sender.awaits(root) and sender.place_count() == 1
  } else {
    not sender.awaits(root) and sender.place_count() >= 1
  }
}

// Both ends agree on which places have been given, which are awaited, and what's in the rest.
spec fn are_in_step(sender: Sender<Text>, receiver: Receiver<Text>) -> Bool {
  sender.next_number == receiver.next_number
    and sender.place_count() == receiver.place_count()
    and (every place in 0..sender.place_count() { sender.awaits(place) == receiver.awaits(place) })
    and every future: Future<Text> {
      if allows(sender, future) {
        every place: Place {
          if receiver.content(place) is some(pieces) {
            future.of_place(place) == future.of_pieces(pieces)
          }
        }
      }
    }
}
