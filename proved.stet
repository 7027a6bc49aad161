// The laws about a sender and a receiver together. This file is only here for its proofs.
import ./core/future { Future }
import ./core/message { are_distinct, count_one_more, root }
import ./core/receiver { shows }
import ./core/rules {
  can_reveal, content_of, drafts, every_hole_has_a_name, has_no_hole, is_among, no_hole_shows_all,
  only_used_answers_matter, page_view, shapes, shapes_lose_nothing, wants,
}
import ./core/sender {
  allows, has_answered, present, present_keeps_rules, stands_for, wants_the_unfilled,
}
import ./core/tree { Answer, Answers, failure, hole_names, names_are_real }
import ./treestream { HoleError, MessageError, Node, Place, Receiver, Sender, Tree }

pub type Step =
  | fill(name: Text, trees: List<Tree<Text>>)
  | fail_hole(name: Text, stand_in: List<Node<Text>>)
  | give_up(stand_in: List<Node<Text>>)
  | deliver
  | deliver_some(limit: Size)

pub type Limit = Size where it > 0

pub data Ending {
  view: List<Node<Text>>,
  unfilled: List<Text>,
  has_started: Bool,
  is_sent: Bool,
  is_received: Bool,
}

// Takes any steps in any order, and then delivers what's ready: by one plain flush, or else by
// flushing with a limit until none is returned.
pub fn send(take page: List<Tree<Text>>, steps: [Step], limit: Limit? = none) -> Ending
    fails HoleError | MessageError {
  spec made = progress(old page, steps)

  // The receiver accepts every message. So none refers to a place that it hasn't been given, or
  // that's already filled in.
  claim succeeds == are_distinct(hole_names(old page))

  // It shows just what the rules say of this page and these answers: no more, and no less.
  claim if succeeds {
    shapes(result.view) == page_view(drafts(old page, made.answers))
  }

  // No message is sent while the page has an uncovered hole, even one that would show nothing.
  claim if succeeds {
    result.has_started == can_reveal(drafts(old page, made.answers))
  }

  // The sender knows which holes are left.
  claim if succeeds {
    result.unfilled == made.names.filter(name => made.wants(name))
  }

  // Until something fails, every hole is waited for.
  claim if succeeds and never_fail(steps) {
    every name: Text { result.unfilled.has(name) == made.unanswered.has(name) }
  }

  // Both ends are complete once no hole is wanted, and no sooner.
  claim if succeeds {
    result.is_sent == made.is_finished() and result.is_received == made.is_finished()
  }

  claim if succeeds and result.is_received { has_no_hole(drafts(old page, made.answers)) }
  claim if succeeds and any step in steps { step is :give_up(_) } { result.is_sent }
  claim never panics except [count_one_more, "deep recursion"]
  claim terminates

  var sender = Sender.new(page), receiver = Receiver<Text>.new()
  for at, step in steps {
    // Both ends agree at every step, and not only at the last.
    invariant are_in_step(sender, receiver) and sends_outline_first(sender)
    invariant has_made(sender, progress(old page, steps[..at]))
    invariant if any done in steps[..at] { done is :give_up(_) } { wants_nothing(sender) }
    invariant if never_fail(steps[..at]) { sender.has_dropped_nothing() }

    take_step(edit sender, edit receiver, step, proof_only(progress(old page, steps[..at])))
  }

  match limit {
    none => _ = deliver(edit sender, edit receiver, none)
    some(most) => drain(edit sender, edit receiver, most)
  }

  proof wants_the_unfilled(sender, made.answers)
  proof if made.is_finished() { every_hole_has_a_name(old page, made.answers) }

  // The ends agree about every future that the sender allows, and the present is one of those.
  proof present_keeps_rules(sender, made.answers)
  prove shows(receiver, present(sender))
  Ending {
    view: receiver.view(),
    unfilled: sender.unfilled_holes(),
    has_started: sender.next_number > 0,
    is_sent: sender.is_complete(),
    is_received: receiver.is_complete(),
  }
}

// Whatever order the answers come in, the receiver ends with the same complete tree: the page,
// with each hole's fill or stand-in in its place, and each failed section's notice.
pub proof fn ends_with_the_complete_tree(
  page: List<Tree<Text>>,
  answers: Answers<Text>,
  steps: [Step],
) {
  require only_use(steps, answers)
  claim if send(page, steps) returns ending and ending.is_received {
    shapes(ending.view) == content_of(drafts(page, answers))
  }

  made = progress(page, steps)
  accepts_only_what_it_is_given(page, answers, steps)
  if has_no_hole(drafts(page, made.answers)) {
    no_hole_shows_all(drafts(page, made.answers))
    only_used_answers_matter(page, made.answers, answers)
  }
}

// The same, in words that take nothing from core/rules.stet.
pub proof fn any_two_orders_agree(
  page: List<Tree<Text>>,
  answers: Answers<Text>,
  a: [Step],
  b: [Step],
) {
  require only_use(a, answers) and only_use(b, answers)
  claim if send(page, a) returns one
      and send(page, b) returns other
      and one.is_received
      and other.is_received {
    one.view == other.view
  }

  // One run ends with the complete tree.
  ends_with_the_complete_tree(page, answers, a)

  // So does the other.
  ends_with_the_complete_tree(page, answers, b)
  if send(page, a) returns one and send(page, b) returns other {
    shapes_lose_nothing(one.view, other.view)
  }
}

// After giving up, and whatever follows, one delivery leaves both ends complete, with no fallback.
pub proof fn giving_up_ends_the_stream(page: List<Tree<Text>>, steps: [Step]) {
  spec tree = drafts(page, progress(page, steps).answers)

  require any step in steps { step is :give_up(_) }

  claim if send(page, steps) returns ending {
    ending.is_sent and ending.is_received and shapes(ending.view) == content_of(tree)
  }

  if has_no_hole(tree) { no_hole_shows_all(tree) }
}

// Flushing with any limits, until one above 0 returns none, ends just as one plain flush would.
pub proof fn limits_end_as_a_plain_flush(
  page: List<Tree<Text>>,
  steps: List<Step>,
  with_flushes: List<Step>,
  last: Limit,
) {
  require steps.is_prefix_of(with_flushes)
  require every step in with_flushes[steps.size..] { step is :deliver_some(_) }
  claim if send(page, steps) returns plain and send(page, with_flushes, last) returns limited {
    limited == plain
  }

  flushes_answer_nothing(page, steps, with_flushes)
  if send(page, steps) returns plain and send(page, with_flushes, last) returns limited {
    shapes_lose_nothing(plain.view, limited.view)
  }
}

proof fn flushes_answer_nothing(page: [Tree<Text>], steps: [Step], with_flushes: [Step]) {
  require steps.is_prefix_of(with_flushes)
  require every step in with_flushes[steps.size..] { step is :deliver_some(_) }
  claim identical(progress(page, with_flushes), progress(page, steps))

  if with_flushes.size > steps.size {
    flushes_answer_nothing(page, steps, with_flushes[..with_flushes.size - 1])
  }
}

// The steps may give these answers in any order, repeat them, leave out those that would be late,
// and deliver at any time.
pub spec fn only_use(steps: [Step], answers: Answers<Text>) -> Bool {
  every step in steps {
    match step {
      :fill(name, trees) => answers.get(name) == Answer { trees }
      :fail_hole(name, stand_in) => answers.get(name) == failure(stand_in)
      :give_up(_) => false
      :deliver | :deliver_some(_) => true
    }
  }
}

proof fn accepts_only_what_it_is_given(page: [Tree<Text>], answers: Answers<Text>, steps: [Step]) {
  require only_use(steps, answers)
  claim is_among(progress(page, steps).answers, answers)

  if steps.size > 0 {
    accepts_only_what_it_is_given(page, answers, steps[..steps.size - 1])
  }
}

fn take_step(
  edit sender: Sender<Text>,
  edit receiver: Receiver<Text>,
  step: Step,
  made: ProofOnly<Progress>,
) fails MessageError {
  proved require are_in_step(sender, receiver)
    and sends_outline_first(sender)
    and has_made(sender, made)
  claim succeeds and are_in_step(sender, receiver) and sends_outline_first(sender)
  claim has_made(sender, made.after(step))
  claim if never_fail([step]) and (old sender).has_dropped_nothing() {
    sender.has_dropped_nothing()
  }

  claim if step is :give_up(_) or wants_nothing(old sender) { wants_nothing(sender) }
  claim never panics except [count_one_more, "deep recursion"]

  proof wants_the_unfilled(sender, made.answers)
  match step {
    :fill(name, trees) => {
      sender.fill(name, trees) catch _ {}
      proof answers_alike(name, Answer { trees }, made, old sender, sender)
    }
    :fail_hole(name, stand_in) => {
      _ = sender.fail_hole(name, stand_in) catch _ {}
      proof answers_alike(name, failure(stand_in), made, old sender, sender)
    }
    :give_up(stand_in) => _ = sender.give_up(stand_in)
    :deliver => _ = deliver(edit sender, edit receiver, none)
    :deliver_some(limit) => _ = deliver(edit sender, edit receiver, limit)
  }
}

proof fn answers_alike(
  name: Text,
  answer: Answer<Text>,
  made: Progress,
  before: Sender<Text>,
  now: Sender<Text>,
) {
  require has_made(before, made) and now.page() == before.page()
  require if before.can_answer(name) and before.has_room_for(hole_names(answer.trees)) {
    has_answered(now, name, answer, before)
  } else {
    identical(now, before)
  }

  claim has_made(now, made.after_answer(name, answer))

  names_are_real(answer.trees)
  wants_the_unfilled(before, made.answers)
  prove every other in hole_names(answer.trees) { before.is_taken(other) == made.taken.has(other) }
}

// Returns whether there was a message.
fn deliver(edit sender: Sender<Text>, edit receiver: Receiver<Text>, limit: Size?) -> Bool
    fails MessageError {
  proved require are_in_step(sender, receiver)
  claim succeeds and are_in_step(sender, receiver)
  claim if succeeds and result { sender.due().size < (old sender).due().size }
  claim if succeeds and (limit is none or (limit != 0 and not result)) { is_drained(sender) }
  claim if sends_outline_first(old sender) { sends_outline_first(sender) }
  claim sender.has_answers_of(old sender)
  claim receiver.is_complete() == sender.is_complete()
  claim never panics except [count_one_more]

  message = sender.flush(limit) else return false
  receiver.apply(message)
  true
}

fn drain(edit sender: Sender<Text>, edit receiver: Receiver<Text>, limit: Limit)
    fails MessageError {
  proved require are_in_step(sender, receiver) and sends_outline_first(sender)
  claim succeeds and are_in_step(sender, receiver) and sends_outline_first(sender)
  claim sender.has_answers_of(old sender) and is_drained(sender)
  claim receiver.is_complete() == sender.is_complete()
  claim never panics except [count_one_more]
  claim terminates

  loop {
    decreases sender.due().size

    if not deliver(edit sender, edit receiver, limit) { return }
  }
}

// What the steps so far come to. This says what each call means, and knows nothing of the sender.
pub spec data Progress {
  page: List<Tree<Text>>,
  // The holes, oldest first, and their answers. Late answers and their holes are left out.
  names: List<Text>,
  answers: Answers<Text>,
  // Every name that has been used, and those that can still be filled or failed.
  taken: List<Text>,
  unanswered: List<Text>,
}

pub spec fn progress(page: [Tree<Text>], steps: [Step]) -> Progress {
  claim result.page == page

  names = hole_names(page)
  last = steps.last()
    else return Progress { page, names, answers: SpecMap(), taken: names, unanswered: names }
  progress(page, steps[..steps.size - 1]).after(last)
}

spec fn Progress.after(self, step: Step) -> Progress {
  match step {
    :fill(name, trees) => @after_answer(name, Answer { trees })
    :fail_hole(name, stand_in) => @after_answer(name, failure(stand_in))
    :give_up(stand_in) => Progress { ..self, answers: @giving_up(@names, failure(stand_in)) }
    :deliver | :deliver_some(_) => self
  }
}

// An answer is accepted if it's the hole's first, and its own holes have new names.
spec fn Progress.after_answer(self, name: Text, answer: Answer<Text>) -> Progress {
  inner = hole_names(answer.trees)
  if not @unanswered.has(name)
      or not are_distinct(inner)
      or any other in inner { @taken.has(other) } {
    return self
  }

  late = Progress {
    ..self,
    taken: @taken + inner,
    unanswered: @unanswered.filter(other => other != name) + inner,
  }

  if not @wants(name) { return late }
  Progress { ..late, names: @names + inner, answers: @answers.with_entry(name, answer) }
}

// The answers, once each of these holes that's wanted has had this one.
spec fn Progress.giving_up(self, names: [Text], answer: Answer<Text>) -> Answers<Text> {
  claim every name: Text {
    identical(
      result.get(name),
      if names.has(name) and @wants(name) { some(answer) } else { @answers.get(name) },
    )
  }

  last = names.last() else return @answers
  earlier = @giving_up(names[..names.size - 1], answer)

  // A proof's text has no limit on its size, but every real name does.
  if last.size <= Size.max_items() and @wants(last) {
    earlier.with_entry(last, answer)
  } else {
    earlier
  }
}

pub spec fn Progress.wants(self, name: Text) -> Bool { wants(drafts(@page, @answers), name) }

pub spec fn Progress.is_finished(self) -> Bool {
  every name: Text { not @wants(name) }
}

spec fn has_made(sender: Sender<Text>, made: Progress) -> Bool {
  sender.page() == made.page
    and sender.names() == made.names
    and stands_for(sender, made.answers)
    and every name: Text {
      sender.is_taken(name) == made.taken.has(name)
        and sender.can_answer(name) == made.unanswered.has(name)
    }
}

pub spec fn never_fail(steps: [Step]) -> Bool {
  every step in steps { step is :fill(_, _) | :deliver | :deliver_some(_) }
}

spec fn wants_nothing(sender: Sender<Text>) -> Bool {
  every name: Text { not sender.is_unfilled(name) }
}

spec fn is_drained(sender: Sender<Text>) -> Bool {
  sender.is_flushed() and sender.is_complete() == sender.unfilled_holes().is_empty()
}

spec fn sends_outline_first(sender: Sender<Text>) -> Bool {
  if sender.next_number == 0 {
    sender.awaits(root) and sender.place_count() == 1
  } else {
    not sender.awaits(root) and sender.place_count() >= 1
  }
}

// Both ends agree on which places have been given, which are awaited, and what's in the rest.
spec fn are_in_step(sender: Sender<Text>, receiver: Receiver<Text>) -> Bool {
  sender.next_number == receiver.next_number
    and sender.place_count() == receiver.place_count()
    and (every place in 0..sender.place_count() { sender.awaits(place) == receiver.awaits(place) })
    and every future: Future<Text> {
      if allows(sender, future) {
        every place: Place {
          if receiver.content(place) is some(pieces) {
            future.of_place(place) == future.of_pieces(pieces)
          }
        }
      }
    }
}
