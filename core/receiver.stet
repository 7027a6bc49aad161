// Keeps a copy of a sender's tree, by applying its messages. It doesn't trust them.

part proofs/receiver

import ./future { Future }
import ./message {
  FillIn, Message, Piece, Place, are_distinct, count_one_more, counts_up, new_places, placeholders,
  root, targets,
}
import ./rules { Shape, shapes }
import ./tree { Node }

pub type Receiver<T: Owned> {
  // For each place that has been given, its content, or none until that arrives.
  contents: List<List<Piece<T>>?>,
  awaited_count: Size,
  // The number of the message that has to be applied next.
  pub readonly next_number: Size,
}
  claim @awaited_count == @contents.count(content => content is none)
  claim @contents.size > root
  claim are_nested(@contents)

// Why a message was refused.
pub type MessageError =
  // It was repeated or overtaken, or an earlier one was lost.
  | out_of_sequence(expected: Size, found: Size)
  | unknown_place(Place)
  | already_filled(Place)
  // A placeholder doesn't have the next unused number.
  | misnumbered_place(Place)

pub MessageError is Shown {
  fn text(self) -> Text {
    match self {
      :out_of_sequence(expected, found) => "expected message {expected}, but got message {found}"
      :unknown_place(place) => "place {place} hasn't been given yet"
      :already_filled(place) => "place {place} is filled in twice"
      :misnumbered_place(place) => "new place {place} doesn't have the next unused number"
    }
  }
}

pub fn Receiver.new() -> Receiver<T> {
  claim result.next_number == 0 and result.place_count() == 1 and result.awaits(root)

  Receiver { contents: [none], awaited_count: 1, next_number: 0 }
}

// Whether the whole tree has arrived, so that no fallback is left.
pub fn Receiver.is_complete(self) -> Bool {
  claim result == every place in 0..@place_count() { not @awaits(place) }

  @awaited_count == 0
}

// Applies all of a message, or else fails and changes nothing.
pub fn Receiver.apply(edit self, take message: Message<T>) fails MessageError {
  claim succeeds == (old self).accepts(old message)
  claim if fails { identical(self, old self) }
  claim if succeeds {
    @next_number == old @next_number + 1
      and @place_count() == (old self).place_count() + new_places((old message).fill_ins).size
      and every place in 0..@place_count() {
        @awaits(place)
          == (place >= (old self).place_count()
            or ((old self).awaits(place) and not targets((old message).fill_ins).has(place)))
      }
  }

  claim never panics except [count_one_more]
  claim terminates

  // Each fill-in's content is kept for its place, and no other place's content changes.
  claim if succeeds {
    (every fill_in in (old message).fill_ins {
      identical(@content(fill_in.place), some(fill_in.content))
    })
      and every place: Place {
        targets((old message).fill_ins).has(place)
          or identical(@content(place), (old self).content(place))
      }
  }

  Message { number, fill_ins } = take message
  if number != @next_number { fail :out_of_sequence(expected: @next_number, found: number) }
  @check_targets(fill_ins)
  var place_count = @contents.size
  for at, fill_in in fill_ins {
    invariant place_count == @contents.size + new_places(fill_ins[..at]).size
    invariant counts_up(new_places(fill_ins[..at]), @contents.size)

    prove new_places(fill_ins)
      == new_places(fill_ins[..at]) + placeholders(fill_in.content) + new_places(fill_ins[at + 1..])
    place_count = check_numbering(fill_in.content, place_count)
  }

  @awaited_count += place_count - @contents.size
  @contents.append(List.filled_by(place_count - @contents.size, _ => none))
  spec before = @contents
  spec filled = targets(fill_ins)
  spec all = fill_ins
  for at, fill_in in take fill_ins {
    invariant every place in 0..before.size {
      (@contents[place] is none) == (before[place] is none and not filled[..at].has(place))
    }

    invariant every i in 0..at { identical(@contents[filled[i]], some(all[i].content)) }
    invariant every place in 0..before.size {
      filled[..at].has(place) or identical(@contents[place], before[place])
    }

    invariant are_nested(@contents)

    prove every place in placeholders(fill_in.content) { new_places(all).has(place) }
    prove fill_in.place == filled[at] and not filled[..at].has(filled[at])
    @contents[fill_in.place] = take fill_in.content
    @awaited_count -= 1
  }

  count_one_more(edit @next_number)
}

// Fails unless each fill-in is for a different place that's still awaited.
fn Receiver.check_targets(self, fill_ins: [FillIn<T>]) fails MessageError {
  claim succeeds
    == (are_distinct(targets(fill_ins)) and every place in targets(fill_ins) { @awaits(place) })

  var seen = Set<Place>()
  for fill_in in fill_ins {
    place = fill_in.place
    if place >= @contents.size { fail :unknown_place(place) }
    if @contents[place] is not none or not seen.add(place) { fail :already_filled(place) }
  }
}

// Siblings whose placeholders are still to be checked.
type Unchecked<T: Owned> { pieces: [Piece<T>] }

// Fails unless the placeholders count up from `first`. Returns the number after the last of them.
fn check_numbering<T: Owned>(pieces: [Piece<T>], first: Place) -> Place fails MessageError {
  claim succeeds == counts_up(placeholders(pieces), first)
  claim if succeeds { result == first + placeholders(pieces).size }
  claim never panics except [count_one_more]

  // This doesn't recurse, since a message can be of any depth.
  var next = first, stack: List<Unchecked<T>> = [Unchecked { pieces }]
  spec var seen: [Place] = []
  while stack.pop() is some(top) {
    decreases left_to_check(stack)
    invariant placeholders(pieces) == seen + placeholders_on(stack)
    invariant next == first + seen.size and counts_up(seen, first)

    piece = top.pieces.first() else continue
    proof first_comes_first(top.pieces)
    stack.push(Unchecked { pieces: top.pieces[1..] })
    match piece {
      :node(_, children) => stack.push(Unchecked { pieces: children })
      :placeholder(place, _) => {
        prove placeholders(pieces).get(seen.size) == place
        if place != next { fail :misnumbered_place(place) }
        spec seen += [place]
        count_one_more(edit next)
      }
    }
  }

  next
}

// A step that's left to do in building a view.
type ViewStep<T: Owned> = show(read Piece<T>) | close(value: T, earlier_siblings: List<Node<T>>)

// Returns a copy of the tree as it should be shown now, with a fallback wherever a fill-in
// is still to come. It's empty until the outline has arrived.
pub fn Receiver.view<T: Owned + Copy>(self) -> List<Node<T>> {
  claim every future: Future<T> {
    if shows(self, future) { identical(shapes(result), future.of_place(root) else []) }
  }

  claim never panics
  claim terminates

  spec costs = costs_from(0, @contents)

  // This doesn't recurse, since every message can nest its content inside the last one's.
  var steps = List<ViewStep<T>>(), siblings = List<Node<T>>()
  if @contents[root] is some(outline) {
    for at, piece in reverse outline {
      invariant @can_finish(siblings, outline[..at], steps)

      steps.push(:show(piece))
    }
  }

  while steps.pop() is some(step) {
    decreases work_left(steps, costs)
    invariant @can_finish(siblings, [], steps)

    spec left = work_left(steps, costs)
    match take step {
      :show(:node(value, children)) => {
        steps.push(:close(value, replace(edit siblings, [])))
        for at, child in reverse children {
          invariant @can_finish(siblings, children[..at], steps)
          invariant work_left(steps, costs) == left + 1 + cost_of(children[at..], costs)

          steps.push(:show(child))
        }
      }
      :show(:placeholder(place, fallback)) => match @contents[place] {
        some(content) => for at, piece in reverse content {
          invariant @can_finish(siblings, content[..at], steps)
          invariant work_left(steps, costs) == left + cost_of(content[at..], costs)

          steps.push(:show(piece))
        }
        none => siblings.extend(fallback)
      }
      :close(value, earlier_siblings) => {
        children = replace(edit siblings, earlier_siblings)
        siblings.push(Node { value, children })
      }
    }
  }

  siblings
}

// The claims above are written in these terms.

// The receiver has been given every place below this number.
pub spec fn Receiver.place_count(self) -> Int { @contents.size }

// The place has been given, and hasn't been filled in.
pub spec fn Receiver.awaits(self, place: Int) -> Bool {
  0 <= place < @contents.size and @contents[place] is none
}

pub spec fn Receiver.accepts(self, message: Message<T>) -> Bool {
  message.number == @next_number
    and are_distinct(targets(message.fill_ins))
    and counts_up(new_places(message.fill_ins), @place_count())
    and every place in targets(message.fill_ins) { @awaits(place) }
}

// What a place has been filled in with, if anything.
pub spec fn Receiver.content(self, place: Place) -> List<Piece<T>>? {
  @contents.get(place) else none
}

// In this future, the places are filled in just as the receiver's are now.
pub spec fn shows<T: Owned>(receiver: Receiver<T>, future: Future<T>) -> Bool {
  every place, content in receiver.contents {
    match content {
      some(pieces) => identical(future.of_place(place), some(future.of_pieces(pieces)))
      none => future.of_place(place) is none
    }
  }
}
