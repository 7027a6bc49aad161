// Keeps a copy of a sender's tree, by applying its messages. It doesn't trust them.

import ./message { FillIn, Message, Piece, Place, root }
import ./tree { Node }

pub type Receiver<T: Owned> {
  // For each place that has been given, its content, or none until that arrives.
  contents: List<List<Piece<T>>?>,
  awaited_count: Size,
  // The number of the message that has to be applied next.
  pub readonly next_number: Size,
}

// Why a message was refused.
pub type MessageError =
  // It was repeated or overtaken, or an earlier one was lost.
  | out_of_sequence(expected: Size, found: Size)
  | unknown_place(Place)
  | already_filled(Place)
  // A placeholder doesn't have the next unused number.
  | misnumbered_place(Place)

pub MessageError is Shown {
  fn text(self) -> Text {
    match self {
      :out_of_sequence(expected, found) => "expected message {expected}, but got message {found}"
      :unknown_place(place) => "place {place} hasn't been given yet"
      :already_filled(place) => "place {place} is filled in twice"
      :misnumbered_place(place) => "new place {place} doesn't have the next unused number"
    }
  }
}

pub fn Receiver.new() -> Receiver<T> {
  Receiver { contents: [none], awaited_count: 1, next_number: 0 }
}

// Whether the whole tree has arrived, so that no temporary content is left.
pub fn Receiver.is_complete(self) -> Bool { @awaited_count == 0 }

// Applies all of a message, or else fails and changes nothing.
pub fn Receiver.apply(edit self, take message: Message<T>) fails MessageError {
  Message { number, fill_ins } = take message
  if number != @next_number { fail :out_of_sequence(expected: @next_number, found: number) }
  @check_targets(fill_ins)
  var place_count = @contents.size
  for fill_in in fill_ins { place_count = check_numbering(fill_in.content, place_count) }

  @awaited_count += place_count - @contents.size
  @contents.append(List.filled_by(place_count - @contents.size, _ => none))
  for fill_in in take fill_ins {
    @contents[fill_in.place] = take fill_in.content
    @awaited_count -= 1
  }

  @next_number += 1
}

// Fails unless each fill-in is for a different place that's still awaited.
fn Receiver.check_targets(self, fill_ins: [FillIn<T>]) fails MessageError {
  var targets = Set<Place>()
  for fill_in in fill_ins {
    place = fill_in.place
    if place >= @contents.size { fail :unknown_place(place) }
    if @contents[place] is not none or not targets.add(place) { fail :already_filled(place) }
  }
}

// Fails unless the placeholders count up from `first`. Returns the number after the last of them.
fn check_numbering<T: Owned>(pieces: [Piece<T>], first: Place) -> Place fails MessageError {
  var next = first
  for piece in pieces {
    match piece {
      :node(_, children) => next = check_numbering(children, next)
      :placeholder(place, _) => {
        if place != next { fail :misnumbered_place(place) }
        next += 1
      }
    }
  }

  next
}

// A step that's left to do in building a view.
type ViewStep<T: Owned> = show(read Piece<T>) | close(value: T, earlier_siblings: List<Node<T>>)

// Returns a copy of the tree as it should be shown now, with temporary content wherever a fill-in
// is still to come. It's empty until the outline has arrived.
pub fn Receiver.view<T: Owned + Copy>(self) -> List<Node<T>> {
  // This doesn't recurse, since every message can nest its content inside the last one's.
  var steps = List<ViewStep<T>>(), siblings = List<Node<T>>()
  if @contents[root] is some(outline) {
    for piece in reverse outline { steps.push(:show(piece)) }
  }

  while steps.pop() is some(step) {
    match take step {
      :show(:node(value, children)) => {
        steps.push(:close(value, replace(edit siblings, [])))
        for child in reverse children { steps.push(:show(child)) }
      }
      :show(:placeholder(place, fallback)) => match @contents[place] {
        some(content) => for piece in reverse content { steps.push(:show(piece)) }
        none => siblings.extend(fallback)
      }
      :close(value, earlier_siblings) => {
        children = replace(edit siblings, earlier_siblings)
        siblings.push(Node { value, children })
      }
    }
  }

  siblings
}
