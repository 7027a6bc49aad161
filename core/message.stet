// What a sender tells a receiver.

import json { Json }
import ./future { show_just }
import ./tree { Node }
import ./wire { WrittenFillIn, from_written, to_written }

// Numbers a spot in the receiver's tree. Places are numbered in the order that their placeholders
// are sent, so a number can't be given twice, and a place can't end up inside itself.
pub type Place = Size

// The place of the whole tree, which a receiver has from the start. Its fill-in is the outline.
pub const root: Place = 0

// A part of the tree that can be shown now. It has no holes.
pub type Piece<T: Owned> =
  | node(value: T, children: List<Piece<T>>)
  // Gives the receiver a new place, which shows `fallback` until a later message fills it in.
  | placeholder(place: Place, fallback: List<Node<T>>)

internal fn pieces_of<T: Owned>(take nodes: List<Node<T>>) -> List<Piece<T>> {
  claim show_just(result, old nodes)
  claim never panics except ["deep recursion"]
  claim terminates

  var pieces = List<Piece<T>>()
  for at, node in take nodes {
    invariant show_just(pieces, (old nodes)[..at])

    Node { value, children } = take node

    // allow(deep-input): it goes only as deep as the tree that the caller built.
    pieces.push(:node(value, pieces_of(children)))
  }

  pieces
}

// Replaces a placeholder with any number of pieces.
pub data FillIn<T: Owned> { place: Place, content: List<Piece<T>> }

pub FillIn<T: Owned + Copy> is StandIn {
  fn stand_in(self) -> WrittenFillIn<T> { to_written(self) }

  rejection = "has a node with fewer children than it counts"

  fn from_stand_in(take written: WrittenFillIn<T>) -> FillIn<T>? { from_written(written) }
}

// Fill-ins that are to be shown all at once. Messages are numbered from 0, which has the outline.
pub data Message<T: Owned> { number: Size, fill_ins: List<FillIn<T>> }

pub Message<T: Json + Owned + Copy> is Json

// Numbers a message or a place. This overflows at 2^56, which the claims about panics allow.
pub fn count_one_more(edit count: Size) { count += 1 }

// The claims of the sender and the receiver describe a message in these terms.

// The places that a message fills in.
pub spec fn targets<T: Owned>(fill_ins: [FillIn<T>]) -> [Place] {
  fill_ins.map(fill_in => fill_in.place)
}

// The places that a message gives to the receiver, from left to right.
pub spec fn new_places<T: Owned>(fill_ins: [FillIn<T>]) -> [Place] {
  fill_ins.flat_map(fill_in => placeholders(fill_in.content))
}

pub spec fn placeholders<T: Owned>(pieces: [Piece<T>]) -> [Place] {
  pieces.flat_map(piece => match piece {
    :node(_, children) => placeholders(children)
    :placeholder(place, _) => [place]
  })
}

internal spec fn Piece.size(self) -> Int {
  claim result > 0

  match self {
    :node(_, children) => 1 + children.sum(child => child.size())
    :placeholder(_, _) => 1
  }
}

pub spec fn counts_up(places: [Place], first: Int) -> Bool {
  every i, place in places { place == first + i }
}

pub spec fn are_distinct<Item: Exact + Equal>(items: [Item]) -> Bool {
  every j in 0..items.size {
    every i in 0..j { items[i] != items[j] }
  }
}
