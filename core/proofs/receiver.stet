// The receiver's lemmas, and the terms that only its own claims use.

part of receiver

spec fn are_given<T: Owned>(pieces: [Piece<T>], place_count: Int) -> Bool {
  every place in placeholders(pieces) { place < place_count }
}

// A place's placeholders are for newer places, so no place is inside itself.
spec fn are_nested<T: Owned>(contents: [List<Piece<T>>?]) -> Bool {
  every place, content in contents {
    if content is some(pieces) {
      every inner in placeholders(pieces) { place < inner < contents.size }
    }
  }
}

// The places in a stack of pieces, from the top down.
spec fn placeholders_on<T: Owned>(stack: [Unchecked<T>]) -> [Place] {
  top = stack.last() else return []
  placeholders(top.pieces) + placeholders_on(stack[..stack.size - 1])
}

// How many steps it takes to check a stack of pieces, at most.
spec fn left_to_check<T: Owned>(stack: [Unchecked<T>]) -> Int {
  claim result >= 0

  stack.sum(item => 1 + 2 * item.pieces.sum(piece => piece.size()))
}

proof fn first_comes_first<T: Owned>(pieces: [Piece<T>]) {
  require pieces.size > 0
  claim placeholders(pieces) == placeholders([pieces[0]]) + placeholders(pieces[1..])
  claim pieces.sum(piece => piece.size())
    == pieces[0].size() + pieces[1..].sum(piece => piece.size())
}

// The view comes out right if these pieces are shown next, and then the steps are taken.
spec fn Receiver.can_finish(
  self,
  siblings: [Node<T>],
  pieces: [Piece<T>],
  steps: [ViewStep<T>],
) -> Bool {
  are_given(pieces, @place_count())
    and (every step in steps {
      if step is :show(piece) { are_given([piece], @place_count()) }
    })
    and every future: Future<T> {
      if shows(self, future) {
        identical(
          finish(shapes(siblings) + future.of_pieces(pieces), steps, future),
          future.of_place(root) else [],
        )
      }
    }
}

// What the view will be, once these steps have been taken, starting with the last.
spec fn finish<T: Owned>(
  siblings: [Shape<T>],
  steps: [ViewStep<T>],
  future: Future<T>,
) -> [Shape<T>] {
  step = steps.last() else return siblings
  next = match step {
    :show(piece) => siblings + future.of_piece(piece)
    :close(value, earlier) => shapes(earlier) + [Shape { value, children: siblings }]
  }

  finish(next, steps[..steps.size - 1], future)
}

// How many steps it takes to show these pieces, given how many each place's content takes.
spec fn cost_of<T: Owned>(pieces: [Piece<T>], costs: [Int]) -> Int {
  claim result >= 0

  pieces.sum(piece => piece_cost(piece, costs))
}

spec fn piece_cost<T: Owned>(piece: Piece<T>, costs: [Int]) -> Int {
  claim result > 0

  match piece {
    :node(_, children) => 2 + children.sum(child => piece_cost(child, costs))
    :placeholder(place, _) => 1 + max(costs.get(place) else 0, 0)
  }
}

spec fn work_left<T: Owned>(steps: [ViewStep<T>], costs: [Int]) -> Int {
  claim result >= 0

  steps.sum(step => if step is :show(piece) { piece_cost(piece, costs) } else { 1 })
}

// How many steps each place's content takes, worked out from the newest place back to `first`.
spec fn costs_from<T: Owned>(first: Int, contents: [List<Piece<T>>?]) -> [Int] {
  opaque

  require first >= 0 and are_nested(contents)
  claim result.size == contents.size
  claim every place in first..contents.size {
    if contents[place] is some(pieces) { result[place] == cost_of(pieces, result) }
  }

  decreases contents.size - first

  if first >= contents.size { return contents.map(_ => 0) }
  later = costs_from(first + 1, contents)
  costs = later.with_item_at(first, cost_of(contents[first] else [], later))
  prove every place in first..contents.size {
    if contents[place] is some(pieces) { cost_of(pieces, costs) == cost_of(pieces, later) }
  } by {
    if contents[place] is some(pieces) { only_placeholders_cost(pieces, costs, later) }
  }

  costs
}

proof fn only_placeholders_cost<T: Owned>(pieces: [Piece<T>], a: [Int], b: [Int]) {
  require every place in placeholders(pieces) { a.get(place) == b.get(place) }
  claim cost_of(pieces, a) == cost_of(pieces, b)

  prove every piece in pieces { piece_cost(piece, a) == piece_cost(piece, b) } by {
    if piece is :node(_, children) { only_placeholders_cost(children, a, b) }
  }
}
