// The terms that only the receiver's own claims use.

part of receiver

spec fn are_given<T: Owned>(pieces: [Piece<T>], place_count: Int) -> Bool {
  every place in placeholders(pieces) { place < place_count }
}

// The view comes out right if these pieces are shown next, and then the steps are taken.
spec fn Receiver.can_finish(
  self,
  siblings: [Node<T>],
  pieces: [Piece<T>],
  steps: [ViewStep<T>],
) -> Bool {
  are_given(pieces, @place_count())
    and (every step in steps {
      if step is :show(piece) { are_given([piece], @place_count()) }
    })
    and every future: Future<T> {
      if shows(self, future) {
        identical(
          finish(shapes(siblings) + future.of_pieces(pieces), steps, future),
          future.of_place(root) else [],
        )
      }
    }
}

// What the view will be, once these steps have been taken, starting with the last.
spec fn finish<T: Owned>(
  siblings: [Shape<T>],
  steps: [ViewStep<T>],
  future: Future<T>,
) -> [Shape<T>] {
  step = steps.last() else return siblings
  next = match step {
    :show(piece) => siblings + future.of_piece(piece)
    :close(value, earlier) => shapes(earlier) + [Shape { value, children: siblings }]
  }

  finish(next, steps[..steps.size - 1], future)
}
