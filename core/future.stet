// Only proofs use this. Content is entered, sent and shown at different times, so a claim about one
// of those steps says what the content will look like at any later time.

import ./message { Piece, Place }
import ./rules { Shape, shapes }

// How things may stand, now or after some more fills. Each part of the package says which futures
// agree with what it holds.
pub spec data Future<T: Owned> {
  // What each place shows, or none if it hasn't been filled in.
  places: List<List<Shape<T>>?>,
}

pub spec fn Future.of_place(self, place: Place) -> [Shape<T>]? { @places.get(place) else none }

pub spec fn Future.of_pieces(self, pieces: [Piece<T>]) -> [Shape<T>] {
  pieces.flat_map(piece => @of_piece(piece))
}

pub spec fn Future.of_piece(self, piece: Piece<T>) -> [Shape<T>] {
  match piece {
    :node(value, children) => [Shape { value, children: @of_pieces(children) }]
    :placeholder(place, fallback) => @of_place(place) else shapes(fallback)
  }
}
