// Only proofs use this. Content is entered, sent and shown at different times, so a claim about one
// of those steps says what the content will look like at any later time.

import ./held { Held }
import ./message { FillIn, Piece, placeholders }
import ./rules { Shape, shapes }
import ./schedule { GateId, HoleId, Schedule }
import ./tree { Answers, Node }

// How things may stand, now or after some more answers. Each part of the package says which futures
// agree with what it holds.
pub spec data Future<T: Owned> {
  // The caller's fills and failures, up to then.
  answers: Answers<T>,
  // Whether each gate is open.
  opened: List<Bool>,
  // Whether each section has failed.
  failed: List<Bool>,
  // What each hole shows, once its gate is open.
  holes: List<List<Shape<T>>>,
  // What each place shows, or none if it hasn't been filled in.
  places: List<List<Shape<T>>?>,
}

pub spec fn Future.opens(self, gate: GateId) -> Bool { @opened.get(gate) == true }
pub spec fn Future.has_failed(self, section: Int) -> Bool { @failed.get(section) == true }
pub spec fn Future.of_hole(self, hole: HoleId) -> [Shape<T>] { @holes.get(hole) else [] }
pub spec fn Future.of_place(self, place: Int) -> [Shape<T>]? { @places.get(place) else none }

pub spec fn Future.of_pieces(self, pieces: [Piece<T>]) -> [Shape<T>] {
  pieces.flat_map(piece => @of_piece(piece))
}

pub spec fn Future.of_piece(self, piece: Piece<T>) -> [Shape<T>] {
  match piece {
    :node(value, children) => [Shape { value, children: @of_pieces(children) }]
    :placeholder(place, fallback) => @of_place(place) else shapes(fallback)
  }
}

pub spec fn Future.of_content(self, content: [Held<T>]) -> [Shape<T>] {
  content.flat_map(held => @of_held(held))
}

pub spec fn Future.of_held(self, held: Held<T>) -> [Shape<T>] {
  match held {
    :node(value, children) => [Shape { value, children: @of_content(children) }]
    :hole(hole) => @of_hole(hole)
    :boundary(gate, fallback, content) => {
      if @opens(gate) { @of_content(content) } else { shapes(fallback) }
    }
    :fallible(section, notice, content) => {
      if @has_failed(section) { shapes(notice.nodes) } else { @of_content(content) }
    }
    :group(children) => @of_content(children)
  }
}

// A gate never closes again.
pub spec fn Future.keeps_open(self, opened: [Bool]) -> Bool {
  every gate, is_open in opened { not is_open or @opens(gate) }
}

// Once a section's gate is open, it's too late for it to fail.
pub spec fn Future.keeps_outcomes(self, schedule: Schedule) -> Bool {
  every section, gate in schedule.sections.nesting.gates {
    if schedule.opened().get(gate) == true {
      @has_failed(section) == (schedule.sections.failed().get(section) == true)
    }
  }
}

// These pieces show these nodes, whatever happens.
pub spec fn show_just<T: Owned>(pieces: [Piece<T>], nodes: [Node<T>]) -> Bool {
  placeholders(pieces).size == 0
    and every future: Future<T> { identical(future.of_pieces(pieces), shapes(nodes)) }
}

pub spec fn Future.shows_fill(
  self,
  hole: HoleId,
  content: [Held<T>],
  hole_gates: [GateId],
) -> Bool {
  if hole_gates.get(hole) is some(gate) and @opens(gate) {
    identical(@of_hole(hole), @of_content(content))
  } else {
    true
  }
}

pub spec fn Future.fills_in(self, fill_in: FillIn<T>) -> Bool {
  identical(@of_place(fill_in.place), some(@of_pieces(fill_in.content)))
}
