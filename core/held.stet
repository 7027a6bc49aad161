// The form in which a sender keeps the content that it hasn't sent.

import ./future { show_just }
import ./message { Piece, pieces_of }
import ./schedule { GateId, HoleId, Schedule, Wiring }
import ./sections { Member, Nesting, SectionId }
import ./tree { Node }

// A tree whose holes and boundaries have been entered in the schedule.
pub type Held<T: Owned> =
  | node(value: T, children: List<Held<T>>)
  | hole(HoleId)
  | boundary(gate: GateId, fallback: List<Node<T>>, content: List<Held<T>>)
  // A section is a boundary around one of these, so this is reached only once its gate is open.
  | fallible(section: SectionId, notice: Notice<T>, content: List<Held<T>>)
  | group(List<Held<T>>)

// What's sent in place of a section's content, if it has failed.
pub data Notice<T: Owned> { pieces: List<Piece<T>>, nodes: ProofOnly<List<Node<T>>> }

internal fn Notice.of(take nodes: List<Node<T>>) -> Notice<T> {
  Notice { nodes: proof_only(nodes), pieces: pieces_of(nodes) }
}

// What a hole was filled with.
pub data Fill<T: Owned> { hole: HoleId, content: List<Held<T>> }

// The claims about held trees are written in these terms.

// The holes and sections that aren't inside any of this tree's boundaries.
pub spec fn Held.outside_boundaries(self) -> [Member] {
  match self {
    :node(_, parts) | :group(parts) => parts.flat_map(part => part.outside_boundaries())
    :hole(hole) => [Member.hole(hole)]
    :boundary(_, _, _) => []
    :fallible(section, _, parts) =>
      [Member.section(section)] + parts.flat_map(part => part.outside_boundaries())
  }
}

// Each boundary in this tree has the same gate as the holes and sections that are directly in it.
// Each section has its own notice, and its own members.
pub spec fn is_gated<T: Owned>(held: Held<T>, wiring: Wiring) -> Bool {
  match held {
    :node(_, children) | :group(children) => every child in children { is_gated(child, wiring) }
    :hole(_) => true
    :boundary(gate, _, content) => gate < wiring.gate_count
      and every item in content { is_gated(item, wiring) and item.holds_back(gate, wiring) }
    :fallible(section, notice, content) => {
      show_just(notice.pieces, notice.nodes)
        and are_in(content, section, wiring.nesting)
        and every item in content { is_gated(item, wiring) }
    }
  }
}

pub spec fn Held.holds_back(self, gate: GateId, wiring: Wiring) -> Bool {
  every member in @outside_boundaries() { wiring.gate_of(member) == gate }
}

pub spec fn are_behind<T: Owned>(content: [Held<T>], gate: GateId, wiring: Wiring) -> Bool {
  every item in content { is_gated(item, wiring) and item.holds_back(gate, wiring) }
}

// This is the nearest section around each of this tree's outermost holes and sections.
pub spec fn Held.is_in(self, section: SectionId?, nesting: Nesting) -> Bool {
  match self {
    :node(_, parts) | :group(parts) | :boundary(_, _, parts) => {
      every part in parts { part.is_in(section, nesting) }
    }
    :hole(hole) => nesting.holes.get(hole) == some(section)
    :fallible(own, _, _) => nesting.sections.get(own) == some(section)
  }
}

pub spec fn are_in<T: Owned>(content: [Held<T>], section: SectionId?, nesting: Nesting) -> Bool {
  every item in content { item.is_in(section, nesting) }
}

// How many times a hole appears in some trees, covered or not.
pub spec fn mentions<T: Owned>(content: [Held<T>], hole: HoleId) -> Int {
  content.sum(item => item.count(hole))
}

pub spec fn Held.count(self, hole: HoleId) -> Int {
  claim result >= 0

  match self {
    :node(_, parts) | :group(parts) | :boundary(_, _, parts) | :fallible(_, _, parts) =>
      parts.sum(part => part.count(hole))
    :hole(other) => if other == hole { 1 } else { 0 }
  }
}

pub spec fn size_of<T: Owned>(content: [Held<T>]) -> Int {
  claim result >= 0

  content.sum(item => item.size())
}

pub spec fn Held.size(self) -> Int {
  claim result > 0

  match self {
    :node(_, parts) | :group(parts) | :boundary(_, _, parts) | :fallible(_, _, parts) =>
      1 + parts.sum(part => part.size())
    :hole(_) => 1
  }
}

// These trees have each hole from `first` up to `end` once, and have no others.
pub spec fn has_holes<T: Owned>(content: [Held<T>], first: Int, end: Int) -> Bool {
  every hole: HoleId {
    mentions(content, hole) == if first <= hole < end { 1 } else { 0 }
  }
}

// This fill is the only one that has been entered since `before`, and the new holes are in it.
pub spec fn Fill.is_entered(self, schedule: Schedule, before: Schedule) -> Bool {
  schedule.wiring().extends(before.wiring())
    and schedule.has_places_of(before)
    and schedule.keeps_open(before)
    and before.filled().get(@hole) == false
    and (every hole, is_filled in schedule.filled() {
      is_filled == (hole == @hole or before.filled().get(hole) == true)
    })
    and has_holes(@content, before.hole_count(), schedule.hole_count())
    and are_behind(@content, schedule.hole_gates()[@hole], schedule.wiring())
    and are_in(@content, schedule.sections.nesting.around(:hole(@hole)), schedule.sections.nesting)
}

pub proof fn stays_in<T: Owned>(held: Held<T>, section: SectionId?, before: Nesting, now: Nesting) {
  about held.is_in(section, before), held.is_in(section, now)
  claim if held.is_in(section, before) and now.extends(before) { held.is_in(section, now) }
}

pub proof fn still_holds_back<T: Owned>(held: Held<T>, gate: GateId, before: Wiring, now: Wiring) {
  about held.holds_back(gate, before), held.holds_back(gate, now)
  claim if held.holds_back(gate, before) and now.extends(before) { held.holds_back(gate, now) }
}

pub proof fn stays_gated<T: Owned>(held: Held<T>, before: Wiring, now: Wiring) {
  about is_gated(held, before), is_gated(held, now)
  claim if is_gated(held, before) and now.extends(before) { is_gated(held, now) }
}
