// The form in which a sender keeps the content that it hasn't sent.

import ./future { show_just }
import ./message { Piece }
import ./schedule { GateId, HoleId, Schedule, Wiring }
import ./sections { Nesting, SectionId }
import ./tree { Node }

// A tree whose holes and boundaries have been entered in the schedule.
pub type Held<T: Owned> =
  | node(value: T, children: List<Held<T>>)
  | hole(HoleId)
  | boundary(gate: GateId, fallback: List<Node<T>>, content: List<Held<T>>)
  // The box keeps this case from making all the others larger.
  | section(notice: Box<Notice<T>>, fallback: List<Node<T>>, content: List<Held<T>>)
  | group(List<Held<T>>)

// What's sent when a section's gate opens, if it has failed.
pub data Notice<T: Owned> {
  section: SectionId,
  gate: GateId,
  pieces: List<Piece<T>>,
  nodes: ProofOnly<List<Node<T>>>,
}

// What a hole was filled with.
pub data Fill<T: Owned> { hole: HoleId, content: List<Held<T>> }

// The claims about held trees are written in these terms.

// The holes that aren't inside any of this tree's boundaries.
pub spec fn Held.outside_boundaries(self) -> [HoleId] {
  match self {
    :node(_, children) | :group(children) => children.flat_map(child => child.outside_boundaries())
    :hole(hole) => [hole]
    :boundary(_, _, _) | :section(_, _, _) => []
  }
}

// Each boundary in this tree has a gate that its uncovered holes hold back.
pub spec fn is_gated<T: Owned>(held: Held<T>, wiring: Wiring) -> Bool {
  match held {
    :node(_, children) | :group(children) => every child in children { is_gated(child, wiring) }
    :hole(_) => true
    :boundary(gate, _, content) => gate < wiring.gate_count
      and every item in content { is_gated(item, wiring) and item.holds_back(gate, wiring) }
    :section(notice, _, content) => {
      notice.gate < wiring.gate_count
        and wiring.nesting.gates.get(notice.section) == notice.gate
        and show_just(notice.pieces, notice.nodes)
        and are_in(content, notice.section, wiring.nesting)
        and every item in content {
          is_gated(item, wiring) and item.holds_back(notice.gate, wiring)
        }
    }
  }
}

pub spec fn Held.holds_back(self, gate: GateId, wiring: Wiring) -> Bool {
  every hole in @outside_boundaries() { wiring.hole_gates.get(hole) == gate }
}

pub spec fn are_behind<T: Owned>(content: [Held<T>], gate: GateId, wiring: Wiring) -> Bool {
  every item in content { is_gated(item, wiring) and item.holds_back(gate, wiring) }
}

// This is the nearest section around each of this tree's outermost holes and sections.
pub spec fn Held.is_in(self, section: SectionId?, nesting: Nesting) -> Bool {
  match self {
    :node(_, parts) | :group(parts) | :boundary(_, _, parts) => {
      every part in parts { part.is_in(section, nesting) }
    }
    :hole(hole) => nesting.holes.get(hole) == some(section)
    :section(notice, _, _) => nesting.sections.get(notice.section) == some(section)
  }
}

pub spec fn are_in<T: Owned>(content: [Held<T>], section: SectionId?, nesting: Nesting) -> Bool {
  every item in content { item.is_in(section, nesting) }
}

// How many times a hole appears in some trees, covered or not.
pub spec fn mentions<T: Owned>(content: [Held<T>], hole: HoleId) -> Int {
  content.sum(item => item.count(hole))
}

pub spec fn Held.count(self, hole: HoleId) -> Int {
  claim result >= 0

  match self {
    :node(_, parts) | :group(parts) | :boundary(_, _, parts) | :section(_, _, parts) =>
      parts.sum(part => part.count(hole))
    :hole(other) => if other == hole { 1 } else { 0 }
  }
}

pub spec fn size_of<T: Owned>(content: [Held<T>]) -> Int {
  claim result >= 0

  content.sum(item => item.size())
}

pub spec fn Held.size(self) -> Int {
  claim result > 0

  match self {
    :node(_, parts) | :group(parts) | :boundary(_, _, parts) | :section(_, _, parts) =>
      1 + parts.sum(part => part.size())
    :hole(_) => 1
  }
}

// These trees have each hole from `first` up to `end` once, and have no others.
pub spec fn has_holes<T: Owned>(content: [Held<T>], first: Int, end: Int) -> Bool {
  every hole: HoleId {
    mentions(content, hole) == if first <= hole < end { 1 } else { 0 }
  }
}

// This fill is the only one that has been entered since `before`, and the new holes are in it.
pub spec fn Fill.is_entered(self, schedule: Schedule, before: Schedule) -> Bool {
  schedule.wiring().extends(before.wiring())
    and schedule.has_places_of(before)
    and schedule.keeps_open(before)
    and before.filled().get(@hole) == false
    and (every hole, is_filled in schedule.filled() {
      is_filled == (hole == @hole or before.filled().get(hole) == true)
    })
    and has_holes(@content, before.hole_count(), schedule.hole_count())
    and are_behind(@content, schedule.hole_gates()[@hole], schedule.wiring())
    and are_in(@content, schedule.sections.nesting.around(:hole(@hole)), schedule.sections.nesting)
}

pub proof fn stays_in<T: Owned>(held: Held<T>, section: SectionId?, before: Nesting, now: Nesting) {
  about held.is_in(section, before), held.is_in(section, now)
  claim if held.is_in(section, before) and now.extends(before) { held.is_in(section, now) }
}

pub proof fn stays_gated<T: Owned>(held: Held<T>, before: Wiring, now: Wiring) {
  about is_gated(held, before), is_gated(held, now)
  claim if is_gated(held, before) and now.extends(before) { is_gated(held, now) }
}
