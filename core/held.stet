// The form in which a sender keeps the content that it hasn't sent.

import ./schedule { GateId, HoleId }
import ./tree { Node }

// A tree whose holes and boundaries have been entered in the schedule.
pub type Held<T: Owned> =
  | node(value: T, children: List<Held<T>>)
  | hole(HoleId)
  | boundary(gate: GateId, fallback: List<Node<T>>, content: List<Held<T>>)
  | group(List<Held<T>>)

// What a hole was filled with.
pub data Fill<T: Owned> { hole: HoleId, content: List<Held<T>> }

// The claims about held trees are written in these terms.

// The holes that aren't inside any of this tree's boundaries.
pub spec fn Held.uncovered(self) -> [HoleId] {
  match self {
    :node(_, children) | :group(children) => children.flat_map(child => child.uncovered())
    :hole(hole) => [hole]
    :boundary(_, _, _) => []
  }
}

// Each boundary in this tree has a gate that its uncovered holes hold back.
pub spec fn is_gated<T: Owned>(held: Held<T>, hole_gates: [GateId]) -> Bool {
  match held {
    :node(_, children) | :group(children) => every child in children { is_gated(child, hole_gates) }
    :hole(_) => true
    :boundary(gate, _, content) => every item in content {
      is_gated(item, hole_gates) and item.holds_back(gate, hole_gates)
    }
  }
}

pub spec fn Held.holds_back(self, gate: GateId, hole_gates: [GateId]) -> Bool {
  every hole in @uncovered() { hole < hole_gates.size and hole_gates[hole] == gate }
}

pub spec fn are_behind<T: Owned>(content: [Held<T>], gate: GateId, hole_gates: [GateId]) -> Bool {
  every item in content {
    is_gated(item, hole_gates) and item.holds_back(gate, hole_gates)
  }
}

pub proof fn stays_gated<T: Owned>(held: Held<T>, before: [GateId], now: [GateId]) {
  about is_gated(held, before), is_gated(held, now)
  claim if is_gated(held, before) and before.is_prefix_of(now) { is_gated(held, now) }
}
