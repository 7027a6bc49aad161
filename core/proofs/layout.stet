// The layout's lemmas, and the terms that only its own claims use.

part of layout

spec fn Layout.has_holes(self, hole_gates: [GateId]) -> Bool {
  @holes.size + 1 == hole_gates.size and every _, hole in @holes { hole.is_entered(hole_gates) }
}

spec fn Hole.is_entered(self, hole_gates: [GateId]) -> Bool {
  @id < hole_gates.size and if @spot is :inside(gate) { hole_gates[@id] == gate }
}

// Only holes and gates have been added since `before`.
spec fn has_grown(schedule: Schedule, before: Schedule) -> Bool {
  before.hole_gates().size > 0
    and before.hole_gates().is_prefix_of(schedule.hole_gates())
    and schedule.is_filled(root_hole) == before.is_filled(root_hole)
    and schedule.has_places_of(before)
}

spec fn fits<T: Owned>(held: Held<T>, spot: Spot, hole_gates: [GateId]) -> Bool {
  is_gated(held, hole_gates)
    and if spot is :inside(gate) {
      held.holds_back(gate, hole_gates)
    } else {
      held.uncovered().size == 0
    }
}
