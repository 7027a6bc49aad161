// The layout's lemmas, and the terms that only its own claims use.

part of layout

// The gate that the trees at this spot hold back.
spec fn Spot.gate(self) -> GateId {
  match self {
    :inside(gate) | :in_order(gate) | :together(gate) => gate
  }
}

// The gate that the hole itself holds back. In an ordered group, it's added just before the end of
// the fill's chain.
spec fn Hole.gate(self) -> Int {
  if @position.spot is :in_order(end) { end - 1 } else { @position.spot.gate() }
}

spec fn Hole.is_entered(self, hole_gates: [GateId]) -> Bool {
  @id < hole_gates.size and hole_gates[@id] == @gate()
}

// Each hole is in the schedule. One in an ordered group has a chain to itself, which is empty until
// the hole is filled.
spec fn Layout.is_wired(self, hole_gates: [GateId], links: [GateId?]) -> Bool {
  @holes.size + 1 == hole_gates.size
    and (every _, hole in @holes {
      hole.is_entered(hole_gates)
        and hole.position.spot.gate() < links.size
        and (hole.position.outer else root_gate) < links.size
    })
    and every name, hole in @holes {
      if hole.position.spot is :in_order(end) and not @answers.has(name) {
        links[end] is some(after) and after == hole.gate() and every other, rival in @holes {
          other == name or rival.position.spot != hole.position.spot
        }
      }
    }
}

spec fn Layout.has_outer_gates(self, outer_gates: [GateId?]) -> Bool {
  every _, hole in @holes {
    hole.id < outer_gates.size and outer_gates[hole.id] == hole.position.outer
  }
}

// The root hole is filled, and so are just those that have a fill.
spec fn Layout.has_filled(self, filled: [Bool]) -> Bool {
  filled.get(root_hole) == true
    and every name, hole in @holes { filled.get(hole.id) == @answers.has(name) }
}

// Trees can still be added at this spot.
spec fn Layout.is_free(self, spot: Spot, schedule: Schedule) -> Bool {
  @is_wired(schedule.hole_gates(), schedule.links())
    and @has_outer_gates(schedule.outer_gates())
    and schedule.is_closed(spot.gate())
    and if spot is :in_order(end) {
      schedule.can_insert_before(end)
        and every name, hole in @holes { @answers.has(name) or hole.position.spot != spot }
    }
}

spec fn Layout.can_hold(self, names: [Text], position: Position, schedule: Schedule) -> Bool {
  @is_free(position.spot, schedule)
    and are_distinct(@names() + names)
    and if position.outer is some(gate) { schedule.is_closed(gate) }
}

// These are the holes that have been added since `before`, and none has been filled.
spec fn Layout.has_added(self, names: [Text], before: Layout<T>) -> Bool {
  @names() == before.names() + names
    and @has_holes_of(before)
    and identical(@answers, before.answers)
    and identical(@page, before.page)
}

spec fn Layout.has_holes_of(self, before: Layout<T>) -> Bool { @plan().extends(before.plan()) }

// Only unfilled holes and closed gates have been added since `before`, at this spot.
spec fn has_grown(schedule: Schedule, spot: Spot, before: Schedule) -> Bool {
  before.hole_gates().is_prefix_of(schedule.hole_gates())
    and adds_false(schedule.filled(), before.filled())
    and adds_false(schedule.opened(), before.opened())
    and schedule.has_places_of(before)
    and keeps_links(schedule.links(), spot, before.links())
}

// Only the end of this spot's chain comes after another gate than it did.
spec fn keeps_links(links: [GateId?], spot: Spot, before: [GateId?]) -> Bool {
  before.size <= links.size and every gate, link in before {
    (spot is :in_order(end) and end == gate) or links[gate] == link
  }
}

spec fn adds_false(now: [Bool], before: [Bool]) -> Bool {
  before.is_prefix_of(now) and every i in before.size..now.size { not now[i] }
}

spec fn fits<T: Owned>(held: Held<T>, spot: Spot, wiring: Wiring) -> Bool {
  is_gated(held, wiring)
    and if spot is :inside(gate) {
      held.holds_back(gate, wiring)
    } else {
      held.outside_boundaries().size == 0
    }
}

proof fn every_id_has_a_name<T: Owned>(layout: Layout<T>) {
  claim every id in 1..=layout.holes.size { layout.holes.entry_list()[id - 1].value.id == id }
}

// If these are the ids of the names that have no fill, in order, then they pick out just those.
proof fn names_the_unfilled<T: Owned>(names: [Text], answers: Answers<T>, ids: [HoleId]) {
  require every id in ids { 1 <= id <= names.size }
  require every i, name in names { ids.any(id => id == i + 1) == not answers.has(name) }
  require every j in 0..ids.size {
    every i in 0..j { ids[i] < ids[j] }
  }

  claim ids.map(id => names.get(id - 1) else "") == names.filter(name => not answers.has(name))
  decreases names.size

  if names.size > 0 {
    earlier = if ids.last() is some(id) and id == names.size { ids[..ids.size - 1] } else { ids }
    names_the_unfilled(names[..names.size - 1], answers, earlier)
  }
}
