// The sender's lemmas, and the terms that only its own claims use.

part of sender

// These are the places that have been numbered since `before`, and nothing else has been sent.
spec fn Sender.has_given(self, places: [Place], before: Sender<T>) -> Bool {
  @next_number == before.next_number
    and counts_up(places, before.place_count())
    and @place_count() == before.place_count() + places.size
    and every place in 0..@place_count() {
      @awaits(place) == (place >= before.place_count() or before.awaits(place))
    }
}

// These are the holes that have been added since `before`, and nothing has been sent.
spec fn Sender.has_added(self, names: [Text], before: Sender<T>) -> Bool {
  @holes.keys() == before.holes.keys() + names
    and before.schedule.hole_gates().is_prefix_of(@schedule.hole_gates())
    and @is_started() == before.is_started()
    and @has_sent_as_much_as(before)
}

// The holes that aren't inside any of this tree's boundaries.
spec fn Held.uncovered(self) -> [HoleId] {
  match self {
    :node(_, children) | :group(children) => children.flat_map(child => child.uncovered())
    :hole(hole) => [hole]
    :boundary(_, _, _) => []
  }
}

// Each boundary in this tree has a gate that its uncovered holes hold back.
spec fn is_gated<T: Owned>(held: Held<T>, hole_gates: [GateId]) -> Bool {
  match held {
    :node(_, children) | :group(children) => every child in children { is_gated(child, hole_gates) }
    :hole(_) => true
    :boundary(gate, _, content) => every item in content {
      is_gated(item, hole_gates) and item.holds_back(gate, hole_gates)
    }
  }
}

spec fn Held.holds_back(self, gate: GateId, hole_gates: [GateId]) -> Bool {
  every hole in @uncovered() { hole < hole_gates.size and hole_gates[hole] == gate }
}

spec fn are_behind<T: Owned>(content: [Held<T>], gate: GateId, hole_gates: [GateId]) -> Bool {
  every item in content {
    is_gated(item, hole_gates) and item.holds_back(gate, hole_gates)
  }
}

spec fn Held.fits(self, spot: Spot, hole_gates: [GateId]) -> Bool {
  is_gated(self, hole_gates)
    and if spot is :inside(gate) { @holds_back(gate, hole_gates) } else { @uncovered().size == 0 }
}

spec fn Held.is_ready(self, schedule: Schedule) -> Bool {
  is_gated(self, schedule.hole_gates()) and every hole in @uncovered() {
    hole < schedule.hole_gates().size and schedule.is_open(schedule.hole_gates()[hole])
  }
}

spec fn Hole.is_entered(self, hole_gates: [GateId]) -> Bool {
  @id < hole_gates.size and if @spot is :inside(gate) { hole_gates[@id] == gate }
}

proof fn stays_gated<T: Owned>(held: Held<T>, before: [GateId], now: [GateId]) {
  about is_gated(held, before), is_gated(held, now)
  claim if is_gated(held, before) and before.is_prefix_of(now) { is_gated(held, now) }
}

proof fn parts_are_ready<T: Owned>(held: Held<T>, schedule: Schedule) {
  require held.is_ready(schedule)
  claim match held {
    :node(_, parts) | :group(parts) => every part in parts { part.is_ready(schedule) }
    :boundary(gate, _, parts) => every part in parts {
      if gate < schedule.gate_count() and schedule.is_open(gate) { part.is_ready(schedule) }
    }
    :hole(_) => true
  }
}

proof fn names_cover_holes<T: Owned>(sender: Sender<T>) {
  claim if sender.is_started() and sender.unfilled_holes().is_empty() {
    sender.schedule.is_all_filled()
  }

  prove every id in 1..sender.schedule.hole_gates().size {
    sender.holes.entry_list()[id - 1].value.id == id
  }
}
