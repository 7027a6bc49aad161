// The backlog's lemmas, and the terms that only its own claims use.

part of backlog

// These are the places that have been numbered since `before`, and none has been filled in.
spec fn has_given(schedule: Schedule, places: [Place], before: Schedule) -> Bool {
  schedule.has_just_sent([], places, before)
}

spec fn is_ready<T: Owned>(held: Held<T>, schedule: Schedule) -> Bool {
  is_gated(held, schedule.hole_gates()) and every hole in held.uncovered() {
    hole < schedule.hole_gates().size and schedule.is_open(schedule.hole_gates()[hole])
  }
}

proof fn parts_are_ready<T: Owned>(held: Held<T>, schedule: Schedule) {
  require is_ready(held, schedule)
  claim match held {
    :node(_, parts) | :group(parts) => every part in parts { is_ready(part, schedule) }
    :boundary(gate, _, parts) => every part in parts {
      if gate < schedule.gate_count() and schedule.is_open(gate) { is_ready(part, schedule) }
    }
    :hole(_) => true
  }
}
