// The schedule's lemmas, and the terms that only its own claims use.

part of schedule

spec fn lists_places(gates: [Gate], place_gates: [GateId]) -> Bool {
  (every place, id in place_gates { id < gates.size and gates[id].places.has(place) })
    and every id, gate in gates {
      are_distinct(gate.places)
        and every place in gate.places { place < place_gates.size and place_gates[place] == id }
    }
}

spec fn are_due(due: [GateId], gates: [Gate]) -> Bool {
  are_distinct(due) and every id in due {
    id < gates.size and gates[id].is_open and gates[id].places.size > 0
  }
}

// The only change since `before` is that some gates have left the front of the queue, and these are
// their places.
spec fn Schedule.has_taken(self, places: [Place], before: Schedule) -> Bool {
  count = before.due.size - @due.size
  count >= 0
    and identical(@gates, before.gates)
    and @due.items() == before.due.items()[count..]
    and places == before.batches()[..count].flat_map(batch => batch)
    and (places.size == 0) == (count == 0)
    and are_distinct(places)
    and every place: Place {
      places.has(place)
        == (place < @place_count and before.due.items()[..count].has(@place_gates[place]))
    }
}

// Each gate is among the followers of the one that it comes after.
spec fn is_linked(gates: [Gate]) -> Bool {
  every id, gate in gates {
    if gate.after is some(after) { after < gates.size and gates[after].followers.has(id) }
  }
}

spec data Ranking { ranks: List<Int> }

// Each gate has a higher rank than the one that it comes after.
spec fn is_ranked(gates: [Gate], ranks: [Int]) -> Bool {
  ranks.size == gates.size and every id, gate in gates {
    ranks[id] >= 0
      and if gate.after is some(after) { after < gates.size and ranks[after] < ranks[id] }
  }
}

pub proof fn open_gates_have_no_holes(schedule: Schedule) {
  claim every hole, gate in schedule.hole_gates() {
    if schedule.is_open(gate) { schedule.is_filled(hole) }
  }

  claim every hole, outer in schedule.outer_gates() {
    if outer is some(gate) and schedule.is_open(gate) { schedule.is_filled(hole) }
  }
}

pub proof fn opens_when_clear(schedule: Schedule, gate: GateId) {
  require gate < schedule.gate_count()
  claim schedule.is_open(gate)
    == ((if schedule.links()[gate] is some(after) { schedule.opened().get(after) == true })
      and every hole, own in schedule.hole_gates() {
        (own != gate and schedule.outer_gates()[hole] != gate) or schedule.is_filled(hole)
      })
}

// Once every hole is filled, no gate is left closed.
proof fn opens_at_last(schedule: Schedule, id: GateId) {
  require id < schedule.gates.size
  claim if schedule.is_all_filled() { schedule.is_open(id) }
  decreases schedule.ranking.ranks[id]

  if schedule.gates[id].after is some(after) { opens_at_last(schedule, after) }
}

// Nothing holds this gate back.
spec fn is_clear(gates: [Gate], gate: Gate) -> Bool {
  gate.unfilled_count == 0
    and if gate.after is some(after) { after < gates.size and gates[after].is_open }
}

// The only difference is that some gates have opened.
spec fn only_opened(before: [Gate], now: [Gate]) -> Bool {
  now.size == before.size and every id, gate in before {
    identical(now[id], Gate { ..gate, is_open: gate.is_open or now[id].is_open })
  }
}
