// The backlog's lemmas, and the terms that only its own claims use.

part of backlog

// There's content for just the places that are pending, and every hole holds back the gate of the
// nearest boundary around it.
spec fn Backlog.is_gated_by(self, schedule: Schedule) -> Bool {
  (every place: Place { @awaited.has(place) == schedule.is_pending(place) })
    and identical(
      @promises.first(),
      some(Promise<T> { gate: root_gate, content: [:hole(root_hole)] }),
    )
    and @promises.map(promise => promise.gate) == schedule.place_gates
    and (every place, content in @awaited {
      @promises.get(place) is some(promise)
        and identical(promise.content, content)
        and are_behind(content, promise.gate, schedule.wiring())
    })
    and every hole, fill in @fills {
      schedule.filled().get(hole) == true
        and are_behind(fill, schedule.hole_gates()[hole], schedule.wiring())
        and has_only_newer_holes(fill, hole)
    }
}

spec fn has_only_newer_holes<T: Owned>(fill: [Held<T>], hole: HoleId) -> Bool {
  every other: HoleId { other > hole or mentions(fill, other) == 0 }
}

// Until its fill has been sent, a hole appears just once, and after that it doesn't appear at all.
// This is how far the backlog falls short of that, because content has been taken out to be sent.
spec fn Backlog.missing(self, hole: HoleId, filled: [Bool]) -> Int {
  opaque
  expected = if filled.get(hole) == false or @fills.has(hole) { 1 } else { 0 }
  expected - mentions_in(@awaited, hole) - mentions_in(@fills, hole)
}

spec fn mentions_in<T: Owned>(contents: Map<Size, List<Held<T>>>, hole: HoleId) -> Int {
  contents.entry_list().sum(entry => mentions(entry.value, hole))
}

// These are the places that have been numbered since `before`, and none has been filled in.
spec fn has_given(schedule: Schedule, places: [Place], before: Schedule) -> Bool {
  schedule.has_just_sent([], places, before)
    and if before.has_nothing_due() { schedule.has_nothing_due() }
}

// What a stack of content shows, from the top down.
spec fn of_stack<T: Owned>(future: Future<T>, stack: [Held<T>]) -> [Shape<T>] {
  claim identical(result, future.of_content(stack.reversed()))

  top = stack.last() else return []
  future.of_held(top) + of_stack(future, stack[..stack.size - 1])
}

spec fn is_ready<T: Owned>(held: Held<T>, schedule: Schedule) -> Bool {
  is_gated(held, schedule.wiring()) and every hole in held.uncovered() {
    hole < schedule.hole_gates().size and schedule.is_open(schedule.hole_gates()[hole])
  }
}

proof fn parts_are_ready<T: Owned>(held: Held<T>, schedule: Schedule) {
  require is_ready(held, schedule)
  claim match held {
    :node(_, parts) | :group(parts) | :boundary(_, _, parts) => every hole: HoleId {
      held.count(hole) == mentions(parts, hole)
    }
    :hole(hole) => held.count(hole) == 1 and schedule.filled().get(hole) == true
  } by {
    open_gates_have_no_holes(schedule)
  }

  claim match held {
    :node(_, parts) | :group(parts) => every part in parts { is_ready(part, schedule) }
    :boundary(gate, _, parts) => every part in parts {
      if gate < schedule.gate_count() and schedule.is_open(gate) { is_ready(part, schedule) }
    }
    :hole(_) => true
  }
}

// Every hole that hasn't been sent is in the content of a place, or in an older hole's fill.
pub proof fn empty_only_when_filled<T: Owned>(backlog: Backlog<T>, schedule: Schedule) {
  require backlog.matches(schedule)
  claim if backlog.is_empty() { schedule.is_all_filled() }

  if backlog.is_empty() {
    prove every hole in 0..schedule.hole_count() { schedule.is_filled(hole) } by {
      was_sent(backlog, schedule, hole)
    }
  }
}

proof fn was_sent<T: Owned>(backlog: Backlog<T>, schedule: Schedule, hole: HoleId) {
  require backlog.matches(schedule) and backlog.is_empty()
  claim schedule.filled().get(hole) != false and not backlog.fills.has(hole)
  decreases hole

  prove every other, fill in backlog.fills { mentions(fill, hole) == 0 } by {
    if other < hole { was_sent(backlog, schedule, other) }
  }

  prove mentions_in(backlog.fills, hole) == 0
  prove backlog.missing(hole, schedule.filled()) == 0
}
