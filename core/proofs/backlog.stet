// The backlog's lemmas, and the terms that only its own claims use.

part of backlog

// There's content for just the places that are pending, and every hole holds back the gate of the
// nearest boundary around it.
spec fn Backlog.is_gated_by(self, schedule: Schedule) -> Bool {
  (every place: Place { @awaited.has(place) == schedule.is_pending(place) })
    and identical(
      @promises.first(),
      some(Promise<T> { gate: root_gate, content: [:hole(root_hole)] }),
    )
    and @promises.map(promise => promise.gate) == schedule.place_gates
    and (every place, content in @awaited {
      @promises.get(place) is some(promise)
        and identical(promise.content, content)
        and are_behind(content, promise.gate, schedule.wiring())
    })
    and every hole, fill in @fills {
      schedule.filled().get(hole) == true
        and are_behind(fill, schedule.hole_gates()[hole], schedule.wiring())
        and are_in(fill, schedule.sections.nesting.around(:hole(hole)), schedule.sections.nesting)
        and has_only_newer_holes(fill, hole)
    }
}

spec fn has_only_newer_holes<T: Owned>(fill: [Held<T>], hole: HoleId) -> Bool {
  every other: HoleId { other > hole or mentions(fill, other) == 0 }
}

// Until its fill has been sent, a hole appears just once, and after that it doesn't appear at all.
// This is how far the backlog falls short of that, because content has been taken out to be sent.
spec fn Backlog.missing(self, hole: HoleId, filled: [Bool]) -> Int {
  opaque
  expected = if filled.get(hole) == false or @fills.has(hole) { 1 } else { 0 }
  expected - mentions_in(@awaited, hole) - mentions_in(@fills, hole)
}

spec fn mentions_in<T: Owned>(contents: Map<Size, List<Held<T>>>, hole: HoleId) -> Int {
  contents.entry_list().sum(entry => mentions(entry.value, hole))
}

// These are the places that have been numbered since `before`, and none has been filled in.
spec fn has_given(schedule: Schedule, places: [Place], before: Schedule) -> Bool {
  schedule.has_just_sent([], places, before)
    and schedule.has_holes_of(before)
    and schedule.batches() == before.batches()
    and if before.is_all_open() { places.size == 0 }
}

// These contents have been taken out for these places since `before`, and nothing else has changed.
spec fn Backlog.has_taken(
  self,
  places: [Place],
  contents: [List<Held<T>>],
  before: Backlog<T>,
) -> Bool {
  contents.size == places.size
    and identical(self, Backlog { ..before, awaited: @awaited })
    and (every i, place in places { identical(before.awaited.get(place), some(contents[i])) })
    and (every place, content in @awaited { identical(before.awaited.get(place), some(content)) })
    and (every place: Place {
      @awaited.has(place) == (before.awaited.has(place) and not places.has(place))
    })
    and every hole: HoleId {
      mentions_in(before.awaited, hole)
        == mentions_in(@awaited, hole) + contents.sum(content => mentions(content, hole))
    }
}

// The size of all the fills that are kept, which shows that releasing them comes to an end.
spec fn Backlog.weight(self) -> Int {
  claim result >= 0

  @fills.entry_list().sum(entry => size_of(entry.value))
}

// This content has been taken out of the backlog, from behind an open gate.
spec fn Backlog.can_release(self, content: [Held<T>], schedule: Schedule) -> Bool {
  @is_gated_by(schedule)
    and schedule.has_dropped_all()
    and (every item in content { is_ready(item, schedule) })
    and every hole: HoleId { @missing(hole, schedule.filled()) >= mentions(content, hole) }
}

// This content has been taken out of the backlog, from inside a failed section.
spec fn Backlog.can_discard(self, content: [Held<T>], schedule: Schedule) -> Bool {
  @is_gated_by(schedule)
    and schedule.has_dropped_all()
    and (every item in content {
      is_gated(item, schedule.wiring()) and is_all_lost(item, schedule.sections)
    })
    and every hole: HoleId { @missing(hole, schedule.filled()) >= mentions(content, hole) }
}

// Since `before`, this content has been freed, except for what's left.
spec fn Backlog.has_discarded(
  self,
  content: [Held<T>],
  left: [Held<T>],
  schedule: Schedule,
  before: Backlog<T>,
) -> Bool {
  @is_gated_by(schedule)
    and @is_later_than(before)
    and @weight() <= before.weight()
    and every hole: HoleId {
      @missing(hole, schedule.filled()) - mentions(left, hole)
        == before.missing(hole, schedule.filled()) - mentions(content, hole)
    }
}

spec fn is_all_lost<T: Owned>(held: Held<T>, sections: Sections) -> Bool {
  opaque

  any id: SectionId {
    is_lost(sections.lost(), id) and held.is_in(id, sections.nesting)
  }
}

proof fn parts_are_lost<T: Owned>(held: Held<T>, schedule: Schedule) {
  require is_gated(held, schedule.wiring()) and is_all_lost(held, schedule.sections)
  claim match held {
    :node(_, parts) | :group(parts) | :boundary(_, _, parts) | :fallible(_, _, parts) => {
      held.size() == 1 + size_of(parts)
        and (every hole: HoleId { held.count(hole) == mentions(parts, hole) })
        and every part in parts {
          is_gated(part, schedule.wiring()) and is_all_lost(part, schedule.sections)
        }
    }
    :hole(hole) => held.count(hole) == 1 and schedule.sections.has_lost(:hole(hole))
  }
}

// Since `before`, this content has been turned into these pieces.
spec fn Backlog.has_released(
  self,
  pieces: [Piece<T>],
  content: [Held<T>],
  schedule: Schedule,
  before: Backlog<T>,
  earlier: Schedule,
) -> Bool {
  @is_gated_by(schedule)
    and @is_later_than(before)
    and has_given(schedule, placeholders(pieces), earlier)
    and (every hole: HoleId {
      @missing(hole, earlier.filled())
        == before.missing(hole, earlier.filled()) - mentions(content, hole)
    })
    and every future: Future<T> {
      if @foresees(future, before, earlier) {
        identical(future.of_pieces(pieces), future.of_content(content))
      }
    }
}

// How far `release` has got.
spec data Work<T: Owned> { backlog: Backlog<T>, schedule: Schedule, builder: Builder<T> }

spec fn Backlog.work(self, schedule: Schedule, builder: Builder<T>) -> Work<T> {
  Work { backlog: self, schedule, builder }
}

// What the pieces will show, once they're built.
spec fn Builder.view(self, future: Future<T>) -> [Shape<T>] {
  finish(future.of_pieces(@siblings), @steps, future)
}

// The places that have been given so far, from left to right.
spec fn Work.given(self) -> [Place] { set_aside(@builder.steps) + placeholders(@builder.siblings) }

// Since `before`, content has only moved from the fills to the steps, and from there to the pieces
// or to new places.
spec fn Work.follows(self, before: Work<T>) -> Bool {
  filled = before.schedule.filled()
  @backlog.is_later_than(before.backlog)
    and before.given().is_prefix_of(@given())
    and has_given(@schedule, @given()[before.given().size..], before.schedule)
    and (every hole: HoleId {
      @backlog.missing(hole, filled) - mentions(unsent(@builder.steps), hole)
        == before.backlog.missing(hole, filled) - mentions(unsent(before.builder.steps), hole)
    })
    and every future: Future<T> {
      if @backlog.foresees(future, before.backlog, before.schedule) {
        identical(@builder.view(future), before.builder.view(future))
      }
    }
}

proof fn follows_on<T: Owned>(start: Work<T>, earlier: Work<T>, now: Work<T>) {
  require earlier.follows(start) and now.follows(earlier)
  claim now.follows(start)

  prove every future: Future<T> {
    if now.backlog.foresees(future, start.backlog, start.schedule) {
      earlier.backlog.foresees(future, start.backlog, start.schedule)
        and now.backlog.foresees(future, earlier.backlog, earlier.schedule)
    }
  }
}

// The content that these steps will send.
spec fn unsent<T: Owned>(steps: [Step<T>]) -> [Held<T>] {
  steps.flat_map(step => if step is :send(held) { [held] } else { [] })
}

// The places in the pieces that these steps will put back.
spec fn set_aside<T: Owned>(steps: [Step<T>]) -> [Place] {
  steps.flat_map(step => if step is :close(_, earlier) { placeholders(earlier) } else { [] })
}

// Leaving fills aside, it takes at most this many steps to finish these ones.
spec fn cost_of<T: Owned>(steps: [Step<T>]) -> Int {
  claim result >= 0

  steps.sum(step => if step is :send(held) { 2 * held.size() } else { 1 })
}

// What the siblings will show, once these steps have been taken, starting with the last.
spec fn finish<T: Owned>(siblings: [Shape<T>], steps: [Step<T>], future: Future<T>) -> [Shape<T>] {
  step = steps.last() else return siblings
  finish(step.after(siblings, future), steps[..steps.size - 1], future)
}

// What the siblings show after this step.
spec fn Step.after(self, siblings: [Shape<T>], future: Future<T>) -> [Shape<T>] {
  match self {
    :send(held) => siblings + future.of_held(held)
    :close(value, earlier) => future.of_pieces(earlier) + [Shape { value, children: siblings }]
  }
}

// The steps that send these items, starting with the last step.
spec fn sends<T: Owned>(items: [Held<T>]) -> [Step<T>] {
  first = items.first() else return []
  sends(items[1..]) + [:send(first)]
}

// What it does to add the steps that send some items.
proof fn sends_add_up<T: Owned>(steps: [Step<T>], items: [Held<T>]) {
  claim identical(unsent(steps + sends(items)), unsent(steps) + items.reversed())
  claim set_aside(steps + sends(items)) == set_aside(steps)
  claim cost_of(steps + sends(items)) == cost_of(steps) + 2 * size_of(items)
  decreases items.size

  if items.size > 0 { sends_add_up(steps, items[1..]) }
}

proof fn sends_show<T: Owned>(
  siblings: [Shape<T>],
  steps: [Step<T>],
  items: [Held<T>],
  future: Future<T>,
) {
  claim identical(
    finish(siblings, steps + sends(items), future),
    finish(siblings + future.of_content(items), steps, future),
  )
  decreases items.size

  if items.first() is some(top) {
    sends_show(siblings + future.of_held(top), steps, items[1..], future)
  }
}

spec fn is_ready<T: Owned>(held: Held<T>, schedule: Schedule) -> Bool {
  is_gated(held, schedule.wiring()) and every member in held.outside_boundaries() {
    schedule.wiring().gate_of(member) is some(gate) and schedule.opened().get(gate) == true
  }
}

proof fn parts_are_ready<T: Owned>(held: Held<T>, schedule: Schedule) {
  require is_ready(held, schedule)
  claim match held {
    :node(_, parts) | :group(parts) | :boundary(_, _, parts) | :fallible(_, _, parts) => held.size()
        == 1 + size_of(parts)
      and every hole: HoleId { held.count(hole) == mentions(parts, hole) }
    :hole(hole) => held.count(hole) == 1 and schedule.filled().get(hole) == true
  } by {
    open_gates_have_no_holes(schedule)
  }

  claim match held {
    :node(_, parts) | :group(parts) | :fallible(_, _, parts) => every part in parts {
      is_ready(part, schedule)
    }
    :boundary(gate, _, parts) => every part in parts {
      if gate < schedule.gate_count() and schedule.is_open(gate) { is_ready(part, schedule) }
    }
    :hole(_) => true
  }

  // A section's gate is open by now, so it's too late for it to fail.
  claim every future: Future<T> {
    if held is :fallible(section, _, _) and future.keeps_outcomes(schedule) {
      schedule.sections.failed().get(section) == future.has_failed(section)
    }
  }

  claim if held is :fallible(section, _, parts)
      and schedule.sections.failed().get(section) == true {
    every part in parts { is_all_lost(part, schedule.sections) }
  }
}

// Every hole that hasn't been sent is in the content of a place, or in an older hole's fill.
pub proof fn empty_only_when_filled<T: Owned>(backlog: Backlog<T>, schedule: Schedule) {
  require backlog.matches(schedule)
  claim if backlog.is_empty() { schedule.is_all_filled() }

  if backlog.is_empty() {
    prove every hole in 0..schedule.hole_count() { schedule.is_filled(hole) } by {
      was_sent(backlog, schedule, hole)
    }
  }
}

proof fn was_sent<T: Owned>(backlog: Backlog<T>, schedule: Schedule, hole: HoleId) {
  require backlog.matches(schedule) and backlog.is_empty()
  claim schedule.filled().get(hole) != false and not backlog.fills.has(hole)
  decreases hole

  prove every other, fill in backlog.fills { mentions(fill, hole) == 0 } by {
    if other < hole { was_sent(backlog, schedule, other) }
  }
}
