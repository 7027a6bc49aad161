// Keeps the content that hasn't been sent, and turns it into fill-ins when it's due.

part proofs/backlog

import ./future { Future }
import ./held { Fill, Held, are_behind, are_in, is_gated, mentions, size_of }
import ./message {
  FillIn, Piece, Place, are_distinct, count_one_more, new_places, placeholders, root, targets,
}
import ./rules { Shape }
import ./schedule {
  GateId, HoleId, Schedule, open_gates_have_no_holes, root_gate, root_hole, takes_front,
}
import ./sections { SectionId, Sections, is_lost }

// What holes were filled with, and what goes in the places that the receiver awaits. Content moves
// out of these as it's sent.
pub type Backlog<T: Owned> {
  fills: Map<HoleId, List<Held<T>>>,
  awaited: Map<Place, List<Held<T>>>,
  // What each place was given for, even once that's been sent.
  pub readonly promises: ProofOnly<List<Promise<T>>>,
}

pub spec data Promise<T: Owned> { gate: GateId, content: List<Held<T>> }

// The whole tree starts as one hole, in the one place that the receiver has.
internal fn Backlog.new(_schedule: Schedule) -> Backlog<T> {
  proved require _schedule.is_new()
  claim result.matches(_schedule) and result.fills.is_empty()

  var awaited = Map<Place, List<Held<T>>>()
  awaited[root] = [:hole(root_hole)]
  spec outline = Promise<T> { gate: root_gate, content: [:hole(root_hole)] }
  Backlog { fills: Map(), awaited, promises: proof_only([outline]) }
}

// Keeps a fill that has just been entered. The two schedules are only here for the claims.
internal fn Backlog.keep(
  edit self,
  take fill: Fill<T>,
  _schedule: Schedule,
  before: ProofOnly<Schedule>,
) {
  proved require @matches(before) and fill.is_entered(_schedule, before)
  claim @matches(_schedule) and identical(@promises, old @promises)
  claim every future: Future<T> {
    if (old self).has_fills_of(future, before.hole_gates())
        and future.shows_fill((old fill).hole, (old fill).content, _schedule.hole_gates()) {
      @has_fills_of(future, _schedule.hole_gates())
    }
  }

  @fills[fill.hole] = take fill.content
}

// Whether there's no place left to fill in.
internal fn Backlog.is_empty(self) -> Bool { @awaited.is_empty() }

// Returns a fill-in for each place whose gate has opened, up to a limit.
internal fn Backlog.take_due(edit self, edit schedule: Schedule, limit: Size?) -> List<FillIn<T>> {
  proved require @matches(schedule) and schedule.has_dropped_all()
  claim @matches(schedule) and @is_later_than(old self)
  claim schedule.has_holes_of(old schedule)
  claim takes_front(targets(result), schedule.batches(), (old schedule).batches(), limit)
  claim schedule.has_just_sent(targets(result), new_places(result), old schedule)
  claim if schedule.is_all_filled() { @is_empty() == schedule.has_nothing_due() }
  claim @keeps_promises(result, old self, old schedule)
  claim never panics except [count_one_more]
  claim terminates

  due = schedule.take_due(limit)
  contents = @take_contents(due)
  spec before = schedule
  spec all = contents
  prove every content in contents {
    every item in content { is_ready(item, schedule) }
  }

  prove every i, place in due {
    @promises.get(place) is some(promise)
      and identical(promise.content, contents[i])
      and schedule.opened().get(promise.gate) == true
  }

  var fill_ins = List<FillIn<T>>()
  for at, held in take contents {
    invariant targets(fill_ins) == due[..at] and has_given(schedule, new_places(fill_ins), before)
    invariant @is_gated_by(schedule) and @is_later_than(old self)
    invariant @keeps_promises(fill_ins, old self, old schedule)
    invariant every hole: HoleId {
      @missing(hole, before.filled()) == all[at..].sum(content => mentions(content, hole))
    }

    fill_ins.push(FillIn { place: due[at], content: @release(edit schedule, held) })
  }

  prove @awaited.is_empty() or @awaited.has(@awaited.keys()[0])
  fill_ins
}

// Takes out what's kept for each of these places.
fn Backlog.take_contents(edit self, places: [Place]) -> List<List<Held<T>>> {
  proved require are_distinct(places) and every place in places { @awaited.has(place) }
  claim @has_taken(places, result, old self)
  claim never panics

  var contents = List<List<Held<T>>>()
  for at, place in places {
    invariant @has_taken(places[..at], contents, old self)

    contents.push(@awaited.swap_remove(place) else panic("a place is due only once"))
  }

  contents
}

// Pieces that are partly built: the ones so far at the innermost level, and the steps that are
// left.
type Builder<T: Owned> { siblings: List<Piece<T>> = [], steps: List<Step<T>> = [] }
type Step<T: Owned> = send(Held<T>) | close(value: T, earlier_siblings: List<Piece<T>>)

// Turns what was behind an open gate into pieces.
fn Backlog.release(edit self, edit schedule: Schedule, take held: List<Held<T>>) -> List<Piece<T>> {
  proved require @can_release(held, schedule)
  claim @has_released(result, old held, schedule, old self, old schedule)
  claim never panics except [count_one_more]
  claim terminates

  // This doesn't recurse, since every fill can nest its content inside the last one's.
  var builder = Builder<T> {}
  builder.push_sends(held)
  spec start = @work(schedule, builder)
  while not builder.steps.is_empty() {
    decreases 2 * @weight() + cost_of(builder.steps)
    invariant @work(schedule, builder).follows(start)
      and @can_release(unsent(builder.steps), schedule)

    spec earlier = @work(schedule, builder)
    @take_step(edit schedule, edit builder)
    proof follows_on(start, earlier, @work(schedule, builder))
  }

  take builder.siblings
}

// Adds a piece, or else adds the steps for a tree's parts. A boundary becomes a placeholder if its
// own gate is closed, and otherwise is sent as just its content. A section that has failed is sent
// as its notice, and its content is freed.
fn Backlog.take_step(edit self, edit schedule: Schedule, edit builder: Builder<T>) {
  spec earlier = (old self).work(old schedule, old builder)

  proved require not builder.steps.is_empty() and @can_release(unsent(builder.steps), schedule)
  claim @work(schedule, builder).follows(earlier) and @can_release(unsent(builder.steps), schedule)
  claim 2 * @weight() + cost_of(builder.steps)
    < 2 * (old self).weight() + cost_of((old builder).steps)
  claim never panics except [count_one_more]

  step = builder.steps.pop() else panic("a step is left")
  prove identical((old builder).steps, builder.steps + [step])
  prove every future: Future<T> {
    identical(
      (old builder).view(future),
      finish(step.after(future.of_pieces(builder.siblings), future), builder.steps, future),
    )
  }

  proof if step is :send(held) { parts_are_ready(held, schedule) }
  match take step {
    :send(:node(value, children)) => {
      builder.steps.push(:close(value, replace(edit builder.siblings, [])))
      builder.push_sends(children)
    }
    :send(:group(children)) => builder.push_sends(children)
    :send(:hole(hole)) => builder.push_sends(@take_fill(schedule, hole))
    :send(:boundary(gate, fallback, content)) => if schedule.is_open(gate) {
      builder.push_sends(content)
    } else {
      builder.siblings.push(:placeholder(@put_off(edit schedule, gate, content), fallback))
    }
    :send(:fallible(section, notice, content)) => if schedule.sections.has_failed(section) {
      @discard(schedule, content)
      builder.siblings.append(take notice.pieces)
    } else {
      builder.push_sends(content)
    }
    :close(value, earlier_siblings) => {
      children = replace(edit builder.siblings, earlier_siblings)
      builder.siblings.push(:node(value, children))
    }
  }
}

// Gives a new place, whose content is kept until a gate opens.
fn Backlog.put_off(
  edit self,
  edit schedule: Schedule,
  gate: GateId,
  take content: List<Held<T>>,
) -> Place {
  spec filled = (old schedule).filled()

  proved require @is_gated_by(schedule) and schedule.is_closed(gate)
  proved require are_behind(content, gate, schedule.wiring())
  claim @is_gated_by(schedule) and has_given(schedule, [result], old schedule)
  claim every hole: HoleId {
    @missing(hole, filled) == (old self).missing(hole, filled) - mentions(old content, hole)
  }

  claim identical(@fills, old @fills) and @is_later_than(old self)
  claim identical(@promises, old @promises + [Promise { gate, content: old content }])
  claim never panics except [count_one_more]

  place = schedule.add_place(gate)
  @promises = proof_only(@promises + [Promise { gate, content }])
  @awaited[place] = content
  place
}

// Frees a failed section's content, and the fills of all the holes in it.
fn Backlog.discard(edit self, schedule: Schedule, take content: List<Held<T>>) {
  proved require @can_discard(content, schedule)
  claim @has_discarded(old content, [], schedule, old self)
  claim never panics
  claim terminates

  while content.pop() is some(held) {
    decreases @weight() + size_of(content)
    invariant @can_discard(content, schedule)
      and @has_discarded(old content, content, schedule, old self)

    proof parts_are_lost(held, schedule)
    content.append(match take held {
      :node(_, parts) | :group(parts) | :boundary(_, _, parts) | :fallible(_, _, parts) => parts
      :hole(hole) => @take_fill(schedule, hole)
    })
  }
}

fn Backlog.take_fill(edit self, _schedule: Schedule, hole: HoleId) -> List<Held<T>> {
  spec filled = _schedule.filled()

  // No boundary is revealed while it has an uncovered hole.
  proved require filled.get(hole) == true
  proved require @is_gated_by(_schedule) and @missing(hole, filled) > 0
  claim @is_gated_by(_schedule) and @is_later_than(old self)
  claim identical((old @fills).get(hole), some(result))
  claim @weight() + size_of(result) == (old self).weight()
  claim are_behind(result, _schedule.hole_gates()[hole], _schedule.wiring())
  claim if _schedule.sections.has_lost(:hole(hole)) {
    every item in result { is_all_lost(item, _schedule.sections) }
  }

  claim every other: HoleId {
    @missing(other, filled) + Held<T>.hole(hole).count(other)
      == (old self).missing(other, filled) + mentions(result, other)
  }

  claim never panics

  @fills.swap_remove(hole) else panic("a fill is kept until it's sent, which is only once")
}

// Adds a step to send each item, so that the first of them is taken next.
fn Builder.push_sends(edit self, take items: List<Held<T>>) {
  claim identical(@siblings, old @siblings) and set_aside(@steps) == set_aside(old @steps)
  claim identical(unsent(@steps), unsent(old @steps) + (old items).reversed())
  claim cost_of(@steps) == cost_of(old @steps) + 2 * size_of(old items)
  claim every hole: HoleId {
    mentions(unsent(@steps), hole) == mentions(unsent(old @steps), hole) + mentions(old items, hole)
  }

  claim every future: Future<T> {
    identical(
      @view(future),
      finish(future.of_pieces(@siblings) + future.of_content(old items), old @steps, future),
    )
  } by {
    sends_show(future.of_pieces(@siblings), old @steps, old items, future)
  }

  claim terminates

  proof sends_add_up(@steps, items)
  while items.pop() is some(item) {
    decreases items.size
    invariant identical(@steps, old @steps + sends((old items)[items.size..]))

    @steps.push(:send(item))
  }
}

// The claims above are written in these terms.

// This is the schedule that the content was entered in, and no hole has been lost or repeated.
pub spec fn Backlog.matches(self, schedule: Schedule) -> Bool {
  @is_gated_by(schedule) and every hole: HoleId { @missing(hole, schedule.filled()) == 0 }
}

// Since `before`, places have only been given, and fills have only been taken out.
pub spec fn Backlog.is_later_than(self, before: Backlog<T>) -> Bool {
  before.promises.size <= @promises.size
    and identical(@promises[..before.promises.size], before.promises)
    and every hole, fill in @fills { identical(before.fills.get(hole), some(fill)) }
}

pub spec fn Promise.view(self, future: Future<T>) -> [Shape<T>]? {
  if future.opens(@gate) { future.of_content(@content) } else { none }
}

// In this future, each place shows what it was given for, if its gate is open.
pub spec fn Backlog.has_places_of(self, future: Future<T>) -> Bool {
  every place, promise in @promises { identical(future.of_place(place), promise.view(future)) }
}

// In this future, each hole shows the fill that's kept for it, if its gate is open.
pub spec fn Backlog.has_fills_of(self, future: Future<T>, hole_gates: [GateId]) -> Bool {
  every hole, content in @fills { future.shows_fill(hole, content, hole_gates) }
}

// This future agrees with the fills and gates of an earlier time, and with the places given so far.
pub spec fn Backlog.foresees(
  self,
  future: Future<T>,
  before: Backlog<T>,
  schedule: Schedule,
) -> Bool {
  @has_places_of(future)
    and before.has_fills_of(future, schedule.hole_gates())
    and future.keeps_open(schedule.opened())
    and future.keeps_outcomes(schedule)
}

// Each of these fill-ins has just what its place was given for.
pub spec fn Backlog.keeps_promises(
  self,
  fill_ins: [FillIn<T>],
  before: Backlog<T>,
  schedule: Schedule,
) -> Bool {
  every future: Future<T> {
    if @foresees(future, before, schedule) {
      every fill_in in fill_ins { future.fills_in(fill_in) }
    }
  }
}
