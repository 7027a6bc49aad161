// Keeps the content that hasn't been sent, and turns it into fill-ins when it's due.

part proofs/backlog

import ./held { Fill, Held, are_behind, is_gated, mentions }
import ./message { FillIn, Piece, Place, count_one_more, new_places, placeholders, root, targets }
import ./schedule { GateId, HoleId, Schedule, open_gates_have_no_holes, root_hole }

// What holes were filled with, and what goes in the places that the receiver awaits. Content moves
// out of these as it's sent.
pub type Backlog<T: Owned> { fills: Map<HoleId, List<Held<T>>>, awaited: Map<Place, List<Held<T>>> }

// The whole tree starts as one hole, in the one place that the receiver has.
pub fn Backlog.new(_schedule: Schedule) -> Backlog<T> {
  proved require _schedule.is_new()
  claim result.matches(_schedule)

  var awaited = Map<Place, List<Held<T>>>()
  awaited[root] = [:hole(root_hole)]
  Backlog { fills: Map(), awaited }
}

pub fn Backlog.keep(
  edit self,
  take fill: Fill<T>,
  _schedule: Schedule,
  before: ProofOnly<Schedule>,
) {
  proved require @matches(before) and fill.is_entered(_schedule, before)
  claim @matches(_schedule)

  @fills[fill.hole] = take fill.content
}

// Whether there's no place left to fill in.
pub fn Backlog.is_empty(self) -> Bool { @awaited.is_empty() }

// Returns a fill-in for each place whose gate has opened.
pub fn Backlog.take_due(edit self, edit schedule: Schedule) -> List<FillIn<T>> {
  proved require @matches(schedule)
  claim @matches(schedule) and schedule.has_holes_of(old schedule)
  claim schedule.has_just_sent(targets(result), new_places(result), old schedule)
  claim if schedule.is_all_filled() { @is_empty() }
  claim never panics except [count_one_more, "deep recursion"]

  due = schedule.take_due()
  var contents = List<List<Held<T>>>()
  for at, place in due {
    invariant contents.size == at
    invariant every hole: HoleId {
      @missing(hole, schedule.filled()) == contents.sum(content => mentions(content, hole))
    }

    invariant every i in 0..at { identical((old @awaited).get(due[i]), some(contents[i])) }
    invariant every other, content in @awaited {
      identical((old @awaited).get(other), some(content))
    }

    invariant every other: Place {
      @awaited.has(other) == ((old @awaited).has(other) and not due[..at].has(other))
    }

    contents.push(@awaited.swap_remove(place) else panic("a place is due only once"))
  }

  spec before = schedule
  spec all = contents
  prove every content in contents {
    every item in content { is_ready(item, schedule) }
  }

  var fill_ins = List<FillIn<T>>()
  for at, held in take contents {
    invariant targets(fill_ins) == due[..at]
    invariant @is_gated_by(schedule) and schedule.has_holes_of(before)
    invariant every hole: HoleId {
      @missing(hole, before.filled()) == all[at..].sum(content => mentions(content, hole))
    }

    invariant has_given(schedule, new_places(fill_ins), before)
    invariant if before.is_all_open() { schedule.place_count == before.place_count }

    fill_ins.push(FillIn { place: due[at], content: @release(edit schedule, held) })
  }

  prove @awaited.is_empty() or @awaited.has(@awaited.keys()[0])
  fill_ins
}

// Turns what was behind an open gate into pieces. A boundary in it becomes a placeholder if its own
// gate is closed, and otherwise is sent as just its content.
fn Backlog.release(edit self, edit schedule: Schedule, take held: List<Held<T>>) -> List<Piece<T>> {
  spec filled = (old schedule).filled()

  proved require @is_gated_by(schedule) and every item in held { is_ready(item, schedule) }
  proved require every hole: HoleId { @missing(hole, filled) >= mentions(held, hole) }
  claim @is_gated_by(schedule) and schedule.has_holes_of(old schedule)
  claim every hole: HoleId {
    @missing(hole, filled) == (old self).missing(hole, filled) - mentions(old held, hole)
  }

  claim never panics except [count_one_more, "deep recursion"]
  claim has_given(schedule, placeholders(result), old schedule)
  claim if (old schedule).is_all_open() { schedule.place_count == old schedule.place_count }

  // Only nodes recurse, since a list that grows by a fill at a time nests a hole for each fill.
  var pieces = List<Piece<T>>(), stack = List<Held<T>>()
  push_reversed(edit stack, held)
  while stack.pop() is some(next) {
    invariant @is_gated_by(schedule) and schedule.has_holes_of(old schedule)
    invariant every hole: HoleId {
      @missing(hole, filled) - mentions(stack, hole)
        == (old self).missing(hole, filled) - mentions(old held, hole)
    }

    invariant has_given(schedule, placeholders(pieces), old schedule)
    invariant if (old schedule).is_all_open() { schedule.place_count == old schedule.place_count }
    invariant every item in stack { is_ready(item, old schedule) }

    proof parts_are_ready(next, old schedule)
    match take next {
      // allow(may-not-terminate): each call uses up one of the nodes that are held.
      :node(value, children) => pieces.push(:node(value, @release(edit schedule, children)))
      :group(children) => push_reversed(edit stack, children)
      :hole(hole) => push_reversed(edit stack, @take_fill(schedule, hole))
      :boundary(gate, fallback, content) => if schedule.is_open(gate) {
        push_reversed(edit stack, content)
      } else {
        pieces.push(:placeholder(@put_off(edit schedule, gate, content), fallback))
      }
    }
  }

  pieces
}

// Gives a new place, whose content is kept until a gate opens.
fn Backlog.put_off(
  edit self,
  edit schedule: Schedule,
  gate: GateId,
  take content: List<Held<T>>,
) -> Place {
  spec filled = (old schedule).filled()

  proved require @is_gated_by(schedule) and schedule.is_closed(gate)
  proved require are_behind(content, gate, schedule.wiring())
  claim @is_gated_by(schedule) and schedule.has_holes_of(old schedule)
  claim has_given(schedule, [result], old schedule)
  claim every hole: HoleId {
    @missing(hole, filled) == (old self).missing(hole, filled) - mentions(old content, hole)
  }

  claim never panics except [count_one_more]

  place = schedule.add_place(gate)
  @awaited[place] = content
  place
}

fn Backlog.take_fill(edit self, _schedule: Schedule, hole: HoleId) -> List<Held<T>> {
  spec filled = _schedule.filled()

  // No boundary is revealed while it has an uncovered hole.
  proved require filled.get(hole) == true
  proved require @is_gated_by(_schedule) and @missing(hole, filled) > 0
  claim @is_gated_by(_schedule)
  claim are_behind(result, _schedule.hole_gates()[hole], _schedule.wiring())
  claim every other: HoleId {
    @missing(other, filled) + Held<T>.hole(hole).count(other)
      == (old self).missing(other, filled) + mentions(result, other)
  }

  claim never panics

  @fills.swap_remove(hole) else panic("a fill is kept until it's sent, which is only once")
}

// Adds items to a stack, so that the first of them is on top.
fn push_reversed<T: Owned>(edit stack: List<Held<T>>, take items: List<Held<T>>) {
  claim identical(stack, old stack + (old items).reversed())
  claim every hole: HoleId {
    mentions(stack, hole) == mentions(old stack, hole) + mentions(old items, hole)
  }

  items.reverse()
  stack.append(items)
}

// The claims above are written in these terms.

// This is the schedule that the content was entered in, and no hole has been lost or repeated.
pub spec fn Backlog.matches(self, schedule: Schedule) -> Bool {
  @is_gated_by(schedule) and every hole: HoleId { @missing(hole, schedule.filled()) == 0 }
}
