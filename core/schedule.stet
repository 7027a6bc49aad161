// Decides when each place can be filled in. It knows nothing of the content.
//
// Every boundary is behind a gate. A gate opens once its holes are filled and the one gate that it
// comes after is open. For a boundary, that's the gate of the boundary around it. The children of
// an ordered group have a chain of gates, and those of an all-together group share one.
//
// A hole holds back the nearest gate around it. If it's in a group that doesn't cover it, it holds
// back an outer gate too.

part proofs/schedule

import ./message { Place, are_distinct, count_one_more, counts_up, root }
import ./sections { Member, Nesting, SectionId, Sections, is_lost }

pub type GateId = Size
pub type HoleId = Size

// The whole tree starts as this hole, behind this gate.
pub const root_hole: HoleId = 0
pub const root_gate: GateId = 0

type Gate {
  after: GateId?,
  unfilled_count: Size = 0,
  is_open: Bool = false,
  // The gates that come after this one or once did, and the places that are due when it opens.
  followers: List<GateId> = [],
  places: List<Place> = [],
}

type Hole { gate: GateId, outer: GateId? = none, is_filled: Bool = false }

pub type Schedule {
  gates: List<Gate>,
  holes: List<Hole>,
  // So that listing these doesn't take longer as the filled ones pile up.
  unfilled: Set<HoleId>,
  pub readonly place_count: Size,
  // The open gates whose places haven't been taken, in the order that they opened.
  due: Deque<GateId>,
  pub readonly sections: Sections,
  ranking: ProofOnly<Ranking>,
  pub readonly place_gates: ProofOnly<List<GateId>>,
}
  // A gate is open exactly when it has no unfilled hole and the gate before it is open.
  claim is_linked(@gates)
  claim every gate in @gates {
    every follower in gate.followers { follower < @gates.size }
  }
  claim every hole in @holes { hole.gate < @gates.size }
  claim every hole in @holes {
    if hole.outer is some(outer) { outer < @gates.size }
  }
  claim every id in @unfilled { id < @holes.size }
  claim every id, hole in @holes { @unfilled.has(id) != hole.is_filled }
  claim every id, gate in @gates {
    gate.unfilled_count
      == @holes.count(hole => hole.gate == id and not hole.is_filled)
        + @holes.count(hole => hole.outer == id and not hole.is_filled)
  }
  claim every gate in @gates { gate.is_open == is_clear(@gates, gate) }
  // No gates wait for each other in a circle.
  claim is_ranked(@gates, @ranking.ranks)
  // Each place is listed once, by its own gate, and can't be due until that's open.
  claim @place_gates.size == @place_count and lists_places(@gates, @place_gates)
  claim are_due(@due.items(), @gates)
  claim @sections.nesting.holes.size == @holes.size

internal fn Schedule.new() -> Schedule {
  claim result.place_count == 1 and result.is_pending(root)
  claim result.is_new()

  Schedule {
    gates: [Gate { after: none, unfilled_count: 1, places: [root] }],
    holes: [Hole { gate: root_gate }],
    unfilled: Set.of([root_hole]),
    place_count: 1,
    due: Deque(),
    sections: Sections.new(),
    ranking: proof_only(Ranking { ranks: [0] }),
    place_gates: proof_only([root_gate]),
  }
}

internal fn Schedule.is_open(self, gate: GateId) -> Bool { @gates[gate].is_open }
internal fn Schedule.is_filled(self, hole: HoleId) -> Bool { @holes[hole].is_filled }

// Returns the holes that are still to be filled, oldest first.
internal fn Schedule.unfilled_holes(self) -> List<HoleId> {
  claim every id: HoleId { result.has(id) == (@filled().get(id) == false) }
  claim every j in 0..result.size {
    every i in 0..j { result[i] < result[j] }
  }

  @unfilled.keys().sorted()
}

// Adds a gate that can't open before `after`.
internal fn Schedule.add_gate(edit self, after: GateId) -> GateId {
  require after < @gates.size and not @is_open(after)
  claim result == (old self).gate_count() and @links() == (old self).links() + [some(after)]
  claim @has_one_more_gate_than(old self) and @has_places_of(old self)

  gate = @gates.size
  @gates.push(Gate { after })
  @gates[after].followers.push(gate)
  @ranking = proof_only(Ranking { ranks: @ranking.ranks + [@ranking.ranks[after] + 1] })
  gate
}

// Adds a gate between `end` and the gate that it comes after, which is still closed.
internal fn Schedule.insert_gate(edit self, end: GateId) -> GateId {
  proved require @can_insert_before(end)
  claim result == (old self).gate_count()
  claim @links() == (old self).links().with_item_at(end, some(result)) + [(old self).links()[end]]
  claim @has_one_more_gate_than(old self) and @has_places_of(old self)
  claim never panics

  after = @gates[end].after else panic("nothing comes before the root")
  gate = @add_gate(after)
  @gates[gate].followers.push(end)
  @gates[end].after = gate

  // Doubling the ranks makes room for one in between.
  spec doubled = @ranking.ranks.map(rank => 2 * rank)
  @ranking = proof_only(Ranking { ranks: doubled.with_item_at(gate, doubled[after] + 1) })
  gate
}

// Adds a hole that keeps a gate closed, and perhaps an outer one.
internal fn Schedule.add_hole(
  edit self,
  gate: GateId,
  outer: GateId? = none,
  section: SectionId? = none,
) -> HoleId {
  require gate < @gates.size and not @is_open(gate)
  require if outer is some(id) { id < @gates.size and not @is_open(id) }
  proved require @sections.nesting.has(section)
  claim @sections.has_added_hole(section, old @sections)
  claim result == (old self).hole_gates().size and @hole_gates() == (old self).hole_gates() + [gate]
  claim @filled() == (old self).filled() + [false]
  claim @outer_gates() == (old self).outer_gates() + [outer]
  claim @links() == (old self).links() and @opened() == (old self).opened()
  claim @has_places_of(old self)

  hole = @holes.size
  @holes.push(Hole { gate, outer })
  @unfilled.add(hole)
  @sections.add_hole(hole, section)
  @gates[gate].unfilled_count += 1
  if outer is some(id) { @gates[id].unfilled_count += 1 }
  hole
}

internal fn Schedule.add_section(edit self, around: SectionId?, gate: GateId) -> SectionId {
  proved require @sections.nesting.has(around)
  claim result == old @sections.nesting.gates.size
    and @sections.has_added(around, gate, old @sections)
  claim @has_gates_of(old self) and @has_places_of(old self)

  @sections.add(around, gate)
}

// Returns the holes that are lost with the section, oldest first. Those that are unfilled still
// hold back their gates.
internal fn Schedule.fail_section(edit self, section: SectionId) -> List<HoleId> {
  proved require @sections.nesting.has(section)
  claim @sections.has_just_failed(section, result, old @sections)
  claim @has_gates_of(old self) and @has_places_of(old self)

  @sections.mark_failed(section)
}

// Numbers a new place, which will be due when a gate opens.
internal fn Schedule.add_place(edit self, gate: GateId) -> Place {
  require gate < @gates.size and not @is_open(gate)
  claim result == old @place_count and @place_count == result + 1
  claim @place_gates == old @place_gates + [gate] and @has_holes_of(old self)
  claim @batches() == (old self).batches()
  claim every other: Place {
    @is_pending(other) == (other == result or (old self).is_pending(other))
  }

  place = @place_count
  count_one_more(edit @place_count)
  @gates[gate].places.push(place)
  @place_gates = proof_only(@place_gates + [gate])
  place
}

// Marks a hole as filled, and opens every gate that was only waiting for that.
internal fn Schedule.fill(edit self, hole: HoleId) {
  require hole < @holes.size and not @is_filled(hole)
  claim @filled() == (old self).filled().with_item_at(hole, true) and @keeps_open(old self)
  claim @links() == (old self).links() and @hole_gates() == (old self).hole_gates()
  claim @outer_gates() == (old self).outer_gates() and @has_places_of(old self)
  claim never panics

  first = @holes[hole].gate
  @holes[hole].is_filled = true
  @unfilled.swap_remove(hole)
  @gates[first].unfilled_count -= 1

  var reached: List<GateId> = [first]
  if @holes[hole].outer is some(outer) {
    @gates[outer].unfilled_count -= 1
    reached.push(outer)
  }

  spec before = @gates
  while reached.pop() is some(id) {
    decreases (@gates.count(gate => not gate.is_open), reached.size)
    invariant only_opened(before, @gates)
    invariant every gate in reached { gate < @gates.size }

    invariant every other, gate in @gates {
      if gate.is_open {
        is_clear(@gates, gate)
      } else {
        not is_clear(@gates, gate) or reached.has(other)
      }
    }

    if not can_open(@gates, id) { continue }
    edit gate = @gates[id]
    gate.is_open = true
    if not gate.places.is_empty() { @due.push_back(id) }
    reached.extend(gate.followers)
  }
}

fn can_open(gates: [Gate], id: GateId) -> Bool {
  gate = gates[id]
  if gate.after is some(after) and not gates[after].is_open { return false }
  not gate.is_open and gate.unfilled_count == 0
}

// Takes the places that have been due longest, up to a limit. Those that share a gate are the
// children of an all-together group, so they're taken as one batch. The first batch is always
// taken, or one that's over the limit would never be sent.
internal fn Schedule.take_due(edit self, limit: Size? = none) -> List<Place> {
  claim are_distinct(result) and every place in result { (old self).is_pending(place) }
  claim every place: Place {
    @is_pending(place) == ((old self).is_pending(place) and not result.has(place))
  }

  claim takes_front(result, @batches(), (old self).batches(), limit) and @has_holes_of(old self)
  claim every place in result { @is_open(@place_gates[place]) }
  claim if @is_all_filled() {
    @is_all_open() and @has_nothing_due() == every place: Place { not @is_pending(place) }
  }

  claim terminates

  prove every id in 0..@gates.size {
    if @is_all_filled() { @is_open(id) }
  } by {
    opens_at_last(self, id)
  }

  var places = List<Place>()
  while @due.first() is some(gate) {
    decreases @due.size
    invariant @has_taken(places, old self)
    invariant if limit is some(most) { places.size <= most or @due.size + 1 == old @due.size }

    batch = @gates[gate].places
    if limit is some(most) and not places.is_empty() and places.size + batch.size > most { break }
    places.extend(batch)
    @due.pop_front()
  }

  places
}

// The claims here and in the sender are written in these terms.

pub spec fn Schedule.gate_count(self) -> Int { @gates.size }
pub spec fn Schedule.hole_count(self) -> Int { @holes.size }

pub spec fn Schedule.is_all_open(self) -> Bool {
  every gate in @gates { gate.is_open }
}

// The gates that each hole holds back, by its id.
pub spec fn Schedule.hole_gates(self) -> [GateId] { @holes.map(hole => hole.gate) }
pub spec fn Schedule.outer_gates(self) -> [GateId?] { @holes.map(hole => hole.outer) }

// What a tree needs to know of the schedule that it's entered in. This only ever grows.
pub spec data Wiring { hole_gates: List<GateId>, gate_count: Int, nesting: Nesting }

pub spec fn Schedule.wiring(self) -> Wiring {
  Wiring { hole_gates: @hole_gates(), gate_count: @gate_count(), nesting: @sections.nesting }
}

pub spec fn Wiring.gate_of(self, member: Member) -> GateId? {
  match member {
    :hole(id) => @hole_gates.get(id)
    :section(id) => @nesting.gates.get(id)
  }
}

pub spec fn Wiring.extends(self, before: Wiring) -> Bool {
  before.hole_gates.is_prefix_of(@hole_gates)
    and before.gate_count <= @gate_count
    and @nesting.extends(before.nesting)
}

// Whether each hole is filled, whether each gate is open, and the gate that each one comes after.
pub spec fn Schedule.filled(self) -> [Bool] { @holes.map(hole => hole.is_filled) }
pub spec fn Schedule.opened(self) -> [Bool] { @gates.map(gate => gate.is_open) }
pub spec fn Schedule.links(self) -> [GateId?] { @gates.map(gate => gate.after) }

pub spec fn Schedule.is_closed(self, gate: GateId) -> Bool { @opened().get(gate) == false }

pub spec fn Schedule.keeps_open(self, before: Schedule) -> Bool {
  every gate, is_open in before.opened() { not is_open or @opened().get(gate) == true }
}

pub spec fn Schedule.can_insert_before(self, end: GateId) -> Bool {
  @links().get(end) is some(some(after)) and @is_closed(after)
}

// There's only the root hole, which isn't filled, and its gate.
pub spec fn Schedule.is_new(self) -> Bool {
  @hole_gates() == [root_gate]
    and @outer_gates() == [none]
    and @filled() == [false]
    and @links() == [none]
    and @place_gates == [root_gate]
    and @sections.is_new()
}

// The new gate is closed, and the holes are the same.
pub spec fn Schedule.has_one_more_gate_than(self, other: Schedule) -> Bool {
  @opened() == other.opened() + [false]
    and identical(@sections, other.sections)
    and @hole_gates() == other.hole_gates()
    and @outer_gates() == other.outer_gates()
    and @filled() == other.filled()
}

// The place has been numbered, and `take_due` hasn't returned it yet.
pub spec fn Schedule.is_pending(self, place: Place) -> Bool {
  place < @place_count
    and (not @gates[@place_gates[place]].is_open or @due.items().has(@place_gates[place]))
}

// The places that are due, oldest first, in batches that share a gate.
pub spec fn Schedule.batches(self) -> [[Place]] {
  opaque

  @due.items().map(id => @gates[id].places)
}

// Every place that's pending is behind a closed gate.
pub spec fn Schedule.has_nothing_due(self) -> Bool { @batches().size == 0 }

// These places are the first of the batches that were due, and the others are left. They're as many
// whole batches as fit in the limit, or else just the first.
pub spec fn takes_front(places: [Place], left: [[Place]], due: [[Place]], limit: Size?) -> Bool {
  count = due.size - left.size
  count >= 0
    and places == due[..count].flat_map(batch => batch)
    and left == due[count..]
    and (places.size == 0) == (due.size == 0)
    and match limit {
      none => left.size == 0
      some(most) => (places.size <= most or count == 1)
        and (left.size == 0 or places.size + left[0].size > most)
    }
}

pub spec fn Schedule.has_places_of(self, other: Schedule) -> Bool {
  @place_gates == other.place_gates
    and every place: Place { @is_pending(place) == other.is_pending(place) }
}

// Since `before`, some places that were pending have been filled in, each of them once, and some
// new ones have been given.
pub spec fn Schedule.has_just_sent(
  self,
  filled: [Place],
  given: [Place],
  before: Schedule,
) -> Bool {
  are_distinct(filled)
    and (every place in filled { before.is_pending(place) })
    and counts_up(given, before.place_count)
    and @place_count == before.place_count + given.size
    and before.place_gates.is_prefix_of(@place_gates)
    and every place in 0..@place_count {
      @is_pending(place)
        == (place >= before.place_count or (before.is_pending(place) and not filled.has(place)))
    }
}

pub spec fn Schedule.is_all_filled(self) -> Bool {
  every hole in @holes { hole.is_filled }
}

// No hole in a failed section is still unfilled.
pub spec fn Schedule.has_dropped_all(self) -> Bool {
  every hole, around in @sections.nesting.holes {
    if is_lost(@sections.lost(), around) { @filled().get(hole) == true }
  }
}

pub spec fn Schedule.has_holes_of(self, other: Schedule) -> Bool {
  @has_gates_of(other) and identical(@sections, other.sections)
}

// The same holes are filled, and so the same gates are open.
pub spec fn Schedule.has_gates_of(self, other: Schedule) -> Bool {
  @hole_gates() == other.hole_gates()
    and @outer_gates() == other.outer_gates()
    and @filled() == other.filled()
    and @links() == other.links()
    and @opened() == other.opened()
}
