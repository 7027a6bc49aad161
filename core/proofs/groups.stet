// Why the gates that the layout makes keep the rules of boundaries and groups.

part of layout

// The layout's holes and the links between the gates, at one time.
spec data Stage<T: Owned> { layout: Layout<T>, links: List<GateId?> }

spec fn Layout.stage(self, schedule: Schedule) -> Stage<T> {
  Stage { layout: self, links: schedule.links() }
}

spec fn Spot.is_in_group(self) -> Bool { self is not :inside(_) }

spec fn Spot.grouping(self) -> Grouping {
  match self {
    :inside(_) => :ungrouped
    :in_order(_) => :in_order
    :together(_) => :together
  }
}

// Whether a tree lets its spot's gate open.
spec fn passes<T: Owned>(tree: Draft<T>, is_in_group: Bool) -> Bool {
  if is_in_group { tree.is_ready() } else { not tree.has_uncovered_hole(:ungrouped) }
}

// Whether a hole lets a gate open, if this is what it comes to.
spec fn Hole.lets_open<T: Owned>(self, gate: GateId, tree: Draft<T>) -> Bool {
  (gate != @gate() or tree is not :hole(_))
    and (gate != @position.spot.gate() or passes(tree, @position.spot.is_in_group()))
    and (@position.outer != gate or not tree.has_uncovered_hole(@position.spot.grouping()))
}

// In this future, none of the holes that are unfilled now holds the gate back.
spec fn Layout.clears(self, gate: GateId, future: Future<T>) -> Bool {
  all_let_open(@holes, @answers, gate, future)
}

spec fn all_let_open<T: Owned>(
  holes: Map<Text, Hole>,
  answers: Answers<T>,
  gate: GateId,
  future: Future<T>,
) -> Bool {
  opaque

  every name, hole in holes {
    answers.has(name) or hole.lets_open(gate, draft_of_hole(name, future.answers))
  }
}

// In this future, each hole shows its fill.
spec fn Layout.shows_holes(self, future: Future<T>) -> Bool {
  every name, hole in @holes {
    identical(
      future.of_hole(hole.id),
      draft_of_hole(name, future.answers).view(hole.position.spot.is_in_group()),
    )
  }
}

// In this future, sections fail as the rules say. One that fails has had its holes dropped, so its
// gate opens as any boundary's would.
spec fn Plan.settles(self, future: Future<T>) -> Bool {
  opaque

  every id: SectionId {
    if @sections.get(id) is some(section) { section.is_settled(id, future) }
  }
}

spec fn Section.is_settled(self, id: SectionId, future: Future<T>) -> Bool {
  content = drafts(@content, future.answers)
  future.has_failed(id) == fails_section(content)
    and if fails_section(content) { can_reveal(content) }
}

proof fn settled_earlier<T: Owned>(before: Plan<T>, now: Plan<T>, future: Future<T>) {
  require now.extends(before) and now.settles(future)
  claim before.settles(future)
}

// In this future, the gate that this one comes after is open.
spec fn Stage.reaches(self, gate: Int, future: Future<T>) -> Bool {
  if @links.get(gate) is some(some(after)) { future.opens(after) } else { true }
}

spec fn Stage.gives_turn(self, spot: Spot, future: Future<T>) -> Bool {
  if spot is :in_order(end) { @reaches(end, future) } else { future.opens(spot.gate()) }
}

// In this future, the holes show their fills, and the gates from `first` on open as they're wired.
spec fn Stage.predicts(self, future: Future<T>, first: Int) -> Bool {
  @layout.shows_holes(future) and every gate: GateId {
    if first <= gate < @links.size {
      future.opens(gate) == (@reaches(gate, future) and @layout.clears(gate, future))
    }
  }
}

// What the rules say of one tree, or of several that stand side by side.
spec data Outcome<T: Owned> {
  passes: Bool,
  has_uncovered_hole: Bool,
  view: List<Shape<T>>,
  fallback: List<Shape<T>>,
}

spec fn outcome<T: Owned>(tree: Draft<T>, spot: Spot) -> Outcome<T> {
  Outcome {
    passes: passes(tree, spot.is_in_group()),
    has_uncovered_hole: tree.has_uncovered_hole(spot.grouping()),
    view: tree.view(spot.is_in_group()),
    fallback: tree.fallback(),
  }
}

spec fn outcome_of_first<T: Owned>(count: Int, trees: [Draft<T>], spot: Spot) -> Outcome<T> {
  first = trees.first_items(count)
  Outcome {
    passes: if spot.is_in_group() { are_ready(first) } else { can_reveal(first) },
    has_uncovered_hole: have_uncovered_hole(first, spot.grouping()),
    view: if spot.is_in_group() { in_turns(trees, count) } else { revealed(first) },
    fallback: first.flat_map(tree => tree.fallback()),
  }
}

spec fn Outcome.holds_back(self, outer: GateId?) -> Bool {
  outer is not none and @has_uncovered_hole
}

// Content at this spot shows what it should, before and after its turn has come.
spec fn Outcome.is_shown(self, shown: [Shape<T>], spot: Spot, is_turn: Bool) -> Bool {
  if is_turn {
    (spot is not :in_order(_) and not @passes) or identical(shown, @view)
  } else {
    spot is :inside(_) or identical(shown, @fallback)
  }
}

// Content has been entered since `before`. It holds back the gate `own` until it passes, the outer
// gate while it has an uncovered hole, and none of the other gates that were there already. While
// the outer gate is closed, nothing is said of `own`, which can't open anyway.
spec fn Stage.holds_gates(
  self,
  before: Stage<T>,
  own: GateId?,
  outer: GateId?,
  wanted: Outcome<T>,
  future: Future<T>,
) -> Bool {
  every gate: GateId {
    if gate < before.links.size {
      if wanted.holds_back(outer) and outer == gate {
        not @layout.clears(gate, future)
      } else if own == gate {
        wanted.holds_back(outer)
          or @layout.clears(gate, future) == (before.layout.clears(gate, future) and wanted.passes)
      } else {
        @layout.clears(gate, future) == before.layout.clears(gate, future)
      }
    }
  }
}

// The content holds back the right gates, and shows what it should once the outer gate can open.
spec fn Stage.keeps_rules(
  self,
  before: Stage<T>,
  spot: Spot,
  outer: GateId?,
  shown: [Shape<T>],
  wanted: Outcome<T>,
  future: Future<T>,
) -> Bool {
  @holds_gates(before, if spot is :in_order(_) { none } else { spot.gate() }, outer, wanted, future)
    and if @predicts(future, before.links.size) and not wanted.holds_back(outer) {
      is_turn = before.gives_turn(spot, future)
      wanted.is_shown(shown, spot, is_turn)
        and if spot is :in_order(end) { @reaches(end, future) == (is_turn and wanted.passes) }
    }
}

// That's so of this tree, in every future.
spec fn Stage.holds(
  self,
  before: Stage<T>,
  spot: Spot,
  outer: GateId?,
  held: Held<T>,
  tree: Tree<T>,
) -> Bool {
  opaque

  @keeps_order(before, spot.gate(), outer) and every future: Future<T> {
    wanted = outcome(draft(tree, future.answers), spot)
    not @layout.plan().settles(future)
      or @keeps_rules(before, spot, outer, future.of_held(held), wanted, future)
  }
}

// The same, for as many of the trees as have been held.
spec fn Stage.holds_all(
  self,
  before: Stage<T>,
  spot: Spot,
  outer: GateId?,
  held: [Held<T>],
  trees: [Tree<T>],
) -> Bool {
  opaque

  @keeps_order(before, spot.gate(), outer) and every future: Future<T> {
    wanted = outcome_of_first(held.size, drafts(trees, future.answers), spot)
    not @layout.plan().settles(future)
      or @keeps_rules(before, spot, outer, future.of_content(held), wanted, future)
  }
}

// Between these two stages, `hold` chose this gate for a tree.
spec fn is_gate_for<T: Owned>(
  gate: GateId,
  is_boundary_or_group: Bool,
  spot: Spot,
  outer: GateId?,
  before: Stage<T>,
  gated: Stage<T>,
) -> Bool {
  count = before.links.size
  identical(gated.layout.holes, before.layout.holes)
    and identical(gated.layout.answers, before.layout.answers)
    and spot.gate() < count
    and (outer else root_gate) < count
    and (every _, hole in before.layout.holes {
      hole.position.spot.gate() < count and (hole.position.outer else root_gate) < count
    })
    and match spot {
      :inside(around) if is_boundary_or_group =>
        gate == count and gated.links == before.links + [some(around)]
      :in_order(end) => {
        gate == count
          and gated.links == before.links.with_item_at(end, some(gate)) + [before.links[end]]
      }
      else => gate == spot.gate() and gated.links == before.links
    }
}

// Undoes `wrap`.
spec fn Spot.wraps<T: Owned>(self, gate: GateId, held: Held<T>) -> Held<T>? {
  if self is :inside(_) { return held }
  if held is :boundary(own, [], [inner]) and own == gate { inner } else { none }
}

// Between these two stages, `hold` entered the tree's parts, and put them together.
spec fn is_made_of_parts<T: Owned>(
  tree: Tree<T>,
  held: Held<T>,
  spot: Spot,
  outer: GateId?,
  gate: GateId,
  gated: Stage<T>,
  now: Stage<T>,
) -> Bool {
  match tree {
    :leaf(value) => {
      identical(now, gated)
        and spot.wraps(gate, held) is some(:node(own, []))
        and identical(own, value)
    }
    :node(value, parts) => {
      spot.wraps(gate, held) is some(:node(own, content))
        and identical(own, value)
        and has_parts(parts, content, :inside(gate), outer, gated, now)
    }
    :hole(name) => {
      spot.wraps(gate, held) is some(:hole(id))
        and has_hole(name, id, spot, outer, gate, gated, now)
    }
    :boundary(fallback, parts) => {
      held is :boundary(own_gate, own, content)
        and own_gate == gate
        and identical(own, fallback)
        and has_parts(parts, content, :inside(gate), none, gated, now)
    }
    :section(fallback, nodes, parts) => {
      held is :boundary(own_gate, own, [:fallible(id, notice, content)])
        and own_gate == gate
        and identical(notice.nodes, nodes)
        and now.layout.sections.get(id) is some(section)
        and identical(section.content, parts)
        and identical(own, fallback)
        and has_parts(parts, content, :inside(gate), none, gated, now)
    }
    :together(parts) => held is :group(content)
      and has_parts(parts, content, :together(gate), spot.outside_group(outer), gated, now)
    :in_order(parts) => {
      inner: Spot = if spot is :together(_) { spot } else { :in_order(gate) }
      held is :group(content)
        and has_parts(parts, content, inner, spot.outside_group(outer), gated, now)
    }
  }
}

spec fn has_parts<T: Owned>(
  parts: [Tree<T>],
  content: [Held<T>],
  inner: Spot,
  outer: GateId?,
  gated: Stage<T>,
  now: Stage<T>,
) -> Bool {
  content.size == parts.size
    and now.holds_all(gated, inner, outer, content, parts)
    and keeps_links(now.links, inner, gated.links)
}

// Between these two stages, `hold` added this hole.
spec fn has_hole<T: Owned>(
  name: Text,
  id: HoleId,
  spot: Spot,
  outer: GateId?,
  gate: GateId,
  gated: Stage<T>,
  now: Stage<T>,
) -> Bool {
  now.layout.holes.entry_list().last() is some(entry)
    and now.layout.holes.entry_list() == gated.layout.holes.entry_list() + [entry]
    and identical(now.layout.answers, gated.layout.answers)
    and not now.layout.answers.has(name)
    and entry.key == name
    and entry.value.id == id
    and entry.value.position.outer == outer
    and if spot is :in_order(end) {
      entry.value.position.spot is :in_order(own_end)
        and own_end == gate + 1
        and end < gated.links.size
        and now.links == gated.links.with_item_at(end, some(own_end)) + [some(gate)]
    } else {
      entry.value.position.spot == spot and now.links == gated.links
    }
}

// A tree keeps the rules if its parts do.
proof fn holds_by_parts<T: Owned>(
  tree: Tree<T>,
  held: Held<T>,
  position: Position,
  gate: GateId,
  before: Stage<T>,
  gated: Stage<T>,
  now: Stage<T>,
) {
  spec spot = position.spot
  spec outer = position.outer

  require is_gate_for(gate, tree.is_boundary_or_group(), spot, outer, before, gated)
  require is_made_of_parts(tree, held, spot, outer, gate, gated, now)

  claim now.holds(before, spot, outer, held, tree)

  keeps_order_by_parts(tree, held, spot, outer, gate, before, gated, now)
  prove every future: Future<T> {
    if now.layout.plan().settles(future) {
      wanted = outcome(draft(tree, future.answers), spot)
      now.keeps_rules(before, spot, outer, future.of_held(held), wanted, future)
    }
  } by {
    if tree is :section(_, notice, _) { notice_is_ready(notice) }
    prove gate < before.links.size or before.layout.clears(gate, future)
    inside = Spot.inside(gate)
    outside = spot.outside_group(outer)
    match tree {
      :leaf(_) => {}
      :hole(name) => if spot.wraps(gate, held) is some(:hole(id)) {
        hole_keeps_rules(name, id, spot, outer, gate, before, gated, now, future)
      }
      :node(_, parts) => if spot.wraps(gate, held) is some(:node(_, content)) {
        parts_keep_rules(parts, content, false, spot, outer, inside, before, gated, now, future)
      }
      :boundary(_, parts) => if held is :boundary(_, _, content) {
        parts_keep_rules(parts, content, true, spot, none, inside, before, gated, now, future)
      }
      :section(_, _, parts) => if held is :boundary(_, _, [:fallible(_, _, content)]) {
        parts_keep_rules(parts, content, true, spot, none, inside, before, gated, now, future)
      }
      :together(parts) => if held is :group(content) {
        parts_keep_rules(
          parts,
          content,
          true,
          spot,
          outside,
          :together(gate),
          before,
          gated,
          now,
          future,
        )
      }
      :in_order(parts) => if held is :group(content) {
        inner: Spot = if spot is :together(_) { spot } else { :in_order(gate) }
        parts_keep_rules(parts, content, true, spot, outside, inner, before, gated, now, future)
      }
    }
  }
}

proof fn hole_keeps_rules<T: Owned>(
  name: Text,
  id: HoleId,
  spot: Spot,
  outer: GateId?,
  gate: GateId,
  before: Stage<T>,
  gated: Stage<T>,
  now: Stage<T>,
  future: Future<T>,
) {
  spec shown = if spot is :inside(_) or future.opens(gate) { future.of_hole(id) } else { [] }
  spec tree = draft_of_hole(name, future.answers)

  require is_gate_for(gate, false, spot, outer, before, gated)
    and has_hole(name, id, spot, outer, gate, gated, now)

  claim now.keeps_rules(before, spot, outer, shown, outcome(tree, spot), future)

  hole = now.layout.holes.entry_list()[gated.layout.holes.size].value
  prove every other: GateId {
    now.layout.clears(other, future)
      == (before.layout.clears(other, future) and hole.lets_open(other, tree))
  }
}

// A tree's parts are behind a gate, which opens when they pass if it's the tree's own.
proof fn parts_keep_rules<T: Owned>(
  parts: [Tree<T>],
  content: [Held<T>],
  is_boundary_or_group: Bool,
  spot: Spot,
  outer: GateId?,
  inner: Spot,
  before: Stage<T>,
  gated: Stage<T>,
  now: Stage<T>,
  future: Future<T>,
) {
  spec gate = inner.gate()
  spec is_own = gate == before.links.size
  spec wanted = outcome_of_first(parts.size, drafts(parts, future.answers), inner)

  require is_gate_for(gate, is_boundary_or_group, spot, outer, before, gated)
  require has_parts(parts, content, inner, outer, gated, now)
    and (is_own or inner is not :in_order(_))

  require now.layout.plan().settles(future)

  claim now.holds_gates(before, gate, outer, wanted, future)
  claim if now.predicts(future, before.links.size) and not wanted.holds_back(outer) {
    is_turn = before.gives_turn(spot, future)
    wanted.is_shown(
      future.of_content(content),
      inner,
      if inner is :in_order(_) { is_turn } else { future.opens(gate) },
    )
      and future.opens(gate) == (is_turn and (wanted.passes or not is_own))
      and if spot is :in_order(end) { now.reaches(end, future) == future.opens(gate) }
  }
}

proof fn holds_one_more<T: Owned>(
  trees: [Tree<T>],
  held: [Held<T>],
  next: Held<T>,
  position: Position,
  before: Stage<T>,
  earlier: Stage<T>,
  now: Stage<T>,
) {
  spec spot = position.spot
  spec outer = position.outer
  spec next_outer = if spot is :in_order(_) and held.size > 0 { none } else { outer }

  require held.size < trees.size and spot.gate() < before.links.size <= earlier.links.size
  require earlier.holds_all(before, spot, outer, held, trees)
    and now.holds(earlier, spot, next_outer, next, trees[held.size])
  require keeps_links(now.links, spot, earlier.links) and now.layout.has_holes_of(earlier.layout)

  claim now.holds_all(before, spot, outer, held + [next], trees)

  keeps_order_twice(spot.gate(), outer, next_outer, before, earlier, now)
  prove every future: Future<T> {
    if now.layout.plan().settles(future) {
      wanted = outcome_of_first(held.size + 1, drafts(trees, future.answers), spot)
      now.keeps_rules(before, spot, outer, future.of_content(held + [next]), wanted, future)
    }
  } by {
    settled_earlier(earlier.layout.plan(), now.layout.plan(), future)
    all = drafts(trees, future.answers)
    outcome_of_one_more(held.size, all, spot)
  }
}

proof fn outcome_of_one_more<T: Owned>(count: Int, trees: [Draft<T>], spot: Spot) {
  spec first = outcome_of_first(count, trees, spot)
  spec last = outcome(trees[count], spot)
  spec both = outcome_of_first(count + 1, trees, spot)

  require 0 <= count < trees.size

  claim both.passes == (first.passes and last.passes)
  claim both.has_uncovered_hole
    == (first.has_uncovered_hole
      or (last.has_uncovered_hole and (count == 0 or spot is not :in_order(_))))
  claim identical(
    both.view,
    first.view + if first.passes or not spot.is_in_group() { last.view } else { last.fallback },
  )
  claim identical(both.fallback, first.fallback + last.fallback)
}
