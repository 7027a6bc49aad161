// Says where a tree stands, and where its parts do.

part of layout

type Position {
  spot: Spot,
  // An uncovered hole in a group holds back what's around the group, which may be the child of
  // another group, and so on. Each of those gates comes after the next one out, so the hole only
  // has to hold back this outermost one. It's none where a hole holds back just the nearest gate.
  outer: GateId? = none,
  scope: Scope = Scope {},
}

// What a tree is directly in, which decides what it waits for.
type Spot =
  // In the content of the boundary that has this gate.
  | inside(GateId)
  // Among an ordered group's children, whose chain of gates grows just before `end`.
  | in_order(end: GateId)
  // Among the children that share this gate.
  | together(GateId)

// The nearest section around a tree, and whether a hole in the tree's place is covered there.
type Scope { section: SectionId? = none, is_covered: Bool = false }

// The section that fails if a hole in this scope does.
fn Scope.needed_by(self) -> SectionId? {
  if @is_covered { none } else { @section }
}

// A covered hole holds back nothing further out, and its failure doesn't fail a section.
fn Position.covered(self) -> Position {
  Position { spot: @spot, outer: none, scope: Scope { ..@scope, is_covered: true } }
}

// Where one of several trees stands. An ordered group covers every child but its first.
fn Position.of_sibling(self, at: Int) -> Position {
  if @spot is :in_order(_) and at > 0 { @covered() } else { self }
}

// These say where the parts of a tree stand, if the tree stands here and has this gate.

fn Position.in_node(self, gate: GateId) -> Position { Position { ..self, spot: :inside(gate) } }
fn Position.in_boundary(self, gate: GateId) -> Position { @in_node(gate).covered() }

fn Position.in_section(gate: GateId, section: SectionId) -> Position {
  Position { spot: :inside(gate), scope: Scope { section } }
}

fn Position.in_together_group(self, gate: GateId) -> Position { @in_group(:together(gate)) }

// Children that appear all at once are in order too.
fn Position.in_ordered_group(self, gate: GateId) -> Position {
  @in_group(if @spot is :together(_) { @spot } else { :in_order(gate) })
}

fn Position.in_group(self, spot: Spot) -> Position {
  Position { spot, outer: @spot.outside_group(@outer), scope: @scope }
}

// The outer gate for the children of a group that stands at this spot.
fn Spot.outside_group(self, outer: GateId?) -> GateId? {
  if self is :inside(around) { outer else around } else { outer }
}

// Returns the gate that a tree at this spot waits behind, and adds it if it's the tree's own.
fn Spot.choose_gate<T: Owned>(self, edit schedule: Schedule, tree: Tree<T>) -> GateId {
  proved require if self is :in_order(end) { schedule.can_insert_before(end) }
  claim has_grown(schedule, self, old schedule)

  match self {
    :inside(around) => if tree.is_boundary_or_group() { schedule.add_gate(around) } else { around }
    :in_order(end) => schedule.insert_gate(end)
    :together(shared) => shared
  }
}

// A node or a hole that's a group's child gets a boundary, with no fallback.
fn Spot.wrap<T: Owned>(self, gate: GateId, take held: Held<T>) -> Held<T> {
  if self is :inside(_) { held } else { :boundary(gate, [], [held]) }
}
