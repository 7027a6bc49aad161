// Why a hole's own gate can't open before its outer gate does.

part of layout

// In this future, no gate is open unless the one that it comes after is.
spec fn Stage.follows_links(self, future: Future<T>) -> Bool {
  every gate: GateId { not future.opens(gate) or @reaches(gate, future) }
}

// In this future, the gate's turn doesn't come while the outer gate is closed.
spec fn Stage.waits_for(self, gate: Int, outer: GateId?, future: Future<T>) -> Bool {
  if outer is some(id) and @reaches(gate, future) { future.opens(id) } else { true }
}

spec fn Stage.holes_wait(self, future: Future<T>) -> Bool {
  every _, hole in @layout.holes { @waits_for(hole.gate(), hole.position.outer, future) }
}

// Each hole's gate comes after its outer gate, perhaps by way of others.
spec fn Stage.is_ordered(self) -> Bool {
  opaque

  every future: Future<T> { not @follows_links(future) or @holes_wait(future) }
}

// Every gate still comes after those that it did before. The new holes' gates come after their
// outer ones, so long as this gate comes after this outer one.
spec fn Stage.keeps_order(self, before: Stage<T>, gate: GateId, outer: GateId?) -> Bool {
  opaque

  every future: Future<T> {
    if @follows_links(future) {
      before.follows_links(future)
        and (every other: Int { not @reaches(other, future) or before.reaches(other, future) })
        and if before.holes_wait(future) and before.waits_for(gate, outer, future) {
          @holes_wait(future)
        }
    }
  }
}

proof fn keeps_order_by_parts<T: Owned>(
  tree: Tree<T>,
  held: Held<T>,
  spot: Spot,
  outer: GateId?,
  gate: GateId,
  before: Stage<T>,
  gated: Stage<T>,
  now: Stage<T>,
) {
  require is_gate_for(gate, tree.is_boundary_or_group(), spot, outer, before, gated)
  require is_made_of_parts(tree, held, spot, outer, gate, gated, now)
  claim now.keeps_order(before, spot.gate(), outer)

  parts_outer: GateId? = match tree {
    :leaf(_) | :node(_, _) | :hole(_) => outer
    :boundary(_, _) | :section(_, _, _) => none
    :in_order(_) | :together(_) => spot.outside_group(outer)
  }

  prove now.keeps_order(gated, gate, parts_outer)

  // The tree's gate is its spot's, or is reached no sooner, so it waits for the parts' outer gate.
  prove every future: Future<T> {
    if before.follows_links(future) and before.waits_for(spot.gate(), outer, future) {
      gated.waits_for(gate, parts_outer, future)
    }
  }
}

proof fn keeps_order_twice<T: Owned>(
  gate: GateId,
  outer: GateId?,
  next_outer: GateId?,
  before: Stage<T>,
  earlier: Stage<T>,
  now: Stage<T>,
) {
  require earlier.keeps_order(before, gate, outer) and now.keeps_order(earlier, gate, next_outer)
  require next_outer is none or next_outer == outer
  claim now.keeps_order(before, gate, outer)
}
