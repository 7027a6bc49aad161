// Why the layout still keeps the rules after each fill, and why the present is a future it allows.

part of layout

// In this future, the holes that are filled now have the same answers.
spec fn Layout.has_answers_of(self, future: Future<T>) -> Bool {
  every name, answer in @answers {
    identical(
      draft_of_hole(name, future.answers),
      :filled(drafts(answer.trees, future.answers), answer.has_failed),
    )
  }
}

spec fn Stage.allows(self, future: Future<T>) -> Bool {
  opaque

  @predicts(future, 0)
    and @layout.has_answers_of(future)
    and @layout.plan().settles(future)
    and identical(future.of_hole(root_hole), revealed(drafts(@layout.page, future.answers)))
}

// This is what `fill_hole` does, from a stage at which the hole has just been marked as filled.
spec fn Stage.has_entered(
  self,
  marked: Stage<T>,
  position: Position,
  content: [Held<T>],
  trees: [Tree<T>],
) -> Bool {
  has_parts(trees, content, position.spot, position.outer, marked, self)
    and @layout.has_added(hole_names(trees), marked.layout)
}

proof fn page_keeps_rules<T: Owned>(content: [Held<T>], empty: Stage<T>, now: Stage<T>) {
  require empty.layout.holes.is_empty() and empty.links == [none]
  require now.has_entered(empty, Position { spot: :inside(root_gate) }, content, empty.layout.page)
  claim now.is_ordered()
  claim every future: Future<T> {
    if now.allows(future) {
      future.opens(root_gate) == can_reveal(drafts(now.layout.page, future.answers))
        and future.shows_fill(root_hole, content, [root_gate])
    }
  }
}

// A fill's trees take over from its hole in holding back the gates. So a future that's allowed
// after the fill was allowed before it, and there the hole shows the held content.
proof fn fill_keeps_rules<T: Owned>(
  name: Text,
  hole: Hole,
  answer: Answer<T>,
  content: [Held<T>],
  hole_gates: [GateId],
  before: Stage<T>,
  marked: Stage<T>,
  now: Stage<T>,
) {
  require before.layout.holes.get(name) == hole and not before.layout.answers.has(name)
  require before.layout.is_wired(hole_gates, before.links) and before.is_ordered()
  require marked.links == before.links and identical(marked.layout.plan(), before.layout.plan())
  require identical(marked.layout.page, before.layout.page)
  require identical(marked.layout.answers, before.layout.answers.with_entry(name, answer))
  require now.has_entered(marked, hole.position, content, answer.trees)
  claim now.is_ordered()
  claim every future: Future<T> {
    if now.allows(future) {
      before.allows(future) and future.shows_fill(hole.id, content, hole_gates)
    }
  } by {
    settled_earlier(before.layout.plan(), now.layout.plan(), future)
    parts = drafts(answer.trees, future.answers)
    tree = draft_of_hole(name, future.answers)
    wanted = outcome_of_first(parts.size, parts, hole.position.spot)
    prove now.predicts(future, 0) and now.layout.has_answers_of(future)
    prove identical(tree, :filled(parts, answer.has_failed))
    prove passes(tree, hole.position.spot.is_in_group()) == wanted.passes
    prove tree.has_uncovered_hole(hole.position.spot.grouping()) == wanted.has_uncovered_hole
    prove identical(tree.view(hole.position.spot.is_in_group()), wanted.view)
    prove now.keeps_rules(
      marked,
      hole.position.spot,
      hole.position.outer,
      future.of_content(content),
      wanted,
      future,
    )
    prove now.predicts(future, before.links.size)
    prove every gate: GateId {
      before.layout.clears(gate, future)
        == (marked.layout.clears(gate, future) and hole.lets_open(gate, tree))
    }

    prove now.follows_links(future) and before.follows_links(future)
    prove before.waits_for(hole.gate(), hole.position.outer, future)
    prove before.waits_for(hole.position.spot.gate(), hole.position.outer, future)
    prove if wanted.holds_back(hole.position.outer) {
      not before.reaches(hole.gate(), future)
        and not before.reaches(hole.position.spot.gate(), future)
    }

    prove before.layout.shows_holes(future) and before.layout.has_answers_of(future)
    prove before.predicts(future, 0)
    prove identical(future.of_hole(hole.id), wanted.view)
    prove if future.opens(hole_gates[hole.id]) { marked.gives_turn(hole.position.spot, future) }
    prove if hole.position.spot is :together(gate) | :inside(gate) and future.opens(gate) {
      wanted.passes
    }
  }
}

// The holes in a fill are newer than the hole that it fills, so no fill is inside itself.
spec fn Layout.is_nested(self) -> Bool {
  opaque

  every name, answer in @answers {
    every inner in hole_names(answer.trees) { @holes.has(inner) and @age(name) < @age(inner) }
  }
}

spec fn Layout.age(self, name: Text) -> Int {
  if @holes.get(name) is some(hole) { hole.id } else { 0 }
}

proof fn stays_nested<T: Owned>(name: Text, answer: Answer<T>, before: Layout<T>, now: Layout<T>) {
  require before.is_nested() and before.holes.has(name)
  require now.has_holes_of(before) and now.names() == before.names() + hole_names(answer.trees)
  require identical(now.answers, before.answers.with_entry(name, answer))
  claim now.is_nested()

  prove every other, hole in before.holes { now.holes.get(other) == hole }
  prove before.age(name) <= before.holes.size
  prove every i, inner in hole_names(answer.trees) {
    now.holes.entry_list()[before.holes.size + i].key == inner
      and now.holes.has(inner)
      and now.age(inner) > before.holes.size
  }
}

// A hole's draft depends only on its own answer, and those of newer holes.
proof fn older_answers_are_ignored<T: Owned>(
  layout: Layout<T>,
  name: Text,
  some_answers: Answers<T>,
) {
  require layout.is_nested()
  require every other: Text {
    layout.age(other) < layout.age(name)
      or identical(some_answers.get(other), layout.answers.get(other))
  }

  claim has_same_draft(name, some_answers, layout.answers)
  decreases (layout.holes.size - layout.age(name), 1)

  if layout.answers.get(name) is some(answer) {
    fill_ignores_itself(layout, name, answer.trees, some_answers)
    fill_ignores_itself(layout, name, answer.trees, layout.answers)
  }
}

proof fn fill_ignores_itself<T: Owned>(
  layout: Layout<T>,
  name: Text,
  trees: [Tree<T>],
  some_answers: Answers<T>,
) {
  require layout.is_nested()
    and layout.answers.get(name) is some(own)
    and identical(own.trees, trees)
  require every other: Text {
    layout.age(other) < layout.age(name)
      or identical(some_answers.get(other), layout.answers.get(other))
  }

  claim identical(drafts(trees, some_answers.without(name)), drafts(trees, layout.answers))
  decreases (layout.holes.size - layout.age(name), 0)

  prove every inner in hole_names(trees) {
    has_same_draft(inner, some_answers.without(name), layout.answers)
  } by {
    older_answers_are_ignored(layout, inner, some_answers.without(name))
  }

  only_holes_matter(trees, some_answers.without(name), layout.answers)
}

pub proof fn present_is_allowed<T: Owned>(
  layout: Layout<T>,
  schedule: Schedule,
  present: Future<T>,
) {
  require layout.matches(schedule)
  require identical(present.answers, layout.answers) and present.opened == schedule.opened()
  require identical(present.holes, layout.hole_views()) and layout.plan().settles(present)
  claim layout.allows(present, schedule)

  prove layout.has_answers_of(present) by {
    prove every name, answer in layout.answers {
      identical(
        drafts(answer.trees, layout.answers.without(name)),
        drafts(answer.trees, layout.answers),
      )
    } by {
      fill_ignores_itself(layout, name, answer.trees, layout.answers)
    }
  }

  prove every gate: GateId {
    if gate < schedule.gate_count() {
      present.opens(gate)
        == (layout.stage(schedule).reaches(gate, present) and layout.clears(gate, present))
    }
  } by {
    opens_as_predicted(layout, schedule, gate, present)
  }
}

proof fn opens_as_predicted<T: Owned>(
  layout: Layout<T>,
  schedule: Schedule,
  gate: GateId,
  present: Future<T>,
) {
  require layout.matches(schedule) and gate < schedule.gate_count()
  require identical(present.answers, layout.answers) and present.opened == schedule.opened()
  claim present.opens(gate)
    == (layout.stage(schedule).reaches(gate, present) and layout.clears(gate, present))

  opens_when_clear(schedule, gate)
  open_gates_have_no_holes(schedule)
  every_id_has_a_name(layout)
}
