// Why the right sections fail, and why filling their holes with nothing changes nothing that shows.

part of layout

// The layout, and whether each of its sections has failed or is lost.
pub spec data Ledger<T: Owned> { layout: Layout<T>, failed: List<Bool>, lost: List<Bool> }

pub spec fn Layout.ledger(self, sections: Sections) -> Ledger<T> {
  Ledger { layout: self, failed: sections.failed(), lost: sections.lost() }
}

pub spec fn Ledger.has_lost(self, name: Str) -> Bool {
  is_lost(@lost, @layout.scope_of(name).section)
}

spec fn Ledger.has_failed(self, id: SectionId) -> Bool { @failed.get(id) == true }

spec fn Ledger.blames(self, name: Text, id: SectionId) -> Bool {
  @layout.answers.get(name) is some(answer)
    and answer.has_failed
    and @layout.scope_of(name).needed_by() == id
}

// A section has failed just if a hole that it needs has, and then no hole in it is unfilled.
pub spec fn Ledger.is_settled(self) -> Bool {
  opaque

  (every name: Text { @layout.answers.has(name) or not @has_lost(name) }) and every id: SectionId {
    @has_failed(id) == any name: Text { @blames(name, id) }
  }
}

// The layout has this answer for the hole, or else the hole is lost and has a stub.
pub spec fn Ledger.agrees(self, name: Text, answer: Answer<T>?) -> Bool {
  identical(@layout.answers.get(name), answer)
    or (@has_lost(name) and @layout.answers.get(name) is some(stub) and is_stub_of(stub, answer))
}

pub spec fn Ledger.stands_for(self, given: Answers<T>) -> Bool {
  every name: Text { @agrees(name, given.get(name)) }
}

// The only change since `before` is that this answer has been entered.
pub spec fn Ledger.has_entered(self, name: Str, answer: Answer<T>, before: Ledger<T>) -> Bool {
  @layout.names() == before.layout.names() + hole_names(answer.trees)
    and identical(@layout.answers, before.layout.answers.with_entry(name, answer))
    and (every id: SectionId { @has_failed(id) == before.has_failed(id) })
    and every other: Text {
      if hole_names(answer.trees).has(other) {
        not before.layout.names().has(other) and @has_lost(other) == before.has_lost(name)
      } else {
        @has_scope_of(other, before)
      }
    }
}

spec fn Ledger.has_scope_of(self, name: Text, other: Ledger<T>) -> Bool {
  @layout.scope_of(name) == other.layout.scope_of(name) and @has_lost(name) == other.has_lost(name)
}

// The only change since `before` is that these lost holes have been filled with nothing.
pub spec fn Ledger.has_dropped(self, names: [Text], before: Ledger<T>) -> Bool {
  @layout.names() == before.layout.names()
    and (every id: SectionId { @has_failed(id) == before.has_failed(id) })
    and (every name: Text { @has_scope_of(name, before) })
    and every name: Text {
      if names.has(name) {
        before.layout.is_unfilled(name) and @has_stub(name)
      } else {
        identical(@layout.answers.get(name), before.layout.answers.get(name))
      }
    }
}

pub spec fn Ledger.has_stub(self, name: Text) -> Bool {
  @has_lost(name) and @layout.answers.get(name) is some(stub) and is_stub_of(stub, none)
}

pub spec fn Ledger.has_lost_all(self, holes: [HoleId]) -> Bool {
  every hole in holes {
    0 < hole <= @layout.names().size and @has_lost(@layout.names()[hole - 1])
  }
}

// The only change since `before` is that any section that needs this hole has failed.
pub spec fn Ledger.has_blamed(self, name: Str, before: Ledger<T>) -> Bool {
  section = @layout.scope_of(name).needed_by()
  identical(@layout, before.layout)
    and (every id: SectionId { @has_failed(id) == (before.has_failed(id) or section == id) })
    and (every other: Text { @has_lost(other) or not before.has_lost(other) })
    and (section is none or @has_lost(name))
}

// Since `before`, this hole has failed, and just these others have been dropped.
pub spec fn Ledger.has_failed_hole(
  self,
  name: Str,
  answer: Answer<T>,
  dropped: [Text],
  before: Ledger<T>,
) -> Bool {
  @layout.names() == before.layout.names()
    and (before.layout.section_that_needs(name) is none or @has_lost(name))
    and (every other: Text { @has_lost(other) or not before.has_lost(other) })
    and identical(@layout.answers.get(name), some(answer))
    and every other: Text {
      if dropped.has(other) {
        other != name and before.layout.is_unfilled(other) and @has_stub(other)
      } else {
        other == name or identical(@layout.answers.get(other), before.layout.answers.get(other))
      }
    }
}

pub proof fn fill_settles<T: Owned>(
  name: Text,
  trees: List<Tree<T>>,
  before: Ledger<T>,
  now: Ledger<T>,
) {
  require before.is_settled() and before.layout.is_unfilled(name)
  require now.has_entered(name, Answer { trees }, before)
  claim now.is_settled()
  claim every given: Answers<T> {
    if before.stands_for(given) { now.stands_for(given.with_entry(name, Answer { trees })) }
  }

  prove every other: Text { now.has_lost(other) == before.has_lost(other) }
  prove every id: SectionId {
    every other: Text { now.blames(other, id) == before.blames(other, id) }
  }
}

// A failure marks its section, fills its own hole, and then drops those that are lost.
pub proof fn failure_settles<T: Owned>(
  name: Text,
  answer: Answer<T>,
  dropped: [Text],
  before: Ledger<T>,
  marked: Ledger<T>,
  filled: Ledger<T>,
  now: Ledger<T>,
) {
  require before.is_settled()
    and before.layout.is_unfilled(name)
    and marked.has_blamed(name, before)
  require answer.has_failed and hole_names(answer.trees).size == 0
  require filled.has_entered(name, answer, marked) and now.has_dropped(dropped, filled)
  require every other in marked.layout.names() {
    now.layout.answers.has(other) or before.has_lost(other) or not marked.has_lost(other)
  }

  claim now.is_settled() and now.has_failed_hole(name, answer, dropped, before)

  prove every other: Text { now.has_scope_of(other, marked) }
  prove every id: SectionId {
    now.blames(name, id) == (before.layout.scope_of(name).needed_by() == id) and every other: Text {
      other == name or now.blames(other, id) == before.blames(other, id)
    }
  }
}

proof fn enters_in_ledger<T: Owned>(
  name: Text,
  answer: Answer<T>,
  before: Layout<T>,
  earlier: Sections,
  now: Layout<T>,
  sections: Sections,
) {
  require before.plan().matches(earlier.nesting) and now.plan().matches(sections.nesting)
  require now.has_holes_of(before) and now.names() == before.names() + hole_names(answer.trees)
  require identical(now.answers, before.answers.with_entry(name, answer))
  require sections.has_grown(before.scope_of(name).section, earlier)
  require earlier.nesting.holes.size == before.holes.size + 1
  claim now.ledger(sections).has_entered(name, answer, before.ledger(earlier))

  prove every other, hole in before.holes { now.holes.get(other) == hole }
  prove every i, inner in hole_names(answer.trees) {
    now.holes.entry_list()[before.holes.size + i].key == inner
      and now.holes.has(inner)
      and now.age(inner) > before.holes.size
  }
}

pub proof fn all_are_dropped<T: Owned>(layout: Layout<T>, schedule: Schedule) {
  require layout.matches(schedule) and layout.ledger(schedule.sections).is_settled()
  claim schedule.has_dropped_all()

  ids_stand_for_names(layout, schedule)
}

// What the schedule says of a hole's id, the layout says of its name.
pub proof fn ids_stand_for_names<T: Owned>(layout: Layout<T>, schedule: Schedule) {
  require layout.matches(schedule)
  claim schedule.hole_count() == layout.names().size + 1
  claim every id, around in schedule.sections.nesting.holes {
    if id == root_hole {
      around is none
    } else {
      name = layout.names()[id - 1]
      around == layout.scope_of(name).section and schedule.filled()[id] == layout.answers.has(name)
    }
  }
}

// A section that needs an unfilled hole hasn't been revealed.
pub proof fn can_still_fail<T: Owned>(layout: Layout<T>, schedule: Schedule, name: Text) {
  require layout.matches(schedule) and layout.is_unfilled(name)
  claim if layout.section_that_needs(name) is some(id) {
    schedule.sections.nesting.gates.get(id) is some(gate) and schedule.is_closed(gate)
  }

  open_gates_have_no_holes(schedule)
}

// All that the lemmas below need to know.
spec fn Ledger.is_sound(self) -> Bool {
  opaque

  @is_settled() and @layout.is_nested() and @layout.is_all_scoped() and every id: SectionId {
    if @layout.sections.get(id) is some(section) {
      is_lost(@lost, id) == (@has_failed(id) or is_lost(@lost, section.around))
    }
  }
}

// Each hole in these trees is at least this new, which shows that a walk through the fills ends.
spec fn Layout.are_from(self, age: Int, trees: [Tree<T>]) -> Bool {
  age <= @holes.size + 1 and every name in hole_names(trees) { @age(name) >= age }
}

proof fn fill_is_scoped<T: Owned>(ledger: Ledger<T>, name: Text) {
  spec layout = ledger.layout

  require ledger.is_sound()

  claim if layout.answers.get(name) is some(answer) {
    layout.holes.get(name) is some(hole)
      and layout.plan()
        .has_scoped_all(answer.trees, hole.position.scope, hole.position.spot.grouping())
      and layout.are_from(layout.age(name) + 1, answer.trees)
      and identical(
        draft_of_hole(name, layout.answers),
        :filled(drafts(answer.trees, layout.answers), answer.has_failed),
      )
      and if answer.has_failed and hole.position.scope.needed_by() is some(id) {
        ledger.has_failed(id)
      }
  } else {
    not ledger.has_lost(name)
  }

  if layout.answers.get(name) is some(answer) {
    fill_ignores_itself(layout, name, answer.trees, layout.answers)
  }
}

proof fn section_is_scoped<T: Owned>(ledger: Ledger<T>, id: SectionId) {
  require ledger.is_sound()
  claim if ledger.layout.sections.get(id) is some(section) {
    ledger.layout.plan().has_scoped_all(section.content, Scope { section: id }, :ungrouped)
      and is_lost(ledger.lost, id)
        == (ledger.has_failed(id) or is_lost(ledger.lost, section.around))
  }
}

// A section has failed if it has an uncovered failure, and then it has no uncovered hole.
proof fn uncovered_is_needed<T: Owned>(
  ledger: Ledger<T>,
  trees: [Tree<T>],
  id: SectionId,
  grouping: Grouping,
  age: Int,
) {
  spec layout = ledger.layout

  require ledger.is_sound() and layout.are_from(age, trees)
  require layout.plan().has_scoped_all(trees, Scope { section: id }, grouping)

  claim if have_uncovered_failure(drafts(trees, layout.answers), grouping) { ledger.has_failed(id) }
  claim if have_uncovered_hole(drafts(trees, layout.answers), grouping) {
    not is_lost(ledger.lost, id)
  }

  decreases (ledger.layout.holes.size + 1 - age, trees.sum(tree => tree.size()))

  prove every at, tree in trees {
    if at == 0 or grouping is not :in_order {
      own = draft(tree, layout.answers)
      (ledger.has_failed(id) or not own.has_uncovered_failure(grouping))
        and not (is_lost(ledger.lost, id) and own.has_uncovered_hole(grouping))
    }
  } by {
    prove layout.plan().has_scoped(tree, Scope { section: id }, grouping)
    match tree {
      :hole(name) => {
        fill_is_scoped(ledger, name)
        if layout.answers.get(name) is some(answer) {
          uncovered_is_needed(ledger, answer.trees, id, grouping, layout.age(name) + 1)
        }
      }
      :node(_, parts) | :in_order(parts) | :together(parts) => {
        uncovered_is_needed(ledger, parts, id, grouping_in(tree, grouping), age)
      }
      :leaf(_) | :boundary(_, _) | :section(_, _, _) => {}
    }
  }
}

// Whether the rules say that each section has failed, by its id.
spec fn Layout.outcomes(self) -> [Bool] {
  @sections.map(section => fails_section(drafts(section.content, @answers)))
}

// A failure here fails the section that needs it, and unless it's lost, its holes are the page's.
spec fn Ledger.counts(self, own: Draft<T>, scope: Scope, grouping: Grouping) -> Bool {
  (if scope.needed_by() is some(id) and own.has_uncovered_failure(grouping) {
    @layout.outcomes().get(id) == true
  })
    and every name: Text {
      if own.has_hole_named(name) and not is_lost(@lost, scope.section) {
        wants(drafts(@layout.page, @layout.answers), name)
      }
    }
}

spec fn Ledger.counts_hole(self, name: Text) -> Bool {
  @layout.holes.get(name) is some(hole)
    and @counts(
      draft_of_hole(name, @layout.answers),
      hole.position.scope,
      hole.position.spot.grouping(),
    )
}

// If some trees count, so does each hole in them.
proof fn counts_within<T: Owned>(
  ledger: Ledger<T>,
  trees: [Tree<T>],
  scope: Scope,
  grouping: Grouping,
  name: Text,
) {
  spec layout = ledger.layout

  require ledger.is_sound() and layout.plan().has_scoped_all(trees, scope, grouping)
  require every at, tree in trees {
    ledger.counts(draft(tree, layout.answers), scope.of_child(at, grouping), grouping)
  }

  claim if hole_names(trees).has(name) { ledger.counts_hole(name) }

  decreases (trees.sum(tree => tree.size()), 1)

  prove every at, tree in trees { ledger.counts_hole(name) or not tree.names().has(name) } by {
    counts_within_one(ledger, tree, scope.of_child(at, grouping), grouping, name)
  }
}

proof fn counts_within_one<T: Owned>(
  ledger: Ledger<T>,
  tree: Tree<T>,
  scope: Scope,
  grouping: Grouping,
  name: Text,
) {
  spec layout = ledger.layout

  require ledger.is_sound() and layout.plan().has_scoped(tree, scope, grouping)
  require ledger.counts(draft(tree, layout.answers), scope, grouping)

  claim if tree.names().has(name) { ledger.counts_hole(name) }

  decreases (tree.size(), 0)

  match tree {
    :leaf(_) | :hole(_) => {}
    :node(_, parts) | :in_order(parts) | :together(parts) => {
      counts_within(ledger, parts, scope, grouping_in(tree, grouping), name)
    }
    :boundary(_, parts) => counts_within(ledger, parts, scope.covered(), :ungrouped, name)
    :section(_, _, parts) => {
      prove every id: SectionId {
        if layout.plan().has_section(id, scope.section, parts) and hole_names(parts).has(name) {
          ledger.counts_hole(name)
        }
      } by {
        uncovered_is_needed(ledger, parts, id, :ungrouped, 0)
        counts_within(ledger, parts, Scope { section: id }, :ungrouped, name)
      }
    }
  }
}

proof fn every_hole_counts<T: Owned>(ledger: Ledger<T>, name: Text) {
  spec layout = ledger.layout

  require ledger.is_sound() and layout.holes.has(name)

  claim ledger.counts_hole(name)

  decreases ledger.layout.age(name)

  counts_within(ledger, layout.page, Scope {}, :ungrouped, name)
  prove every outer, answer in layout.answers {
    if hole_names(answer.trees).has(name) { ledger.counts_hole(name) }
  } by {
    fill_is_scoped(ledger, outer)
    every_hole_counts(ledger, outer)
    if layout.holes.get(outer) is some(hole) {
      counts_within(ledger, answer.trees, hole.position.scope, hole.position.spot.grouping(), name)
    }
  }
}

proof fn fails_by_the_rules<T: Owned>(ledger: Ledger<T>, id: SectionId) {
  spec layout = ledger.layout

  require ledger.is_sound() and id < layout.sections.size

  claim ledger.has_failed(id) == fails_section(drafts(layout.sections[id].content, layout.answers))
  claim if ledger.has_failed(id) {
    can_reveal(drafts(layout.sections[id].content, layout.answers))
  }

  uncovered_is_needed(ledger, layout.sections[id].content, id, :ungrouped, 0)
  prove every name: Text {
    if ledger.blames(name, id) { layout.outcomes()[id] }
  } by {
    every_hole_counts(ledger, name)
  }
}

// These are the layout's answers and the caller's, less some that are older than this.
spec fn Ledger.stands_for_from(self, age: Int, own: Answers<T>, given: Answers<T>) -> Bool {
  keeps_failures(own, given) and every name: Text {
    if @layout.age(name) >= age {
      identical(own.get(name), @layout.answers.get(name)) and @agrees(name, given.get(name))
    }
  }
}

// Outside the sections that have failed, the layout's answers and the caller's make the same tree.
proof fn stubs_are_hidden<T: Owned>(
  ledger: Ledger<T>,
  own: Answers<T>,
  given: Answers<T>,
  trees: [Tree<T>],
  scope: Scope,
  grouping: Grouping,
  age: Int,
) {
  spec layout = ledger.layout

  require ledger.is_sound()
    and ledger.stands_for_from(age, own, given)
    and not is_lost(ledger.lost, scope.section)
  require layout.plan().has_scoped_all(trees, scope, grouping) and layout.are_from(age, trees)

  claim identical(drafts(trees, own), drafts(trees, given))

  decreases (own.size(), trees.sum(tree => tree.size()))

  prove every at, tree in trees { identical(draft(tree, own), draft(tree, given)) } by {
    here = scope.of_child(at, grouping)
    prove layout.plan().has_scoped(tree, here, grouping)
    prove every name in tree.names() { layout.age(name) >= age }
    match tree {
      :leaf(_) => {}
      :hole(name) => if own.get(name) is some(answer) {
        fill_is_scoped(ledger, name)
        stubs_are_hidden(
          ledger,
          own.without(name),
          given.without(name),
          answer.trees,
          here,
          grouping,
          layout.age(name) + 1,
        )
      }
      :node(_, parts) | :in_order(parts) | :together(parts) => {
        stubs_are_hidden(ledger, own, given, parts, here, grouping_in(tree, grouping), age)
      }
      :boundary(_, parts) =>
        stubs_are_hidden(ledger, own, given, parts, here.covered(), :ungrouped, age)
      :section(_, _, parts) => if fails_section(drafts(parts, own)) {
        failure_stays(parts, :ungrouped, own, given)
      } else {
        prove every name in hole_names(parts) { has_same_draft(name, own, layout.answers) } by {
          older_answers_are_ignored(layout, name, own)
        }

        only_holes_matter(parts, own, layout.answers)
        prove every id: SectionId {
          if layout.plan().has_section(id, scope.section, parts) {
            identical(drafts(parts, own), drafts(parts, given))
          }
        } by {
          section_is_scoped(ledger, id)
          fails_by_the_rules(ledger, id)
          stubs_are_hidden(ledger, own, given, parts, Scope { section: id }, :ungrouped, age)
        }
      }
    }
  }
}

proof fn settled_is_sound<T: Owned>(layout: Layout<T>, schedule: Schedule) {
  require layout.matches(schedule) and layout.ledger(schedule.sections).is_settled()
  claim layout.ledger(schedule.sections).is_sound()
}

// The sections that the schedule has marked are just those that the rules say have failed.
pub proof fn present_is_settled<T: Owned>(
  layout: Layout<T>,
  schedule: Schedule,
  present: Future<T>,
) {
  require layout.matches(schedule) and layout.ledger(schedule.sections).is_settled()
  require identical(present.answers, layout.answers)
    and present.failed == schedule.sections.failed()
  claim layout.plan().settles(present)

  prove every id: SectionId {
    if layout.sections.get(id) is some(section) { section.is_settled(id, present) }
  } by {
    fails_by_the_rules(layout.ledger(schedule.sections), id)
  }
}

// The layout has the caller's tree, and its unfilled holes are that tree's.
pub proof fn has_the_given_tree<T: Owned>(
  layout: Layout<T>,
  schedule: Schedule,
  given: Answers<T>,
) {
  spec ledger = layout.ledger(schedule.sections)

  require layout.matches(schedule) and ledger.is_settled() and ledger.stands_for(given)

  claim identical(drafts(layout.page, layout.answers), drafts(layout.page, given))
  claim every name: Text {
    layout.is_unfilled(name) == wants(drafts(layout.page, layout.answers), name)
  } by {
    if layout.is_unfilled(name) {
      every_hole_counts(ledger, name)
    } else {
      only_unfilled_is_wanted(ledger, layout.page, name, 1)
    }
  }

  settled_is_sound(layout, schedule)
  stubs_are_hidden(ledger, layout.answers, given, layout.page, Scope {}, :ungrouped, 0)
}

proof fn only_unfilled_is_wanted<T: Owned>(
  ledger: Ledger<T>,
  trees: [Tree<T>],
  name: Text,
  age: Int,
) {
  spec layout = ledger.layout

  require ledger.is_sound()
    and age > 0
    and layout.are_from(age, trees)
    and not layout.is_unfilled(name)

  claim not wants(drafts(trees, layout.answers), name)

  decreases (ledger.layout.holes.size + 1 - age, trees.sum(tree => tree.size()))

  prove every tree in trees { not draft(tree, layout.answers).has_hole_named(name) } by {
    prove every other in tree.names() { layout.age(other) >= age }
    if tree is :section(_, notice, _) {
      notice_is_ready(notice)
      only_holes_are_wanted(finished(notice), name)
    }

    match tree {
      :leaf(_) => {}
      :hole(other) => if layout.answers.get(other) is some(answer) {
        fill_is_scoped(ledger, other)
        only_unfilled_is_wanted(ledger, answer.trees, name, layout.age(other) + 1)
      }
      :node(_, parts)
          | :boundary(_, parts)
          | :section(_, _, parts)
          | :in_order(parts)
          | :together(parts) => {
        only_unfilled_is_wanted(ledger, parts, name, age)
      }
    }
  }
}
