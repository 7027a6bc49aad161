// Why each hole's scope says where it stands in the caller's trees.

part of layout

// The holes and sections that have been entered. This only ever grows.
spec data Plan<T: Owned> { holes: Map<Text, Hole>, sections: List<Section<T>> }

spec fn Layout.plan(self) -> Plan<T> { Plan { holes: @holes, sections: @sections } }

spec fn Plan.extends(self, before: Plan<T>) -> Bool {
  before.holes.entry_list().is_prefix_of(@holes.entry_list())
    and before.sections.size <= @sections.size
    and identical(@sections[..before.sections.size], before.sections)
}

spec fn Layout.scope_of(self, name: Str) -> Scope { @holes.get(name)?.position.scope else Scope {} }

// A hole that a section needs holds back that section's gate.
spec fn Position.is_wired(self, nesting: Nesting) -> Bool {
  nesting.has(@scope.section)
    and if @scope.needed_by() is some(id) { nesting.gates.get(id) == @spot.outside_group(@outer) }
}

spec fn Plan.matches(self, nesting: Nesting) -> Bool {
  opaque

  @sections.size == nesting.sections.size
    and nesting.holes.get(root_hole) is some(none)
    and (every id, section in @sections { nesting.sections[id] == section.around })
    and every _, hole in @holes {
      nesting.holes.get(hole.id) == some(hole.position.scope.section)
        and hole.position.is_wired(nesting)
    }
}

spec fn Plan.can_enter(self, position: Position, nesting: Nesting) -> Bool {
  @matches(nesting) and position.is_wired(nesting)
}

spec fn Scope.covered(self) -> Scope { Scope { ..self, is_covered: true } }

spec fn Scope.of_child(self, at: Int, grouping: Grouping) -> Scope {
  if grouping is :in_order and at > 0 { @covered() } else { self }
}

// This tree's holes and sections were entered with the right scopes, if this one is the tree's own.
spec fn Plan.has_scoped(self, tree: Tree<T>, scope: Scope, grouping: Grouping) -> Bool {
  decreases (tree.size(), 0)

  match tree {
    :leaf(_) => true
    :hole(name) => {
      @holes.get(name) is some(hole)
        and hole.position.scope == scope
        and hole.position.spot.grouping() == grouping
    }
    :node(_, parts) => @has_scoped_all(parts, scope, :ungrouped)
    :boundary(_, parts) => @has_scoped_all(parts, scope.covered(), :ungrouped)
    :section(_, _, parts) => any id: SectionId { @has_section(id, scope.section, parts) }
    :in_order(parts) => @has_scoped_all(parts, scope, grouping.within_ordered_group())
    :together(parts) => @has_scoped_all(parts, scope, :together)
  }
}

spec fn Plan.has_scoped_all(self, trees: [Tree<T>], scope: Scope, grouping: Grouping) -> Bool {
  decreases (trees.sum(tree => tree.size()), 1)

  every at, tree in trees { @has_scoped(tree, scope.of_child(at, grouping), grouping) }
}

spec fn Plan.has_section(self, id: SectionId, around: SectionId?, content: [Tree<T>]) -> Bool {
  @sections.get(id) is some(section)
    and section.around == around
    and identical(section.content, content)
}

spec fn Plan.has_scoped_sections(self, first: Int) -> Bool {
  opaque

  every id: SectionId {
    if first <= id < @sections.size {
      @has_scoped_all(@sections[id].content, Scope { section: id }, :ungrouped)
    }
  }
}

// Since `before`, trees have been entered in this scope.
spec fn Plan.has_grown(
  self,
  scope: Scope,
  sections: Sections,
  before: Plan<T>,
  earlier: Sections,
) -> Bool {
  @matches(sections.nesting)
    and @has_scoped_sections(before.sections.size)
    and sections.has_grown(scope.section, earlier)
}

proof fn stays_scoped<T: Owned>(
  tree: Tree<T>,
  scope: Scope,
  grouping: Grouping,
  before: Plan<T>,
  now: Plan<T>,
) {
  about before.has_scoped(tree, scope, grouping), now.has_scoped(tree, scope, grouping)
  claim if before.has_scoped(tree, scope, grouping) and now.extends(before) {
    now.has_scoped(tree, scope, grouping)
  }

  if tree is :node(_, parts) | :boundary(_, parts) | :in_order(parts) | :together(parts) {
    inner = grouping_in(tree, grouping)
    own = if tree is :boundary(_, _) { scope.covered() } else { scope }
    prove every at, part in parts {
      if before.has_scoped_all(parts, own, inner) and now.extends(before) {
        now.has_scoped(part, own.of_child(at, inner), inner)
      }
    } by {
      stays_scoped(part, own.of_child(at, inner), inner, before, now)
    }
  }
}

// The grouping of a tree's parts, given the tree's own.
spec fn grouping_in<T: Owned>(tree: Tree<T>, grouping: Grouping) -> Grouping {
  match tree {
    :in_order(_) => grouping.within_ordered_group()
    :together(_) => :together
    else => :ungrouped
  }
}

// The page, the fills and the sections are all scoped, and each hole is in the page or in a fill.
spec fn Layout.is_all_scoped(self) -> Bool {
  opaque

  @plan().has_scoped_all(@page, Scope {}, :ungrouped)
    and @plan().has_scoped_sections(0)
    and hole_names(@page).is_prefix_of(@names())
    and (every name, answer in @answers {
      @holes.get(name) is some(hole)
        and @plan().has_scoped_all(answer.trees, hole.position.scope, hole.position.spot.grouping())
    })
    and every name in @names() {
      hole_names(@page).has(name)
        or any _, answer in @answers { hole_names(answer.trees).has(name) }
    }
}

proof fn stays_all_scoped<T: Owned>(
  name: Text,
  answer: Answer<T>,
  before: Layout<T>,
  now: Layout<T>,
) {
  require before.is_all_scoped()
    and not before.answers.has(name)
    and identical(now.page, before.page)
  require now.has_holes_of(before) and now.names() == before.names() + hole_names(answer.trees)
  require identical(now.answers, before.answers.with_entry(name, answer))
  require now.plan().has_scoped_sections(before.sections.size)
  require before.holes.get(name) is some(hole)
    and now.plan().has_scoped_all(answer.trees, hole.position.scope, hole.position.spot.grouping())
  claim now.is_all_scoped()

  prove every other, entered in before.holes { now.holes.get(other) == entered }
}
