// What a receiver should show, given a page and the fills and failures so far. The proofs hold the
// package to this. It's never built, and knows nothing of gates, places, messages or the order of
// the calls.

part proofs/rules

import ./tree { Answer, Answers, Node, Tree, hole_names }

// A `Node`, with no limit on its size.
pub spec data Shape<T: Owned> { value: T, children: List<Shape<T>> }

pub spec fn shapes<T: Owned>(nodes: [Node<T>]) -> [Shape<T>] {
  nodes.map(node => Shape { value: node.value, children: shapes(node.children) })
}

// A `Tree`, with the fills and stand-ins so far put in its holes, and each section made a boundary.
pub spec type Draft<T: Owned> =
  | node(value: T, children: List<Draft<T>>)
  | hole(name: Text)
  | filled(trees: List<Draft<T>>, is_stand_in: Bool)
  | boundary(fallback: List<Node<T>>, content: List<Draft<T>>)
  | in_order(List<Draft<T>>)
  | together(List<Draft<T>>)

pub spec fn drafts<T: Owned>(trees: [Tree<T>], answers: Answers<T>) -> [Draft<T>] {
  claim result.size == trees.size
  claim every i, tree in trees { identical(result[i], draft(tree, answers)) }
  decreases (answers.size(), trees.sum(tree => tree.size()), 1)

  last = trees.last() else return []
  drafts(trees[..trees.size - 1], answers) + [draft(last, answers)]
}

pub spec fn draft<T: Owned>(tree: Tree<T>, answers: Answers<T>) -> Draft<T> {
  decreases (answers.size(), tree.size(), 0)

  match tree {
    :leaf(value) => :node(value, [])
    :node(value, children) => :node(value, drafts(children, answers))
    :hole(name) => draft_of_hole(name, answers)
    :boundary(fallback, content) => :boundary(fallback, drafts(content, answers))
    :section(fallback, notice, content) => {
      parts = drafts(content, answers)
      :boundary(fallback, if fails_section(parts) { finished(notice) } else { parts })
    }
    :in_order(children) => :in_order(drafts(children, answers))
    :together(children) => :together(drafts(children, answers))
  }
}

pub spec fn draft_of_hole<T: Owned>(name: Text, answers: Answers<T>) -> Draft<T> {
  decreases (answers.size(), 0, 0)

  // A fill can't be inside itself. Leaving it out shows that this recursion ends.
  answer = answers.get(name) else return :hole(name)
  :filled(drafts(answer.trees, answers.without(name)), answer.has_failed)
}

pub spec fn finished<T: Owned>(nodes: [Node<T>]) -> [Draft<T>] {
  nodes.map(node => Draft<T>.node(node.value, finished(node.children)))
}

// The complete tree: the content alone, with no boundaries, groups or fallbacks.
pub spec fn content_of<T: Owned>(trees: [Draft<T>]) -> [Shape<T>] {
  trees.flat_map(tree => tree.content())
}

pub spec fn Draft.content(self) -> [Shape<T>] {
  match self {
    :node(value, children) => [Shape { value, children: content_of(children) }]
    :hole(_) => []
    :filled(parts, _) | :boundary(_, parts) | :in_order(parts) | :together(parts) =>
      content_of(parts)
  }
}

pub spec fn Draft.has_hole(self) -> Bool {
  match self {
    :hole(_) => true
    :node(_, parts)
        | :filled(parts, _)
        | :boundary(_, parts)
        | :in_order(parts)
        | :together(parts) => {
      any part in parts { part.has_hole() }
    }
  }
}

pub spec fn has_no_hole<T: Owned>(trees: [Draft<T>]) -> Bool {
  every tree in trees { not tree.has_hole() }
}

// A hole is wanted if it's unfilled, and isn't in a section that has failed.
pub spec fn wants<T: Owned>(trees: [Draft<T>], name: Text) -> Bool {
  any tree in trees { tree.has_hole_named(name) }
}

pub spec fn Draft.has_hole_named(self, name: Text) -> Bool {
  match self {
    :hole(own) => own == name
    :node(_, parts)
        | :filled(parts, _)
        | :boundary(_, parts)
        | :in_order(parts)
        | :together(parts) => {
      any part in parts { part.has_hole_named(name) }
    }
  }
}

// The kind of group that a tree is a child of.
pub spec type Grouping = ungrouped | in_order | together

// An ordered group that's a child of an all-together group appears all at once.
pub spec fn Grouping.within_ordered_group(self) -> Grouping {
  if self is :together { :together } else { :in_order }
}

// Only a boundary covers a hole, or an ordered group that has it in any child but the first.
pub spec fn Draft.has_uncovered_hole(self, grouping: Grouping) -> Bool {
  match self {
    :hole(_) => true
    :boundary(_, _) => false
    :node(_, children) => have_uncovered_hole(children, :ungrouped)
    :filled(trees, _) => have_uncovered_hole(trees, grouping)
    :in_order(children) => have_uncovered_hole(children, grouping.within_ordered_group())
    :together(children) => have_uncovered_hole(children, :together)
  }
}

pub spec fn have_uncovered_hole<T: Owned>(trees: [Draft<T>], grouping: Grouping) -> Bool {
  if grouping is :in_order {
    trees.size > 0 and trees[0].has_uncovered_hole(grouping)
  } else {
    any tree in trees { tree.has_uncovered_hole(grouping) }
  }
}

pub spec fn can_reveal<T: Owned>(content: [Draft<T>]) -> Bool {
  not have_uncovered_hole(content, :ungrouped)
}

// A hole that has failed is covered in the same ways as one that's unfilled.
pub spec fn Draft.has_uncovered_failure(self, grouping: Grouping) -> Bool {
  match self {
    :hole(_) | :boundary(_, _) => false
    :node(_, children) => have_uncovered_failure(children, :ungrouped)
    :filled(trees, is_stand_in) => is_stand_in or have_uncovered_failure(trees, grouping)
    :in_order(children) => have_uncovered_failure(children, grouping.within_ordered_group())
    :together(children) => have_uncovered_failure(children, :together)
  }
}

pub spec fn have_uncovered_failure<T: Owned>(trees: [Draft<T>], grouping: Grouping) -> Bool {
  if grouping is :in_order {
    trees.size > 0 and trees[0].has_uncovered_failure(grouping)
  } else {
    any tree in trees { tree.has_uncovered_failure(grouping) }
  }
}

pub spec fn fails_section<T: Owned>(content: [Draft<T>]) -> Bool {
  have_uncovered_failure(content, :ungrouped)
}

// Whether this would appear in full, if it were a group's child and its turn had come.
pub spec fn Draft.is_ready(self) -> Bool {
  match self {
    :hole(_) => false
    :node(_, content) | :boundary(_, content) => can_reveal(content)
    :filled(children, _) | :in_order(children) | :together(children) => {
      every child in children { child.is_ready() }
    }
  }
}

pub spec fn are_ready<T: Owned>(children: [Draft<T>]) -> Bool {
  every child in children { child.is_ready() }
}

// What this shows until it appears.
pub spec fn Draft.fallback(self) -> [Shape<T>] {
  match self {
    :boundary(fallback, _) => shapes(fallback)
    :in_order(children) | :together(children) => children.flat_map(child => child.fallback())
    :node(_, _) | :hole(_) | :filled(_, _) => []
  }
}

// A hole that nothing covers holds back the whole page.
pub spec fn page_view<T: Owned>(page: [Draft<T>]) -> [Shape<T>] {
  if can_reveal(page) { revealed(page) } else { [] }
}

pub spec fn revealed<T: Owned>(content: [Draft<T>]) -> [Shape<T>] {
  content.flat_map(item => item.view(is_in_group: false))
}

// What this shows in revealed content, or else as a group's child whose turn has come.
pub spec fn Draft.view(self, is_in_group: Bool) -> [Shape<T>] {
  match self {
    :hole(_) => []
    :node(value, children) => {
      if is_in_group and not @is_ready() {
        []
      } else {
        [Shape { value, children: revealed(children) }]
      }
    }
    :filled(trees, _) => if is_in_group { in_turns(trees, trees.size) } else { revealed(trees) }
    :boundary(_, content) => if @is_ready() { revealed(content) } else { @fallback() }
    :in_order(children) => in_turns(children, children.size)
    :together(children) => if @is_ready() { in_turns(children, children.size) } else { @fallback() }
  }
}

// What the first `count` of a group's children show. A child's turn comes when all the earlier ones
// are ready.
pub spec fn in_turns<T: Owned>(children: [Draft<T>], count: Int) -> [Shape<T>] {
  if not (0 < count <= children.size) { return [] }
  last = children[count - 1]
  in_turns(children, count - 1)
    + if are_ready(children[..count - 1]) { last.view(is_in_group: true) } else { last.fallback() }
}
