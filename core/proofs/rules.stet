// What follows from the rules.

part of rules

// A boundary with an uncovered hole shows only its fallback, wherever it stands.
pub proof fn boundary_waits<T: Owned>(tree: Draft<T>, is_in_group: Bool) {
  claim if tree is :boundary(fallback, content)
      and any item in content { item.has_uncovered_hole(:ungrouped) } {
    identical(tree.view(is_in_group), shapes(fallback))
  }
}

// A fallback never gives way to a blank that the caller didn't ask for. This doesn't mention
// covering, so it checks that rule.
pub proof fn no_blank_is_revealed<T: Owned>(tree: Draft<T>, is_in_group: Bool) {
  claim if tree is :boundary(fallback, content) {
    identical(tree.view(is_in_group), shapes(fallback))
      or (identical(tree.view(is_in_group), revealed(content))
        and every item in content { item.may_be_blank() or item.view(false).size > 0 })
  }

  if tree is :boundary(_, content) and can_reveal(content) {
    prove every item in content { item.may_be_blank() or item.view(false).size > 0 } by {
      shows_something(item, :ungrouped)
    }
  }
}

// Outside its nodes, this has an empty group or fill, or a boundary, whose fallback may not show.
pub spec fn Draft.may_be_blank(self) -> Bool {
  match self {
    :node(_, _) | :hole(_) => false
    :boundary(_, _) => true
    :filled(parts, _) | :in_order(parts) | :together(parts) => {
      parts.size == 0 or any part in parts { part.may_be_blank() }
    }
  }
}

proof fn shows_something<T: Owned>(tree: Draft<T>, grouping: Grouping) {
  require not tree.may_be_blank() and not tree.has_uncovered_hole(grouping)
  claim tree.view(grouping is not :ungrouped).size > 0
  claim if grouping is :together { tree.is_ready() }

  if tree is :filled(parts, _) | :in_order(parts) | :together(parts) {
    inner: Grouping = match tree {
      :in_order(_) => grouping.within_ordered_group()
      :together(_) => :together
      else => grouping
    }

    shows_something(parts[0], inner)
    if inner is :together {
      prove every part in parts { part.is_ready() } by { shows_something(part, inner) }
    }
  }
}

// While one of an ordered group's children isn't ready, none of the later ones appears.
pub proof fn later_children_wait<T: Owned>(children: [Draft<T>], late: Int, count: Int) {
  require 0 <= late < count <= children.size and not children[late].is_ready()
  claim identical(
    in_turns(children, count),
    in_turns(children, late + 1) + children[late + 1..count].flat_map(child => child.fallback()),
  )

  if count > late + 1 { later_children_wait(children, late, count - 1) }
}

// Either every child of an all-together group appears, or none does.
pub proof fn all_or_none_appear<T: Owned>(children: [Draft<T>], is_in_group: Bool) {
  claim identical(
    Draft.together(children).view(is_in_group),
    if are_ready(children) {
      children.flat_map(child => child.view(true))
    } else {
      children.flat_map(child => child.fallback())
    },
  )

  if are_ready(children) { ready_children_appear(children, children.size) }
}

// No child of a group is held back if it and all the earlier ones are ready.
pub proof fn ready_children_appear<T: Owned>(children: [Draft<T>], count: Int) {
  require 0 <= count <= children.size and are_ready(children[..count])
  claim identical(in_turns(children, count), children[..count].flat_map(child => child.view(true)))

  if count > 0 { ready_children_appear(children, count - 1) }
}

// With no hole left, nothing is held back, and no fallback is left.
pub proof fn no_hole_shows_all<T: Owned>(page: [Draft<T>]) {
  require has_no_hole(page)
  claim identical(page_view(page), content_of(page))

  prove every tree in page { is_all_shown(tree) } by { finished_is_all_shown(tree) }

  list_is_all_shown(page, page.size)
}

spec fn is_all_shown<T: Owned>(tree: Draft<T>) -> Bool {
  tree.is_ready()
    and (every grouping: Grouping { not tree.has_uncovered_hole(grouping) })
    and identical(tree.view(false), tree.content())
    and identical(tree.view(true), tree.content())
}

proof fn finished_is_all_shown<T: Owned>(tree: Draft<T>) {
  require not tree.has_hole()
  claim is_all_shown(tree)

  if tree is :node(_, parts)
      | :filled(parts, _)
      | :boundary(_, parts)
      | :in_order(parts)
      | :together(parts) {
    prove every part in parts { is_all_shown(part) } by { finished_is_all_shown(part) }
    list_is_all_shown(parts, parts.size)
  }
}

proof fn list_is_all_shown<T: Owned>(trees: [Draft<T>], count: Int) {
  require 0 <= count <= trees.size and every tree in trees { is_all_shown(tree) }
  claim identical(revealed(trees[..count]), content_of(trees[..count]))
  claim identical(in_turns(trees, count), content_of(trees[..count]))

  if count > 0 { list_is_all_shown(trees, count - 1) }
}

// Once no hole is left, only the answers that were used matter, and not the order they came in.
pub proof fn only_used_answers_matter<T: Owned>(
  trees: [Tree<T>],
  used: Answers<T>,
  all: Answers<T>,
) {
  require has_no_hole(drafts(trees, used)) and is_among(used, all)
  claim identical(drafts(trees, used), drafts(trees, all))
  decreases (used.size(), trees.sum(tree => tree.size()))

  prove every tree in trees { identical(draft(tree, used), draft(tree, all)) } by {
    prove not draft(tree, used).has_hole()
    match tree {
      :leaf(_) => {}
      :hole(name) => if used.get(name) is some(answer) {
        only_used_answers_matter(answer.trees, used.without(name), all.without(name))
      }
      :section(_, _, parts) => if fails_section(drafts(parts, used)) {
        failure_stays(parts, :ungrouped, used, all)
      } else {
        only_used_answers_matter(parts, used, all)
      }
      :node(_, parts) | :boundary(_, parts) | :in_order(parts) | :together(parts) => {
        only_used_answers_matter(parts, used, all)
      }
    }
  }
}

// `b` has every failure that `a` has, and every fill that could lead to one.
pub spec fn keeps_failures<T: Owned>(a: Answers<T>, b: Answers<T>) -> Bool {
  every name: Text {
    if a.get(name) is some(own) {
      identical(b.get(name), some(own)) or is_stub_of(own, b.get(name))
    }
  }
}

// This has no trees, and is a failure only if the other is.
pub spec fn is_stub_of<T: Owned>(stub: Answer<T>, answer: Answer<T>?) -> Bool {
  stub.trees.size == 0 and if stub.has_failed { answer is some(other) and other.has_failed }
}

pub proof fn failure_stays<T: Owned>(
  trees: [Tree<T>],
  grouping: Grouping,
  a: Answers<T>,
  b: Answers<T>,
) {
  require keeps_failures(a, b)
  claim if have_uncovered_failure(drafts(trees, a), grouping) {
    have_uncovered_failure(drafts(trees, b), grouping)
  }

  decreases (a.size(), trees.sum(tree => tree.size()))

  prove every tree in trees {
    if draft(tree, a).has_uncovered_failure(grouping) {
      draft(tree, b).has_uncovered_failure(grouping)
    }
  } by {
    match tree {
      :hole(name) => if a.get(name) is some(answer) {
        failure_stays(answer.trees, grouping, a.without(name), b.without(name))
      }
      :node(_, parts) => failure_stays(parts, :ungrouped, a, b)
      :in_order(parts) => failure_stays(parts, grouping.within_ordered_group(), a, b)
      :together(parts) => failure_stays(parts, :together, a, b)
      :leaf(_) | :boundary(_, _) | :section(_, _, _) => {}
    }
  }
}

// A section that fails could never have been revealed before it failed. So none of its content was
// ever shown, and its notice takes back only its fallback.
pub proof fn failed_content_was_never_shown<T: Owned>(
  tree: Tree<T>,
  earlier: Answers<T>,
  later: Answers<T>,
  is_in_group: Bool,
) {
  spec shown = draft(tree, earlier).view(is_in_group)

  require is_among(earlier, later)

  claim if tree is :section(fallback, notice, content) and fails_section(drafts(content, later)) {
    identical(shown, shapes(fallback)) or identical(shown, shapes(notice))
  }

  if tree is :section(_, notice, content) {
    failure_was_a_hole(content, :ungrouped, earlier, later)
    notice_is_ready(notice)
  }
}

proof fn failure_was_a_hole<T: Owned>(
  trees: [Tree<T>],
  grouping: Grouping,
  a: Answers<T>,
  b: Answers<T>,
) {
  require is_among(a, b)
  claim if have_uncovered_failure(drafts(trees, b), grouping) {
    have_uncovered_failure(drafts(trees, a), grouping)
      or have_uncovered_hole(drafts(trees, a), grouping)
  }

  decreases (a.size(), trees.sum(tree => tree.size()))

  prove every tree in trees {
    if draft(tree, b).has_uncovered_failure(grouping) {
      draft(tree, a).has_uncovered_failure(grouping) or draft(tree, a).has_uncovered_hole(grouping)
    }
  } by {
    match tree {
      :hole(name) => if a.get(name) is some(answer) {
        failure_was_a_hole(answer.trees, grouping, a.without(name), b.without(name))
      }
      :node(_, parts) => failure_was_a_hole(parts, :ungrouped, a, b)
      :in_order(parts) => failure_was_a_hole(parts, grouping.within_ordered_group(), a, b)
      :together(parts) => failure_was_a_hole(parts, :together, a, b)
      :leaf(_) | :boundary(_, _) | :section(_, _, _) => {}
    }
  }
}

pub proof fn notice_is_ready<T: Owned>(notice: [Node<T>]) {
  claim can_reveal(finished(notice)) and has_no_hole(finished(notice))
  claim identical(revealed(finished(notice)), shapes(notice))

  if notice.last() is some(last) {
    notice_is_ready(notice[..notice.size - 1])
    notice_is_ready(last.children)
  }
}

pub proof fn every_hole_has_a_name<T: Owned>(trees: [Tree<T>], answers: Answers<T>) {
  require every name: Text { not wants(drafts(trees, answers), name) }
  claim has_no_hole(drafts(trees, answers))
  decreases (answers.size(), trees.sum(tree => tree.size()))

  prove every tree in trees { not draft(tree, answers).has_hole() } by {
    match tree {
      :leaf(_) => {}
      :hole(name) => {
        prove not draft(tree, answers).has_hole_named(name)
        if answers.get(name) is some(answer) {
          every_hole_has_a_name(answer.trees, answers.without(name))
        }
      }
      :section(_, notice, parts) => if fails_section(drafts(parts, answers)) {
        notice_is_ready(notice)
      } else {
        every_hole_has_a_name(parts, answers)
      }
      :node(_, parts) | :boundary(_, parts) | :in_order(parts) | :together(parts) => {
        every_hole_has_a_name(parts, answers)
      }
    }
  }
}

pub proof fn only_holes_are_wanted<T: Owned>(trees: [Draft<T>], name: Text) {
  require has_no_hole(trees)
  claim not wants(trees, name)

  prove every tree in trees { not tree.has_hole_named(name) } by {
    if tree is :node(_, parts)
        | :filled(parts, _)
        | :boundary(_, parts)
        | :in_order(parts)
        | :together(parts) {
      only_holes_are_wanted(parts, name)
    }
  }
}

pub spec fn is_among<T: Owned>(used: Answers<T>, all: Answers<T>) -> Bool {
  every name: Text {
    not used.has(name) or identical(used.get(name), all.get(name))
  }
}

pub spec fn has_same_draft<T: Owned>(name: Text, a: Answers<T>, b: Answers<T>) -> Bool {
  identical(draft_of_hole(name, a), draft_of_hole(name, b))
}

pub proof fn only_holes_matter<T: Owned>(trees: [Tree<T>], a: Answers<T>, b: Answers<T>) {
  require every name in hole_names(trees) { has_same_draft(name, a, b) }
  claim identical(drafts(trees, a), drafts(trees, b))
  decreases trees.sum(tree => tree.size())

  prove every tree in trees { identical(draft(tree, a), draft(tree, b)) } by {
    if tree is :node(_, parts)
        | :boundary(_, parts)
        | :section(_, _, parts)
        | :in_order(parts)
        | :together(parts) {
      only_holes_matter(parts, a, b)
    }
  }
}

pub proof fn shapes_lose_nothing<T: Owned>(a: [Node<T>], b: [Node<T>]) {
  claim if identical(shapes(a), shapes(b)) { identical(a, b) }

  if identical(shapes(a), shapes(b)) {
    prove every i in 0..a.size { identical(a[i], b[i]) } by {
      shapes_lose_nothing(a[i].children, b[i].children)
    }
  }
}
