// A slow, plain statement of what a receiver should show. It uses nothing of the package's but its
// types, and knows which holes have been filled or have failed, but not in what order.
import treestream { Node, Tree }

pub data Model {
  fills: Map<Text, List<Tree<Text>>> = Map(),
  stand_ins: Map<Text, List<Node<Text>>> = Map(),
}

pub fn Model.view(self, page: [Tree<Text>]) -> List<Node<Text>> {
  if @has_uncovered_hole(page) { [] } else { @show(page) }
}

// The tree with every fill in its place, and no boundaries or groups.
pub fn Model.complete(self, trees: [Tree<Text>]) -> List<Node<Text>> {
  trees.flat_map(tree => @complete_one(tree))
}

fn Model.complete_one(self, tree: Tree<Text>) -> List<Node<Text>> {
  match tree {
    :leaf(value) => [Node { value }]
    :node(value, children) => [Node { value, children: @complete(children) }]
    :hole(name) => @complete(@answer(name))
    :section(_, notice, content) => @complete(@content_of(notice, content))
    :boundary(_, children) | :in_order(children) | :together(children) => @complete(children)
  }
}

// The holes that the tree still waits for.
pub fn Model.wanted(self, trees: [Tree<Text>]) -> List<Text> {
  trees.flat_map(tree => @wanted_in(tree))
}

fn Model.wanted_in(self, tree: Tree<Text>) -> List<Text> {
  match tree {
    :leaf(_) => []
    :hole(name) => if @is_answered(name) { @wanted(@answer(name)) } else { [name] }
    :section(_, notice, content) => @wanted(@content_of(notice, content))
    :node(_, parts) | :boundary(_, parts) | :in_order(parts) | :together(parts) => @wanted(parts)
  }
}

fn Model.is_answered(self, name: Str) -> Bool { @fills.has(name) or @stand_ins.has(name) }

fn Model.answer(self, name: Str) -> List<Tree<Text>> {
  if @stand_ins.get(name) is some(nodes) { as_trees(nodes) } else { @fills[name] }
}

// A failed boundary behaves as if its content were just its notice.
fn Model.content_of(self, notice: [Node<Text>], content: [Tree<Text>]) -> List<Tree<Text>> {
  has_failed = @uncovered_holes(content).any(name => @stand_ins.has(name))
  if has_failed { as_trees(notice) } else { copy content }
}

fn as_trees(nodes: [Node<Text>]) -> List<Tree<Text>> {
  nodes.map(node => Tree<Text>.node(node.value, as_trees(node.children)))
}

fn Model.has_uncovered_hole(self, trees: [Tree<Text>]) -> Bool {
  @uncovered_holes(trees).any(name => not @stand_ins.has(name))
}

// The uncovered holes that are unfilled or have failed.
fn Model.uncovered_holes(self, trees: [Tree<Text>]) -> List<Text> {
  trees.flat_map(tree => @uncovered_in(tree))
}

fn Model.uncovered_in(self, tree: Tree<Text>) -> List<Text> {
  match tree {
    :node(_, children) => @uncovered_holes(children)
    :hole(name) => if @fills.has(name) { @uncovered_holes(@fills[name]) } else { [name] }
    :in_order(children) => @uncovered_holes(@first_child(children))
    :together(children) => @uncovered_holes(@all_children(children))
    :leaf(_) | :boundary(_, _) | :section(_, _, _) => []
  }
}

// An ordered group's first child, if it has one, looking into fills and further ordered groups.
fn Model.first_child(self, children: [Tree<Text>]) -> List<Tree<Text>> {
  first = children.first() else return []
  match first {
    :hole(name) if @fills.has(name) => @first_child(@fills[name])
    :in_order(inner) => @first_child(inner)
    else => [first]
  }
}

// An all-together group's children, with each fill and ordered group replaced by its trees.
fn Model.all_children(self, children: [Tree<Text>]) -> List<Tree<Text>> {
  children.flat_map(child => match child {
    :hole(name) if @fills.has(name) => @all_children(@fills[name])
    :in_order(inner) => @all_children(inner)
    else => [child]
  })
}

// Whether a group's child would appear if it were its turn.
fn Model.is_ready(self, child: Tree<Text>) -> Bool {
  match child {
    :leaf(_) => true
    :node(_, content) | :boundary(_, content) => not @has_uncovered_hole(content)
    :section(_, notice, content) => not @has_uncovered_hole(@content_of(notice, content))
    :hole(name) => @is_answered(name) and @answer(name).all(inner => @is_ready(inner))
    :in_order(children) | :together(children) => children.all(inner => @is_ready(inner))
  }
}

// What revealed content looks like.
fn Model.show(self, trees: [Tree<Text>]) -> List<Node<Text>> {
  trees.flat_map(tree => @show_one(tree))
}

fn Model.show_one(self, tree: Tree<Text>) -> List<Node<Text>> {
  match tree {
    :leaf(value) => [Node { value }]
    :node(value, children) => [Node { value, children: @show(children) }]
    :hole(name) => @show(@answer(name))
    :section(fallback, notice, content) =>
      @show_one(:boundary(fallback, @content_of(notice, content)))
    :in_order(children) => @show_in_order(children)
    :boundary(_, content) | :together(content) => {
      if @is_ready(tree) { @show(content) } else { fallbacks([tree]) }
    }
  }
}

fn Model.show_in_order(self, children: [Tree<Text>]) -> List<Node<Text>> {
  late = children.find_where(child => not @is_ready(child)) else return @show(children)
  partial: List<Node<Text>> = match children[late] {
    :hole(name) if @fills.has(name) => @show_in_order(@fills[name])
    :in_order(inner) => @show_in_order(inner)
    else => fallbacks([children[late]])
  }

  @show(children[..late]) + partial + fallbacks(children[late + 1..])
}

// What a group's children look like before they appear.
fn fallbacks(children: [Tree<Text>]) -> List<Node<Text>> {
  var nodes = List<Node<Text>>()
  for child in children {
    match child {
      :boundary(fallback, _) | :section(fallback, _, _) => nodes.extend(fallback)
      :in_order(inner) | :together(inner) => nodes.append(fallbacks(inner))
      :leaf(_) | :node(_, _) | :hole(_) => {}
    }
  }

  nodes
}

// Whether every group keeps its rule, when just these values have been sent. No two values in the
// tree may be the same.
pub fn Model.keeps_groups(self, trees: [Tree<Text>], sent: Set<Text>) -> Bool {
  trees.all(tree => @keeps_group(tree, sent) and @keeps_groups(@parts_of(tree), sent))
}

fn Model.keeps_group(self, tree: Tree<Text>, sent: Set<Text>) -> Bool {
  match tree {
    :together(_) => not @has_begun(tree, sent) or @has_appeared(tree, sent)
    :in_order(parts) => {
      children = @all_children(parts)
      last = children.find_last_where(child => @has_begun(child, sent)) else return true
      children[..last].all(child => @has_appeared(child, sent))
    }
    else => true
  }
}

fn Model.has_begun(self, tree: Tree<Text>, sent: Set<Text>) -> Bool {
  if tree is :leaf(value) | :node(value, _) { return sent.has(value) }
  @parts_of(tree).any(part => @has_begun(part, sent))
}

// A group's child has appeared, as far as the values at its top can tell.
fn Model.has_appeared(self, child: Tree<Text>, sent: Set<Text>) -> Bool {
  @is_ready(child) and match child {
    :leaf(value) | :node(value, _) => sent.has(value)
    :boundary(_, _) | :section(_, _, _) => @has_sent_top(@parts_of(child), sent)
    else => @parts_of(child).all(part => @has_appeared(part, sent))
  }
}

fn Model.has_sent_top(self, content: [Tree<Text>], sent: Set<Text>) -> Bool {
  content.all(tree => match tree {
    :leaf(value) | :node(value, _) => sent.has(value)
    :hole(_) => @has_sent_top(@parts_of(tree), sent)
    else => true
  })
}

fn Model.parts_of(self, tree: Tree<Text>) -> List<Tree<Text>> {
  match tree {
    :leaf(_) => []
    :hole(name) => if @is_answered(name) { @answer(name) } else { [] }
    :section(_, notice, content) => @content_of(notice, content)
    :node(_, parts) | :boundary(_, parts) | :in_order(parts) | :together(parts) => parts
  }
}

test "the model notices a group that's split or out of order" {
  children: List<Tree<Text>> = [:leaf("a"), :boundary([], [:leaf("b")])]
  (a, b) = (each(true, false), each(true, false))
  sent = Set<Text>.of([if a { "a" } else { "" }, if b { "b" } else { "" }])
  model = Model {}
  expect model.keeps_groups([:together(children)], sent) == (a == b)
  expect model.keeps_groups([:in_order(children)], sent) == (a or not b)
}
