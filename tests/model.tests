// A slow, plain statement of what a receiver should show. It uses nothing of the package's but its
// types, and knows which holes have been filled, but not in what order.
import treestream { Node, Tree }

pub data Model { fills: Map<Text, List<Tree<Text>>> = Map() }

pub fn Model.view(self, page: [Tree<Text>]) -> List<Node<Text>> {
  if @has_uncovered_hole(page) { [] } else { @show(page) }
}

// The tree with every fill in its place, and no boundaries or groups.
pub fn Model.complete(self, trees: [Tree<Text>]) -> List<Node<Text>> {
  trees.flat_map(tree => @complete_one(tree))
}

fn Model.complete_one(self, tree: Tree<Text>) -> List<Node<Text>> {
  match tree {
    :leaf(value) => [Node { value }]
    :node(value, children) => [Node { value, children: @complete(children) }]
    :hole(name) => @complete(@fills[name])
    :boundary(_, children) | :in_order(children) | :together(children) => @complete(children)
  }
}

fn Model.has_uncovered_hole(self, trees: [Tree<Text>]) -> Bool {
  trees.any(tree => match tree {
    :node(_, children) => @has_uncovered_hole(children)
    :hole(name) => not @fills.has(name) or @has_uncovered_hole(@fills[name])
    :in_order(children) => @has_uncovered_hole(@first_child(children))
    :together(children) => @has_uncovered_hole(@all_children(children))
    :leaf(_) | :boundary(_, _) => false
  })
}

// An ordered group's first child, if it has one, looking into fills and further ordered groups.
fn Model.first_child(self, children: [Tree<Text>]) -> List<Tree<Text>> {
  first = children.first() else return []
  match first {
    :hole(name) if @fills.has(name) => @first_child(@fills[name])
    :in_order(inner) => @first_child(inner)
    else => [first]
  }
}

// An all-together group's children, with each fill and ordered group replaced by its trees.
fn Model.all_children(self, children: [Tree<Text>]) -> List<Tree<Text>> {
  children.flat_map(child => match child {
    :hole(name) if @fills.has(name) => @all_children(@fills[name])
    :in_order(inner) => @all_children(inner)
    else => [child]
  })
}

// Whether a group's child would appear if it were its turn.
fn Model.is_ready(self, child: Tree<Text>) -> Bool {
  match child {
    :leaf(_) => true
    :node(_, content) | :boundary(_, content) => not @has_uncovered_hole(content)
    :hole(name) => @fills.has(name) and @fills[name].all(inner => @is_ready(inner))
    :in_order(children) | :together(children) => children.all(inner => @is_ready(inner))
  }
}

// What revealed content looks like.
fn Model.show(self, trees: [Tree<Text>]) -> List<Node<Text>> {
  trees.flat_map(tree => @show_one(tree))
}

fn Model.show_one(self, tree: Tree<Text>) -> List<Node<Text>> {
  match tree {
    :leaf(value) => [Node { value }]
    :node(value, children) => [Node { value, children: @show(children) }]
    :hole(name) => @show(@fills[name])
    :in_order(children) => @show_in_order(children)
    :boundary(_, content) | :together(content) => {
      if @is_ready(tree) { @show(content) } else { fallbacks([tree]) }
    }
  }
}

fn Model.show_in_order(self, children: [Tree<Text>]) -> List<Node<Text>> {
  late = children.find_where(child => not @is_ready(child)) else return @show(children)
  partial: List<Node<Text>> = match children[late] {
    :hole(name) if @fills.has(name) => @show_in_order(@fills[name])
    :in_order(inner) => @show_in_order(inner)
    else => fallbacks([children[late]])
  }

  @show(children[..late]) + partial + fallbacks(children[late + 1..])
}

// What a group's children look like before they appear.
fn fallbacks(children: [Tree<Text>]) -> List<Node<Text>> {
  var nodes = List<Node<Text>>()
  for child in children {
    match child {
      :boundary(fallback, _) => nodes.extend(fallback)
      :in_order(inner) | :together(inner) => nodes.append(fallbacks(inner))
      :leaf(_) | :node(_, _) | :hole(_) => {}
    }
  }

  nodes
}
