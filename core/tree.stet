// The trees that a user builds: finished ones, and ones that still have holes.

// A finished tree. A receiver shows these, and fallbacks are made of them.
pub data Node<T: Owned> { value: T, children: List<Node<T>> = [] }

// A tree whose branches may not all be ready.
pub type Tree<T: Owned> =
  // A value with no children.
  | leaf(T)
  // A value and its children.
  | node(value: T, children: List<Tree<T>>)
  // Stands for any number of trees, which are supplied later under this name.
  | hole(name: Text)
  // Shows `fallback` for as long as `content` has an uncovered hole. A hole is covered if it's
  // inside a further boundary, or in or under any child of an ordered group but the first.
  | boundary(fallback: List<Node<T>>, content: List<Tree<T>>)
  // A boundary with a notice, which takes the place of `content` if an uncovered hole in it fails.
  | section(fallback: List<Node<T>>, notice: List<Node<T>>, content: List<Tree<T>>)
  // A group in which no child appears before an earlier one.
  | in_order(List<Tree<T>>)
  // A group whose children all appear at once. It covers no holes, and nor does an ordered group
  // that's its child.
  | together(List<Tree<T>>)

// A hole's fill, or else its stand-in, and those of all the holes by name. Only claims use these.
pub data Answer<T: Owned> { trees: List<Tree<T>>, has_failed: Bool = false }
pub type Answers<T: Owned> = SpecMap<Text, Answer<T>>

internal fn Tree.is_boundary_or_group(self) -> Bool {
  match self {
    :boundary(_, _) | :section(_, _, _) | :in_order(_) | :together(_) => true
    :leaf(_) | :node(_, _) | :hole(_) => false
  }
}

internal fn trees_of<T: Owned>(take nodes: List<Node<T>>) -> List<Tree<T>> {
  claim identical(result, as_trees(old nodes))
  claim never panics except ["deep recursion"]
  claim terminates

  var trees = List<Tree<T>>()
  for node in take nodes {
    Node { value, children } = take node

    // allow(deep-input): it goes only as deep as the tree that the caller built.
    trees.push(:node(value, trees_of(children)))
  }

  trees
}

// Returns the names of all the holes, covered or not, from left to right.
pub fn holes_in<T: Owned>(trees: [Tree<T>]) -> List<Text> {
  claim result == hole_names(trees)

  var names = List<Text>()
  for tree in trees { tree.list_holes(edit names) }

  names
}

fn Tree.list_holes(self, edit names: List<Text>) {
  claim names == old names + @names()

  match self {
    :leaf(_) => {}
    :hole(name) => names.push(name)
    :node(_, children)
        | :boundary(_, children)
        | :section(_, _, children)
        | :in_order(children)
        | :together(children) => {
      for child in children { child.list_holes(edit names) }
    }
  }
}

pub spec fn failure<T: Owned>(stand_in: [Node<T>]) -> Answer<T> {
  Answer { trees: as_trees(stand_in), has_failed: true }
}

pub spec fn as_trees<T: Owned>(nodes: [Node<T>]) -> [Tree<T>] {
  claim result.size == nodes.size and hole_names(result).size == 0

  nodes.map(node => Tree<T>.node(node.value, as_trees(node.children)))
}

pub spec fn hole_names<T: Owned>(trees: [Tree<T>]) -> [Text] {
  trees.flat_map(tree => tree.names())
}

internal spec fn Tree.names(self) -> [Text] {
  match self {
    :leaf(_) => []
    :hole(name) => [name]
    :node(_, children)
        | :boundary(_, children)
        | :section(_, _, children)
        | :in_order(children)
        | :together(children) => {
      children.flat_map(child => child.names())
    }
  }
}

// A proof's text has no limit on its size, but every real name does.
pub proof fn names_are_real<T: Owned>(trees: [Tree<T>]) {
  claim every name in hole_names(trees) { name.size <= Size.max_items() }
  decreases trees.sum(tree => tree.size())

  prove every tree in trees {
    every name in tree.names() { name.size <= Size.max_items() }
  } by {
    if tree is :node(_, parts)
        | :boundary(_, parts)
        | :section(_, _, parts)
        | :in_order(parts)
        | :together(parts) {
      names_are_real(parts)
    }
  }
}

internal spec fn Tree.size(self) -> Int {
  claim result > 0

  match self {
    :leaf(_) | :hole(_) => 1
    :node(_, children)
        | :boundary(_, children)
        | :section(_, _, children)
        | :in_order(children)
        | :together(children) => {
      1 + children.sum(child => child.size())
    }
  }
}
