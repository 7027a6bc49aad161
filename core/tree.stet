// The trees that a user builds: finished ones, and ones that still have holes.

// A finished tree. A receiver shows these, and temporary content is made of them.
pub data Node<T: Owned> { value: T, children: List<Node<T>> = [] }

// A tree whose branches may not all be ready.
pub type Tree<T: Owned> =
  // A value with no children.
  | leaf(T)
  // A value and its children.
  | node(value: T, children: List<Tree<T>>)
  // Stands for any number of trees, which are supplied later under this name.
  | hole(name: Text)
  // Shows `fallback` for as long as `content` has an uncovered hole. A hole is covered if it's
  // inside a further boundary or group.
  | boundary(fallback: List<Node<T>>, content: List<Tree<T>>)

// Returns the names of all the holes, covered or not, from left to right.
pub fn holes_in<T: Owned>(trees: [Tree<T>]) -> List<Text> {
  var names = List<Text>()
  for tree in trees { tree.list_holes(edit names) }
  names
}

fn Tree.list_holes(self, edit names: List<Text>) {
  match self {
    :leaf(_) => {}
    :hole(name) => names.push(name)
    :node(_, children) | :boundary(_, children) => {
      for child in children { child.list_holes(edit names) }
    }
  }
}
