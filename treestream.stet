// Sends a tree before its slowest branches are ready: an outline first, and then fill-ins.

pub module

import ./core/tree

// A finished tree: a value and its children.
pub type Node<T: Owned> = tree.Node<T>

// A tree whose branches may not all be ready.
pub type Tree<T: Owned> = tree.Tree<T>

// Returns the names of all the holes, from left to right, so that their work can be started.
pub fn holes_in<T: Owned>(trees: [Tree<T>]) -> List<Text> { tree.holes_in(trees) }
