// How a fill-in is written. JSON's readers limit how deep a value can nest, and the order of the
// fills decides how deep a fill-in is. So one that's deep is written as a flat list.

import json { Json }
import ./message { FillIn, Piece, Place }
import ./tree { Node }

// A message has four levels of JSON around its content, and each level of that takes three more, so
// this keeps it within 52. It also leaves the values 240 of the 256 levels that Stet can write.
const max_nesting = 16

pub data WrittenFillIn<T: Owned> { place: Place, content: Content<T> }

pub type Content<T: Owned> = nested(List<Piece<T>>) | flat(Flat<T>)

pub Content<T: Json + Owned> is Json { tag = :untagged }

// In these lists, a node comes just after its children, and says how many it has.
pub data Flat<T: Owned> { flat: List<FlatPiece<T>> }
pub data FlatNode<T: Owned> { value: T, child_count: Size }

pub type FlatPiece<T: Owned> =
  | node(value: T, child_count: Size)
  | placeholder(place: Place, fallback: List<FlatNode<T>>)

internal fn to_written<T: Owned + Copy>(fill_in: FillIn<T>) -> WrittenFillIn<T> {
  content: Content<T> = if pieces_fit(fill_in.content, max_nesting) {
    :nested(fill_in.content)
  } else {
    :flat(Flat { flat: flatten_pieces(fill_in.content) })
  }

  WrittenFillIn { place: fill_in.place, content }
}

// Returns none if a node counts more children than there are.
internal fn from_written<T: Owned>(take written: WrittenFillIn<T>) -> FillIn<T>? {
  claim never panics

  WrittenFillIn { place, content } = take written
  match take content {
    :nested(pieces) => FillIn { place, content: pieces }
    :flat(list) => FillIn { place, content: try nest_pieces(list.flat) }
  }
}

// Whether these nest no deeper than `levels`, counting their fallbacks.
fn pieces_fit<T: Owned>(pieces: [Piece<T>], levels: Size) -> Bool {
  pieces.all(
    piece => levels > 0 and match piece {
      :node(_, children) => pieces_fit(children, levels - 1)
      :placeholder(_, fallback) => nodes_fit(fallback, levels - 1)
    }
  )
}

fn nodes_fit<T: Owned>(nodes: [Node<T>], levels: Size) -> Bool {
  nodes.all(node => levels > 0 and nodes_fit(node.children, levels - 1))
}

// The list is built backward: each node, and then its children from right to left.
fn flatten_pieces<T: Owned + Copy>(pieces: [Piece<T>]) -> List<FlatPiece<T>> {
  var flat = List<FlatPiece<T>>(), stack = List<read Piece<T>>()
  for piece in pieces { stack.push(piece) }
  while stack.pop() is some(piece) {
    match piece {
      :node(value, children) => {
        flat.push(:node(value, children.size))
        for child in children { stack.push(child) }
      }
      :placeholder(place, fallback) => flat.push(:placeholder(place, flatten_nodes(fallback)))
    }
  }

  flat.reverse()
  flat
}

fn flatten_nodes<T: Owned + Copy>(nodes: [Node<T>]) -> List<FlatNode<T>> {
  var flat = List<FlatNode<T>>(), stack = List<read Node<T>>()
  for node in nodes { stack.push(node) }
  while stack.pop() is some(node) {
    flat.push(FlatNode { value: node.value, child_count: node.children.size })
    for child in node.children { stack.push(child) }
  }

  flat.reverse()
  flat
}

fn nest_pieces<T: Owned>(take flat: List<FlatPiece<T>>) -> List<Piece<T>>? {
  var pieces = List<Piece<T>>()
  for item in take flat {
    piece: Piece<T> = match take item {
      :node(value, child_count) => :node(value, try take_last(edit pieces, child_count))
      :placeholder(place, fallback) => :placeholder(place, try nest_nodes(fallback))
    }

    pieces.push(piece)
  }

  pieces
}

fn nest_nodes<T: Owned>(take flat: List<FlatNode<T>>) -> List<Node<T>>? {
  var nodes = List<Node<T>>()
  for item in take flat {
    children = try take_last(edit nodes, item.child_count)
    nodes.push(Node { value: take item.value, children })
  }

  nodes
}

fn take_last<Item: Owned>(edit items: List<Item>, count: Size) -> List<Item>? {
  if count > items.size { return none }
  items.split_off(items.size - count)
}
