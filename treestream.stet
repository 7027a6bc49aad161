// Sends a tree before its slowest branches are ready: an outline first, and then fill-ins.

pub module

import ./core/layout
import ./core/message
import ./core/receiver
import ./core/sender
import ./core/tree

// A finished tree: a value and its children.
pub type Node<T: Owned> = tree.Node<T>

// A tree whose branches may not all be ready.
pub type Tree<T: Owned> = tree.Tree<T>

// Returns the names of all the holes, from left to right, so that their work can be started.
pub fn holes_in<T: Owned>(trees: [Tree<T>]) -> List<Text> { tree.holes_in(trees) }

// Takes a tree and the answers for its holes, and makes the messages that reveal it.
pub type Sender<T: Owned> = sender.Sender<T>
pub type HoleError = layout.HoleError

// What a sender tells a receiver: some fill-ins, each of which has the pieces for one place.
pub type Message<T: Owned> = message.Message<T>
pub type FillIn<T: Owned> = message.FillIn<T>
pub type Piece<T: Owned> = message.Piece<T>
pub type Place = message.Place

// Keeps a copy of a sender's tree, by applying its messages.
pub type Receiver<T: Owned> = receiver.Receiver<T>
pub type MessageError = receiver.MessageError
