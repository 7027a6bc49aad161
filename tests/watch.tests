// What the tests of failures share.
import json
import treestream { Node, Receiver, Sender, Tree }
import ./helpers { written }

pub const stand_in: List<Node<Text>> = [Node { value: "?" }]

// Section 1 has the fallback "wait1" and the notice "sorry1".
pub fn section(n: Int, take content: List<Tree<Text>>) -> Tree<Text> {
  :section([Node { value: "wait{n}" }], [Node { value: "sorry{n}" }], content)
}

// A boundary with no notice around one hole, whose fallback is as in "(a)".
pub fn plain(name: Str) -> Tree<Text> { :boundary([Node { value: "({name})" }], [:hole(name)]) }

// Delivers at the start and after every call, and keeps each message as JSON.
pub data Watch { sender: Sender<Text>, receiver: Receiver<Text>, sent: List<Text> = [] }

pub fn Watch.new(take page: List<Tree<Text>>) -> Watch {
  var watch = Watch { sender: Sender.new(page), receiver: Receiver.new() }
  watch.deliver()
  watch
}

pub fn Watch.deliver(edit self) {
  message = @sender.flush() else return
  @sent.push(json.encode_deep(message))
  @receiver.apply(message)
}

pub fn Watch.fill(edit self, name: Str, take trees: List<Tree<Text>>) {
  @sender.fill(name, trees)
  @deliver()
}

// Fills the hole a with the leaf "A".
pub fn Watch.finish(edit self, name: Str) { @fill(name, [:leaf(name.upper_ascii())]) }

pub fn Watch.fail_hole(edit self, name: Str) -> List<Text> {
  dropped = @sender.fail_hole(name, stand_in)
  @deliver()
  dropped
}

pub fn Watch.give_up(edit self) -> List<Text> {
  dropped = @sender.give_up(stand_in)
  @deliver()
  dropped
}

pub fn Watch.shown(self) -> Text { written(@receiver.view()) }
pub fn Watch.is_complete(self) -> Bool { @sender.is_complete() and @receiver.is_complete() }
pub fn Watch.has_sent(self, value: Str) -> Bool { @sent.any(line => line.contains("\"{value}\"")) }
