// The trees that many tests build, and two ways to describe what arrives.
import treestream { Message, Node, Sender, Tree }

pub const stand_in: List<Node<Text>> = [Node { value: "?" }]

// The hole a is filled with the leaf "A".
pub fn usual_fill(name: Str) -> List<Tree<Text>> { [:leaf(name.upper_ascii())] }

// A boundary whose fallback is "wait".
pub fn waiting(take content: List<Tree<Text>>) -> Tree<Text> {
  :boundary([Node { value: "wait" }], content)
}

// A boundary around one hole.
pub fn slow(name: Str) -> Tree<Text> { waiting([:hole(name)]) }

// A boundary around one hole, whose fallback is as in "(a)".
pub fn row(name: Str) -> Tree<Text> { :boundary([Node { value: "({name})" }], [:hole(name)]) }

// Section 1 has the fallback "wait1" and the notice "sorry1".
pub fn section(n: Int, take content: List<Tree<Text>>) -> Tree<Text> {
  :section([Node { value: "wait{n}" }], [Node { value: "sorry{n}" }], content)
}

// This many nodes, each inside the last.
pub fn chain(depth: Int) -> List<Node<Text>> {
  var nodes = List<Node<Text>>()
  for _ in 0..depth { nodes = [Node { value: "r", children: nodes }] }
  nodes
}

// The outline of a tree that's inside this many nodes.
pub fn nested_outline<T: Owned + Copy>(
  depth: Int,
  value: T,
  take inner: List<Tree<T>>,
) -> Message<T> {
  var trees = inner
  for _ in 0..depth { trees = [:node(value, trees)] }
  var sender = Sender.new(trees)
  sender.flush() else panic("no hole is uncovered")
}

// Writes trees as in "page(title list(a b))".
pub fn written(nodes: [Node<Text>]) -> Text {
  nodes
    .map(node => {
      if node.children.is_empty() { node.value } else { "{node.value}({written(node.children)})" }
    })
    .join(" ")
}

// The most brackets and braces that are open at once in some JSON.
pub fn json_levels(line: Str) -> Int {
  var open = 0, most = 0, is_quoted = false, is_escaped = false
  for byte in line.bytes {
    match byte {
      _ if is_escaped => is_escaped = false
      '\\' => is_escaped = true
      '"' => is_quoted = not is_quoted
      '[' | '{' if not is_quoted => open += 1
      ']' | '}' if not is_quoted => open -= 1
      else => {}
    }

    most = max(most, open)
  }

  most
}

expect json_levels(`[{"a":[]},"\"[[[","\\",[1]]`) == 3
