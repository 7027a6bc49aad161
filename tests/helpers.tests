import treestream { Node, Receiver, Sender, Tree }

// A boundary whose temporary content is "wait".
pub fn waiting(take content: List<Tree<Text>>) -> Tree<Text> {
  :boundary([Node { value: "wait" }], content)
}

// A boundary around one hole.
pub fn slow(name: Str) -> Tree<Text> { waiting([:hole(name)]) }

// Writes trees as in "page(title list(a b))".
pub fn written(nodes: [Node<Text>]) -> Text {
  nodes
    .map(node => {
      if node.children.is_empty() { node.value } else { "{node.value}({written(node.children)})" }
    })
    .join(" ")
}

// A sender whose messages go straight to a receiver.
pub data Link { sender: Sender<Text>, receiver: Receiver<Text> }

pub fn Link.new(take trees: List<Tree<Text>>) -> Link {
  Link { sender: Sender.new(trees), receiver: Receiver.new() }
}

// Delivers what's ready, and returns what the receiver then shows.
pub fn Link.shown(edit self) -> Text {
  if @sender.flush() is some(message) { @receiver.apply(message) }
  expect @sender.is_complete() == @receiver.is_complete()
  written(@receiver.view())
}

pub fn Link.fill(edit self, name: Str, take trees: List<Tree<Text>>) -> Text {
  @sender.fill(name, trees)
  @shown()
}

// Fills a hole with its own name.
pub fn Link.finish(edit self, name: Str) -> Text { @fill(name, [:leaf(name)]) }

// The most brackets and braces that are open at once in some JSON.
pub fn json_levels(line: Str) -> Int {
  var open = 0, most = 0, is_quoted = false, is_escaped = false
  for byte in line.bytes {
    match byte {
      _ if is_escaped => is_escaped = false
      '\\' => is_escaped = true
      '"' => is_quoted = not is_quoted
      '[' | '{' if not is_quoted => open += 1
      ']' | '}' if not is_quoted => open -= 1
      else => {}
    }

    most = max(most, open)
  }

  most
}

expect json_levels(`[{"a":[]},"\"[[[","\\",[1]]`) == 3
