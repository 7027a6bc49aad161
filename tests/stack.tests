// The stack limits how deep one call's trees can be. A build for the browser has the least room, so
// test/browser.sh runs the tests that have "browser" in their titles as JavaScript and as Wasm.
import treestream { Node, Receiver, Sender, Tree, holes_in }
import ./helpers { chain }
import ./link { Link }

// README.md gives this figure.
const browser_levels = 500

type Kind = node | boundary | section | in_order | together

fn deep_tree(kind: Kind) -> Tree<Text> {
  var tree: Tree<Text> = :hole("bottom")
  for _ in 1..browser_levels {
    tree = match kind {
      :node => :node("r", [tree])
      :boundary => :boundary([], [tree])
      :section => :section([], [], [tree])
      :in_order => :in_order([tree])
      :together => :together([tree])
    }
  }

  tree
}

fn deep_nodes() -> List<Node<Text>> { chain(browser_levels) }

test "a page or a fill of each kind arrives, if it's as deep as a browser has room for" {
  tree = deep_tree(each(Kind.all))
  expect holes_in([tree]) == ["bottom"]
  is_fill = each(false, true)
  var link = Link.start([if is_fill { :hole("top") } else { tree }])
  if is_fill { link.fill("top", [tree]) }
  link.finish("bottom")
  expect link.is_complete() and link.has_sent("BOTTOM")
}

test "a fallback and a notice arrive, if they're as deep as a browser has room for" {
  var link = Link.start([:section(deep_nodes(), deep_nodes(), [:hole("a")])])
  expect link.receiver.view() == deep_nodes()
  _ = link.fail_hole("a")
  expect link.is_complete() and link.receiver.view() == deep_nodes()
}

test "a stand-in for one hole or for all arrives, if it's as deep as a browser has room for" {
  var link = Link.start([:hole("a"), :hole("b")])
  _ = link.sender.fail_hole("a", deep_nodes())
  _ = link.sender.give_up(deep_nodes())
  link.deliver()
  expect link.is_complete() and link.receiver.view() == deep_nodes() + deep_nodes()
}

test "a tree that's 50,000 levels deep goes in one message, in a native program" {
  var tree: Tree<Text> = :hole("bottom")
  for _ in 0..50_000 { tree = :node("reply", [tree]) }
  var sender = Sender.new([tree]), receiver = Receiver<Text>.new()
  sender.fill("bottom", [])
  receiver.apply(sender.flush() else panic("no hole is left"))
  expect receiver.is_complete()
}
