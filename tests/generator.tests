// Draws random pages, and an answer for each of their holes.
import random
import treestream { Node, Tree, holes_in }
import ./model { Model }

// A page, and the fill or the stand-in for each of its holes.
pub data Script { page: List<Tree<Text>>, answers: Model, may_have_together: Bool }

pub fn Script.holes_from(self, name: Str) -> List<Text> {
  if @answers.fills.get(name) is some(trees) { holes_in(trees) } else { [] }
}

type Generator {
  rng: random.Rng,
  max_holes: Int,
  // Some trees, and some finished nodes, go inside a chain of up to this many nodes.
  max_chain: Int,
  has_failures: Bool,
  may_have_together: Bool,
  hole_count: Int = 0,
  value_count: Int = 0,
}

pub fn random_script(
  seed: u32,
  max_holes: Int,
  max_chain: Int = 0,
  has_failures: Bool = false,
  may_have_together: Bool = true,
) -> Script {
  var generator = Generator {
    rng: random.new(seed),
    max_holes,
    max_chain,
    has_failures,
    may_have_together,
  }

  first = if has_failures and seed % 2 == 0 { generator.section(3) } else { generator.tree(4) }
  var script = Script { page: [first, generator.tree(3)], answers: Model {}, may_have_together }
  var count = 0
  while count < generator.hole_count {
    count += 1
    if has_failures and generator.rng.below(3) == 0 {
      script.answers.stand_ins.put("hole {count}", generator.finished(2))
    } else {
      script.answers.fills.put("hole {count}", generator.trees(2))
    }
  }

  script
}

fn Generator.trees(edit self, depth: Int) -> List<Tree<Text>> {
  count = @rng.below(4)
  List.filled_by(count, _ => {
    var tree = @tree(depth)
    for _ in 0..@chain_length() { tree = :node(@value(), [tree]) }
    tree
  })
}

fn Generator.chain_length(edit self) -> Int {
  if @max_chain > 0 and @rng.below(8) == 0 { @rng.below(@max_chain + 1) } else { 0 }
}

const endings: List<Text> = ["", "", "", " \"quoted\"", "\n", "\\", " é🌳"]

// Every value is different, so that one in the wrong place is noticed. Some need escapes in JSON.
fn Generator.value(edit self) -> Text {
  @value_count += 1
  "{@value_count}{endings[@rng.below(endings.size)]}"
}

fn Generator.tree(edit self, depth: Int) -> Tree<Text> {
  value = @value()
  match @rng.below(if depth == 0 { 3 } else { 9 }) {
    0 | 1 if @hole_count < @max_holes => {
      @hole_count += 1
      :hole("hole {@hole_count}")
    }
    0..=2 => :leaf(value)
    3 => :node(value, @trees(depth - 1))
    4 | 5 if @has_failures and @rng.below(4) > 0 => @section(depth - 1)
    4 | 5 => :boundary(@finished(2), @trees(depth - 1))
    8 if @may_have_together => :together(@trees(depth - 1))
    else => :in_order(@trees(depth - 1))
  }
}

fn Generator.section(edit self, depth: Int) -> Tree<Text> {
  :section(@finished(2), @finished(2), @trees(depth))
}

// A fallback, a notice or a stand-in of up to three nodes, each of which may have children.
fn Generator.finished(edit self, depth: Int) -> List<Node<Text>> {
  count = if depth == 0 { 0 } else { @rng.below(4) }
  List.filled_by(count, _ => {
    value = "wait {@value()}"
    var node = Node { value, children: @finished(depth - 1) }
    for _ in 0..@chain_length() { node = Node { value: @value(), children: [node] } }
    node
  })
}
