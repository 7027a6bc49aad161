// Times large trees of the shapes that would expose work that grows faster than the tree.
import treestream { Node, Receiver, Sender, Tree }

const hole_count = 1_000_000

fn slow(n: Int) -> Tree<Int> { :boundary([Node { value: -1 }], [:hole("{n}")]) }

fn section(n: Int, take content: List<Tree<Int>>) -> Tree<Int> {
  :section([Node { value: -1 }], [Node { value: n }], content)
}

// Both ends of a stream, and the time when it began.
type Link { start: MonotonicTime, sender: Sender<Int>, receiver: Receiver<Int> }

fn Link.new(take page: List<Tree<Int>>) -> Link {
  start = Clock.monotonic()
  Link { start, sender: Sender.new(page), receiver: Receiver.new() }
}

fn Link.deliver(edit self) {
  if @sender.flush() is some(message) { @receiver.apply(message) }
}

// Prints the time so far, which includes one call of `view`, and checks the values that are shown.
fn Link.report(self, title: Str, expected: [Int]) {
  view = @receiver.view()
  elapsed = Clock.monotonic() - @start
  if view.map(node => node.value) != expected { panic("the wrong tree arrived") }
  Console.print("{title}: {@receiver.next_number} messages in {elapsed.ms()} ms")
}

// Fills the holes in the given order, delivering each message as soon as there is one.
fn measure(title: Str, take page: Tree<Int>, order: [Int], fill: fn(Int) -> List<Tree<Int>>) {
  expected = order.sorted()
  var link = Link.new([page])
  link.deliver()
  for n in order {
    link.sender.fill("{n}", fill(n))
    link.deliver()
  }

  link.report(title, expected)
}

// Makes every call but `view` after each fill, while only a few holes are ever left. So no call may
// slow down as the filled ones pile up, even behind an old hole that's still unfilled.
fn measure_every_call() {
  // The old hole's fallback comes before the rows.
  expected = List.filled_by(hole_count + 1, n => n - 1)
  var link = Link.new([slow(-1), :in_order([:hole("0")])])
  for n in 0..hole_count {
    link.sender.fill("{n}", [:leaf(n), :hole("{n + 1}")])
    link.receiver.apply(link.sender.flush() else panic("a row is held back"))
    if link.sender.unfilled_holes() != ["-1", "{n + 1}"] { panic("the wrong holes are left") }
    if link.sender.is_complete() or link.receiver.is_complete() { panic("it's complete too soon") }
  }

  link.report("every call after each fill", expected)
}

// Starts a million sections, each around a hole of its own and, if they're nested, the next
// section.
fn start_sections(is_nested: Bool) -> Link {
  page: List<Tree<Int>> = if is_nested {
    [:hole("in 0")]
  } else {
    List.filled_by(hole_count, n => section(n, [:hole("{n}")]))
  }

  var link = Link.new(page)
  if is_nested {
    for n in 0..hole_count {
      link.sender.fill("in {n}", [section(n, [:hole("{n}"), :hole("in {n + 1}")])])
    }
  }

  link.deliver()
  link
}

// Fails the given sections one by one, and then gives up on the rest with a large stand-in, which
// none of them uses.
fn measure_failures(title: Str, is_nested: Bool, order: [Int]) {
  notices = List.filled_by(if is_nested { 1 } else { hole_count }, n => Int(n))
  var link = start_sections(is_nested)
  for n in order {
    if not link.sender.is_wanted("{n}") { panic("a hole is dropped too soon") }
    _ = link.sender.fail_hole("{n}", [])
    link.deliver()
  }

  _ = link.sender.give_up(List.filled(10_000, Node { value: -2 }))
  link.deliver()
  link.report(title, notices)
}

// Fills the holes in the given order and gives up on the rest, and only then sends the backlog, one
// fill-in at a time.
fn measure_backlog(title: Str, take page: List<Tree<Int>>, order: [Int], message_count: Int) {
  expected = order.sorted()
  var link = Link.new(page)
  link.deliver()
  for n in order { link.sender.fill("{n}", [:leaf(n)]) }
  _ = link.sender.give_up([])
  while not link.sender.is_complete() {
    link.receiver.apply(link.sender.flush(limit: 1) else panic("a fill-in is lost"))
  }

  if link.receiver.next_number != message_count { panic("the limit wasn't kept") }
  link.report(title, expected)
}

fn main() {
  forward = List.filled_by(hole_count, n => Int(n))
  backward = forward.reversed()
  measure("one boundary", :boundary([], forward.map(n => Tree<Int>.hole("{n}"))), forward, n => [
    :leaf(n),
  ])
  measure("together", :together(forward.map(slow)), forward, n => [:leaf(n)])
  measure("in order", :in_order(forward.map(slow)), forward, n => [:leaf(n)])
  measure("in order, last first", :in_order(forward.map(slow)), backward, n => [:leaf(n)])
  measure("a growing list", :in_order([:hole("0")]), forward, n => {
    if n + 1 < hole_count { [:leaf(n), :hole("{n + 1}")] } else { [:leaf(n)] }
  })

  // Each hole is uncovered, under one more group than the last.
  measure("nested all-together groups", :hole("0"), forward, n => {
    if n + 1 < hole_count { [:together([:leaf(n), :hole("{n + 1}")])] } else { [:leaf(n)] }
  })

  measure("nested first children", :hole("{hole_count - 1}"), backward, n => {
    if n > 0 { [:in_order([:hole("{n - 1}"), :leaf(n)])] } else { [:leaf(n)] }
  })

  measure_every_call()
  measure_failures("sections fail side by side", is_nested: false, order: forward)
  measure_failures("nested sections fail, innermost first", is_nested: true, order: backward)
  measure_failures("giving up on sections side by side", is_nested: false, order: [])
  measure_failures("giving up on nested sections", is_nested: true, order: [])
  measure_backlog("a backlog in order", [:in_order(forward.map(slow))], backward, hole_count + 1)
  measure_backlog("a backlog after giving up", forward.map(slow), [], hole_count + 1)
  pairs = forward.chunks(2).map(pair => Tree<Int>.together(pair.map(slow)))
  measure_backlog("a backlog of all-together pairs", pairs, forward, hole_count / 2 + 1)
}
