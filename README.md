# treestream
This Stet package sends a page or a report before its slowest parts are ready. You build a tree with
holes, and fill them as your work finishes. A `Sender` turns that into an early outline and later
fill-ins, and a `Receiver` applies them to its own copy of the tree. You choose the type of the
values, and you carry the messages, since the package does no I/O.

## Getting started
Run `stet add DIR you/treestream` in your project, where DIR is this folder. Then save this as
main.stet, and run it with `stet run main.stet`.

```stet
import you/treestream { Node, Receiver, Sender }

fn main() {
  var receiver = Receiver<Text>.new()
  var sender = Sender<Text>.new([
    :leaf("Sales:"),
    :in_order([
      :boundary([Node { value: "(north)" }], [:hole("north")]),
      :boundary([Node { value: "(south)" }], [:hole("south")]),
    ]),
    :section([Node { value: "(chart)" }], [Node { value: "No chart today." }], [:hole("chart")]),
  ])
  deliver(edit sender, edit receiver)

  sender.fill("south", [:leaf("70")])
  deliver(edit sender, edit receiver)  // Nothing is sent, since north comes first.

  sender.fill("north", [:leaf("12")])
  deliver(edit sender, edit receiver)

  _ = sender.fail_hole("chart", [])
  deliver(edit sender, edit receiver)
}

fn deliver(edit sender: Sender<Text>, edit receiver: Receiver<Text>) {
  message = sender.flush() else return
  receiver.apply(message)
  Console.print(receiver.view().map(node => node.value).join(" "))
}
```

It prints what the receiver shows after each message:

```text
Sales: (north) (south) (chart)
Sales: 12 70 (chart)
Sales: 12 70 No chart today.
```

For a larger example with JSON, tasks and a deadline, run `stet run demo/main.stet` in this folder.

## Calls
| Call | What it does |
|-|-|
| `Sender.new(trees)` | It starts on a tree, and fails if two holes have the same name. |
| `sender.fill(name, trees)` | It fills a hole. It fails if the hole is unknown or filled, or a new hole's name has ever been used. |
| `sender.fail_hole(name, stand_in)` | It says that a hole's work has failed, and returns the names of the holes that this drops. It fails if the hole is unknown or filled. |
| `sender.give_up(stand_in)` | It gives up on all the unfilled holes, and returns their names. It's the sender's only call that needs values to be `Copy`. |
| `sender.flush()` | It returns one message with all that can now be revealed, or none. Call it after each call above, or after several. |
| `sender.flush(limit: n)` | It does the same with at most `n` fill-ins, or else one all-together group. |
| `holes_in(trees)` | It names the holes in some trees, so that you can start their work. |
| `sender.unfilled_holes()` | It names the holes that are neither filled nor dropped. |
| `sender.is_wanted(name)` | It says whether `unfilled_holes` would list a name, in one lookup. |
| `receiver.apply(message)` | It applies a message, and fails if that's repeated, out of order, or doesn't fit the tree. |
| `receiver.view()` | It copies out the whole tree as it should be shown now, which is empty until the outline arrives. |
| `sender.is_complete()`, `receiver.is_complete()` | They say whether the last message has been flushed, or applied. A stream that ends sooner was cut short. |

The sender lists names oldest first. Deliver its messages once each, and in order. A receiver can't
tell senders apart, so give each new sender a new receiver.

## Trees
| A `Tree<T>` | What it means |
|-|-|
| `:leaf(value)`, `:node(value, children)` | These are the content. |
| `:hole(name)` | It stands for any number of trees that come later, and may have further holes. |
| `:boundary(fallback, content)` | It shows `fallback` until `content` has no uncovered hole. A fallback is made of `Node`s, which are finished trees. |
| `:section(fallback, notice, content)` | It's a boundary that shows the `Node`s in `notice` if it fails. |
| `:in_order(children)` | In this *ordered group*, no child appears before an earlier one. |
| `:together(children)` | In this *all-together group*, the children appear in the same message. |

A hole is *covered* in just two ways: it's inside a further boundary, or it's in or under any child
of an ordered group but the first. Nothing is sent while the page itself has an uncovered hole.
Boundaries and groups leave no trace in the complete tree.

To stream a list of unknown length, start with
`:boundary(spinner, [:in_order([:hole("page 1"), footer])])`, and fill each page's hole with its
rows and the next hole.

## Failures
When a hole's work fails, call `fail_hole` with a *stand-in*, which is any number of `Node`s. If the
nearest boundary around the hole is a section, and the hole is uncovered there, that section fails
and shows its notice. Otherwise the stand-in fills the hole. A failure never spreads further out.

A failed hole counts as filled. Every other unfilled hole in a failed section is *dropped*, so
nothing waits for it, and you can cancel its work.

At a deadline, call `give_up` and then `flush`. The tree ends as if each unfilled hole had failed,
and they all count as dropped.

## What's proved, and what's only tested
These are proved for any page, and any calls in any order (proved.stet, core/sender.stet):
- **A receiver accepts every message from its sender.** None refers to a place that the receiver
  hasn't been given, or fills one in twice.
- **A receiver that has caught up shows just what the rules say.** No boundary is revealed with an
  uncovered hole, groups keep their rules, a section that fails hasn't shown its content, and
  nothing is held back. It has caught up when it has applied a plain flush, or flushes with limits
  above 0 until none was returned.
- **Every order of the same fills and failures that completes the stream ends in the same tree.**
  The order can still get a fill refused, if its hole doesn't exist yet or it reuses a name.
- Nothing is sent while the page has an uncovered hole.
- Both ends are complete once every hole is filled or dropped and the receiver has caught up, and
  never while a hole is left or a fill-in waits. No fallback is left then, even after `give_up`.
- A flush with a limit fills in the first of the places that a plain flush would, and flushing on
  ends just as a plain flush does. A limit of 0 changes nothing.
- Calls name the right holes. They fail only for the reasons under Calls, and then change nothing.
- Every call ends without a panic, even on forged messages. The exceptions are running out of memory
  or stack (see Size), numbering 2^56 messages or places, and a limit that's out of range.

The proofs are for trees of Text, though the package never looks inside a value. They take the rules
as core/rules.stet and `Progress` in proved.stet word them, and say nothing of JSON or a network.

These are only tested:
- Messages survive JSON, in the forms and to the depths given below.
- No message or fallback is sent in vain, each value of the complete tree is sent once, and nothing
  of a failed section's content is even sent.
- While a limit leaves fill-ins waiting, groups keep their rules in each message, newer fill-ins go
  behind older ones, and each has what a plain flush would have sent. Only an all-together group
  goes over a limit.
- A refusal gives the right error, and `fail_hole` lists its names oldest first.
- Trees as large and as deep as those under Size arrive.

The main tests send thousands of random trees through JSON, with fills and failures in every order
or in random ones. They compare the receiver with a plain model that shares no code with the proofs.

## Details
### Groups and covering
A group's child can be any tree:
- A boundary shows its fallback until it's ready and its turn has come. It covers its holes even if
  its fallback is empty or isn't shown.
- A leaf or a node waits as a boundary with no fallback does, so only its uncovered holes hold the
  group back.
- A group counts as one child, which has appeared when all of its own children have.
- A hole's trees become children of the group, but show no fallbacks before the hole's turn, and so
  never do in `:together`.

An all-together group covers nothing. An ordered group that's its child appears all at once, along
with any ordered groups among its own children, so those cover nothing either.

If an ordered group's first child is a hole, the first tree that fills it takes over as the first
child. An empty group, or a hole that's filled with no trees, still counts as a first child and
leaves nothing to wait for. The reader may then see a blank until the next child comes.

### Failed sections and late answers
A failed section behaves as if its content were just its notice, so an empty notice removes it. It
still waits for its surroundings and its group. If a section around it fails too, only the outer
notice is sent.

A section that has been revealed can't fail, since all the holes left in it are covered. Once an
ordered group's first child is filled with no trees, its section is revealed, unless something else
holds it back. A later child's failure uses its stand-in, and never that section's notice. So **with
an empty stand-in, a failed list looks like an empty one.**

A dropped hole may still be filled or failed once, even after the stream is complete. That sends
nothing and returns no names. The holes in such a fill are dropped from the start, but their names
are checked and taken as usual, so a later fill can't use them.

### Limits
When one slow row holds up thousands, a plain `flush` sends them all in one large message. To send
them a little at a time, give it a limit, and keep flushing until you get none:

```stet
while sender.flush(limit: 50) is some(message) { receiver.apply(message) }
```

What has been due longest goes first. You can make any calls between these flushes, and a fill-in
that had to wait carries all that's ready inside it by the time it's sent. A limit of 0 returns none
and changes nothing, and one that's negative or above 2^56 is a panic.

**A limit helps only rows whose placeholders have been sent,** since a fill-in is never split,
whatever its size, and nor is the outline. Bare holes in an ordered group, with the first slowest,
all come in one fill-in. A boundary around each row, in a group that has been revealed, lets a limit
part them.

**An all-together group is never split, so it can take a message over the limit.** Each of its
children has a fill-in of its own. If they don't all fit, the message ends before them, and if
they're first in line, they get a message to themselves.

### Messages as JSON
If `T` is `Json` and `Copy`, write messages with `json.encode_deep(message)`, and read them with
`json.decode<Message<T>>(line)`. Here is a page with one boundary:

```json
{"number":0,"fill_ins":[{"place":0,"content":[{"node":["page",[{"placeholder":[1,[{"value":"wait","children":[]}]]}]]}]}]}
{"number":1,"fill_ins":[{"place":1,"content":[{"node":["done",[]]}]}]}
```

Place 0 is the whole tree. Every other fill-in replaces a placeholder from an earlier message, so on
a long stream a client can patch its screen from `message.fill_ins` and never call `view`. A
boundary that can be revealed along with its surroundings is sent without its fallback.

Content over 16 levels deep, counting its placeholders and their fallbacks, is written as a flat
list, in which each node comes just after its children and says how many it has. A client in another
language has to read both forms. The first line's content would be:

```json
{"flat":[{"placeholder":[1,[{"value":"wait","child_count":0}]]},{"node":["page",1]}]}
```

So **no message nests more than 52 levels of JSON,** apart from what its values add. Levels are the
brackets and braces that are open at once.

**A value of any type may nest 59 levels of JSON,** wherever it is. A deeper one may fail in
writing, with `TooDeep`, or in reading, and the receiver then refuses every later message. Nearly
every type has room for 100 levels, including arbitrary JSON documents (`json.Tree`). The exception
is a type in which a variant with a `tag` option directly holds another that has one. If you write a
type's JSON reader or writer by hand, its own limits apply too.

### Size
Time and memory grow in step with the tree. Sending a million holes, or failing a million sections,
takes a second or two, with or without a limit (bench/main.stet). A failed section's content is
freed when its notice is sent, but **a receiver keeps each fallback in memory after it's replaced.**

The stack limits how deep the trees, notices and stand-ins given to one call can be, and running out
of it is a panic. A native program has room for 50,000 levels of Text. **A build for the browser has
room for 500,** as JavaScript or as Wasm. That was measured in Node 22, and another engine or larger
values may leave less room. A tree that's built from several fills can be of any depth.
