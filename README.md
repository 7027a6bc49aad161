# treestream
A Stet package for sending a page or a report before its slowest parts are ready. You build a tree
with holes, and fill them as your work finishes. A `Sender` turns that into an early outline and
later fill-ins, and a `Receiver` applies them to its own copy of the tree. The values in the tree
are of any type that you choose. The package does no I/O, so carrying the messages is up to you.

Add it to a project with `stet add DIR you/treestream`, where DIR is this folder.

```stet
import you/treestream { Node, Receiver, Sender }

fn main() {
  var receiver = Receiver<Text>.new()
  var sender = Sender<Text>.new([
    :leaf("Sales:"),
    :in_order([
      :boundary([Node { value: "(north)" }], [:hole("north")]),
      :boundary([Node { value: "(south)" }], [:hole("south")]),
    ]),
  ])

  deliver(edit sender, edit receiver)  // Sales: (north) (south)

  sender.fill("south", [:leaf("70")])
  deliver(edit sender, edit receiver)  // Nothing is sent, since north comes first.

  sender.fill("north", [:leaf("12")])
  deliver(edit sender, edit receiver)  // Sales: 12 70
}

fn deliver(edit sender: Sender<Text>, edit receiver: Receiver<Text>) {
  message = sender.flush() else return
  receiver.apply(message)
  Console.print(receiver.view().map(node => node.value).join(" "))
}
```

demo/main.stet sends a page as JSON while its queries run in tasks. One of them fails, and one
misses the deadline. Build it with `stet build demo/main.stet -o tmp/demo`, and run tmp/demo.

## Trees
| A `Tree<T>` | What it is |
|-|-|
| `:leaf(value)`, `:node(value, children)` | Content. |
| `:hole(name)` | Any number of trees that come later, and may have further holes. A sender accepts each name only once, even after its hole is filled. |
| `:boundary(fallback, content)` | Shows `fallback` until `content` has no uncovered hole. The fallback is made of `Node`s, which are finished trees. |
| `:section(fallback, notice, content)` | A boundary that also has a notice: `Node`s to show if it fails. All that's said of boundaries goes for it too. |
| `:in_order(children)` | A group in which no child appears before an earlier one. |
| `:together(children)` | A group whose children appear in the same message. |

Boundaries and groups leave no trace in the complete tree.

Within a boundary's content, a hole is *covered* in just two ways:
1. It's inside a further boundary, even one whose fallback is empty or isn't shown.
2. It's in an ordered group, in or under any child but the first. So a list can show its first rows
   while the rest are on their way.

An all-together group covers nothing, so `:boundary(spinner, [:together([:hole("a"), :hole("b")])])`
shows its spinner until both holes are filled. An ordered group that's a child of one appears all at
once, along with any ordered groups among its own children, so those cover nothing either.

If an ordered group's first child is a hole, the first of the trees that fill it takes over as the
first child. An empty group, or a hole that's filled with no trees, still counts as a first child,
and leaves nothing to wait for. The reader may then see a blank until the next child comes.

The outline waits as a boundary with no fallback does, so nothing is sent while the page has an
uncovered hole.

A group's child can be any tree:
- A boundary shows its fallback until it's ready and its turn has come.
- A leaf or a node waits as a boundary with no fallback does. So the holes that are covered inside
  it don't hold the group back.
- A group counts as one child, which has appeared when all of its own children have.
- A hole's trees become children of the group, but show no fallbacks before the hole's turn, and so
  never do in `:together`.

To stream a list of unknown length, start with
`:boundary(spinner, [:in_order([:hole("page 1"), footer])])`, and fill each page's hole with its
rows and the next hole. Without the boundary, the first page would hold back the outline.

## Failures
When a hole's work fails, call `fail_hole` with a *stand-in*, which is any number of `Node`s.
- If the nearest boundary around the hole is a section, and the hole is uncovered there, that
  section fails. The stand-in isn't used.
- Otherwise the stand-in fills the hole. A failure never spreads further out.

```stet
var sender = Sender<Text>.new([
  :section(
    fallback: [Node { value: "(offer)" }],
    notice: [Node { value: "Sorry, no offer today." }],
    content: [:hole("price"), :hole("stock"), :leaf("Buy now")],
  ),
])

dropped = sender.fail_hole("price", [Node { value: "?" }])  // ["stock"]
```

A failed section behaves as if its content were just its notice, so an empty notice removes it. It's
ready, but still waits for its surroundings, its turn in an ordered group, and the rest of an
all-together group. If a section around it fails too, only the outer notice is sent. A section that
has been revealed can't fail, since all the holes that are left in it are covered.

A failed hole counts as filled. Every other unfilled hole in a failed section is *dropped*, covered
or not, and `fail_hole` returns their names, so that you can cancel their work. A dropped hole holds
nothing back and isn't wanted, and both ends can be complete without it.

You don't have to stop late answers. A dropped hole may still be filled or failed once, even after
the stream is complete, which sends nothing and returns no names. The holes in such a fill are
dropped too, and their names are checked and taken as usual.

At a deadline, call `give_up` with one stand-in, and then `flush`. The tree ends as if each unfilled
hole had failed. They all count as dropped, so each may still get one late answer.

## Limits
When one slow row holds up thousands, a plain `flush` sends them all in one large message. To send
such a backlog a little at a time, give `flush` the most fill-ins that you want in a message:

```stet
while sender.flush(limit: 50) is some(message) { receiver.apply(message) }
```

It takes them from the front of those that a plain flush would list, so what has been due longest
goes first. The rest wait for later flushes, limited or plain. A fill-in counts as one whatever its
size, and is never split. That goes for the outline too, which has all that's ready when it's sent.

A limit of 0 returns none and changes nothing. Any other limit returns none only when a plain flush
would, and by then the receiver shows just what one plain flush would have left it showing. Messages
have the same form and numbering, so a receiver needn't know about limits.

You can fill holes, fail them and give up between these flushes. A fill-in that had to wait carries
all that's ready inside it by the time it's sent. Neither end is complete until the last fill-in has
gone, even after `give_up`, so keep flushing until you get none.

**An all-together group is never split, so it can take a message over the limit.** Each of its
children has a fill-in of its own. If they don't all fit, the message ends before them, and if
they're first in line, they get a message to themselves.

## Calls
| Call | What it does |
|-|-|
| `Sender.new(trees)` | Starts on a tree. It fails if two holes have the same name. |
| `sender.fill(name, trees)` | Fills a hole. It fails if the hole is unknown or filled, or a new hole's name is taken. |
| `sender.fail_hole(name, stand_in)` | Says that a hole has failed, and returns the names that this drops, oldest first. It's refused if the hole is unknown or filled. |
| `sender.give_up(stand_in)` | Gives up on all the unfilled holes, and returns their names, oldest first. It's the sender's only call that needs `T` to be `Copy`. |
| `sender.flush()` | Returns one message with all that can now be revealed, or none. Call it after `new`, and after each of the three calls above, or a batch of them. |
| `sender.flush(limit: n)` | The same, but with at most `n` fill-ins, or else one all-together group. The rest wait. A limit that's negative or above 2^56 is a panic. |
| `holes_in(trees)` | Names the holes in some trees, so that you can start their work. |
| `sender.unfilled_holes()` | Names the holes that are left, oldest first, without those that are dropped. |
| `sender.is_wanted(name)` | Says whether `unfilled_holes` would list a name, in one lookup. |
| `receiver.apply(message)` | Applies a message. It fails if that's repeated, out of order, or doesn't fit the receiver's tree. |
| `receiver.view()` | Copies out the whole tree as it should be shown now. It's empty until the outline arrives. |
| `sender.is_complete()`, `receiver.is_complete()` | Says whether the last message has been flushed, or applied. If a connection closes before that, the stream was cut short. |

## Messages
Deliver one sender's messages to a receiver once each, and in order. A receiver can't tell senders
apart, so give each new sender a new receiver. If `T` is `Json` and `Copy`, write messages with
`json.encode_deep(message)`, and read them with `json.decode<Message<T>>(line)`. Here is a page with
one boundary:

```json
{"number":0,"fill_ins":[{"place":0,"content":[{"node":["page",[{"placeholder":[1,[{"value":"wait","children":[]}]]}]]}]}]}
{"number":1,"fill_ins":[{"place":1,"content":[{"node":["done",[]]}]}]}
```

Place 0 is the whole tree. Every other fill-in replaces a placeholder from an earlier message, so a
client can patch its screen from `message.fill_ins` and never call `view`. A boundary that can be
revealed along with its surroundings is sent without its fallback.

Nested fills that become due together share a fill-in, so one can be as deep as the whole tree.
JSON's readers limit nesting, so content over 16 levels deep, counting its placeholders and their
fallbacks, is written as a flat list, in which each node comes just after its children and says how
many it has. `json.decode` reads both forms, and a client in another language has to as well. The
first line's content would be:

```json
{"flat":[{"placeholder":[1,[{"value":"wait","child_count":0}]]},{"node":["page",1]}]}
```

So whatever the order of the fills, **no message nests more than 52 levels of JSON,** apart from
what its values add. Those are the brackets and braces that are open at once.

### Deep values
**A value may nest 59 levels of JSON,** counted in the same way. That's true for every type of
value, wherever the value is and whatever the order of the fills. A deeper one may fail in writing,
with `TooDeep`, or be written and then fail in reading. The stream can't go on after that, since the
receiver refuses every later message as out of sequence.

Nearly every type has room for 100 levels, **including arbitrary JSON documents** (`json.Tree`). The
exception is a type in which a variant with a `tag` option directly holds another that has one.
Stet may be unable to write 64 levels of that even outside a message. If you write a type's JSON
reader or writer by hand, any limit of its own applies too.

## Size
Time and memory grow in step with the tree. Sending and receiving a million holes takes about a
second and a half (bench/main.stet), and failing a million sections, side by side or nested, about
two. A backlog of a million takes no longer when it's sent one fill-in at a time. A failed section's
content is freed when its notice is sent. Each call of `view` copies the whole tree, so on a long
stream, patch from the fill-ins instead.

The stack limits how deep the trees given to one call can be, including notices and stand-ins, and
running out of it is a panic. A native program has room for 50,000 levels of Text, and **a build for
the browser has room for 500,** whether it's JavaScript or Wasm. Larger values may leave room for
fewer. A tree that's built from several fills can be of any depth.

The browser's figure was measured in Node 22, in development and release builds. Wasm ran out first,
a little past 700 levels, and JavaScript past 1,500. Another engine's stack may differ.

## What's proved, and what's tested
Proved, for any page, and any fills, failures, late answers, giving up and flushes in any order,
with any limits (proved.stet). A *delivery* here means that the receiver has caught up: it has
applied one plain flush, or flushes with limits above 0 until none was returned.
- A message refers only to places that the receiver was given earlier, and fills each in only once.
  A receiver accepts every message from its sender.
- After each delivery, `view` returns just what the rules under Trees and Failures say of your page
  and your answers so far, with every value, fallback and notice in its spot. So at that point:
  - No boundary is revealed that has an uncovered hole, groups keep their order or appear together,
    and nothing is held back.
  - What's shown depends on which holes are filled or have failed, and not on their order.
    **Any limits end just as one plain flush would.**
  - A section that fails shows only its fallback or its notice, both before and after it fails
    (`failed_content_was_never_shown`, in core/proofs/rules.stet).
  - Each tree at the top of a revealed boundary's content shows something, unless it is or has an
    empty group, a hole that's filled with no trees, or a further boundary (`no_blank_is_revealed`,
    in the same file).
- A flush with a limit fills in the first of the places that a plain flush would, and leaves the
  rest in order. The sender keeps them in *batches* that it never splits, and takes as many as fit,
  or else just the first. A limit of 0 changes nothing, and any other returns none only when a plain
  flush would (core/sender.stet).
- No message is sent while the page has an uncovered hole, and the outline comes with the first
  delivery after that.
- **Every order of the same fills and failures that completes the stream ends in the same tree,**
  whether or not late answers come. That's the page with each fill or stand-in in its hole's place,
  and each failed section's notice in its own. The order can still decide whether a fill is refused,
  which leaves its hole unfilled. That happens if it comes before the fill that makes its hole, or
  if another fill, even a late one, has taken one of its holes' names.
- Both ends are complete after the first delivery that finds every hole filled or dropped, and
  never while a hole is left or a fill-in waits. So they are after the delivery that follows
  `give_up`, and then no fallback is left.
- `unfilled_holes` and `is_wanted` go by just the holes that are left. `fail_hole` and `give_up`
  return just the names that they drop (core/sender.stet).
- A fill, a failure or a message is refused only for the reasons in the table, and then changes
  nothing.
- Every call ends, and none panics, even if a receiver is given messages that no sender made. The
  exceptions are running out of stack in `new`, `fill`, `fail_hole`, `give_up` or `holes_in`,
  running out of memory, numbering 2^56 messages or places, and a limit that's negative or above
  2^56.

Where the proofs stop:
- They're checked for trees of Text. The package never looks inside a value.
- They take the rules as core/rules.stet and `Progress` in proved.stet word them, so review those.
  The claim that two orders end in the same tree doesn't depend on that wording.
- They hand each message straight to the receiver, so they say nothing of JSON or a network.

Only tested:
- That messages survive JSON, in the nested form and the flat one, how they look in it, and that
  they nest no more than 52 levels.
- That a value within the limit arrives. It's sent under 0 to 300 nodes, in eleven kinds of type.
- That `flush` returns none when there's nothing new, and sends no fallback that isn't needed.
- That the messages carry each value of the complete tree once, and nothing else but fallbacks. So
  a failed section's content is never even sent, and nothing else that was shown is taken back.
- That only an all-together group can take a message over its limit. The proofs don't say how large
  a batch is.
- That what becomes due later goes behind what's waiting.
- What's shown while a limit leaves fill-ins waiting: that groups keep their rules in each message,
  and that each fill-in is just what a plain flush would have sent at that time.
- That `fail_hole` lists its names oldest first.
- Which error a refusal gives, and the sizes and times above. test/browser.sh checks the depths as
  JavaScript and as Wasm.

The main test sends drawn trees through JSON, and compares the receiver with a plain model after
every fill, in every order for 1,000 trees of up to five holes, and in random orders for larger and
deeper ones. It does the same with sections and failures, giving up along the way, and mixes late
answers into the random orders. Other runs flush with drawn limits, and compare each message with a
plain flush of a copy. The model shares no code with core/rules.stet, so a slip in just one of them
is caught.
