# How the code fits together
A sender (sender.stet, state.stet) has three main parts.
- The **layout** (layout.stet, position.stet) knows the holes by name, and where each one stands. It
  turns the caller's boundaries and groups into *gates*, and their trees into `Held` content.
- The **schedule** (schedule.stet) knows the gates, and nothing of names or content. A gate opens
  when its holes are filled and the gate before it is open. The *places* behind it are then due. A
  place is a numbered placeholder that the receiver has been given.
- The **backlog** (backlog.stet, held.stet) keeps the content that hasn't been sent.

On a fill, the layout enters the new trees in the schedule, the schedule opens the gates that it
can, and the backlog keeps the content. On a flush, the backlog asks the schedule which places are
due, and turns their content into pieces. A boundary in it whose gate is still closed gets a new
place.

A failure is a fill with the stand-in. If it fails a section, sections.stet finds the section's
other holes. Each is filled with nothing, so that it holds no gate back, and dropped.stet remembers
that it may get a late answer. When the backlog reaches the section, it sends the notice.

The receiver (receiver.stet) uses none of those. It knows only messages (message.stet), which
wire.stet gives their two forms in JSON.

## The proofs' terms
rules.stet says what a receiver should show, and ../proved.stet holds both ends to that. Content is
entered, sent and shown at different times, so a claim about one step says what the content will
look like in any `Future` (future.stet). The lemmas are in proofs/. Those about the layout use three
snapshots of it, each for a different question.

| Snapshot | What it has | Its question |
|-|-|-|
| `Stage`, in proofs/groups.stet | The layout, and the gate that each gate comes after | Do the gates open when the rules say? |
| `Plan`, in proofs/scopes.stet | The layout's holes and sections, without their answers | Does each hole know its section, and whether it's covered there? |
| `Ledger`, in proofs/failures.stet | The layout, and which sections have failed or are inside one that has | Have the right sections failed, and were their holes dropped? |

## Three statements of the rules
rules.stet, `Progress` in ../proved.stet and ../tests/model.tests each state the rules by
themselves. Don't merge them with each other or with the code, or one slip would change both sides
of a check.
