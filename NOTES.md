# Notes

## Open questions
- Should README.md's limit on a value be 100, as the owner expects, with an exception? It has to be
  true for every type, and 100 isn't: Stet can't write 64 levels of an untagged variant around two
  tagged ones, even outside a message. So **for now it's 59,** and README.md adds that JSON
  documents, and all types that don't stack tags, have room for 100.

## Rules that must always hold
1. A message never refers to a place that the receiver hasn't been given yet.
2. No boundary is revealed, and no outline is sent, while it has an uncovered hole. Only a further
   boundary covers a hole, or an ordered group that has it in or under any child but the first.
   README.md has the details.
3. Given each hole's fill, or its failure and stand-in, the receiver ends with the same complete
   tree in every order, whether or not late answers come. What it shows once all that's due has been
   flushed depends on which holes are filled or have failed, and not on their order or on limits.
4. A child of an ordered group never appears before an earlier child, and the children of an
   all-together group appear in the same message, whatever its limit.
5. Nothing is held back once those rules let it appear, except by a flush's limit. No fill-in is
   lost or sent twice, and the receiver accepts every message.
6. A fill, a failure or a message that is refused changes nothing.
7. Nothing of a failed boundary's content is ever sent, and a failure takes back nothing that was
   shown, except a fallback.
8. Once all that's due after giving up is flushed and delivered, both ends are complete, and no
   fallback is left. Neither end is complete while a fill-in waits.
9. A flush with a limit takes its fill-ins from the front of those that a plain flush would list. A
   limit of 0 changes nothing, and any other returns none only when a plain flush would.
10. Whatever the order of the fills, no message nests more than 52 levels of JSON, apart from what
    its values add.
11. If every value is within README.md's limit, every message can be written and read back the same,
    in every order of the fills.

## Other rules
- "In order" allows a tie: children that are ready at the same time come in one message, if its
  limit allows.
- An ordered group in a node covers its later children, even if the node is a child of an
  all-together group.
- An empty tree still has an outline, so that its receiver learns that it's complete.
- A receiver reads the flat form at any depth. It reads the nested one to at least 240 levels of
  Text, since earlier senders wrote that deeper than 16.
- A message doesn't name its sender. An old receiver refuses a new sender's outline, but accepts a
  later message whose number and places fit, and can then call a mix of two trees complete.
- Of two fills that use the same name for a hole, the second is refused. So is a fill that comes
  before the one that makes its hole.
- A late fill takes its holes' names like any other, so a wanted fill that uses one of them
  afterwards is refused.
- A hole from a late fill is dropped from the start, so no call ever returns its name.
