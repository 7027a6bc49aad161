# Notes

## Open questions
None.

## Rules that must always hold
1. A message never refers to a place that the receiver hasn't been given yet.
2. No boundary is revealed, and no outline is sent, while it has an uncovered hole. Only a further
   boundary covers a hole, or an ordered group that has it in or under any child but the first.
   README.md has the details.
3. Given each hole's fill, or its failure and stand-in, the receiver ends with the same complete
   tree in every order, whether or not late answers come. What it shows after a flush depends on
   which holes are filled or have failed, and not on their order.
4. A child of an ordered group never appears before an earlier child, and the children of an
   all-together group appear in the same message.
5. Nothing is held back once those rules let it appear, and nothing is sent twice.
6. A fill, a failure or a message that is refused changes nothing.
7. Nothing of a failed boundary's content is ever sent, and a failure takes back nothing that was
   shown, except a fallback.
8. Once what's flushed after giving up is delivered, both ends are complete, and no fallback is
   left.

## Other rules
- "In order" allows a tie: children that are ready at the same time come in one message.
- An ordered group in a node covers its later children, even if the node is a child of an
  all-together group.
- An empty tree still has an outline, so that its receiver learns that it's complete.
- A message doesn't name its sender. An old receiver refuses a new sender's outline, but accepts a
  later message whose number and places fit, and can then call a mix of two trees complete.
- Of two fills that use the same name for a hole, the second is refused. So is a fill that comes
  before the one that makes its hole.
- A late fill takes its holes' names like any other, so a wanted fill that uses one of them
  afterwards is refused.
- A hole from a late fill is dropped from the start, so no call ever returns its name.
