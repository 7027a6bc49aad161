# Notes

## Rules that must always hold
1. A receiver accepts every message from its sender. None refers to a place that the receiver hasn't
   been given yet, and no fill-in is lost or sent twice.
2. No boundary is revealed, and no outline is sent, while it has an uncovered hole. README.md says
   what covers a hole.
3. A child of an ordered group never appears before an earlier child, and the children of an
   all-together group appear in the same message, whatever its limit.
4. Nothing is held back once those rules let it appear, except by a flush's limit. Such a flush
   takes its fill-ins from the front of those that a plain flush would list. A limit of 0 changes
   nothing, and any other returns none only when a plain flush would.
5. Once all that's due has been delivered, what the receiver shows depends only on each hole's fill,
   or its failure and stand-in. It doesn't depend on their order, on limits or on late answers, so
   every order ends with the same complete tree.
6. A fill, a failure or a message that is refused changes nothing.
7. Nothing of a failed section's content is ever sent, and a failure takes back nothing that was
   shown, except a fallback.
8. Once all that's due after giving up has been delivered, both ends are complete, and no fallback
   is left. Neither end is complete while a fill-in waits.
9. Whatever the order of the fills, no message nests more than 52 levels of JSON, apart from what
   its values add. If those are within README.md's limit, it can be written and read back the same.

## Other rules
- "In order" allows a tie: children that are ready at the same time come in one message, if its
  limit allows.
- An ordered group in a node covers its later children, even if the node is a child of an
  all-together group.
- An empty tree still has an outline, so that its receiver learns that it's complete.
- A hole's name can be any text, even an empty one, and names are compared exactly.
- A fill of an unknown or filled hole is refused for that reason, even if it also reuses a name. A
  hole is unknown until the fill that makes it has been accepted.
- A receiver reads the flat form at any depth, and the nested one to at least 240 levels of Text.
- A receiver that has one sender's outline refuses another's. But it accepts a later message whose
  number and places fit, and can then call a mix of two trees complete.
