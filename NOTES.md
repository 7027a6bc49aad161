# Notes

## Open questions
SPEC.md is silent on these. Each has the answer that the package gives today.

- **What does a hole outside every boundary do?** It holds back the outline, as if the whole tree
  were a boundary with no temporary content.
- **What if a group's child isn't a boundary?** It is treated as a boundary with no temporary
  content. So even a finished child waits its turn, and a hole in a child never holds back what is
  around the group.
- **When has a group's child appeared?** When it is revealed, even if boundaries deeper inside it
  still show their temporary content. A child that is itself a group has appeared when all of its
  children have.
- **What if a group's child is a hole?** The trees that fill it become children of the group, so a
  list can grow a page at a time and still keep its order. Their temporary content isn't shown
  before the hole's turn, which in an all-together group means never.
- **Can temporary content have holes?** No. It is there to be shown at once, so its type has none.

## Rules that must always hold
1. A message never refers to a place that the receiver hasn't been given yet.
2. No boundary is revealed while it has an uncovered hole.
3. Whatever order the holes are filled in, the receiver ends with the same complete tree.
4. A child of an ordered group never appears before an earlier child, and the children of an
   all-together group appear in the same message.
5. Nothing is held back once those rules let it appear, and nothing is sent twice.
6. A fill or a message that is refused changes nothing.

## Other rules
- What a receiver shows after a flush depends on which holes are filled, and not on their order.
- "In order" allows a tie: children that are ready at the same time come in one message. So an
  ordered group inside an all-together group appears all at once.
- An empty tree still has an outline, so that its receiver learns that it's complete.
- A message doesn't name its sender. Keeping two streams apart is the caller's job.
