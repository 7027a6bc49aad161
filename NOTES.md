# Notes

## Open questions
SPEC.md is silent on these. Each has the answer that the package gives today.

- **Does a group cover a hole, as a boundary does?** Yes, though it has no temporary content. So a
  boundary around `:together([:hole("a"), :hole("b")])` is revealed at once, and the reader sees a
  blank instead of its temporary content. If SPEC.md means that only a boundary covers a hole, this
  breaks rule 2. The alternative is for such a hole to hold back the boundary, and then a growing
  list would show no row until its last page, unless the hole had a boundary of its own.
- **What does a hole outside every boundary do?** It holds back the outline, as if the whole tree
  were a boundary with no temporary content.
- **What if a group's child isn't a boundary?** It is treated as a boundary with no temporary
  content. So even a finished child waits its turn.
- **When has a group's child appeared?** When it is revealed, even if boundaries deeper inside it
  still show their temporary content. A child that is itself a group has appeared when all of its
  children have.
- **What if a group's child is a hole?** The trees that fill it become children of the group, so a
  list can grow a page at a time and still keep its order. Their temporary content isn't shown
  before the hole's turn, which in an all-together group means never.
- **Can temporary content have holes?** No. It is there to be shown at once, so its type has none.
- **Should a message name its sender?** It doesn't. If a server starts again with a new sender, an
  old receiver refuses its outline, but accepts a later message whose number and places fit. It can
  then call a mix of two trees complete. The alternative is a stream id that the caller supplies.
- **May two fills use the same name for their holes?** No, whichever comes second is refused. A
  fill that comes before the one that makes its hole is refused too. The alternative is names that
  are local to a fill, and keeping an early fill until its hole exists.

## Rules that must always hold
1. A message never refers to a place that the receiver hasn't been given yet.
2. No boundary is revealed while it has an uncovered hole.
3. Whatever order the holes are filled in, the receiver ends with the same complete tree.
4. A child of an ordered group never appears before an earlier child, and the children of an
   all-together group appear in the same message.
5. Nothing is held back once those rules let it appear, and nothing is sent twice.
6. A fill or a message that is refused changes nothing.

## Other rules
- What a receiver shows after a flush depends on which holes are filled, and not on their order.
- "In order" allows a tie: children that are ready at the same time come in one message. So an
  ordered group inside an all-together group appears all at once.
- An empty tree still has an outline, so that its receiver learns that it's complete.
