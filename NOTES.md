# Notes

## Open questions
SPEC.md is a short brief, so these were decided here. The owner may want them otherwise.

- **When does a day begin?** Each tree has its own: it ages every 24 hours from when it was planted.
- **How long is "long enough" for a wire?** Two changes of season, and more for thicker wood.
- **Who is the judge, and do they take turns too?** The club's founder is, and they do.
- **Can the trunk be cut?** No, since that would leave nothing to pass along.

## Rules that must always hold
1. A cut removes exactly that branch and everything growing from it, and none of it ever comes back.
2. New growth never exceeds the energy that the tree has gathered.
3. A wired limb keeps its bend only if the wire stayed on long enough.
4. Only the current caretaker can cut, pinch or wire a tree, and only the judge can set its shape.
5. A tree ages exactly one season a day, even if nobody visits or the server is down, and passes to
   the next member each spring.
6. A limb's history is never rewritten, and outlasts the limb.
7. Nobody outside a club can see or change its trees.
